// A slow, plain solver that reads a puzzle as it's printed and tries every pair of numbers. It
// shares no code with the program.

// A printed number, with ? for each box, and how far along the line its last digit stands.
pub data Printed { pattern: Text, end: Int }

pub fn read_numbers(lines: [Text]) -> List<Printed> {
  var numbers = List<Printed>()
  for line in lines {
    var previous = -9
    for at, char in line.replace("□", "?").char_list() {
      if char is not '0'..='9' | '?' { continue }
      if at != previous + 2 { numbers.push(Printed { pattern: "", end: at }) }
      edit number = numbers[numbers.size - 1]
      number.pattern.push_char(char)
      number.end = at
      previous = at
    }
  }

  numbers
}

fn Printed.fits(self, value: Int) -> Bool {
  var rest = value
  for at, byte in reverse @pattern.bytes {
    if at == 0 and rest == 0 and @pattern.size > 1 { return false }
    if byte != '?' and Int(byte - '0') != rest % 10 { return false }
    rest /= 10
  }

  rest == 0
}

fn Printed.values(self) -> List<Int> {
  List.filled_by(10.pow(@pattern.size), value => Int(value)).filter(value => @fits(value))
}

// Returns each list of digits whose multiples of `base` fit the partial products.
fn factor_lists(base: Int, products: [Printed]) -> List<List<Int>> {
  var lists: List<List<Int>> = [[]]
  for product in products {
    digits = [0, 1, 2, 3, 4, 5, 6, 7, 8, 9].filter(digit => product.fits(base * digit))
    lists = lists.flat_map(list => digits.map(digit => list + [digit]))
  }

  lists
}

fn number_from(digits: [Int]) -> Int {
  var value = 0
  for digit in digits { value = 10 * value + digit }
  value
}

fn all_fit(numbers: [Printed], values: [Int]) -> Bool {
  numbers.size == values.size and every at, number in numbers { number.fits(values[at]) }
}

fn multiplications(numbers: [Printed]) -> List<List<Int>> {
  var found = List<List<Int>>()
  for top in numbers[0].values() {
    for digits in factor_lists(top, numbers[2..numbers.size - 1]) {
      multiplier = number_from(digits.reversed())
      var values: List<Int> = [top, multiplier]
      for digit in digits { values.push(top * digit) }
      values.push(top * multiplier)
      if all_fit(numbers, values) { found.push(values) }
    }
  }

  found
}

fn long_division(dividend: Int, divisor: Int) -> List<Int> {
  var values: List<Int> = [dividend / divisor, divisor, dividend], current = 0
  for byte in "{dividend}".bytes {
    current = 10 * current + Int(byte - '0')
    has_begun = values.size > 3
    if has_begun { values.push(current) }
    if has_begun or current >= divisor { values.push(current - current % divisor) }
    current %= divisor
  }

  values + [current]
}

fn divisions(numbers: [Printed]) -> List<List<Int>> {
  products = numbers[3..].chunks(2).map(pair => pair[0])
  remainders = numbers[numbers.size - 1].values()
  var found = List<List<Int>>()
  for divisor in numbers[1].values() {
    quotients = factor_lists(divisor, products).map(digits => number_from(digits))
    for quotient in quotients.filter(value => numbers[0].fits(value)) {
      for remainder in remainders {
        dividend = divisor * quotient + remainder
        if remainder >= divisor or not numbers[2].fits(dividend) { continue }
        values = long_division(dividend, divisor)
        if all_fit(numbers, values) { found.push(values) }
      }
    }
  }

  found
}

pub fn is_multiplication(lines: [Text]) -> Bool { lines.any(line => line.contains("×")) }

// Returns every solution, as the values of its numbers in reading order.
pub fn solutions(lines: [Text]) -> List<List<Int>> {
  numbers = read_numbers(lines)
  if is_multiplication(lines) { multiplications(numbers) } else { divisions(numbers) }
}

// Says whether each number ends in the column that it would on paper.
pub fn is_aligned(lines: [Text]) -> Bool {
  numbers = read_numbers(lines)
  var expected: List<Int> = [0]
  if is_multiplication(lines) {
    expected.push(0)
    for column in 0..numbers[1].pattern.size { expected.push(column) }
    expected.push(0)
  } else {
    // The bracket takes one column between the divisor and the dividend.
    expected += [numbers[2].pattern.size + 1, 0]
    for column in reverse 0..numbers[0].pattern.size { expected += [column, max(column - 1, 0)] }
  }

  numbers.map(number => numbers[0].end - number.end) == expected.map(column => 2 * column)
}

test "brute force finds every solution, and notices a stray column" {
  lines: List<Text> = ["  3 4 7", "×   2 □", "2 □ □ □", "6 9 4", "9 □ □ □"]
  expect solutions(lines).map(values => values[1]) == [26, 27, 28]
  expect is_aligned(lines)
  expect not is_aligned(lines.map(line => line.replace("6 9 4", "  6 9 4")))

  division: List<Text> = ["2 6", "3 4 │ 9 1 □", "6 8", "2 3 □", "2 0 4", "3 □"]
  expect solutions(division).map(values => values[2]) == [914, 915, 916, 917]
}
