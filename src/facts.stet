// What makes a worked sum correct.
//
// The places for a sum's digits are called cells, and are numbered from 0. A list with a digit for
// each cell fills the sum in, and is correct if it satisfies each of the sum's facts.

pub type Digit = Int where 0 <= it <= 9
pub type Cell = Size

// A column of a number: 0 for the units, 1 for the tens, and so on.
pub type Place = Size

// A run of cells that's read from left to right, and is followed by `shift` unwritten zeros.
pub data Number { first: Cell, size: Size, shift: Size = 0 }

pub fn Number.cells(self) -> List<Cell> { List.filled_by(@size, at => Cell(@first + at)) }

pub fn Number.cell_at(self, place: Place) -> Cell? {
  if @shift <= place < @shift + @size { @first + (@shift + @size - 1 - place) } else { none }
}

// Returns the cells that are to the right of a column.
pub fn Number.cells_below(self, place: Place) -> List<Cell> {
  copy @cells().last_items(max(place - @shift, 0))
}

pub spec fn exact_digit(number: Number, digits: [Digit], place: Int) -> Int {
  claim 0 <= result <= 9

  if place < number.shift or place >= number.shift + number.size { return 0 }
  digits.get(number.first + number.shift + number.size - 1 - place) else 0
}

// The number's value without the places below `place`. For 347 and the tens, that's 34.
pub spec fn exact_value(number: Number, digits: [Digit], place: Int) -> Int {
  claim result >= 0
  decreases number.shift + number.size - place

  if place >= number.shift + number.size { return 0 }
  exact_digit(number, digits, place) + 10 * exact_value(number, digits, place + 1)
}

pub fn Number.digit_at(self, digits: [Digit], place: Place) -> Digit {
  claim result == exact_digit(self, digits, place)

  if @cell_at(place) is some(cell) { digits[cell] } else { 0 }
}

pub fn Number.value(self, digits: [Digit]) -> Int {
  claim result == exact_value(self, digits, 0)

  var value = 0
  for place in reverse 0..@shift + @size { value = 10 * value + @digit_at(digits, place) }

  value
}

// The line of working that a fact comes from.
pub type Kind =
  | product       // a number times one digit gives a partial product
  | addition      // the partial products add up to the result
  | subtraction   // what's taken away and what's left add up to what there was
  | brought_down  // a digit is the same as the one that it's brought down from
  | remainder     // what's left is less than the divisor

// Says that the sum of the terms, times the factor if there is one, equals the total. For a
// remainder, it's less than the total.
pub data Fact { kind: Kind, terms: List<Number>, factor: Cell? = none, total: Number }

pub spec fn exact_sum(terms: [Number], digits: [Digit], place: Int) -> Int {
  claim result >= 0

  last = terms.last() else return 0
  exact_sum(terms[..terms.size - 1], digits, place) + exact_value(last, digits, place)
}

pub spec fn exact_factor(fact: Fact, digits: [Digit]) -> Int {
  claim 0 <= result <= 9

  if fact.factor is some(cell) { digits.get(cell) else 0 } else { 1 }
}

pub spec fn exact_left_side(fact: Fact, digits: [Digit]) -> Int {
  exact_sum(fact.terms, digits, 0) * exact_factor(fact, digits)
}

pub spec fn satisfies(digits: [Digit], fact: Fact) -> Bool {
  left = exact_left_side(fact, digits)
  total = exact_value(fact.total, digits, 0)
  if fact.kind is :remainder { left < total } else { left == total }
}

pub fn Fact.factor_value(self, digits: [Digit]) -> Digit {
  claim result == exact_factor(self, digits)

  if @factor is some(cell) { digits[cell] } else { 1 }
}

pub fn Fact.left_side(self, digits: [Digit]) -> Int {
  claim result == exact_left_side(self, digits)

  var sum = 0
  for term in @terms { sum += term.value(digits) }

  sum * @factor_value(digits)
}

pub fn Fact.holds(self, digits: [Digit]) -> Bool {
  claim result == satisfies(digits, self)

  left = @left_side(digits)
  total = @total.value(digits)
  if @kind is :remainder { left < total } else { left == total }
}

// Returns the terms, the factor and the total.
pub fn Fact.numbers(self) -> List<Number> {
  var numbers = @terms
  if @factor is some(cell) { numbers.push(Number { first: cell, size: 1 }) }
  numbers.push(@total)
  numbers
}

// Returns the cells that meet in a column, which include the factor.
pub fn Fact.column_cells(self, place: Place) -> List<Cell> {
  var cells = @terms.filter_map(term => term.cell_at(place))
  if @factor is some(cell) { cells.push(cell) }
  if @total.cell_at(place) is some(cell) { cells.push(cell) }
  cells
}
