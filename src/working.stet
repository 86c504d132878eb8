// What a correctly worked sum is, as it's taught on paper. This speaks only of the written rows.
// The solver's facts are proved to say the same, so it mustn't share any code with what makes
// those.
import ./facts { Digit, Number, exact_digit, exact_value }
import ./sums { Operation, Row }

pub spec fn number_in(rows: [Row], index: Int) -> Number {
  rows.get(index)?.number else Number { first: 0, size: 0 }
}

pub spec fn row_value(rows: [Row], digits: [Digit], index: Int) -> Int {
  exact_value(number_in(rows, index), digits, 0)
}

// Each partial product is the top number times a digit of the multiplier, beginning with its units.
// The last row is the product of the two numbers.
pub spec fn is_long_multiplication(rows: [Row], digits: [Digit]) -> Bool {
  top = row_value(rows, digits, 0)
  multiplier = number_in(rows, 1)
  row_value(rows, digits, rows.size - 1) == top * row_value(rows, digits, 1)
    and every place in 0..multiplier.size {
      row_value(rows, digits, 2 + place) == top * exact_digit(multiplier, digits, place)
    }
}

// A division has a stage for each digit of its quotient. The first divides the start of the
// dividend, and each later one divides the row that the stage before it left.
pub spec fn amount_to_divide(rows: [Row], digits: [Digit], stage: Int) -> Int {
  if stage > 0 { return row_value(rows, digits, 2 + 2 * stage) }
  exact_value(number_in(rows, 2), digits, number_in(rows, 0).size - 1)
}

// Divide, multiply, subtract and bring down.
pub spec fn is_division_stage(rows: [Row], digits: [Digit], stage: Int) -> Bool {
  divisor = row_value(rows, digits, 1)
  if divisor == 0 { return false }

  column = number_in(rows, 0).size - 1 - stage
  amount = amount_to_divide(rows, digits, stage)
  left = amount % divisor
  brought_down = exact_digit(number_in(rows, 2), digits, column - 1)
  exact_digit(number_in(rows, 0), digits, column) == amount / divisor
    and row_value(rows, digits, 3 + 2 * stage) == amount - left
    and row_value(rows, digits, 4 + 2 * stage)
      == if column == 0 { left } else { 10 * left + brought_down }
}

// Each stage is right, and so are the quotient and the remainder.
pub spec fn is_long_division(rows: [Row], digits: [Digit]) -> Bool {
  divisor = row_value(rows, digits, 1)
  dividend = row_value(rows, digits, 2)
  divisor > 0
    and row_value(rows, digits, 0) == dividend / divisor
    and row_value(rows, digits, rows.size - 1) == dividend % divisor
    and every stage in 0..number_in(rows, 0).size { is_division_stage(rows, digits, stage) }
}

// The working is right, and no number of several digits begins with 0.
pub spec fn is_worked(operation: Operation, rows: [Row], digits: [Digit]) -> Bool {
  (every row in rows { row.number.size == 1 or digits.get(row.number.first) != 0 })
    and match operation {
      :multiplication => is_long_multiplication(rows, digits)
      :division => is_long_division(rows, digits)
    }
}

// A partial product ends under the digit that made it, and what's left after it ends under the
// digit that's brought down.
spec fn proper_column(operation: Operation, rows: [Row], index: Int) -> Int {
  if index < 3 or index == rows.size - 1 { return 0 }
  match operation {
    :multiplication => index - 2
    :division => number_in(rows, 0).size - index / 2
  }
}

// There's a row for each part of the working, with its own cells and in its proper column.
pub spec fn is_set_out(operation: Operation, rows: [Row]) -> Bool {
  working_rows = match operation {
    :multiplication => number_in(rows, 1).size
    :division => 2 * number_in(rows, 0).size
  }

  rows.size == 3 + working_rows
    and are_written(rows)
    and every index, row in rows { row.column == proper_column(operation, rows, index) }
}

// Each row has at least one digit and no unwritten zeros, and its cells follow the last row's.
pub spec fn are_written(rows: [Row]) -> Bool {
  (every row in rows { row.number.size >= 1 and row.number.shift == 0 })
    and every index in 1..rows.size {
      rows[index].number.first == rows[index - 1].number.first + rows[index - 1].number.size
    }
}
