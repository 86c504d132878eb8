// Works out long multiplications and divisions in full, as they're done on paper.
import ./facts { Cell, Digit, Fact, Number, Place, exact_digit, exact_sum, exact_value, satisfies }
import ./working {
  amount_to_divide, are_written, is_division_stage, is_long_division, is_long_multiplication,
  is_set_out, is_worked, row_value,
}

part proofs/sums

pub type Operation = multiplication | division

// A written number, whose last digit stands `column` places from the right of the sum.
pub data Row { number: Number, column: Place }

// A worked sum without its digits. The rows are in reading order:
// - A multiplication has the top number, the multiplier, the partial products and the result.
// - A division has the quotient, the divisor and the dividend. Then, for each digit of the
//   quotient, it has the partial product and what's left, with the next digit brought down.
pub type Form {
  pub readonly operation: Operation,
  pub readonly rows: List<Row>,
  pub readonly facts: List<Fact>,
}
  claim is_set_out(@operation, @rows)

  // The facts allow every correctly worked sum, and nothing else.
  claim every digits: [Digit] {
    is_correct(self, digits) == is_worked(@operation, @rows, digits)
  }

fn Form.new(operation: Operation, take rows: List<Row>) -> Form {
  proved require is_set_out(operation, rows)

  found = match operation {
    :multiplication => multiplication_facts(rows)
    :division => division_facts(rows)
  }

  Form { operation, rows, facts: found }
}

fn digit_cell(number: Number, place: Place) -> Cell {
  number.cell_at(place) else panic("the number has a digit in this column")
}

fn product_fact(base: Number, factors: Number, place: Place, product: Number) -> Fact {
  claim every digits: [Digit] {
    satisfies(digits, result)
      == (exact_value(product, digits, 0)
        == exact_value(base, digits, 0) * exact_digit(factors, digits, place))
  }

  Fact { kind: :product, terms: [base], factor: digit_cell(factors, place), total: product }
}

fn multiplication_facts(rows: [Row]) -> List<Fact> {
  proved require are_written(rows), rows.size >= 2, rows.size == 3 + rows[1].number.size
  claim every digits: [Digit] {
    all_hold(result, digits) == is_long_multiplication(rows, digits)
  }

  top = rows[0].number
  multiplier = rows[1].number
  products = List.filled_by(
    multiplier.size,
    place => product_fact(top, multiplier, place, rows[2 + place].number),
  )
  terms =
    List.filled_by(multiplier.size, place => Number { ..rows[2 + place].number, shift: place })
  addition = Fact { kind: :addition, terms, total: rows[2 + multiplier.size].number }
  prove every digits: [Digit] {
    all_hold(products, digits) == every place in 0..multiplier.size {
      row_value(rows, digits, 2 + place)
        == row_value(rows, digits, 0) * exact_digit(multiplier, digits, place)
    }
  }

  prove every digits: [Digit] {
    if all_hold(products, digits) {
      exact_sum(addition.terms, digits, 0)
        == row_value(rows, digits, 0) * row_value(rows, digits, 1)
    }
  } by {
    products_add_up(rows, addition.terms, digits)
  }

  products + [addition]
}

// Returns a number's first digits, as far as a column.
fn start_of(number: Number, place: Place) -> Number {
  proved require number.shift == 0
  claim every digits: [Digit] {
    exact_value(result, digits, 0) == exact_value(number, digits, place)
  } by {
    start_drops_digits(number, result, digits, 0)
  }

  Number { ..number, size: number.size - place }
}

fn lone_digit(number: Number, place: Place) -> Number {
  claim every digits: [Digit] {
    exact_value(result, digits, 0) == exact_digit(number, digits, place)
  }

  Number { first: digit_cell(number, place), size: 1 }
}

// Says that the divisor goes into `current` as often as the quotient's digit in this column says.
fn taking_away_facts(
  current: Number,
  divisor: Number,
  quotient: Number,
  column: Place,
  product: Number,
  left: Number,
) -> List<Fact> {
  claim every digits: [Digit] {
    amount = exact_value(current, digits, 0)
    divisor_value = exact_value(divisor, digits, 0)
    all_hold(result, digits)
      == (divisor_value > 0
        and exact_digit(quotient, digits, column) == amount / divisor_value
        and exact_value(product, digits, 0) == amount - amount % divisor_value
        and exact_value(left, digits, 0) == amount % divisor_value)
  } by {
    division_is_unique(
      exact_value(current, digits, 0),
      exact_value(divisor, digits, 0),
      exact_digit(quotient, digits, column),
      exact_value(left, digits, 0),
    )
  }

  [
    product_fact(divisor, quotient, column, product),
    Fact { kind: :subtraction, terms: [product, left], total: current },
    Fact { kind: :remainder, terms: [left], total: divisor },
  ]
}

// Returns the facts for one digit of the quotient, counting from the left.
fn stage_facts(rows: [Row], stage: Size) -> List<Fact> {
  proved require has_division_rows(rows), stage < rows[0].number.size
  claim every digits: [Digit] {
    all_hold(result, digits) == is_division_stage(rows, digits, stage)
  }

  quotient = rows[0].number
  divisor = rows[1].number
  dividend = rows[2].number
  column = quotient.size - 1 - stage

  // The part of the dividend, or the later row, that the product is taken from.
  current = if stage == 0 { start_of(dividend, column) } else { rows[2 + 2 * stage].number }
  product = rows[3 + 2 * stage].number
  next = rows[4 + 2 * stage].number
  left = if column == 0 { next } else { start_of(next, 1) }

  taking_away = taking_away_facts(current, divisor, quotient, column, product, left)
  if column == 0 { return taking_away }

  source = lone_digit(dividend, column - 1)
  [Fact { kind: :brought_down, terms: [source], total: lone_digit(next, 0) }] + taking_away
}

fn division_facts(rows: [Row]) -> List<Fact> {
  proved require has_division_rows(rows)
  claim every digits: [Digit] { all_hold(result, digits) == is_long_division(rows, digits) } by {
    if all_hold(result, digits) { stages_make_division(rows, digits) }
  }

  var found = List<Fact>()
  for stage in 0..rows[0].number.size {
    invariant every digits: [Digit] {
      all_hold(found, digits) == every done in 0..stage { is_division_stage(rows, digits, done) }
    }

    found += stage_facts(rows, stage)
  }

  found
}

// Says whether the cell leads a number of several digits, and so can't hold 0.
pub fn Form.is_leading(self, cell: Cell) -> Bool {
  @rows.any(row => row.number.first == cell and row.number.size > 1)
}

pub spec fn is_correct(form: Form, digits: [Digit]) -> Bool {
  (every fact in form.facts { satisfies(digits, fact) })
    and every row in form.rows { row.number.size <= 1 or digits.get(row.number.first) != 0 }
}

pub fn Form.accepts(self, digits: [Digit]) -> Bool {
  claim result == is_correct(self, digits)

  @facts.all(fact => fact.holds(digits))
    and @rows.all(row => row.number.size <= 1 or digits[row.number.first] != 0)
}

pub data Sum { form: Form, digits: List<Digit> }

fn digits_of(value: Size) -> List<Digit> { "{value}".bytes.map(byte => Digit(byte - '0')) }

// The rows of a sum that have been written so far.
type Draft { rows: List<Row> = [], digits: List<Digit> = [] }
  claim are_written(@rows)
  claim if @rows.last() is some(row) { row.number.first + row.number.size == @digits.size }

fn Draft.write(edit self, value: Size, column: Place = 0) {
  digits = digits_of(value)
  @rows.push(Row { number: Number { first: @digits.size, size: digits.size }, column })
  @digits.extend(digits)
}

pub fn multiplication(top: Size, multiplier: Size) -> Sum {
  var draft = Draft {}
  draft.write(top)
  draft.write(multiplier)
  for column, digit in digits_of(multiplier).reversed() { draft.write(top * digit, column) }

  draft.write(top * multiplier)
  Sum { form: Form(:multiplication, draft.rows), digits: draft.digits }
}

pub fn division(dividend: Size, divisor: Size) -> Sum {
  // With a quotient of 0, the working would say nothing about the divisor.
  require 0 < divisor <= dividend

  var draft = Draft {}
  quotient = dividend / divisor
  draft.write(quotient)
  draft.write(divisor)
  draft.write(dividend)

  factors = digits_of(quotient)
  for stage, digit in factors {
    invariant draft.rows.size == 3 + 2 * stage and draft.rows[0].number.size == factors.size
    invariant every index, row in draft.rows {
      row.column == if index < 3 { 0 } else { max(factors.size - index / 2, 0) }
    }

    column = factors.size - 1 - stage
    draft.write(divisor * digit, column)
    left = dividend / 10.pow(column) % divisor
    if column == 0 {
      draft.write(left)
    } else {
      brought_down = dividend / 10.pow(column - 1) % 10
      draft.write(10 * left + brought_down, column - 1)
    }
  }

  Sum { form: Form(:division, draft.rows), digits: draft.digits }
}

// Returns what a reader sees in each cell, when the given ones are boxes.
pub fn Sum.hiding(self, hidden: [Cell]) -> List<Digit?> {
  List.filled_by(@digits.size, cell => if hidden.has(cell) { none } else { some(@digits[cell]) })
}

// In a correct sum, only a number that's 0 itself begins with one.
pub fn Sum.is_leading_zero(self, cell: Cell) -> Bool {
  @digits[cell] == 0 and @form.rows.any(row => row.number.first == cell)
}
