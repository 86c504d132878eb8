// Works out long multiplications and divisions in full, as they're done on paper.
import ./facts { Cell, Digit, Fact, Number, Place, satisfies }

pub type Operation = multiplication | division

// A written number, whose last digit stands `column` places from the right of the sum.
pub data Row { number: Number, column: Place }

// A worked sum without its digits. The rows are in reading order:
// - A multiplication has the top number, the multiplier, the partial products and the result.
// - A division has the quotient, the divisor and the dividend. Then, for each digit of the
//   quotient, it has the partial product and what's left, with the next digit brought down.
pub data Form { operation: Operation, rows: List<Row> = [], facts: List<Fact> = [] }

// Says whether the cell leads a number of several digits, and so can't hold 0.
pub fn Form.is_leading(self, cell: Cell) -> Bool {
  @rows.any(row => row.number.first == cell and row.number.size > 1)
}

pub spec fn is_correct(form: Form, digits: [Digit]) -> Bool {
  (every fact in form.facts { satisfies(digits, fact) })
    and every row in form.rows { row.number.size <= 1 or digits.get(row.number.first) != 0 }
}

pub fn Form.accepts(self, digits: [Digit]) -> Bool {
  claim result == is_correct(self, digits)

  @facts.all(fact => fact.holds(digits))
    and @rows.all(row => row.number.size <= 1 or digits[row.number.first] != 0)
}

pub data Sum { form: Form, digits: List<Digit> = [] }

fn digits_of(value: Size) -> List<Digit> { "{value}".bytes.map(byte => Digit(byte - '0')) }

// Adds a row, and returns the cells that hold it.
fn Sum.write(edit self, value: Size, column: Place = 0) -> Number {
  digits = digits_of(value)
  number = Number { first: @digits.size, size: digits.size }
  @digits.extend(digits)
  @form.rows.push(Row { number, column })
  number
}

pub fn multiplication(top: Size, multiplier: Size) -> Sum {
  var sum = Sum { form: Form { operation: :multiplication } }
  top_row = sum.write(top)
  multiplier_row = sum.write(multiplier)

  var terms = List<Number>()
  for column, factor in multiplier_row.cells().reversed() {
    product = sum.write(top * sum.digits[factor], column)
    sum.form.facts.push(Fact { kind: :product, terms: [top_row], factor, total: product })
    terms.push(Number { ..product, shift: column })
  }

  total = sum.write(top * multiplier)
  sum.form.facts.push(Fact { kind: :addition, terms, total })
  sum
}

// Writes what's left after a subtraction, followed by the dividend's digit for `column`.
fn Sum.bring_down(edit self, left: Size, dividend: Number, column: Place) -> Number {
  source = dividend.cell_at(column) else panic("the dividend has a digit in every column")
  row = @write(10 * left + @digits[source], column)
  @form.facts.push(Fact {
    kind: :brought_down,
    terms: [Number { first: source, size: 1 }],
    total: Number { first: row.first + row.size - 1, size: 1 },
  })

  row
}

pub fn division(dividend: Size, divisor: Size) -> Sum {
  // With a quotient of 0, the working would say nothing about the divisor.
  require 0 < divisor <= dividend

  var sum = Sum { form: Form { operation: :division } }
  quotient_row = sum.write(dividend / divisor)
  divisor_row = sum.write(divisor)
  dividend_row = sum.write(dividend)

  // The part of the dividend, or the later row, that the next product is taken from.
  var current = Number { ..dividend_row, size: dividend_row.size - quotient_row.size + 1 }
  for at, factor in quotient_row.cells() {
    column = quotient_row.size - 1 - at
    product = sum.write(divisor * sum.digits[factor], column)
    difference = current.value(sum.digits) - product.value(sum.digits)
    is_last = column == 0
    next = if is_last {
      sum.write(difference)
    } else {
      sum.bring_down(difference, dividend_row, column - 1)
    }

    left = if is_last { next } else { Number { ..next, size: next.size - 1 } }

    sum.form.facts.push(Fact { kind: :product, terms: [divisor_row], factor, total: product })
    sum.form.facts.push(Fact { kind: :subtraction, terms: [product, left], total: current })
    sum.form.facts.push(Fact { kind: :remainder, terms: [left], total: divisor_row })
    current = next
  }

  sum
}

// Returns what a reader sees in each cell, when the given ones are boxes.
pub fn Sum.hiding(self, hidden: [Cell]) -> List<Digit?> {
  List.filled_by(@digits.size, cell => if hidden.has(cell) { none } else { some(@digits[cell]) })
}

// In a correct sum, only a number that's 0 itself begins with one.
pub fn Sum.is_leading_zero(self, cell: Cell) -> Bool {
  @digits[cell] == 0 and @form.rows.any(row => row.number.first == cell)
}
