// A reader who has a calculator and does no reasoning. It shares no code with the program.
import ./brute_force { is_multiplication }
import ./worksheet { Figure, Sheet, lines_of, rows_of }

// How to work out one figure from the values of some others.
type Formula = product | sum | difference | quotient | divisor

data Calculation { formula: Formula, inputs: List<Figure>, output: Figure }

fn Formula.of(self, values: [Int]) -> Int {
  match self {
    :product => values[0] * values[1]
    :sum => values.sum()
    :difference => values[0] - values[1..].sum()
    :quotient => values[0] / values[1]
    :divisor => (values[0] - values[1]) / values[2]
  }
}

// Each figure of an equation can be worked out from the rest.
fn rearranged(operands: [Figure], total: Figure, is_product: Bool) -> List<Calculation> {
  var found = operands.map(operand => Calculation {
    formula: if is_product { :quotient } else { :difference },
    inputs: [total] + operands.filter(other => other != operand),
    output: operand,
  })

  found.push(Calculation {
    formula: if is_product { :product } else { :sum },
    inputs: operands,
    output: total,
  })

  found
}

fn calculations(drawing: [Text]) -> List<Calculation> {
  rows = rows_of(drawing)
  last = rows[rows.size - 1]
  equations = lines_of(drawing).filter(line => line.relation is not :less_than)
  var found =
    equations.flat_map(line => rearranged(line.operands, line.total, line.relation is :times))
  if is_multiplication(drawing) { return found + rearranged(rows[..2], last, is_product: true) }

  [quotient, divisor, dividend, ..] = rows else panic("a division begins with three rows")
  for stage, subtraction in equations.filter(line => line.relation is :plus) {
    output = worksheet.lone_box(quotient.boxes[stage])
    found.push(Calculation { formula: :quotient, inputs: [subtraction.total, divisor], output })
  }

  found + [Calculation { formula: :divisor, inputs: [dividend, last, quotient], output: divisor }]
}

fn is_known(figure: Figure, sheet: Sheet) -> Bool { figure.boxes.all(box => sheet.is_filled(box)) }

// Does every calculation that it can, and copies each digit that's brought down.
pub fn fill_in(edit sheet: Sheet, drawing: [Text]) {
  possible = calculations(drawing)
  while possible.first_where(each => {
    not is_known(each.output, sheet) and each.inputs.all(input => is_known(input, sheet))
  }) is some(next) {
    var value = next.formula.of(next.inputs.map(input => sheet.least(input)))
    value /= 10.pow(next.output.zeros)
    for box in reverse next.output.boxes {
      sheet.digits[box] = [value % 10]
      value /= 10
    }
  }
}

// Returns the digits in reading order, with none for each box that the calculator leaves open.
pub fn work_out(drawing: [Text]) -> List<Int?> {
  var sheet = Sheet(drawing)
  fill_in(edit sheet, drawing)
  sheet.digits.map((_, digits) => if digits is [digit] { some(digit) } else { none })
}

test "the calculator divides, but doesn't reason about last digits" {
  expect work_out(["□ □", "3 4 │ 9 0 2", "□ □", "□ □ □", "□ □ □", "□ □"]).filter_map(digit => digit)
    == [2, 6, 3, 4, 9, 0, 2, 6, 8, 2, 2, 2, 2, 0, 4, 1, 8]
  expect work_out(["2 3", "× □ □", "□ □", "□ □", "9 6 6"]).filter_map(digit => digit)
    == [2, 3, 4, 2, 4, 6, 9, 2, 9, 6, 6]
  expect work_out(["2 3", "× 4 □", "□ 6", "□ □", "9 □ 6"])
    == [2, 3, 4, none, none, 6, 9, 2, 9, none, 6]
}
