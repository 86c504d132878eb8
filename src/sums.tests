type Operand = Int where 1 <= it <= 999_999

// Returns the value and the column of each row.
fn written(sum: Sum) -> List<(Int, Int)> {
  sum.form.rows.map(row => (row.number.value(sum.digits), Int(row.column)))
}

expect written(multiplication(347, 26)) == [(347, 0), (26, 0), (2082, 0), (694, 1), (9022, 0)]

expect written(division(902, 34))
  == [(26, 0), (34, 0), (902, 0), (68, 1), (222, 0), (204, 0), (18, 0)]

expect written(division(1428, 34))
  == [(42, 0), (34, 0), (1428, 0), (136, 1), (68, 0), (68, 0), (0, 0)]

test "a worked sum is correct, and isn't once any digit is changed" (a: Operand, b: Operand) {
  sum = each(multiplication(a, b), division(max(a, b), min(a, b)))
  expect sum.form.accepts(sum.digits)

  for cell, digit in sum.digits {
    var changed = copy sum.digits
    changed[cell] = (digit + 1) % 10
    expect not sum.form.accepts(changed)
  }
}

test "a number can't begin with 0, even if the arithmetic works" {
  // This is 02 × 23 = 046, in the form of 12 × 23 = 276.
  expect not multiplication(12, 23).form.accepts([0, 2, 2, 3, 0, 6, 0, 4, 0, 4, 6])
}

test "a division can't leave as much as the divisor" {
  // This is 902 ÷ 34 = 25, remainder 52.
  digits: List<Digit> = [2, 5, 3, 4, 9, 0, 2, 6, 8, 2, 2, 2, 1, 7, 0, 5, 2]
  expect not division(902, 34).form.accepts(digits)
}
