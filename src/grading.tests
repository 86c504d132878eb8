import ./fixtures { division, expert, product, solved }

const beginner = Skill { techniques: [:arithmetic], longest_shortlist: 1 }

fn is_plain_arithmetic(sum: sums.Sum, hidden: [Cell]) -> Bool {
  expect solver.solve(sum.form, sum.hiding(hidden), beginner) is none
  can_solve(solved(sum, hidden, expert), beginner)
}

test "a reader can divide the result by either number" {
  expect is_plain_arithmetic(product, [3, 4, 6, 10])
  expect is_plain_arithmetic(product, [1, 6, 10])
}

test "a reader can do a long division" {
  expect is_plain_arithmetic(division, [0, 1, 7, 9, 12, 15])
}

test "a reader can find the divisor from the dividend, the quotient and the remainder" {
  expect is_plain_arithmetic(division, [2, 7, 9, 12])
}

test "a reader can't divide numbers that still have boxes" {
  expect not is_plain_arithmetic(product, [4, 6, 13])
  expect not is_plain_arithmetic(division, [0, 1, 4, 7, 9, 12, 15])
  expect not is_plain_arithmetic(division, [2, 7, 9, 12, 15])
}
