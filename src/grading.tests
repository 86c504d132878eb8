const beginner = Skill { techniques: [:arithmetic], longest_shortlist: 1 }
const expert = Skill { techniques: solver.Technique.all, longest_shortlist: 4 }

// The cells of A begin at 0, B at 3, C at 5, D at 9 and E at 12.
const product = sums.multiplication(347, 26)

// The cells of A begin at 0, B at 2, C at 4, D at 7, E at 9, F at 12 and G at 15.
const division = sums.division(902, 34)

fn is_plain_arithmetic(sum: sums.Sum, hidden: [Cell]) -> Bool {
  shown = sum.hiding(hidden)
  expect solver.solve(sum.form, shown, beginner) is none
  solution = solver.solve(sum.form, shown, expert) else panic("it can be solved")
  can_solve(Puzzle.of(sum, hidden, solution) else panic("it was solved"), beginner)
}

test "a reader can divide the result by either number" {
  expect is_plain_arithmetic(product, [3, 4, 6, 10])
  expect is_plain_arithmetic(product, [1, 6, 10])
}

test "a reader can do a long division" {
  expect is_plain_arithmetic(division, [0, 1, 7, 9, 12, 15])
}

test "a reader can find the divisor from the dividend, the quotient and the remainder" {
  expect is_plain_arithmetic(division, [2, 7, 9, 12])
}

test "a reader can't divide numbers that still have boxes" {
  expect not is_plain_arithmetic(product, [4, 6, 13])
  expect not is_plain_arithmetic(division, [0, 1, 4, 7, 9, 12, 15])
  expect not is_plain_arithmetic(division, [2, 7, 9, 12, 15])
}
