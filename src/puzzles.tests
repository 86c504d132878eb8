import ./fixtures { product }

// This puzzle is 3□7 × 2□, with the partial product 2082.
const last_digit = Deduction { fact_index: 0, argument: :column(0, none), cells: [4] }
const divide = Deduction { fact_index: 0, argument: :arithmetic, cells: [1] }

test "a puzzle records what's known at each step" {
  puzzle = Puzzle.of(product, [1, 4], [last_digit, divide]) else panic("the deductions solve it")
  expect puzzle.shown[..5] == [3, none, 7, 2, none]
  expect puzzle.steps[0].after.known()[..5] == [3, none, 7, 2, 6]
  expect puzzle.steps[1].before == puzzle.steps[0].after
  expect puzzle.steps[1].after.known()[..5] == [3, 4, 7, 2, 6]
}

test "deductions that leave a box open make no puzzle" {
  expect Puzzle.of(product, [1, 4], [last_digit]) is none
}

test "a wrong sum makes no puzzle" {
  var sum = copy product
  sum.digits[15] = 3
  expect Puzzle.of(sum, [1, 4], [last_digit, divide]) is none
}

test "a remainder may be hidden unless it's 0" {
  remainder = each(0, 1)
  sum = sums.division(1428 + remainder, 34)
  cell = sum.digits.size - 1
  subtract = Deduction { fact_index: 5, argument: :arithmetic, cells: [cell] }
  expect (Puzzle.of(sum, [cell], [subtract]) is none) == (remainder == 0)
}
