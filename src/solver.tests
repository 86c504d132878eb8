import ./fixtures { expert, product }
import ./puzzles

fn is_solved(hidden: [facts.Cell], techniques: [Technique], longest_shortlist: Size = 1) -> Bool {
  solve(product.form, product.hiding(hidden), Skill { techniques, longest_shortlist }) is not none
}

test "arithmetic is enough to redo the working" {
  expect is_solved([5, 6, 7, 8, 9, 10, 11, 12, 13, 14, 15], [:arithmetic])
}

test "last digits find a multiplier that arithmetic can't" {
  expect not is_solved([4, 6, 13], [:arithmetic])
  expect is_solved([4, 6, 13], [:arithmetic, :last_digits])
}

test "carries find a digit in the middle of a number" {
  hidden: List<facts.Cell> = [1, 5, 7, 9, 12]
  expect not is_solved(hidden, [:arithmetic, :last_digits])
  expect is_solved(hidden, [:arithmetic, :carries, :size_limits], 2)
}

test "size limits find a leading digit" {
  expect not is_solved([0, 6, 10, 13], [:arithmetic, :last_digits])
  expect is_solved([0, 6, 10, 13], [:arithmetic, :size_limits])
}

test "the solver doesn't choose between two solutions" {
  // 347 × 26 and 347 × 27 both fit.
  expect not is_solved([4, 6, 7, 8, 13, 14, 15], Technique.all, 9)
}

test "a shortlist that's never used is left out" {
  shown = product.hiding([1, 4, 6])
  direct = solve(product.form, shown, expert) else panic("it has a solution")
  detour = Deduction { fact_index: 0, argument: :size_limits, cells: [4] }
  expect can_follow(product.form, shown, [detour] + direct, expert)
  expect without_detours(product.form, shown, [detour] + direct, expert) == direct
}

type Operand = Int where 11 <= it <= 999

test "whatever the solver finds makes a puzzle" (a: Operand, b: Operand, picks: List<u8>) {
  sum = each(sums.multiplication(a, b), sums.division(a * b + 7, b))
  hidden =
    picks.map(pick => facts.Cell(Int(pick) % sum.digits.size)).filter(cell => sum.digits[cell] != 0)
  shown = sum.hiding(hidden)
  deductions = solve(sum.form, shown, expert) else return
  expect puzzles.Puzzle.of(sum, hidden, without_detours(sum.form, shown, deductions, expert))
    is not none
}
