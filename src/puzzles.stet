// A finished puzzle. The only way to make one is to follow its deductions to its answer, so the
// code that chooses boxes and searches for deductions needs no proofs of its own.
import ./deductions { Candidates, Deduction, allows, is_solution, keeps_shown }
import ./facts { Cell, Digit }
import ./sums { Form, Sum }
import ./working { is_worked, row_value }

// A deduction, with what the reader knows before and after it.
pub data Step { deduction: Deduction, before: Candidates, after: Candidates }

// Two sums are the same just when their keys are equal.
pub data SumKey { smaller: Int, larger: Int }

pub fn sum_key(sum: Sum) -> SumKey {
  first = sum.form.rows[0].number.value(sum.digits)
  second = sum.form.rows[1].number.value(sum.digits)
  SumKey { smaller: min(first, second), larger: max(first, second) }
}

pub type Puzzle {
  pub readonly form: Form,
  pub readonly shown: List<Digit?>,
  pub readonly answer: List<Digit>,
  pub readonly steps: List<Step>,
  pub readonly key: SumKey,
}
  // The answer is a solution, and there's no other.
  claim is_solution(@form, @shown, @answer)
  claim every digits: [Digit] {
    if is_solution(@form, @shown, digits) { digits == @answer }
  }

  // So it's the one way to fill the boxes that gives a correctly worked sum.
  claim every digits: [Digit] {
    (keeps_shown(@shown, digits) and is_worked(@form.operation, @form.rows, digits))
      == (digits == @answer)
  }

  // No step leads the reader away from the answer.
  claim every step in @steps { allows(step.before, @answer) and allows(step.after, @answer) }

  // The steps begin from the puzzle alone, and each takes up where the one before left off.
  claim if @steps.first() is some(first) { first.before == Candidates(@form, @shown) }
  claim every at in 1..@steps.size { @steps[at].before == @steps[at - 1].after }

  // The last step leaves no box open.
  claim if @steps.last() is some(last) {
    every digits in last.after.by_cell { digits.size == 1 }
  } else {
    every digit in @shown { digit is not none }
  }

  // No number begins with a hidden zero.
  claim every row in @form.rows {
    if @answer.get(row.number.first) == 0 { @shown.get(row.number.first) is some(some(_)) }
  }

  // The key has the sum's two numbers.
  claim @key.smaller == min(row_value(@form.rows, @answer, 0), row_value(@form.rows, @answer, 1))
  claim @key.larger == max(row_value(@form.rows, @answer, 0), row_value(@form.rows, @answer, 1))

// A sum's two numbers are its top number and multiplier, or its quotient and divisor.
spec fn two_numbers(puzzle: Puzzle) -> (Int, Int) {
  (row_value(puzzle.form.rows, puzzle.answer, 0), row_value(puzzle.form.rows, puzzle.answer, 1))
}

// The order of the numbers, the operation and the remainder make no difference to a reader.
pub spec fn is_same_sum(one: Puzzle, other: Puzzle) -> Bool {
  (a, b) = two_numbers(one)
  two_numbers(other) == (a, b) or two_numbers(other) == (b, a)
}

pub spec fn has_no_repeats(puzzles: [Puzzle]) -> Bool {
  every later in 0..puzzles.size {
    every earlier in 0..later { not is_same_sum(puzzles[earlier], puzzles[later]) }
  }
}

// Returns none unless the deductions recover every hidden cell, and none is a number's first 0.
pub fn Puzzle.of(sum: Sum, hidden: [Cell], deductions: [Deduction]) -> Puzzle? {
  form = sum.form
  shown = sum.hiding(hidden)
  if not form.accepts(sum.digits) { return none }
  if form.rows.any(row => sum.digits[row.number.first] == 0 and shown[row.number.first] is none) {
    return none
  }

  var candidates = Candidates(form, shown), steps = List<Step>()
  for deduction in deductions {
    invariant every digits: [Digit] {
      if is_solution(form, shown, digits) { allows(candidates, digits) }
    }

    invariant if steps.last() is some(last) {
      last.after == candidates
    } else {
      candidates == Candidates(form, shown)
    }

    before = copy candidates
    candidates.apply(form, deduction)
    steps.push(Step { deduction, before, after: candidates })
  }

  if not candidates.is_complete() { return none }
  Puzzle { form, shown, answer: sum.digits, steps, key: sum_key(sum) }
}
