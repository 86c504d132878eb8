// Sets puzzles: makes up a sum, and hides its digits for as long as the solver can recover them.
import random { Rng }
import ./deductions { Deduction }
import ./difficulty { Difficulty, Shape }
import ./facts { Cell, Digit }
import ./grading
import ./puzzles { Puzzle, SumKey, sum_key }
import ./solver { Skill }
import ./sums { Sum }

// After this many sums in a row that are repeats or too easy, the setter has run out.
const max_attempts = 2_000

fn random_sum(edit rng: Rng, shape: Shape) -> Sum {
  base = rng.between(10.pow(shape.base_digits - 1) + 1, 10.pow(shape.base_digits) - 1)

  // Schools differ on how to write the row for a 0, and a 1 or a repeated digit only copies a row.
  var factors = 0
  for digit in rng.sample([2, 3, 4, 5, 6, 7, 8, 9], shape.factors) {
    factors = 10 * factors + digit
  }

  match shape.operation {
    :multiplication => sums.multiplication(base, factors)
    :division => sums.division(base * factors + rng.below(base), base)
  }
}

// Returns the cells that may be hidden, in the order to try them. Those in the first two rows come
// first: if these were left showing, the reader would only have to do the sum again.
fn hiding_order(edit rng: Rng, sum: Sum) -> List<Cell> {
  var cells = List.filled_by(sum.digits.size, cell => Cell(cell))
  cells.retain(cell => not sum.is_leading_zero(cell))
  rng.shuffle(edit cells)
  cells.sort_by(cell => cell >= sum.form.rows[2].number.first)
  cells
}

fn hide_digits(sum: Sum, order: [Cell], skill: Skill) -> Puzzle {
  var hidden = List<Cell>(), solution = List<Deduction>()
  for cell in order {
    hidden.push(cell)
    match solver.solve(sum.form, sum.hiding(hidden), skill) {
      some(found) => solution = found
      none => _ = hidden.pop()
    }
  }

  direct = solver.without_detours(sum.form, sum.hiding(hidden), solution, skill)
  Puzzle.of(sum, hidden, direct) else panic("the solver's deductions fill every box")
}

pub type Setter {
  rng: Rng,
  difficulty: Difficulty,
  pub readonly past_sums: Map<SumKey, List<Digit>>,  // the digits of each sum that it has set
}

pub fn Setter.new(seed: Int, difficulty: Difficulty) -> Setter {
  Setter { rng: random.new(seed), difficulty, past_sums: Map() }
}

// Returns a puzzle of one of the shapes, on a sum that this setter hasn't set, or none if it can't
// find one.
pub fn Setter.next(edit self, shapes: [Shape]) -> Puzzle? {
  claim if result is some(puzzle) {
    @past_sums.has(puzzle.key) and not (old @past_sums).has(puzzle.key)
  }

  claim every key: SumKey {
    if (old @past_sums).has(key) { @past_sums.has(key) }
  }

  for _ in 0..max_attempts {
    shape = try @rng.choice(shapes)
    sum = random_sum(edit @rng, shape)
    if @past_sums.get(sum_key(sum)) is some(digits) {
      // A repeat that isn't an exact copy uses up a hiding order. Every later puzzle depends on
      // that draw, so a seed would lose its book without it.
      if digits != sum.digits { _ = hiding_order(edit @rng, sum) }
      continue
    }

    puzzle = hide_digits(sum, hiding_order(edit @rng, sum), @difficulty.skill())
    if not grading.can_solve(puzzle, @difficulty.lesser_skill()) {
      @past_sums[puzzle.key] = sum.digits
      return puzzle
    }
  }

  none
}
