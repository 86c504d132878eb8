import ./drawing
import ./fixtures { numbers_of }
import ./hints
import ./proofreader/brute_force
import ./proofreader/calculator
import ./proofreader/reader
import ./prose

fn first_puzzle(seed: Int, difficulty: Difficulty, operation: sums.Operation) -> Puzzle {
  var setter = Setter(seed, difficulty)
  setter.next(difficulty.shapes(operation)) else panic("a new setter finds a puzzle")
}

test "brute force finds the answer and nothing else" (
  seed: Int,
  difficulty: Difficulty,
  operation: sums.Operation,
) {
  puzzle = first_puzzle(seed, difficulty, operation)
  lines = drawing.draw(puzzle.form, puzzle.shown)
  expect brute_force.solutions(lines)
    == [puzzle.form.rows.map(row => row.number.value(puzzle.answer))]
  expect brute_force.is_aligned(lines)
  expect brute_force.is_multiplication(lines) == (operation == :multiplication)
}

test "no further digit could be hidden" {
  difficulty = each(Difficulty.all)
  puzzle = first_puzzle(each(0..10), difficulty, each(sums.Operation.all))
  sum = Sum { form: puzzle.form, digits: puzzle.answer }
  for cell, digit in puzzle.shown {
    if digit is none or sum.is_leading_zero(cell) { continue }
    var fewer = copy puzzle.shown
    fewer[cell] = none
    expect solver.solve(puzzle.form, fewer, difficulty.skill()) is none
  }
}

test "each level asks more than the one below" {
  difficulty = each(Difficulty.all)
  steps = first_puzzle(each(0..10), difficulty, each(sums.Operation.all)).steps
  is_basic = steps.all(step => step.deduction.argument is :arithmetic | :column(0, _))
  has_shortlist = steps.any(step => step.deduction.cells.any(cell => step.after.is_open(cell)))
  expect steps.any(step => step.deduction.argument is not :arithmetic)
  expect has_shortlist == (difficulty == :hard)
  expect (is_basic and not has_shortlist) == (difficulty == :easy)
}

test "the setter runs out rather than repeat a sum" {
  var setter = Setter(1, :easy), pairs = List<List<Int>>()
  while setter.next([Shape { operation: :multiplication, base_digits: 1, factors: 2 }])
      is some(puzzle) {
    expect not pairs.has(numbers_of(puzzle))
    pairs.push(numbers_of(puzzle))
  }

  expect pairs.size > 100
}

// Sets easy puzzles with no thought for repeats but exact copies, and stops before the first
// repeat.
fn puzzles_before_repeat(seed: Int, shapes: [Shape]) -> List<Puzzle> {
  var rng = random.new(seed), set = List<Puzzle>()
  loop {
    shape = rng.choice(shapes) else panic("there are shapes")
    sum = random_sum(edit rng, shape)
    if set.any(earlier => earlier.answer == sum.digits) { continue }

    puzzle = hide_digits(sum, hiding_order(edit rng, sum), Difficulty.easy.skill())
    if grading.can_solve(puzzle, Difficulty.easy.lesser_skill()) { continue }
    if set.any(earlier => numbers_of(earlier) == numbers_of(puzzle)) { return set }
    set.push(puzzle)
  }
}

// There are few sums of these shapes, so copies and repeats that are too easy often come up first.
test "avoiding repeats changes no puzzle before the first one" {
  seed = each(0..30)
  shapes = sums.Operation.all.map(operation => Shape { operation, base_digits: 1, factors: 2 })
  var setter = Setter(seed, :easy)
  for expected in puzzles_before_repeat(seed, shapes) {
    puzzle = setter.next(shapes) else panic("the setter hasn't run out")
    expect (puzzle.answer, puzzle.shown) == (expected.answer, expected.shown)
  }
}

test "no partial product is 0 or a copy of another row" {
  puzzle = first_puzzle(each(0..20), :medium, each(sums.Operation.all))
  factors = puzzle.form.facts.filter_map(fact => fact.factor).map(cell => puzzle.answer[cell])
  expect factors.all(digit => digit >= 2) and Set.of(factors).size == factors.size
}

table reader_below(difficulty: Difficulty) -> List<solver.Technique> {
  :easy   => [:arithmetic]
  :medium => [:arithmetic, :last_digits]
  :hard   => [:arithmetic, :last_digits, :carries, :size_limits]
}

// This reader turns to a calculator whenever the deductions run out.
fn is_solved_with_calculator(puzzle: Puzzle, skill: Skill) -> Bool {
  var candidates = deductions.Candidates(puzzle.form, puzzle.shown)
  loop {
    _ = solver.deduce(puzzle.form, edit candidates, skill)
    known = candidates.known()
    for cell, found in calculator.work_out(drawing.draw(puzzle.form, known)) {
      if found is some(digit) { candidates.by_cell[cell] = [Digit(digit)] }
    }

    if candidates.known() == known { return candidates.is_complete() }
  }
}

test "a reader from the level below gets stuck, even with a calculator" {
  set_time_limit(120s)
  difficulty = each(Difficulty.all)
  skill = Skill { techniques: reader_below(difficulty), longest_shortlist: 1 }
  puzzle = first_puzzle(each(0..150), difficulty, each(sums.Operation.all))
  expect not is_solved_with_calculator(puzzle, skill)
}

// Such sums are rare above the easy level, and these seeds begin with one.
test "the setter passes over a sum that dividing would make a level easier" {
  (seed, difficulty) = each((198, Difficulty.medium), (215, Difficulty.hard))
  skill = Skill { techniques: reader_below(difficulty), longest_shortlist: 1 }
  expect not is_solved_with_calculator(first_puzzle(seed, difficulty, :division), skill)
}

// A long book has few of these, and their zeros and repeats make for the oddest sentences.
test "a reader can follow the steps for round and repetitive numbers" {
  base = each(10, 11, 100, 101, 111, 1000, 1001, 1100) * each(2, 5, 9)
  sum = each(sums.multiplication(base, 47), sums.division(base * 47 + 3, base))
  var rng = random.new(each(0..3))
  skill = each(Difficulty.medium, Difficulty.hard).skill()
  puzzle = hide_digits(sum, hiding_order(edit rng, sum), skill)
  steps = hints.worked_steps(puzzle).flat_map(step => prose.wrap("{step.heading} {step.text}", 40))
  answer = sum.form.rows.map(row => "{row.number.value(sum.digits)}")
  _ = reader.follow(drawing.draw(puzzle.form, puzzle.shown), steps.join(" "), answer)
}
