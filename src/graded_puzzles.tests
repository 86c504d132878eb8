import ./fixtures { numbers_of, seed_with_shared_sum }
import ./plain_book
import ./sums { Operation }

const request = Request {
  page: PageSize { width: 40, height: 30 },
  operations: [:multiplication, :division],
  seed: 1,
}

// Counting past the largest seed goes on from the smallest.
fn seed_after(seed: Int, steps: Size) -> Int {
  if seed <= Int.max_value() - steps { return seed + steps }
  Int.min_value() + (steps - (Int.max_value() - seed) - 1)
}

// Returns the puzzles of the plain book that the owner's rules give a level.
fn plain_puzzles(wanted: Request, difficulty: Difficulty, count: Int) -> List<Puzzle> {
  page = PageSize { width: wanted.page.width, height: wanted.page.height - 2 }
  seed = seed_after(wanted.seed, Int(difficulty) * 1_000_000)
  plain_book.set_puzzles(Request { page, operations: wanted.operations, seed }, difficulty, count)
}

// The owner's rules for a level, a sentence at a time. `easier` has the levels before.
fn model_level(
  wanted: Request,
  difficulty: Difficulty,
  count: Int,
  easier: [Puzzle],
) -> List<Puzzle> {
  longer = plain_puzzles(wanted, difficulty, 2 * count + 20)
  easier_sums = easier.map(numbers_of)
  var chosen = List.filled_by(count, at => Int(at))
  for at in 0..count {
    if not easier_sums.has(numbers_of(longer[at])) { continue }
    var next = count
    while longer[next].form.operation != longer[at].form.operation
        or easier_sums.has(numbers_of(longer[next]))
        or chosen.has(next) {
      next += 1
    }

    chosen[at] = next
  }

  ranks = chosen.map(at => {
    headings = hints.worked_steps(longer[at]).map(step => step.heading)
    thoughtful = headings.count(
      heading => ["Last digits", "Carries", "Size limits"].any(name => heading.ends_with(name))
    )
    (thoughtful, headings.size, at)
  })

  ranks.sorted().map(rank => longer[rank.2])
}

fn model(wanted: Request, counts: Counts) -> List<Puzzle> {
  easy = model_level(wanted, :easy, counts.easy, [])
  medium = model_level(wanted, :medium, counts.medium, easy)
  easy + medium + model_level(wanted, :hard, counts.hard, easy + medium)
}

// The easy puzzle is a division with the first seed, and a multiplication with the second.
test "a medium puzzle on an easy puzzle's sum is replaced" {
  page = each(request.page, PageSize { width: 21, height: 20 })
  wanted = Request { ..request, page, seed: each(seed_with_shared_sum, 15_927) }
  repeat = numbers_of(plain_puzzles(wanted, :medium, 4)[1])
  expect plain_puzzles(wanted, :easy, 4).map(numbers_of).has(repeat)

  counts = Counts { easy: 4, medium: 4, hard: 0 }
  chosen = set_puzzles(wanted, counts)
  expect chosen.count(puzzle => numbers_of(puzzle) == repeat) == 1
  expect chosen == model(wanted, counts)
}

test "a hard puzzle on a medium puzzle's sum is replaced" {
  wanted = Request { page: PageSize { width: 24, height: 21 }, operations: [:division], seed: 198 }
  counts = Counts { easy: 6, medium: 9, hard: 6 }
  chosen = set_puzzles(wanted, counts)
  medium_sums = chosen[6..15].map(numbers_of)
  expect plain_puzzles(wanted, :hard, 6).count(puzzle => medium_sums.has(numbers_of(puzzle))) == 1
  expect chosen == model(wanted, counts)
}

test "each level has a plain book's puzzles, in order of effort" {
  counts = Counts { easy: 15, medium: each(0, 7), hard: 3 }
  wanted = Request { ..request, seed: each(0..3) }
  expect set_puzzles(wanted, counts) == model(wanted, counts)
}

test "every seed gives each level its own, whichever levels the book has" {
  set_time_limit(120s)
  seed = Int.max_value() - each(0, 999_999, 1_000_000, 1_999_999, 2_000_000)
  wanted = Request { ..request, seed }
  counts = Counts { easy: 0, medium: each(0, 1), hard: 1 }
  expect set_puzzles(wanted, counts) == model(wanted, counts)
}

fn row_values(puzzle: Puzzle) -> Set<Int> {
  Set.of(puzzle.form.rows.map(row => row.number.value(puzzle.answer)))
}

// Says whether a reader could copy three rows or more of some puzzle from another.
fn has_giveaway(puzzles: [Puzzle]) -> Bool {
  rows = puzzles.map(row_values)
  for later in 0..rows.size {
    if rows[..later].any(earlier => earlier.intersection(rows[later]).size >= 3) { return true }
  }

  false
}

test "the first easy puzzle doesn't give away the first medium one" {
  counts = Counts { easy: 2, medium: 2, hard: 1 }
  expect not has_giveaway(set_puzzles(Request { ..request, seed: 7 }, counts))
}

// Unrelated puzzles have that much in common in a few books out of a thousand.
test "one level gives another away no more often than by chance" {
  set_time_limit(120s)
  operation = each(Operation.all)
  first_seed = each(0, Int.min_value(), Int.max_value() - 19)
  wanted = Request { ..request, operations: [operation] }
  counts = Counts { easy: 1, medium: 1, hard: 1 }
  books = List.filled_by(20, at => set_puzzles(Request { ..wanted, seed: first_seed + at }, counts))
  expect books.count(puzzles => has_giveaway(puzzles)) <= 1
}

test "a level has only the sums that fit a page two lines shorter" {
  page = PageSize { width: 40, height: each(17..=20) }
  wanted = Request { ..request, page }
  counts = Counts { easy: 0, medium: 10, hard: 0 }
  expect set_puzzles(wanted, counts) == model_level(wanted, :medium, 10, [])
}

// Real repeats are rare, so this tries every choice of them among a level's first seven sums.
test "each repeat gets the next unused sum of its operation" {
  set_time_limit(120s)
  count = each(3, 4)
  repeats = plain_puzzles(request, :easy, 7).filter(_ => each(false, true))
  var in_book = Set.of(repeats.map(puzzle => puzzle.key))
  expect set_level(request, :easy, count, edit in_book)
    == model_level(request, :easy, count, repeats)
}

test "a graded book needs 21 characters, and two more lines than its most demanding level" {
  (operation, hard, height) = each(
    (Operation.multiplication, 0, 15),
    (Operation.multiplication, 1, 16),
    (Operation.division, 0, 17),
    (Operation.division, 1, 20),
  )
  page = PageSize { width: 21, height }
  wanted = Request { ..request, page, operations: [operation] }
  counts = Counts { easy: 4, medium: 4, hard }
  expect smallest_page(wanted, counts) == page
  expect set_puzzles(wanted, counts).size == 8 + hard

  smaller = each(PageSize { ..page, width: 20 }, PageSize { ..page, height: height - 1 })
  expect set_puzzles(Request { ..wanted, page: smaller }, counts) fails Refusal.page_too_small(_)
}
