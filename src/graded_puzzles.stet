// Chooses a graded book's puzzles, and puts them in order from the easiest to the hardest.
import ./difficulty { Difficulty }
import ./hints { needs_thought }
import ./pages { PageSize }
import ./puzzles { Puzzle, SumKey, has_no_repeats }
import ./references { reference_lines }
import ./requests { Refusal, Request }
import ./setter { Setter }

pub type Count = Int where it >= 0

// How many puzzles the editor wants of each level.
pub data Counts { easy: Count, medium: Count, hard: Count }

fn Counts.at(self, difficulty: Difficulty) -> Count {
  match difficulty {
    :easy => @easy
    :medium => @medium
    :hard => @hard
  }
}

const min_width = 21

// Each level has a seed of its own, or its first sums would begin with the other levels' digits.
table seed_offset(difficulty: Difficulty) -> Int {
  :easy   => 0
  :medium => 1_000_000
  :hard   => 2_000_000
}

// Returns the request for the plain book that has a level's puzzles.
fn level_request(request: Request, difficulty: Difficulty) -> Request {
  Request {
    ..request,
    page: PageSize { ..request.page, height: request.page.height - reference_lines },
    seed: request.seed +% seed_offset(difficulty),
  }
}

fn smallest_page(request: Request, counts: Counts) -> PageSize {
  var page = PageSize { width: min_width, height: 0 }
  for difficulty in Difficulty.all {
    if counts.at(difficulty) == 0 { continue }

    needed = request.smallest_page(difficulty)
    page.width = max(page.width, needed.width)
    page.height = max(page.height, needed.height + reference_lines)
  }

  page
}

fn effort(puzzle: Puzzle) -> (Int, Int) {
  (puzzle.steps.count(step => needs_thought(step)), puzzle.steps.size)
}

proof fn order_makes_no_repeats(before: [Puzzle], after: [Puzzle]) {
  require has_no_repeats(before), is_permutation(before, after)
  claim has_no_repeats(after)
}

// Counts the puzzles that a book has of the operation with this turn.
fn share(count: Count, turn: Size, turns: Size) -> Int {
  count / turns + if turn < count % turns { 1 } else { 0 }
}

// Sets a level's puzzles on sums that aren't yet `in_book`, adds those sums to it, and sorts the
// puzzles.
fn set_level(
  request: Request,
  difficulty: Difficulty,
  count: Count,
  edit in_book: Set<SumKey>,
) -> List<Puzzle> {
  claim if succeeds { result.size == count and has_no_repeats(result) }

  claim if succeeds {
    every puzzle in result {
      in_book.has(puzzle.key) and not (old in_book).has(puzzle.key)
    }
  }

  claim every key: SumKey {
    if (old in_book).has(key) { in_book.has(key) }
  }

  level = level_request(request, difficulty)
  shapes = level.shapes(difficulty)
  var wanted = List.filled_by(shapes.size, turn => share(count, turn, shapes.size))
  var setter = Setter(level.seed, difficulty), puzzles = List<Puzzle>(), turn = 0
  while puzzles.size < count {
    invariant every key: SumKey {
      if (old in_book).has(key) { in_book.has(key) }
    }

    invariant every puzzle in puzzles { in_book.has(puzzle.key) }
    invariant every puzzle in puzzles { not (old in_book).has(puzzle.key) }

    // An operation that has its share still takes its turn, as it would with a larger count.
    puzzle = setter.next(shapes[turn]) else fail Refusal.ran_out(difficulty, puzzles.size)
    if wanted[turn] > 0 and not in_book.has(puzzle.key) {
      wanted[turn] -= 1
      in_book.add(puzzle.key)
      puzzles.push(puzzle)
    }

    turn = (turn + 1) % shapes.size
  }

  spec unsorted = puzzles

  // The sort is stable, so a tie goes to the puzzle that was set first.
  puzzles.sort_by(puzzle => effort(puzzle))
  proof order_makes_no_repeats(unsorted, puzzles)
  puzzles
}

// Returns the easy puzzles, then the medium ones and then the hard ones.
pub fn set_puzzles(request: Request, counts: Counts) -> List<Puzzle> {
  claim if succeeds { result.size == counts.easy + counts.medium + counts.hard }
  claim if succeeds { has_no_repeats(result) }

  needed = smallest_page(request, counts)
  if request.page.width < needed.width or request.page.height < needed.height {
    fail Refusal.page_too_small(needed)
  }

  var in_book = Set<SumKey>()
  easy = set_level(request, :easy, counts.easy, edit in_book)
  medium = set_level(request, :medium, counts.medium, edit in_book)
  hard = set_level(request, :hard, counts.hard, edit in_book)
  easy + medium + hard
}
