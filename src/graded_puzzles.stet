// Chooses a graded book's puzzles, and puts them in order from the easiest to the hardest.
import ./difficulty { Difficulty }
import ./hints { needs_thought }
import ./pages { PageSize }
import ./plain_book { Refusal, Request }
import ./puzzles { Puzzle, SumKey, has_no_repeats }
import ./setter { Setter }
import ./sums { Operation }

pub type Count = Int where it >= 0

// What the editor asks for, with how many puzzles she wants of each level.
pub data GradedRequest {
  page: PageSize,
  operations: List<Operation>,
  easy: Count,
  medium: Count,
  hard: Count,
  seed: Int,
  first_page: Int = 1,
} where operations.size > 0

pub data LevelRanOut { difficulty: Difficulty, found: Int }

const min_width = 21

// The lines under a puzzle's heading that give the pages of its hint and its answer.
const reference_lines = 2

// Each level has a seed of its own, or its first sums would begin with the other levels' digits.
table seed_offset(difficulty: Difficulty) -> Int {
  :easy   => 0
  :medium => 1_000_000
  :hard   => 2_000_000
}

// Returns the book of one difficulty that a level takes its puzzles from.
fn GradedRequest.level(self, difficulty: Difficulty) -> Request {
  Request {
    page: PageSize { ..@page, height: @page.height - reference_lines },
    operations: @operations,
    difficulty,
    count: match difficulty {
      :easy => @easy
      :medium => @medium
      :hard => @hard
    },
    seed: @seed +% seed_offset(difficulty),
  }
}

fn GradedRequest.smallest_page(self) -> PageSize {
  var page = PageSize { width: min_width, height: 0 }
  for difficulty in Difficulty.all {
    level = @level(difficulty)
    if level.count == 0 { continue }

    needed = level.smallest_page()
    page.width = max(page.width, needed.width)
    page.height = max(page.height, needed.height + reference_lines)
  }

  page
}

fn effort(puzzle: Puzzle) -> (Int, Int) {
  (puzzle.steps.count(step => needs_thought(step)), puzzle.steps.size)
}

proof fn order_makes_no_repeats(before: [Puzzle], after: [Puzzle]) {
  require has_no_repeats(before), is_permutation(before, after)
  claim has_no_repeats(after)
}

// Counts the puzzles that a book has of the operation with this turn.
fn share(level: Request, turn: Size) -> Int {
  turns = level.operations.size
  level.count / turns + if turn < level.count % turns { 1 } else { 0 }
}

// Sets a level's puzzles on sums that aren't yet `used`, and sorts them.
fn set_level(level: Request, edit used: Set<SumKey>) -> List<Puzzle> {
  claim if succeeds {
    result.size == max(level.count, 0) and has_no_repeats(result)
  }

  claim if succeeds {
    every puzzle in result { used.has(puzzle.key) and not (old used).has(puzzle.key) }
  }

  claim every key: SumKey {
    if (old used).has(key) { used.has(key) }
  }

  shapes = level.operations.map(operation => level.shapes(operation))
  var wanted = List.filled_by(shapes.size, turn => share(level, turn))
  var setter = Setter(level.seed, level.difficulty), puzzles = List<Puzzle>(), turn = 0
  while puzzles.size < level.count {
    invariant every key: SumKey {
      if (old used).has(key) { used.has(key) }
    }

    invariant every puzzle in puzzles { used.has(puzzle.key) }
    invariant every puzzle in puzzles { not (old used).has(puzzle.key) }

    // An operation that has its share still takes its turn, as it would with a larger count.
    puzzle = setter.next(shapes[turn])
      else fail LevelRanOut { difficulty: level.difficulty, found: puzzles.size }
    if wanted[turn] > 0 and not used.has(puzzle.key) {
      wanted[turn] -= 1
      used.add(puzzle.key)
      puzzles.push(puzzle)
    }

    turn = (turn + 1) % shapes.size
  }

  spec unsorted = puzzles

  // The sort is stable, so a tie goes to the puzzle that was set first.
  puzzles.sort_by(puzzle => effort(puzzle))
  proof order_makes_no_repeats(unsorted, puzzles)
  puzzles
}

// Returns the easy puzzles, then the medium ones and then the hard ones.
pub fn set_puzzles(request: GradedRequest) -> List<Puzzle> {
  claim if succeeds { result.size == request.easy + request.medium + request.hard }
  claim if succeeds { has_no_repeats(result) }

  needed = request.smallest_page()
  if request.page.width < needed.width or request.page.height < needed.height {
    fail Refusal.page_too_small(needed)
  }

  var used = Set<SumKey>()
  easy = set_level(request.level(:easy), edit used)
  medium = set_level(request.level(:medium), edit used)
  hard = set_level(request.level(:hard), edit used)
  easy + medium + hard
}
