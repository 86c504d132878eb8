import ./proofreader { two_numbers }
import ./blocks

const request = Request {
  page: PageSize { width: 40, height: 30 },
  operations: [:multiplication, :division],
  difficulty: :easy,
  count: 2,
  seed: 1,
}

test "the hints come between the puzzles and the answers, smallest first" {
  var titles = make(request).map(page => page.lines[0])
  titles.dedup()
  expect titles == [
    "How to play", "Puzzles", "Small hints", "Bigger hints", "Steps for 1", "Steps for 2",
    "Answers",
  ]
}

test "the book begins with the rules that its hints rely on" {
  text = make(request)[0].lines.join(" ")
  expect text.contains("No number begins with a hidden 0.")
  expect text.contains("B2 means the second digit of row B, counting from the left.")
}

test "only a hard book's instructions end by explaining shortlists" {
  difficulty = each(Difficulty.all)
  text = make(Request { ..request, difficulty })[0].lines.join(" ")
  ending = if difficulty is :hard {
    "A shortlist is the few digits that a box could still hold. Note them down, and cross them out as you go."
  } else {
    "After those come all the steps, and then the answers."
  }

  expect text.trim().ends_with(ending)
}

test "the operations take turns" {
  operations = set_puzzles(Request { ..request, count: 3 }).map(puzzle => puzzle.form.operation)
  expect operations == [:multiplication, :division, :multiplication]
}

// Easy sums are the fewest, so a book of this length would nearly always repeat one by chance.
test "no two puzzles in a long book have the same two numbers" {
  set_time_limit(120s)
  puzzles = set_puzzles(Request { ..request, count: 250, seed: each(0..4) })
  pairs = puzzles.map(puzzle => two_numbers(blocks.answer_block(1, puzzle)[2..]))
  expect Set.of(pairs).size == 250
}

test "a narrow page gets the sums that fit it" {
  wide = Request { ..request, operations: [:division], difficulty: :medium, count: 12 }
  narrow = Request { ..wide, page: PageSize { width: 19, height: 30 } }
  expect set_puzzles(wide).any(puzzle => puzzle.form.rows[2].number.size == 5)
  expect set_puzzles(narrow).all(puzzle => puzzle.form.rows[2].number.size <= 4)
}

test "the page that a refusal asks for is the smallest that works" {
  wanted = Request {
    ..request,
    difficulty: each(Difficulty.all),
    operations: [each(Operation.all)],
    count: 4,
  }

  page = wanted.smallest_page()
  expect make(Request { ..wanted, page }).size > 0

  smaller =
    each(PageSize { ..page, width: page.width - 1 }, PageSize { ..page, height: page.height - 1 })
  expect make(Request { ..wanted, page: smaller }) fails Refusal.page_too_small(_)
}
