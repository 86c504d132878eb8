import ./fixtures { numbers_of }
import ./sums { Operation }

const request = Request {
  page: PageSize { width: 40, height: 30 },
  operations: [:multiplication, :division],
  seed: 1,
}

test "the hints come between the puzzles and the answers, smallest first" {
  var titles = make(request, :easy, count: 2).map(page => page.lines[0])
  titles.dedup()
  expect titles == [
    "How to play", "Puzzles", "Small hints", "Bigger hints", "Steps for 1", "Steps for 2",
    "Answers",
  ]
}

test "the book begins with the rules that its hints rely on" {
  text = make(request, :easy, count: 2)[0].lines.join(" ")
  expect text.contains("No number begins with a hidden 0.")
  expect text.contains("B2 means the second digit of row B, counting from the left.")
}

test "only a hard book's instructions end by explaining shortlists" {
  difficulty = each(Difficulty.all)
  text = make(request, difficulty, count: 2)[0].lines.join(" ")
  ending = if difficulty is :hard {
    "A shortlist is the few digits that a box could still hold. Note them down, and cross them out as you go."
  } else {
    "After those come all the steps, and then the answers."
  }

  expect text.trim().ends_with(ending)
}

test "the operations take turns" {
  operations = set_puzzles(request, :easy, count: 3).map(puzzle => puzzle.form.operation)
  expect operations == [:multiplication, :division, :multiplication]
}

// Easy sums are the fewest, so a book of this length would nearly always repeat one by chance.
test "no two puzzles in a long book have the same two numbers" {
  set_time_limit(120s)
  puzzles = set_puzzles(Request { ..request, seed: each(0..4) }, :easy, count: 250)
  expect Set.of(puzzles.map(numbers_of)).size == 250
}

test "a narrow page gets the sums that fit it" {
  wide = Request { ..request, operations: [:division] }
  narrow = Request { ..wide, page: PageSize { width: 19, height: 30 } }
  expect set_puzzles(wide, :medium, count: 12).any(puzzle => puzzle.form.rows[2].number.size == 5)
  expect set_puzzles(narrow, :medium, count: 12).all(puzzle => puzzle.form.rows[2].number.size <= 4)
}

test "the page that a refusal asks for is the smallest that works" {
  difficulty = each(Difficulty.all)
  wanted = Request { ..request, operations: [each(Operation.all)] }
  page = wanted.smallest_page(difficulty)
  expect make(Request { ..wanted, page }, difficulty, count: 4).size > 0

  smaller =
    each(PageSize { ..page, width: page.width - 1 }, PageSize { ..page, height: page.height - 1 })
  expect make(
    Request { ..wanted, page: smaller },
    difficulty,
    count: 4,
  ) fails Refusal.page_too_small(_)
}
