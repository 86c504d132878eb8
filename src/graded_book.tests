// This gives the hard level seed 2, which has a bigger hint that runs over three pages.
const request = Request {
  page: PageSize { width: 21, height: 20 },
  operations: [:multiplication, :division],
  seed: 2 - 2_000_000,
}

const easy_and_hard = Counts { easy: 1, medium: 0, hard: 2 }
const easy_and_medium = Counts { easy: 1, medium: 1, hard: 0 }

test "the contents list the parts that the book has" {
  expect make(request, easy_and_hard)[0].lines.join("\n").trim() == """
    Contents
    Page 1

    How to play ....... 2
    Easy puzzles ...... 5
    Hard puzzles ...... 6
    Small hints ....... 8
    Bigger hints ..... 10
    Steps ............ 16
    Answers .......... 54
    """
}

test "a long page number takes the place of dots, and is never cut" {
  (page, line) = each(
    (9999, "Medium puzzles . 9999"),
    (10_000, "Medium puzzles  10000"),
    (100_000, "Medium puzzles  100000"),
  )
  expect contents_line(PartStart { part: :level(:medium), page }, 21) == line
}

test "the contents give the pages' own numbers, wherever they begin" {
  printed = make(request, easy_and_medium, first_page: 9999)
  expect printed[0].lines[..6] == [
    "Contents",
    "Page 9999",
    "",
    "How to play ... 10000",
    "Easy puzzles .. 10002",
    "Medium puzzles  10003",
  ]
  expect printed[4].lines[..2] == ["Medium puzzles", "Page 10003"]
}

test "a book is refused if a line of its contents would be too wide" {
  expect make(request, easy_and_medium, first_page: 99_995)[0].lines.has("Medium puzzles  99999")
  expect make(request, easy_and_medium, first_page: 99_996) fails :too_wide
}

test "a puzzle leads to its answer, and from one hint to the next" {
  printed = make(request, easy_and_hard)
  expect printed[6].lines[3..7] == ["Puzzle 3", "Hint: page 9", "Answer: page 56", ""]
  expect printed[8].lines.last_items(2) == ["More: page 13", ""]

  // The bigger hint runs from page 13 to page 15.
  expect printed[12].lines[3] == "Puzzle 3"
  expect printed[14].lines[3..] == [
    "Puzzle 3, continued",
    "rest is arithmetic.",
    "To start you off,",
    "D1 is 3.",
    "Steps: page 31",
    "",
  ]
}

test "How to play explains shortlists only if there are hard puzzles" {
  hard = each(0, 1)
  printed = make(request, Counts { ..easy_and_medium, hard })
  expect printed.any(page => page.lines.has("A shortlist is the")) == (hard > 0)
}
