// Checks a graded book from its text alone. It turns to every page that the book names, and then
// strikes out the references and has the rest proofread like any other book.
import ../difficulty { Difficulty }
import ./phrases { unreadable }
import ./proofreader { Checked, PrintedPage, check_pages, read_pages, strike_continued_headings }

table level_named(title: Str) -> Difficulty? {
  "Easy puzzles"   => :easy
  "Medium puzzles" => :medium
  "Hard puzzles"   => :hard
  else             => none
}

fn check_parts(pages: [PrintedPage], difficulties: [Difficulty]) {
  var expected: List<Text> = ["Contents", "How to play"]
  for title in ["Easy puzzles", "Medium puzzles", "Hard puzzles"] {
    if difficulties.any(level => level_named(title) == level) { expected.push(title) }
  }

  expected += ["Small hints", "Bigger hints"]
  for number in 1..=difficulties.size { expected.push("Steps for {number}") }
  expected.push("Answers")

  var titles = pages.map(page => page.title)
  titles.dedup()
  expect titles == expected
}

fn check_contents(pages: [PrintedPage], width: Int) {
  var expected = List<Text>()
  for at in 1..pages.size {
    name = if pages[at].title == "Steps for 1" { "Steps" } else { pages[at].title }
    if pages[at].title == pages[at - 1].title or name.starts_with("Steps for") { continue }

    number = "{pages[at].number}"
    expected.push("{name} {".".repeat(width - name.size - number.size - 2)} {number}")
  }

  expect pages[0].blocks == [expected]
}

// Turns to the page that a line names, and looks there for this puzzle's heading under this title.
fn check_reference(pages: [PrintedPage], line: Str, label: Str, title: Str, puzzle: Int) {
  digits = line.strip_prefix("{label}: page ") else unreadable(line)
  page = pages.first_where(each => "{each.number}" == digits) else unreadable(line)
  expect page.title == title and page.blocks.any(block => block[0] == "Puzzle {puzzle}")
}

fn strike_puzzle_references(edit pages: List<PrintedPage>, difficulties: [Difficulty]) {
  printed = copy pages
  var number = 0
  for edit page in pages {
    level = level_named(page.title) else continue
    page.title = "Puzzles"
    for at in 0..page.blocks.size by 2 {
      number += 1
      expect difficulties[number - 1] == level
      [_, hint, answer] = page.blocks[at] else unreadable(page.blocks[at].join("\n"))
      check_reference(printed, hint, "Hint", "Small hints", number)
      check_reference(printed, answer, "Answer", "Answers", number)
      page.blocks[at].truncate(1)
    }
  }
}

data Position { page: Size, block: Size }

// Returns where each hint's last block is. A hint that runs on has several.
fn hint_ends(pages: [PrintedPage], title: Str) -> List<Position> {
  var ends = List<Position>()
  for page_at, page in pages {
    if page.title != title { continue }
    for at, block in page.blocks {
      if not block[0].starts_with("Puzzle ") { _ = ends.pop() }
      ends.push(Position { page: page_at, block: at })
    }
  }

  ends
}

fn strike_last_line(edit pages: List<PrintedPage>, end: Position) -> Text {
  pages[end.page].blocks[end.block].pop() else panic("a block has lines")
}

fn strike_hint_references(edit pages: List<PrintedPage>) {
  printed = copy pages
  for at, end in hint_ends(printed, "Small hints") {
    check_reference(printed, strike_last_line(edit pages, end), "More", "Bigger hints", at + 1)
  }

  for at, end in hint_ends(printed, "Bigger hints") {
    line = strike_last_line(edit pages, end)
    check_reference(printed, line, "Steps", "Steps for {at + 1}", at + 1)
  }
}

fn check_order(puzzles: [Checked], difficulties: [Difficulty]) {
  ranks = List.filled_by(puzzles.size, at => {
    moves = puzzles[at].moves
    thoughtful = moves.count(move => move.technique is "Last digits" | "Carries" | "Size limits")
    (Int(difficulties[at]), thoughtful, moves.size)
  })

  expect ranks.is_sorted()
}

pub fn check_graded_book(
  text: Str,
  width: Int,
  height: Int,
  easy: Size,
  medium: Size,
  hard: Size,
  first_page: Int,
) -> List<Checked> {
  difficulties = List.filled(easy, Difficulty.easy)
    + List.filled(medium, Difficulty.medium)
    + List.filled(hard, Difficulty.hard)
  var pages = read_pages(text, width, height, first_page)
  check_parts(pages, difficulties)
  check_contents(pages, width)
  strike_puzzle_references(edit pages, difficulties)
  strike_continued_headings(edit pages, width, height)
  strike_hint_references(edit pages)
  expect not pages.any(page => page.blocks.any(block => block.any(line => line.contains(": page"))))
  puzzles = check_pages(pages, difficulties)
  check_order(puzzles, difficulties)
  puzzles
}
