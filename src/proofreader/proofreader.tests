// Checks a printed book as a careful reader would, from its text alone. Start here, at
// `check_book`. The rest of this folder is:
// - graded_proofreader, which checks a graded book's contents and references, and then comes here
// - brute_force, which reads a drawing and finds all of its solutions
// - worksheet, a pencil copy of a puzzle
// - reader, which follows the steps, and has reasons and column_reasons check each one
// - route_reader, which solves a puzzle from its bigger hint
// - calculator, which fills the boxes that take no reasoning
// - levels, which checks a puzzle's difficulty
// - phrases, which takes sentences apart
//
// So that one slip can't change both, it takes nothing from the program but the levels' names.
import ../difficulty { Difficulty }
import ./brute_force { is_aligned, read_numbers, solutions }
import ./levels { check_level }
import ./phrases { blanks, choices, unreadable }
import ./reader { Finding, Move }
import ./route_reader

pub data PrintedPage { title: Text, number: Int, blocks: List<List<Text>> }

pub fn read_pages(text: Str, width: Int, height: Int, first_page: Int) -> List<PrintedPage> {
  var pages = List<PrintedPage>()
  for page in text.split('\u{c}') {
    lines = page.lines().map(line => copy line)
    expect lines.size <= height
    expect lines.all(line => line.char_count() <= width)
    number = first_page + pages.size
    expect lines[1] == "Page {number}"
    blocks = lines[2..].split_where(line => line.is_empty()).map(block => copy block)
    pages.push(PrintedPage {
      title: lines[0],
      number,
      blocks: blocks.filter(block => not block.is_empty()),
    })
  }

  pages
}

fn continued_heading(number: Int, width: Int) -> List<Text> {
  line = "Puzzle {number}, continued"
  if line.size <= width { [line] } else { ["Puzzle {number},", "continued"] }
}

// Whichever page a reader opens, each line of a hint is under its own puzzle's number. This checks
// that, and strikes out the repeated headings so that the hints can be read straight through.
pub fn strike_continued_headings(edit pages: List<PrintedPage>, width: Int, height: Int) {
  for title in ["Small hints", "Bigger hints"] {
    var number = 0, is_page_full = false
    for edit page in pages {
      if page.title != title { continue }
      for at, edit block in page.blocks {
        size = block.size
        if block[0] == "Puzzle {number + 1}" {
          number += 1
        } else {
          heading = continued_heading(number, width)
          expect at == 0 and is_page_full
          expect block.first_items(heading.size) == heading and size > heading.size
          block.remove_range(0, heading.size)
        }

        is_page_full = size == height - 4
      }
    }
  }
}

fn blocks_in(pages: [PrintedPage], title: Str) -> List<List<Text>> {
  pages.filter(page => page.title == title).flat_map(page => page.blocks)
}

// Returns a section's drawings. Each has to be on the same page as its heading.
fn drawings_in(pages: [PrintedPage], title: Str) -> List<List<Text>> {
  var drawings = List<List<Text>>()
  for page in pages.filter(page => page.title == title) {
    for pair in page.blocks.chunks(2) {
      expect pair[0] == ["Puzzle {drawings.size + 1}"]
      drawings.push(pair[1])
    }
  }

  drawings
}

// The hints rely on each row's letter, which runs in reading order and is on the row's own line.
fn check_letters(drawing: [Text]) {
  var letters = ""
  for line in drawing {
    found = line.char_list().filter(char => char is 'A'..='Z')
    expect found.size == read_numbers([line]).size
    for letter in found { letters.push_char(letter) }
  }

  expect "ABCDEFGHIJK".starts_with(letters)
}

fn unwrapped(blocks: [List<Text>]) -> Text { blocks.map(block => block.join(" ")).join(" ") }

// Returns each puzzle's hint from a section.
fn hints_in(pages: [PrintedPage], title: Str) -> List<Text> {
  entries = unwrapped(blocks_in(pages, title)).split_text("Puzzle ").map(entry => copy entry.trim())
  expect entries[0] == ""
  List.filled_by(
    entries.size - 1,
    at => copy (entries[at + 1].strip_prefix("{at + 1} ") else unreadable(entries[at + 1])),
  )
}

// It points to the first step that takes thought, and says whether any come before that. A reader
// who goes there fills a box, unless she's warned that she won't.
fn check_small_hint(hint: Str, moves: [Move]) {
  first = moves.filter(move => not move.is_direct)[0]
  opening = if moves[0].is_direct {
    "Fill in what you can work out directly. Then look at"
  } else {
    "Start with"
  }

  warning = if first.findings[0].digits.size > 1 { " That gives only a shortlist." } else { "" }
  expect hint
    == "{opening} {first.line_name}, and think about {first.technique.lower_ascii()}.{warning}"
}

fn verb_for(move: Move) -> Text {
  if move.findings[0].digits.size == 1 { "Find" } else { "Shortlist" }
}

fn task_for(move: Move) -> Text { "{move.findings[0].box} by {move.technique.lower_ascii()}" }

// Its route follows the steps with these headings, and doesn't say the same thing twice in a row.
fn check_bigger_hint(hint: Str, moves: [Move]) {
  some([route, box, digit]) =
    blanks(hint, "_. The rest is arithmetic. To start you off, _ is _.") else unreadable(hint)
  stops = moves.filter(move => move.technique is "Last digits" | "Carries" | "Size limits")
  var entries: List<Text> = ["{verb_for(stops[0])} {task_for(stops[0])}"]
  for at in 1..stops.size {
    if verb_for(stops[at]) != verb_for(stops[at - 1]) {
      entries.push("{verb_for(stops[at]).lower_ascii()} {task_for(stops[at])}")
    } else if task_for(stops[at]) != task_for(stops[at - 1]) {
      entries.push(task_for(stops[at]))
    }
  }

  expect route == entries.join(", then ")
  expect stops.filter(move => verb_for(move) == "Find")[0].findings
    == [Finding { box, digits: choices(digit) }]
}

fn check_puzzle(puzzle: [Text], steps: [List<Text>], answer: [Text]) -> List<Move> {
  answer_rows = read_numbers(answer).map(number => number.pattern)
  expect solutions(puzzle) == [answer_rows.filter_map(row => row.to_int())]
  expect is_aligned(puzzle) and is_aligned(answer)
  check_letters(puzzle)
  check_letters(answer)

  rows = read_numbers(puzzle).map(number => number.pattern)
  expect rows != answer_rows
  for at, row in rows {
    expect not (row.starts_with("?") and answer_rows[at].starts_with("0"))
  }

  expect steps[1] == puzzle
  reader.follow(puzzle, unwrapped(steps[2..]), answer_rows)
}

// Returns an answer's top number and multiplier, or its quotient and divisor, smallest first.
pub fn two_numbers(answer: [Text]) -> List<Int> {
  read_numbers(answer)[..2].map(row => phrases.number(row.pattern)).sorted()
}

pub data Checked { drawing: List<Text>, moves: List<Move> }

pub fn check_book(
  text: Str,
  difficulty: Difficulty,
  width: Int,
  height: Int,
  count: Int,
  first_page: Int,
) -> List<Checked> {
  var pages = read_pages(text, width, height, first_page)
  strike_continued_headings(edit pages, width, height)
  check_pages(pages, List.filled(count, difficulty))
}

// `difficulties` has the level that each puzzle should be.
pub fn check_pages(pages: [PrintedPage], difficulties: [Difficulty]) -> List<Checked> {
  count = difficulties.size
  puzzles = drawings_in(pages, "Puzzles")
  answers = drawings_in(pages, "Answers")
  expect puzzles.size == count and answers.size == count
  expect Set.of(answers.map(answer => two_numbers(answer))).size == count

  small_hints = hints_in(pages, "Small hints")
  bigger_hints = hints_in(pages, "Bigger hints")
  expect small_hints.size == count and bigger_hints.size == count

  var checked = List<Checked>()
  for at, puzzle in puzzles {
    steps = blocks_in(pages, "Steps for {at + 1}")
    expect steps[0] == ["Puzzle {at + 1}"]
    moves = check_puzzle(puzzle, steps, answers[at])
    route_reader.follow(puzzle, bigger_hints[at], answers[at])
    check_small_hint(small_hints[at], moves)
    check_bigger_hint(bigger_hints[at], moves)
    check_level(puzzle, moves, difficulties[at])
    checked.push(Checked { drawing: puzzle, moves })
  }

  checked
}
