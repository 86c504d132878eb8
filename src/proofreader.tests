// Checks a printed book as a careful reader would, from its text alone.
import ./brute_force { is_aligned, read_numbers, solutions }
import ./reader

data Page { title: Text, blocks: List<List<Text>> }

fn read_pages(text: Str, width: Int, height: Int) -> List<Page> {
  var pages = List<Page>()
  for page in text.split('\u{c}') {
    lines = page.lines().map(line => copy line)
    expect lines.size <= height
    expect lines.all(line => line.char_count() <= width)
    expect lines[1] == "Page {pages.size + 1}"
    blocks = lines[2..].split_where(line => line.is_empty()).map(block => copy block)
    pages.push(Page { title: lines[0], blocks: blocks.filter(block => not block.is_empty()) })
  }

  pages
}

fn blocks_in(pages: [Page], title: Str) -> List<List<Text>> {
  pages.filter(page => page.title == title).flat_map(page => page.blocks)
}

// Returns a section's drawings. Each has to be on the same page as its heading.
fn drawings_in(pages: [Page], title: Str) -> List<List<Text>> {
  var drawings = List<List<Text>>()
  for page in pages.filter(page => page.title == title) {
    for pair in page.blocks.chunks(2) {
      expect pair[0] == ["Puzzle {drawings.size + 1}"]
      drawings.push(pair[1])
    }
  }

  drawings
}

fn check_puzzle(puzzle: [Text], steps: [List<Text>], answer: [Text]) {
  answer_rows = read_numbers(answer).map(number => number.pattern)
  expect solutions(puzzle) == [answer_rows.filter_map(row => row.to_int())]
  expect is_aligned(puzzle) and is_aligned(answer)

  rows = read_numbers(puzzle).map(number => number.pattern)
  expect rows != answer_rows
  for at, row in rows {
    expect not (row.starts_with("?") and answer_rows[at].starts_with("0"))
  }

  expect steps[1] == puzzle
  reader.follow(puzzle, steps[2..].map(block => block.join(" ")).join(" "), answer_rows)
}

pub fn check_book(text: Str, width: Int, height: Int, count: Int) {
  pages = read_pages(text, width, height)
  puzzles = drawings_in(pages, "Puzzles")
  answers = drawings_in(pages, "Answers")
  expect puzzles.size == count and Set.of(answers).size == count
  for at, puzzle in puzzles {
    check_puzzle(puzzle, blocks_in(pages, "Steps for {at + 1}"), answers[at])
  }
}
