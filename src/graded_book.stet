// Makes a book that runs from easy to hard, with its contents and page references.
import ./book { hint_lines, instructions_section, paragraph, question_block, solution_sections }
import ./graded_puzzles { GradedRequest, set_puzzles }
import ./hints
import ./page_index { PageIndex, Part, PartStart, References }
import ./pages { Block, Page, PageSize, Section, lay_out }
import ./puzzles { Puzzle }

// A number that's too long makes the line too wide, and then no book is laid out.
fn contents_line(start: PartStart, width: Int) -> Text {
  ending = " {start.page}"
  "{start.part.caption} ".pad_end(width - ending.size, '.') + ending
}

fn referring_block(number: Int, puzzle: Puzzle, references: References) -> Block {
  var lines = question_block(number, puzzle)
  lines.insert(1, "Hint: page {references.small_hint}")
  lines.insert(2, "Answer: page {references.answer}")
  lines
}

fn small_hint_blocks(
  number: Int,
  puzzle: Puzzle,
  references: References,
  page: PageSize,
) -> List<Block> {
  var lines = hint_lines(number, hints.small_hint(puzzle), page.width)
  lines.push("More: page {references.bigger_hint}")
  paragraph(lines, page)
}

fn bigger_hint_blocks(
  number: Int,
  puzzle: Puzzle,
  references: References,
  page: PageSize,
) -> List<Block> {
  var lines = hint_lines(number, hints.bigger_hint(puzzle), page.width)
  lines.push("Steps: page {references.steps}")
  paragraph(lines, page)
}

fn sections(request: GradedRequest, puzzles: [Puzzle], index: PageIndex) -> List<Section> {
  page = request.page
  var questions = List<Block>(), small_hints = List<Block>(), bigger_hints = List<Block>()
  for at, puzzle in puzzles {
    references = index.puzzles[at]
    questions.push(referring_block(at + 1, puzzle, references))
    small_hints += small_hint_blocks(at + 1, puzzle, references, page)
    bigger_hints += bigger_hint_blocks(at + 1, puzzle, references, page)
  }

  // A level with no puzzles gets no pages.
  first_hard = request.easy + request.medium
  var all: List<Section> = [
    Section {
      title: "Contents",
      blocks: [index.parts.map(start => contents_line(start, page.width))],
    },
    instructions_section(page, has_shortlists: request.hard > 0),
    Section { title: Part.easy.caption, blocks: questions[..request.easy] },
    Section { title: Part.medium.caption, blocks: questions[request.easy..first_hard] },
    Section { title: Part.hard.caption, blocks: questions[first_hard..] },
    Section { title: Part.small_hints.caption, blocks: small_hints },
    Section { title: Part.bigger_hints.caption, blocks: bigger_hints },
  ]
  all.append(solution_sections(puzzles, page))
  all
}

pub fn make(request: GradedRequest) -> List<Page> {
  puzzles = set_puzzles(request)

  // Contents takes one page and a reference takes one line, whatever their numbers are. So a draft
  // without the numbers has everything on the same page as the book does.
  draft = lay_out(sections(request, puzzles, PageIndex.blank(puzzles.size)), request.page)
  index = PageIndex.of(draft, puzzles.size)
  printed = lay_out(sections(request, puzzles, index), request.page)
  if PageIndex.of(printed, puzzles.size) != index { panic("page numbers don't move anything") }
  printed
}
