// Makes the blocks and sections that both kinds of book have: How to play, the puzzles, the hints,
// the steps and the answers.
import ./drawing { box }
import ./facts { Digit }
import ./hints
import ./pages { Block, PageSize, Section, blocks_under, margin_lines }
import ./parts { Part, steps_title }
import ./prose { wrap }
import ./puzzles { Puzzle }
import ./sums { Form }

const basic_instructions: List<Text> = [
  "Each {box} hides one digit of a long multiplication or a long division. No number begins with a hidden 0.",
  "Each puzzle has just one solution, and you never need to guess.",
  "Each row has a letter. In the hints, B2 means the second digit of row B, counting from the left.",
  "The small hints say where to start, and the bigger hints give you a route. After those come all the steps, and then the answers.",
]

const shortlist_instructions: List<Text> = [
  "A shortlist is the few digits that a box could still hold. Note them down, and cross them out as you go.",
]

fn instructions(has_shortlists: Bool) -> List<Text> {
  if has_shortlists { basic_instructions + shortlist_instructions } else { basic_instructions }
}

pub fn heading(number: Int) -> Text { "Puzzle {number}" }

pub fn sum_block(number: Int, form: Form, shown: [Digit?]) -> Block {
  var lines: Block = [heading(number), ""]
  lines.append(drawing.draw(form, shown))
  lines
}

pub fn question_block(number: Int, puzzle: Puzzle) -> Block {
  claim result.first() == "Puzzle {number}"

  sum_block(number, puzzle.form, puzzle.shown)
}

pub fn answer_block(number: Int, puzzle: Puzzle) -> Block {
  claim result.first() == "Puzzle {number}"

  sum_block(number, puzzle.form, puzzle.answer.map(digit => some(digit)))
}

// Unlike a puzzle, a paragraph that's taller than the page may run on to the next.
fn paragraph(lines: [Text], page: PageSize) -> List<Block> {
  lines.chunks(page.height - margin_lines).map(chunk => copy chunk)
}

pub fn instructions_section(page: PageSize, has_shortlists: Bool) -> Section {
  claim result.title == "How to play"

  Section {
    title: Part.instructions.title(),
    blocks: instructions(has_shortlists).flat_map(text => paragraph(wrap(text, page.width), page)),
  }
}

// Puts a hint's lines under its puzzle's number. If they run on, each block but the last fills a
// page, so each later one begins a page and gives the number again.
fn hint_blocks(number: Int, lines: [Text], page: PageSize) -> List<Block> {
  spec later_heading = wrap("Puzzle {number}, continued", page.width)
  spec skipped = later_heading.size
  claim result.size > 0 and result[0].first() == "Puzzle {number}"
  claim every at in 1..result.size {
    result[at].size > skipped and result[at][..skipped] == later_heading
  }

  // No line is lost, and no block is too tall for the page.
  claim result[0][1..] + result[1..].flat_map(block => block[skipped..]) == lines
  claim every block in result { block.size <= page.height - margin_lines }

  room = page.height - margin_lines
  first = lines.first_items(room - 1)
  var blocks: List<Block> = [[heading(number)] + first]
  continued = wrap("{heading(number)}, continued", page.width)
  for chunk in lines[first.size..].chunks(room - continued.size) {
    invariant blocks.size > 0 and blocks[0].size > 0
    invariant every at in 1..blocks.size { blocks[at].size > skipped }
    invariant blocks[0][1..]
        + blocks[1..].flat_map(block => block[skipped..])
        + _rest.remaining().flat_map(rest => rest)
      == lines

    blocks.push(continued + chunk)
  }

  blocks
}

// `ending` gives the lines that follow the hint for the puzzle at each position.
pub fn hint_section(
  part: Part,
  puzzles: [Puzzle],
  page: PageSize,
  hint: fn(Puzzle) -> Text,
  ending: fn(Size) -> List<Text>,
) -> Section {
  claim result.title == part.title()

  var blocks = List<Block>()
  for at, puzzle in puzzles {
    blocks += hint_blocks(at + 1, wrap(hint(puzzle), page.width) + ending(at), page)
  }

  Section { title: part.title(), blocks }
}

// The puzzle is drawn again, so that the reader can fill it in without turning back.
fn steps_section(number: Int, puzzle: Puzzle, page: PageSize) -> Section {
  claim result.title == steps_title(number)
  claim result.blocks.first() == question_block(number, puzzle)

  var blocks: List<Block> = [question_block(number, puzzle)]
  for step in hints.worked_steps(puzzle) {
    blocks += paragraph(wrap(step.heading, page.width) + wrap(step.text, page.width), page)
  }

  Section { title: Part.steps(number).title(), blocks }
}

// Every book ends with each puzzle's steps, and then the answers.
pub fn solution_sections(puzzles: [Puzzle], page: PageSize) -> List<Section> {
  claim every title: Text {
    title.starts_with("Steps") or title == "Answers" or blocks_under(title, result) == []
  }

  claim blocks_under("Answers", result).size == puzzles.size
  claim every at, puzzle in puzzles {
    blocks_under("Answers", result)[at] == answer_block(at + 1, puzzle)
      and blocks_under(steps_title(at + 1), result).has(question_block(at + 1, puzzle))
  }

  var all = List<Section>(), answers = List<Block>()
  for at, puzzle in puzzles {
    invariant answers.size == at and all.size == at
    invariant every done in 0..at {
      answers[done] == answer_block(done + 1, puzzles[done])
        and all[done].title == steps_title(done + 1)
        and all[done].blocks.has(question_block(done + 1, puzzles[done]))
    }

    all.push(steps_section(at + 1, puzzle, page))
    answers.push(answer_block(at + 1, puzzle))
  }

  all.push(Section { title: Part.answers.title(), blocks: answers })
  prove blocks_under("Answers", all) == all[all.size - 1].blocks
  prove every at, puzzle in puzzles {
    blocks_under(all[at].title, all).has(question_block(at + 1, puzzle))
  } by {
    block_is_under_title(all, at, question_block(at + 1, puzzle))
  }

  all
}

proof fn block_is_under_title(all: [Section], at: Int, block: Block) {
  require 0 <= at < all.size, all[at].blocks.has(block)
  claim blocks_under(all[at].title, all).has(block)
}
