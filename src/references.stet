// The lines of a graded book that lead from a puzzle to its hints, its steps and its answer.
import ./blocks { question_block }
import ./pages { Block }
import ./puzzles { Puzzle }

// Where a reader can look one puzzle up.
pub data References { small_hint: Int, bigger_hint: Int, steps: Int, answer: Int }

// The lines under a puzzle's heading that give the pages of its hint and its answer.
pub const reference_lines = 2

pub fn referring_block(number: Int, puzzle: Puzzle, references: References) -> Block {
  // It's the whole puzzle, with two more lines under its heading.
  claim result.size >= 3 and result[..1] + result[3..] == question_block(number, puzzle)
  claim result.size == question_block(number, puzzle).size + reference_lines

  var lines = question_block(number, puzzle)
  lines.insert(1, "Hint: page {references.small_hint}")
  lines.insert(2, "Answer: page {references.answer}")
  lines
}

pub fn References.after_small_hint(self) -> Text { "More: page {@bigger_hint}" }

pub fn References.after_bigger_hint(self) -> Text { "Steps: page {@steps}" }
