// README.md's table of difficulties, as a check on a printed puzzle and its steps.
import ../difficulty { Difficulty }
import ./brute_force { is_multiplication, read_numbers }
import ./calculator
import ./reader { Move }

// The digits in a multiplication's two numbers, or in a divisor.
pub table sizes(difficulty: Difficulty) -> List<Text> {
  :easy   => ["2 × 2", "3 × 2", "÷ 2"]
  :medium => ["3 × 2", "4 × 2", "3 × 3", "÷ 2", "÷ 3"]
  :hard   => ["3 × 3", "4 × 3", "÷ 2", "÷ 3"]
}

pub fn size_of(drawing: [Text]) -> Text {
  digits = read_numbers(drawing).map(number => number.pattern.size)
  if is_multiplication(drawing) { "{digits[0]} × {digits[1]}" } else { "÷ {digits[1]}" }
}

pub fn longest_shortlist(moves: [Move]) -> Int {
  moves.flat_map(move => move.findings).map(finding => finding.digits.size).max()
    else panic("a puzzle has steps")
}

// Returns the level that the steps are meant for, or none if they're too easy or too hard for any.
fn level_of(moves: [Move]) -> Difficulty? {
  techniques = moves.filter(move => not move.is_direct).map(move => move.technique)
  match longest_shortlist(moves) {
    1 if techniques.is_empty() => none
    1 if techniques.all(technique => technique == "Last digits") => :easy
    1 => :medium
    2..=4 => :hard
    else => none
  }
}

pub fn check_level(drawing: [Text], moves: [Move], difficulty: Difficulty) {
  expect sizes(difficulty).has(size_of(drawing))
  expect level_of(moves) == difficulty
  expect calculator.work_out(drawing).has(none)
}
