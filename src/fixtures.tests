// The sums and helpers that several modules' tests share.
import ./drawing
import ./facts { Cell }
import ./proofreader/proofreader { two_numbers }
import ./puzzles { Puzzle }
import ./solver { Skill, Technique }
import ./sums { Sum }

// Row  Number  Cells
// A    347     0 to 2
// B    26      3 and 4
// C    2082    5 to 8
// D    694     9 to 11
// E    9022    12 to 15
pub const product = sums.multiplication(347, 26)

// Row  Number  Cells
// A    26      0 and 1
// B    34      2 and 3
// C    902     4 to 6
// D    68      7 and 8
// E    222     9 to 11
// F    204     12 to 14
// G    18      15 and 16
pub const division = sums.division(902, 34)

pub const expert = Skill { techniques: Technique.all, longest_shortlist: 4 }

// With both operations, a graded book's second medium sum is one of its first four easy ones.
pub const seed_with_shared_sum = 3690

pub fn solved(sum: Sum, hidden: [Cell], skill: Skill) -> Puzzle {
  deductions = solver.solve(sum.form, sum.hiding(hidden), skill) else panic("it can be solved")
  Puzzle.of(sum, hidden, deductions) else panic("it was solved")
}

// Returns a puzzle's two numbers, smallest first. They're read from its drawing, so that no test of
// repeats relies on the key that the program compares.
pub fn numbers_of(puzzle: Puzzle) -> List<Int> {
  two_numbers(drawing.draw(puzzle.form, puzzle.answer.map(digit => some(digit))))
}
