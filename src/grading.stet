// Judges whether a reader could solve a puzzle. The solver's deductions each use one line of the
// working, but any reader can also divide one known number by another, wherever they stand.
import ./deductions { Candidates }
import ./facts { Cell }
import ./puzzles { Puzzle }
import ./solver { Skill }
import ./sums { Form }

// A plain division, which fills some cells once the given ones are known.
data Shortcut { given: List<Cell>, fills: List<Cell> }

fn row_cells(form: Form) -> List<List<Cell>> { form.rows.map(row => row.number.cells()) }

fn multiplication_shortcuts(form: Form) -> List<Shortcut> {
  [top, multiplier, .., product] = row_cells(form) else panic("a multiplication has these rows")
  [
    Shortcut { given: product + top, fills: multiplier },
    Shortcut { given: product + multiplier, fills: top },
  ]
}

fn division_shortcuts(form: Form) -> List<Shortcut> {
  [quotient, divisor, dividend, .., remainder] =
    row_cells(form) else panic("a division has these rows")
  var shortcuts: List<Shortcut> = [
    Shortcut { given: dividend + remainder + quotient, fills: divisor },
  ]

  // Each digit of the quotient is how often the divisor goes into the number that it's taken from.
  for stage, subtraction in form.facts.filter(fact => fact.kind is :subtraction) {
    shortcuts.push(Shortcut {
      given: subtraction.total.cells() + divisor,
      fills: [quotient[stage]],
    })
  }

  shortcuts
}

fn Shortcut.helps(self, candidates: Candidates) -> Bool {
  @fills.any(cell => candidates.is_open(cell)) and not @given.any(cell => candidates.is_open(cell))
}

pub fn can_solve(puzzle: Puzzle, skill: Skill) -> Bool {
  shortcuts = match puzzle.form.operation {
    :multiplication => multiplication_shortcuts(puzzle.form)
    :division => division_shortcuts(puzzle.form)
  }

  var candidates = Candidates(puzzle.form, puzzle.shown)
  loop {
    _ = solver.deduce(puzzle.form, edit candidates, skill)
    shortcut =
      shortcuts.first_where(each => each.helps(candidates)) else return candidates.is_complete()
    for cell in shortcut.fills { candidates.by_cell[cell] = [puzzle.answer[cell]] }
  }
}
