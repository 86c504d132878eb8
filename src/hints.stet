// The three grades of hint, each of which gives away more than the one before.
import ./explanations { explain, technique_name }
import ./names { cell_name, fact_name }
import ./prose { listed, unbroken }
import ./puzzles { Puzzle, Step }

fn needs_thought(step: Step) -> Bool { step.deduction.argument is not :arithmetic }

// Says where to start, and gives no digit away.
pub fn small_hint(puzzle: Puzzle) -> Text {
  at = puzzle.steps.find_where(step => needs_thought(step))
    else panic("every difficulty needs more than arithmetic")
  deduction = puzzle.steps[at].deduction
  opening = if at == 0 {
    "Start with"
  } else {
    "Fill in what you can work out directly. Then look at"
  }

  fact = fact_name(puzzle.form, puzzle.form.facts[deduction.fact_index])
  "{opening} {fact}, and think about {technique_name(puzzle.form, deduction).lower_ascii()}."
}

// Lists the boxes that take more than arithmetic, in order, and gives away the first.
pub fn bigger_hint(puzzle: Puzzle) -> Text {
  key_steps = puzzle.steps.filter(
    step => needs_thought(step) and not step.after.is_open(step.deduction.cells[0])
  )
  route = key_steps.map(step => {
    technique = technique_name(puzzle.form, step.deduction).lower_ascii()
    unbroken("{cell_name(puzzle.form, step.deduction.cells[0])} by {technique}")
  })

  first = key_steps[0].deduction.cells[0]
  gift = unbroken("{cell_name(puzzle.form, first)} is {puzzle.answer[first]}")
  "Find {route.join(", then ")}. The rest is arithmetic. To start you off, {gift}."
}

pub data WorkedStep { heading: Text, text: Text }

// Spells out every deduction.
pub fn worked_steps(puzzle: Puzzle) -> List<WorkedStep> {
  List.filled_by(puzzle.steps.size, at => WorkedStep {
    heading: "{at + 1}. {technique_name(puzzle.form, puzzle.steps[at].deduction)}",
    text: explain(puzzle.form, puzzle.steps[at]),
  })
}
