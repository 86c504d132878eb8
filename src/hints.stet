// The three grades of hint, each of which gives away more than the one before.
import ./explanations { explain, technique_name }
import ./names { cell_name, fact_name }
import ./prose { listed, unbroken }
import ./puzzles { Puzzle, Step }

// Bringing a digit down counts as arithmetic.
pub fn needs_thought(step: Step) -> Bool { step.deduction.argument is not :arithmetic }

fn leaves_shortlist(step: Step) -> Bool { step.after.is_open(step.deduction.cells[0]) }

// Says where to start, and gives no digit away.
pub fn small_hint(puzzle: Puzzle) -> Text {
  at = puzzle.steps.find_where(step => needs_thought(step))
    else panic("every difficulty needs more than arithmetic")
  deduction = puzzle.steps[at].deduction
  opening = if at == 0 {
    "Start with"
  } else {
    "Fill in what you can work out directly. Then look at"
  }

  fact = fact_name(puzzle.form, puzzle.form.facts[deduction.fact_index])
  technique = technique_name(puzzle.form, deduction).lower_ascii()
  warning = if leaves_shortlist(puzzle.steps[at]) { " That gives only a shortlist." } else { "" }
  "{opening} {fact}, and think about {technique}.{warning}"
}

table Verb  | capitalized: Str {
  find      | "Find"
  shortlist | "Shortlist"
}

data RouteEntry { verb: Verb, box: Text, technique: Text }

fn route(puzzle: Puzzle) -> List<RouteEntry> {
  var entries = puzzle.steps.filter(step => needs_thought(step)).map(step => RouteEntry {
    verb: if leaves_shortlist(step) { :shortlist } else { :find },
    box: cell_name(puzzle.form, step.deduction.cells[0]),
    technique: technique_name(puzzle.form, step.deduction).lower_ascii(),
  })

  entries.dedup()
  entries
}

// After the first entry, a verb is printed only where it changes.
fn route_text(entries: [RouteEntry]) -> Text {
  var text = ""
  for at, entry in entries {
    opening = if at == 0 {
      "{entry.verb.capitalized}"
    } else if entry.verb == entries[at - 1].verb {
      ", then"
    } else {
      ", then {entry.verb.name}"
    }

    text += "{opening} {unbroken("{entry.box} by {entry.technique}")}"
  }

  text
}

// Lists all that takes more than arithmetic, in order, and gives away the first box that's found.
pub fn bigger_hint(puzzle: Puzzle) -> Text {
  first_find = puzzle.steps.first_where(step => needs_thought(step) and not leaves_shortlist(step))
    else panic("every difficulty has a box that arithmetic can't fill")
  cell = first_find.deduction.cells[0]
  gift = unbroken("{cell_name(puzzle.form, cell)} is {puzzle.answer[cell]}")
  "{route_text(route(puzzle))}. The rest is arithmetic. To start you off, {gift}."
}

pub data WorkedStep { heading: Text, text: Text }

// Spells out every deduction.
pub fn worked_steps(puzzle: Puzzle) -> List<WorkedStep> {
  List.filled_by(puzzle.steps.size, at => WorkedStep {
    heading: "{at + 1}. {technique_name(puzzle.form, puzzle.steps[at].deduction)}",
    text: explain(puzzle.form, puzzle.steps[at]),
  })
}
