// Solves a puzzle as a reader would: by one short deduction at a time, and never by trying a digit
// to see where it leads.
import ./deductions { Candidates, Deduction }
import ./facts { Digit, Fact, Place }
import ./sums { Form }

pub type Technique = arithmetic | last_digits | carries | size_limits

// What a reader can be expected to do. The techniques are in order of preference. A deduction has
// to leave at most `longest_shortlist` candidates for a box.
pub data Skill { techniques: List<Technique>, longest_shortlist: Size }

fn by_arithmetic(candidates: Candidates, fact: Fact, fact_index: Size) -> Deduction? {
  if fact.kind is :remainder { return none }
  open = fact.numbers().filter(number => number.cells().any(cell => candidates.is_open(cell)))
  [number] = open else return none
  Deduction { fact_index, argument: :arithmetic, cells: number.cells() }
}

// An unknown factor changes the carry as well as the column. That's only easy to follow if the
// digits that it multiplies are all known.
fn is_carry_clear(candidates: Candidates, fact: Fact, place: Place) -> Bool {
  factor = fact.factor else return true
  if place == 0 or not candidates.is_open(factor) { return true }
  fact.terms.all(term => not term.cells_below(place + 1).any(cell => candidates.is_open(cell)))
}

fn by_column(
  candidates: Candidates,
  fact: Fact,
  fact_index: Size,
  place: Place,
) -> List<Deduction> {
  if fact.kind is :remainder or not is_carry_clear(candidates, fact, place) { return [] }

  match fact.column_cells(place).filter(cell => candidates.is_open(cell)) {
    [cell] => [Deduction { fact_index, argument: :column(place, none), cells: [cell] }]
    [one, other] => [
      Deduction { fact_index, argument: :column(place, other), cells: [one] },
      Deduction { fact_index, argument: :column(place, one), cells: [other] },
    ]
    else => []
  }
}

fn by_size(candidates: Candidates, fact: Fact, fact_index: Size) -> List<Deduction> {
  // Only a number's first box has much to do with its size.
  fact.numbers()
    .filter_map(number => number.cells().first_where(cell => candidates.is_open(cell)))
    .map(cell => Deduction { fact_index, argument: :size_limits, cells: [cell] })
}

// Returns the deductions from one fact that are simple enough to print, useful or not.
fn proposals(
  form: Form,
  candidates: Candidates,
  fact_index: Size,
  technique: Technique,
) -> List<Deduction> {
  fact = form.facts[fact_index]
  var found = List<Deduction>()
  match technique {
    :arithmetic => if by_arithmetic(candidates, fact, fact_index) is some(deduction) {
      found.push(deduction)
    }
    :last_digits => found = by_column(candidates, fact, fact_index, 0)
    :carries => for place in 1..fact.total.size {
      found += by_column(candidates, fact, fact_index, place)
    }
    :size_limits => found = by_size(candidates, fact, fact_index)
  }

  found
}

// Returns how many candidates the deduction leaves for its first box, or none if it rules out
// nothing or leaves too many.
fn shortlist_size(form: Form, candidates: Candidates, deduction: Deduction, skill: Skill) -> Size? {
  cell = try deduction.cells.first_where(each => candidates.is_open(each))
  left = candidates.survivors(cell, form.facts[deduction.fact_index], deduction.argument).size
  if left < candidates.by_cell[cell].size and left <= skill.longest_shortlist { left } else { none }
}

// Returns the simplest deduction that fills a box, or else the one with the shortest shortlist.
fn next_deduction(form: Form, candidates: Candidates, skill: Skill) -> Deduction? {
  var best: Deduction? = none, best_size = skill.longest_shortlist + 1
  for technique in skill.techniques {
    for fact_index in 0..form.facts.size {
      for deduction in take proposals(form, candidates, fact_index, technique) {
        size = shortlist_size(form, candidates, deduction, skill) else continue
        if size == 1 { return deduction }
        if size < best_size {
          best = deduction
          best_size = size
        }
      }
    }
  }

  best
}

// Makes deductions until every box is filled or a reader with this skill is stuck, and returns
// them.
pub fn deduce(form: Form, edit candidates: Candidates, skill: Skill) -> List<Deduction> {
  var deductions = List<Deduction>()
  while not candidates.is_complete() {
    deduction = next_deduction(form, candidates, skill) else break
    candidates.apply(form, deduction)
    deductions.push(deduction)
  }

  deductions
}

// Returns deductions that fill every box, or none if a reader with this skill would get stuck.
pub fn solve(form: Form, shown: [Digit?], skill: Skill) -> List<Deduction>? {
  var candidates = Candidates(form, shown)
  deductions = deduce(form, edit candidates, skill)
  if candidates.is_complete() { deductions } else { none }
}

// Says whether the deductions fill every box, with each one within the reader's skill at its turn.
fn can_follow(form: Form, shown: [Digit?], deductions: [Deduction], skill: Skill) -> Bool {
  var candidates = Candidates(form, shown)
  for deduction in deductions {
    is_proposed = skill.techniques.any(
      technique => proposals(form, candidates, deduction.fact_index, technique).has(deduction)
    )
    if not is_proposed or shortlist_size(form, candidates, deduction, skill) is none {
      return false
    }

    candidates.apply(form, deduction)
  }

  candidates.is_complete()
}

// Leaves out the deductions of a solution that turned out to lead nowhere.
pub fn without_detours(
  form: Form,
  shown: [Digit?],
  take deductions: List<Deduction>,
  skill: Skill,
) -> List<Deduction> {
  for at in reverse 0..deductions.size {
    deduction = deductions.remove(at)
    if not can_follow(form, shown, deductions, skill) { deductions.insert(at, deduction) }
  }

  deductions
}
