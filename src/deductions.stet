// What a reader knows about each cell, and the deductions that narrow that down.
import ./bounds { Bounds, is_within }
import ./facts { Cell, Digit, Fact, Place, satisfies }
import ./sums { Form, is_correct }

pub type Argument =
  // All but one of the fact's numbers are known, so that one can be worked out.
  | arithmetic
  // The column has to end in the total's digit. The partner is a second box in that column.
  | column(place: Place, partner: Cell?)
  // Other digits would make one side of the fact too big or too small.
  | size_limits

// An argument about some boxes, from the form's fact with that index.
pub data Deduction { fact_index: Size, argument: Argument, cells: List<Cell> }

// The digits that each cell may still hold.
pub data Candidates { by_cell: List<List<Digit>> }

pub spec fn allows(candidates: Candidates, digits: [Digit]) -> Bool {
  digits.size == candidates.by_cell.size
    and every cell in 0..digits.size { candidates.by_cell[cell].has(digits[cell]) }
}

pub spec fn keeps_shown(shown: [Digit?], digits: [Digit]) -> Bool {
  digits.size == shown.size
    and every cell in 0..shown.size { shown[cell] is none or shown[cell] == digits[cell] }
}

// A solution keeps each digit that's shown, and makes the sum correct.
pub spec fn is_solution(form: Form, shown: [Digit?], digits: [Digit]) -> Bool {
  keeps_shown(shown, digits) and is_correct(form, digits)
}

fn first_candidates(shown: Digit?, is_leading: Bool) -> List<Digit> {
  if shown is some(digit) { return [digit] }
  if is_leading { [1, 2, 3, 4, 5, 6, 7, 8, 9] } else { [0, 1, 2, 3, 4, 5, 6, 7, 8, 9] }
}

// Returns what a reader knows before making any deduction.
pub fn Candidates.new(form: Form, shown: [Digit?]) -> Candidates {
  claim every digits: [Digit] {
    if is_solution(form, shown, digits) { allows(result, digits) }
  }

  Candidates {
    by_cell: List.filled_by(
      shown.size,
      cell => first_candidates(shown[cell], form.is_leading(cell)),
    ),
  }
}

pub fn Candidates.is_open(self, cell: Cell) -> Bool { @by_cell[cell].size != 1 }

// Returns each cell's digit, or none where it's still open.
pub fn Candidates.known(self) -> List<Digit?> {
  @by_cell.map(digits => if digits is [digit] { some(digit) } else { none })
}

pub fn Candidates.is_complete(self) -> Bool { @by_cell.all(digits => digits.size == 1) }

pub fn Candidates.bounds(self) -> Bounds {
  claim every digits: [Digit] {
    if allows(self, digits) { is_within(digits, result) }
  }

  Bounds {
    lowest: @by_cell.map(digits => digits.min() else panic("a cell keeps the answer's digit")),
    highest: @by_cell.map(digits => digits.max() else panic("a cell keeps the answer's digit")),
  }
}

fn Candidates.rules_out(self, bounds: Bounds, fact: Fact, argument: Argument) -> Bool {
  claim every digits: [Digit] {
    if allows(self, digits) and is_within(digits, bounds) and satisfies(digits, fact) { not result }
  }

  match argument {
    // When only one number is open, its size settles its digits one by one from the left.
    :arithmetic | :size_limits => bounds.overshoots(fact) or bounds.falls_short(fact)
    :column(place, none) => bounds.misses_digit(fact, place)
    :column(place, some(partner)) =>
      @by_cell[partner].all(digit => bounds.supposing(partner, digit).misses_digit(fact, place))
  }
}

// Returns the cell's candidates that the argument can't rule out.
pub fn Candidates.survivors(self, cell: Cell, fact: Fact, argument: Argument) -> List<Digit> {
  claim every digits: [Digit] {
    if allows(self, digits) and satisfies(digits, fact) { result.has(digits[cell]) }
  }

  bounds = @bounds()
  @by_cell[cell].filter(digit => not @rules_out(bounds.supposing(cell, digit), fact, argument))
}

pub fn Candidates.apply(edit self, form: Form, deduction: Deduction) {
  // A deduction never rules out a solution.
  claim every digits: [Digit] {
    if allows(old self, digits) and is_correct(form, digits) { allows(self, digits) }
  }

  for cell in deduction.cells {
    @by_cell[cell] = @survivors(cell, form.facts[deduction.fact_index], deduction.argument)
  }
}
