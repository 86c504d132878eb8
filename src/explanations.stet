// Puts a deduction into words. Each explanation gives the line of working that it starts from, the
// earlier shortlists that it relies on, its reasoning and its conclusion.
import ./bounds { Bounds, carry_into }
import ./deductions { Candidates, Deduction }
import ./facts { Cell, Digit, Fact, Number, Place }
import ./names { cell_name, fact_name, number_name, pattern, place_name, row_name }
import ./prose { listed, unbroken }
import ./puzzles { Step }
import ./sums { Form }

pub fn technique_name(form: Form, deduction: Deduction) -> Text {
  if form.facts[deduction.fact_index].kind is :brought_down { return "Bringing down" }
  match deduction.argument {
    :arithmetic => "Arithmetic"
    :column(0, _) => "Last digits"
    :column(_, _) => "Carries"
    :size_limits => "Size limits"
  }
}

// One fact, as the reader sees it just before a deduction.
type View { form: Form, fact: Fact, candidates: Candidates }

fn View.statement(self) -> Text {
  known = @candidates.known()
  parts = @fact.numbers().map(number => pattern(number, known))
  total = parts[parts.size - 1]
  sum = unbroken("{parts[..parts.size - 1].join(" + ")} = {total}")
  first = @fact.terms[0].first
  match @fact.kind {
    :product => "{fact_name(@form, @fact)} reads {unbroken("{parts[0]} × {parts[1]} = {total}")}."
    :addition => "The addition reads {sum}."
    :subtraction => "Adding {row_name(@form, first)} back to its remainder gives {sum}."
    :brought_down =>
      "{cell_name(@form, first)} is brought down to {cell_name(@form, @fact.total.first)}."
    :remainder => "The remainder in row {row_name(@form, first)}, {parts[0]}, must be less than the divisor, {total}."
  }
}

fn shortlist(form: Form, cell: Cell, digits: [Digit]) -> Text {
  name = cell_name(form, cell)
  if digits.size == 9 and not digits.has(0) { return unbroken("{name} isn't 0") }
  unbroken("{name} is {listed(digits.map(digit => "{digit}"), "or")}")
}

// Writes out the fact's left side for some digits, as in "307 × 6 = 1842".
fn worked(fact: Fact, digits: [Digit]) -> Text {
  var left = fact.terms.map(term => "{term.value(digits)}").join(" + ")
  if fact.factor is some(cell) { left += " × {digits[cell]}" }
  unbroken("{left} = {fact.left_side(digits)}")
}

// Writes the calculation that gives one of the fact's numbers from the others.
fn solved_for(fact: Fact, unknown: Number, digits: [Digit]) -> Text {
  if unknown == fact.total { return worked(fact, digits) }
  others = fact.numbers().filter(number => number != unknown).reversed()
  left = others
    .map(number => "{number.value(digits)}")
    .join(if fact.kind is :product { " ÷ " } else { " − " })
  unbroken("{left} = {unknown.value(digits)}")
}

fn View.arithmetic(self, step: Step) -> Text {
  unknown = @fact.numbers().first_where(number => number.cells() == step.deduction.cells)
    else panic("arithmetic finds one of its fact's numbers")
  digits = step.after.bounds().lowest
  value = Number { ..unknown, shift: 0 }.value(digits)
  conclusion = "So {unbroken("{number_name(@form, unknown)} is {value}")}."
  if @fact.kind is :brought_down { return conclusion }
  "Work out {solved_for(@fact, unknown, digits)}. {conclusion}"
}

// Returns the fact with only those digits of its terms that are to the right of a column.
fn right_of(fact: Fact, place: Place) -> Fact {
  terms = fact.terms.filter_map(term => {
    cells = term.cells_below(place)
    Number { first: try cells.first(), size: cells.size, shift: term.shift }
  })

  Fact { ..fact, terms }
}

fn View.digit_or_name(self, cell: Cell) -> Text {
  if @candidates.by_cell[cell] is [digit] { "{digit}" } else { cell_name(@form, cell) }
}

fn View.total_digit(self, place: Place) -> Text {
  @digit_or_name(@fact.total.cell_at(place) else panic("the total has a digit in the column"))
}

fn View.carry_reasoning(self, place: Place, least: Int, most: Int) -> Text {
  right = right_of(@fact, place)
  if right.terms.size == 1 and right.factor is none {
    return "Nothing is carried into the {place_name(place)}."
  }

  bounds = @candidates.bounds()
  smallest = worked(right, bounds.lowest)
  biggest = worked(right, bounds.highest)
  amount = if smallest == biggest {
    smallest
  } else if most == 0 {
    "at most {biggest}"
  } else {
    "at least {smallest} and at most {biggest}"
  }

  carry = match most - least {
    0 => "{least}"
    1 => "{least} or {most}"
    else => "from {least} to {most}"
  }

  "The digits to the right of the {place_name(place)} make {amount}, so the carry is {carry}."
}

// Says what a column has to come to. `carry` is the words that add its carry, if it has one.
fn View.column_rule(self, place: Place, carry: Str) -> Text {
  digits = @fact.terms.filter_map(term => term.cell_at(place)).map(cell => @digit_or_name(cell))
  if digits.is_empty() { return "{@total_digit(place)} is just that carry" }

  var column = digits.join(" + ")
  if @fact.factor is some(factor) { column += " × {@digit_or_name(factor)}" }
  if digits.size == 1 and @fact.factor is none and carry.is_empty() {
    return "{column} has nothing added to it, and gives {@total_digit(place)}"
  }

  "{unbroken(column)}{carry} must end in {@total_digit(place)}"
}

fn View.column_reasoning(self, place: Place) -> Text {
  if place == 0 { return "In the last column, {@column_rule(place, "")}." }

  bounds = @candidates.bounds()
  least = carry_into(@fact, bounds.lowest, place)
  most = carry_into(@fact, bounds.highest, place)
  carry = if most == 0 {
    ""
  } else if least == most {
    unbroken(" + {most}")
  } else {
    " plus the carry"
  }

  "{@carry_reasoning(place, least, most)} Then {@column_rule(place, carry)}."
}

// Explains a column whose carry depends on an unknown factor, by listing its multiples.
fn View.multiples_reasoning(
  self,
  place: Place,
  factor: Cell,
  cell: Cell,
  survivors: [Digit],
) -> Text {
  base = right_of(@fact, place + 1).terms[0].value(@candidates.bounds().lowest)
  if base == 0 {
    multiplied = number_name(@form, @fact.terms[0])
    product = number_name(@form, @fact.total)
    return "{multiplied} ends in {"0".repeat(place + 1)}, so {product} does too."
  }

  digit_of_product =
    "{place_name(place)} digit of {unbroken("{base} × {cell_name(@form, factor)}")}"
  if cell != factor {
    products = @candidates.by_cell[factor].map(digit => "{base * digit}")
    return "{@total_digit(place)} is the {digit_of_product}, which comes to {listed(products, "or")}."
  }

  fitting = survivors.map(digit => unbroken("{base} × {digit} = {base * digit}"))
  "The {digit_of_product} must be {@total_digit(place)}. That leaves only {listed(fitting, "or")}."
}

// Explains why a box in the fact's left side can't be `digit`, or anything beyond it.
fn View.size_objection(self, cell: Cell, digit: Digit, is_too_big: Bool) -> Text {
  bounds = @candidates.bounds()
  supposed = bounds.supposing(cell, digit)
  subject = if @fact.kind is :product { "the product" } else { "the sum" }
  opening = "If {cell_name(@form, cell)} were {digit}"
  total = number_name(@form, @fact.total)
  if is_too_big {
    beyond = if digit < bounds.highest[cell] { " or more" } else { "" }
    "{opening}{beyond}, {subject} would be at least {worked(@fact, supposed.lowest)}, "
      + "but {total} can't be more than {@fact.total.value(bounds.highest)}."
  } else {
    beyond = if digit > bounds.lowest[cell] { " or less" } else { "" }
    "{opening}{beyond}, {subject} would be at most {worked(@fact, supposed.highest)}, "
      + "but {total} can't be less than {@fact.total.value(bounds.lowest)}."
  }
}

fn View.size_reasoning(self, cell: Cell, survivors: [Digit]) -> Text {
  bounds = @candidates.bounds()
  is_in_total = @fact.total.cells().has(cell)
  if @fact.kind is :remainder {
    if is_in_total {
      return "That makes the divisor at least {@fact.left_side(bounds.lowest) + 1}."
    }

    return "That makes the remainder at most {@fact.total.value(bounds.highest) - 1}."
  }

  // Ruling out the nearest digit on each side rules out all those beyond it.
  too_small = @candidates.by_cell[cell].last_where(digit => digit < survivors[0])
  too_big = @candidates.by_cell[cell].first_where(digit => digit > survivors[survivors.size - 1])
  var limits = List<Text>()
  if is_in_total {
    if too_small is not none { limits.push("at least {worked(@fact, bounds.lowest)}") }
    if too_big is not none { limits.push("at most {worked(@fact, bounds.highest)}") }
    return "That makes {number_name(@form, @fact.total)} {listed(limits, "and")}."
  }

  if too_small is some(digit) { limits.push(@size_objection(cell, digit, is_too_big: false)) }
  if too_big is some(digit) { limits.push(@size_objection(cell, digit, is_too_big: true)) }
  limits.join(" ")
}

// Returns the reasoning and the conclusion of an argument about one box.
fn View.argument(self, deduction: Deduction) -> Text {
  cell = deduction.cells[0]
  survivors = @candidates.survivors(cell, @fact, deduction.argument)
  conclusion = "So {shortlist(@form, cell, survivors)}."
  if @fact.kind is :brought_down { return conclusion }

  reasoning = if deduction.argument is not :column(place, _) {
    @size_reasoning(cell, survivors)
  } else if place > 0 and @fact.factor is some(factor) and @candidates.is_open(factor) {
    @multiples_reasoning(place, factor, cell, survivors)
  } else {
    @column_reasoning(place)
  }

  "{reasoning} {conclusion}"
}

// Returns what the argument needs to know about open boxes, found by forgetting each box in turn
// and seeing whether the argument changes. That a number doesn't begin with 0 goes without saying
// when only its size matters.
fn View.reminders(self, deduction: Deduction) -> List<Text> {
  argument = @argument(deduction)
  column = if deduction.argument is :column(place, _) {
    @fact.column_cells(place)
  } else {
    List<Cell>()
  }

  var forgetful = copy self, reminders = List<Text>()
  for cell in @fact.numbers().flat_map(number => number.cells()) {
    digits = @candidates.by_cell[cell]
    if digits.size == 1 or (digits.size == 9 and not column.has(cell)) { continue }

    forgetful.candidates.by_cell[cell] = [0, 1, 2, 3, 4, 5, 6, 7, 8, 9]
    if forgetful.argument(deduction) != argument {
      forgetful.candidates.by_cell[cell] = copy digits
      reminders.push("that {shortlist(@form, cell, digits)}")
    }
  }

  reminders
}

pub fn explain(form: Form, step: Step) -> Text {
  view = View { form, fact: form.facts[step.deduction.fact_index], candidates: step.before }
  if step.deduction.argument is :arithmetic { return "{view.statement()} {view.arithmetic(step)}" }

  reminders = view.reminders(step.deduction)
  known = if reminders.is_empty() { "" } else { " We know {listed(reminders, "and")}." }
  "{view.statement()}{known} {view.argument(step.deduction)}"
}
