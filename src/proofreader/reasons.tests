// Checks that each reason that a step gives is true, and works out what follows from it.
import ./phrases { blanks, items, number, unreadable }
import ./worksheet { Figure, Line, Relation, Sheet }

pub fn sign(relation: Relation) -> Text {
  if relation is :times { " × " } else { " + " }
}

pub fn combined(relation: Relation, values: [Int]) -> Int {
  if relation is :times { values[0] * values[1] } else { values.sum() }
}

// Checks that a calculation such as "307 × 6 = 1842" is of these operands, and returns its result.
pub fn calculation(text: Str, relation: Relation, operands: [Int]) -> Int {
  some([left, right]) = blanks(text, "_ = _") else unreadable(text)
  expect left.split_text(sign(relation)).map(operand => number(operand)) == operands
  expect number(right) == combined(relation, operands)
  number(right)
}

// Returns the value that a calculation finds for one of the line's figures.
pub fn by_arithmetic(sentence: Str, line: Line, unknown: Figure, sheet: Sheet) -> Int {
  some([left, right]) = blanks(sentence, "Work out _ = _") else unreadable(sentence)
  known = line.figures().filter(figure => figure != unknown)
  expect known.all(figure => figure.boxes.all(box => sheet.is_filled(box)))
  values = known.map(figure => sheet.least(figure))
  if unknown == line.total {
    return calculation("{left} = {right}", line.relation, values)
  }

  inverse = if line.relation is :times { " ÷ " } else { " − " }
  printed = left.split_text(inverse).map(operand => number(operand))
  expect printed[0] == sheet.least(line.total) and printed.sorted() == values.sorted()
  expect line.relation is not :times or printed[1] != 0
  expect combined(line.relation, printed[1..] + [number(right)]) == printed[0]
  number(right)
}

// The rest of the reasons are about one box of a line, and each returns the digits that it leaves.
pub data Question { line: Line, box: Text, sheet: Sheet }

// Checks a limit on the line's left side, such as "at least 307 × 7 = 2149", and returns its value.
fn limit(text: Str, line: Line, sheet: Sheet) -> Int {
  match blanks(text, "at _ _") {
    some(["least", sum]) =>
      calculation(sum, line.relation, line.operands.map(each => sheet.least(each)))
    some(["most", sum]) =>
      calculation(sum, line.relation, line.operands.map(each => sheet.most(each)))
    else => unreadable(text)
  }
}

fn Question.reaching(self, figure: Figure, value: Int) -> List<Int> {
  @sheet.options(@box).filter(digit => @sheet.supposing(@box, digit).most(figure) >= value)
}

fn Question.not_passing(self, figure: Figure, value: Int) -> List<Int> {
  @sheet.options(@box).filter(digit => @sheet.supposing(@box, digit).least(figure) <= value)
}

fn Question.by_remainder(self, sentence: Str) -> List<Int> {
  remainder = @line.operands[0]
  divisor = @line.total
  if blanks(sentence, "That makes the divisor at least _") is some([least]) {
    expect number(least) == @sheet.least(remainder) + 1
    return @reaching(divisor, number(least))
  }

  some([most]) = blanks(sentence, "That makes the remainder at most _") else unreadable(sentence)
  expect number(most) == @sheet.most(divisor) - 1
  @not_passing(remainder, number(most))
}

fn Question.by_size_of_total(self, sentence: Str) -> List<Int> {
  some([limits]) = blanks(sentence, "That makes {@line.total.name} _") else unreadable(sentence)
  var left = @sheet.options(@box)
  for text in items(limits, "and") {
    value = limit(text, @line, @sheet)
    fitting = if text.starts_with("at least") {
      @reaching(@line.total, value)
    } else {
      @not_passing(@line.total, value)
    }

    left.retain(digit => fitting.has(digit))
  }

  left
}

// Only the digits that the sentence names are ruled out, as in "If B2 were 7 or more".
fn Question.by_objection(self, sentence: Str) -> List<Int> {
  subject = if @line.relation is :times { "product" } else { "sum" }
  template = "If {@box} were _, the {subject} would be _, but {@line.total.name} can't be _ than _"
  some([supposition, outcome, direction, bound]) =
    blanks(sentence, template) else unreadable(sentence)
  (first, beyond) = supposition.cut_text(" or ")
  supposed = number(first)
  value = limit(outcome, @line, @sheet.supposing(@box, supposed))
  is_too_big = outcome.starts_with("at least")
  if is_too_big {
    expect direction == "more"
      and number(bound) == @sheet.most(@line.total)
      and value > number(bound)
  } else {
    expect direction == "less"
      and number(bound) == @sheet.least(@line.total)
      and value < number(bound)
  }

  if beyond is none {
    return @sheet.options(@box).filter(digit => digit != supposed)
  }

  expect beyond == direction
  @sheet.options(@box).filter(digit => if is_too_big { digit < supposed } else { digit > supposed })
}

pub fn Question.by_size(self, sentences: [Text]) -> List<Int> {
  var left = @sheet.options(@box)
  for sentence in sentences {
    fitting = if @line.relation is :less_than {
      @by_remainder(sentence)
    } else if sentence.starts_with("If") {
      @by_objection(sentence)
    } else {
      @by_size_of_total(sentence)
    }

    left.retain(digit => fitting.has(digit))
  }

  left
}

pub fn Question.by_bringing_down(self) -> List<Int> {
  boxes = @line.figures().flat_map(figure => figure.boxes)
  expect boxes.has(@box)
  @sheet.options(@box).filter(digit => boxes.all(box => @sheet.options(box).has(digit)))
}
