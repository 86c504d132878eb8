// Follows a puzzle's printed steps with a pencil, and takes nothing in them on trust.
import ./column_reasons { by_carries, by_last_digits }
import ./phrases { blanks, choices, number, unreadable }
import ./reasons { Question, by_arithmetic }
import ./worksheet { Figure, Line, Sheet, lines_of, lone_box, rows_of }

const techniques: List<Text> = [
  "Arithmetic", "Bringing down", "Last digits", "Carries", "Size limits",
]

data PrintedStep {
  technique: Text,
  opening: Text,
  reminders: Text?,
  reasons: List<Text>,
  conclusion: Text,
}

// A heading has no full stop after its technique, so that runs into the step's first sentence.
fn read_step(sentences: [Text]) -> PrintedStep {
  first = sentences[0]
  last = sentences[sentences.size - 1]
  technique = techniques.first_where(name => first.starts_with(name)) else unreadable(first)
  reminders = sentences[1].strip_prefix("We know that ")
  first_reason = if reminders is none { 1 } else { 2 }
  PrintedStep {
    technique,
    opening: first.trim_prefix("{technique} "),
    reminders,
    reasons: sentences[first_reason..sentences.size - 1],
    conclusion: last.strip_prefix("So ") else unreadable(last),
  }
}

fn split_steps(text: Str) -> List<PrintedStep> {
  sentences = text.trim_suffix(".").split_text(". ").map(sentence => copy sentence)
  numbers = sentences.filter_map(sentence => sentence.to_int())
  expect sentences[0] == "1" and numbers == List.filled_by(numbers.size, at => at + 1)

  sentences[1..].split_where(sentence => sentence.to_int() is not none).map(step => read_step(step))
}

// Returns the line of working that a step begins with, which it has to quote as it stands.
fn quoted_line(sentence: Str, lines: [Line], sheet: Sheet) -> Line {
  line =
    lines.first_where(each => blanks(sentence, each.opening) is not none) else unreadable(sentence)
  if line.relation is not :copied {
    expect blanks(sentence, line.opening) == line.figures().map(figure => sheet.pattern(figure))
  }

  line
}

// Reads "B2 is 4 or 9" or "B1 isn't 0".
fn shortlist(text: Str) -> (Text, List<Int>) {
  if text.strip_suffix(" isn't 0") is some(box) { return (box, [1, 2, 3, 4, 5, 6, 7, 8, 9]) }
  some([box, digits]) = blanks(text, "_ is _") else unreadable(text)
  (box, choices(digits))
}

// Returns all that a step may rely on: the puzzle, the boxes that have been filled, and the
// shortlists that it repeats.
fn premises(reminders: Str?, sheet: Sheet, puzzle: Sheet) -> Sheet {
  var known = puzzle
  for box, digits in sheet.digits {
    if sheet.is_filled(box) { known.digits[box] = digits }
  }

  listed = reminders else return known
  for reminder in listed.replace(" and that ", ", that ").split_text(", that ") {
    (box, digits) = shortlist(reminder)
    expect digits == sheet.options(box)
    known.digits[box] = digits
  }

  known
}

// The digits that a step leaves for a box.
pub data Finding { box: Text, digits: List<Int> }

fn follow_arithmetic(step: PrintedStep, line: Line, known: Sheet) -> List<Finding> {
  some([name, value]) = blanks(step.conclusion, "_ is _") else unreadable(step.conclusion)
  figure = line.figures().first_where(each => each.name == name) else unreadable(step.conclusion)
  expect line.relation is :times | :plus
  expect step.reasons.size == 1 and value.size == figure.boxes.size
  expect by_arithmetic(step.reasons[0], line, figure, known) == number(value) * 10.pow(figure.zeros)
  List.filled_by(value.size, at => Finding {
    box: figure.boxes[at],
    digits: [Int(value[at] - '0')],
  })
}

fn follow_argument(step: PrintedStep, line: Line, known: Sheet) -> List<Finding> {
  (box, digits) = shortlist(step.conclusion)
  question = Question { line, box, sheet: known }
  left = match (step.technique[..], line.relation) {
    ("Bringing down", :copied) if step.reasons.is_empty() => question.by_bringing_down()
    ("Last digits", :times | :plus) => by_last_digits(question, step.reasons)
    ("Carries", :times | :plus) => by_carries(question, step.reasons)
    ("Size limits", :times | :plus | :less_than) => question.by_size(step.reasons)
    else => unreadable("{step.technique} {step.opening}")
  }

  expect digits == left
  [Finding { box, digits }]
}

// A step has to rule something out, and can't bring back a digit that's already gone.
fn pencil_in(findings: [Finding], edit sheet: Sheet) {
  expect findings.any(finding => finding.digits != sheet.options(finding.box))
  for finding in findings {
    expect finding.digits.all(digit => sheet.options(finding.box).has(digit))
    sheet.digits[finding.box] = finding.digits
  }
}

// A step that has been checked. It's direct if it only works out a number or copies a digit.
pub data Move { technique: Text, line_name: Text, is_direct: Bool, findings: List<Finding> }

// Checks that the steps lead from the drawing to the answer's rows.
pub fn follow(drawing: [Text], text: Str, answer: [Text]) -> List<Move> {
  lines = lines_of(drawing)
  puzzle = Sheet(drawing)
  var sheet = copy puzzle, moves = List<Move>()
  for step in split_steps(text) {
    line = quoted_line(step.opening, lines, sheet)
    known = premises(step.reminders, sheet, puzzle)
    findings = if step.technique == "Arithmetic" {
      follow_arithmetic(step, line, known)
    } else {
      follow_argument(step, line, known)
    }

    is_copy =
      line.relation is :copied and line.figures().any(each => sheet.is_filled(each.boxes[0]))
    is_direct = step.technique == "Arithmetic" or is_copy
    moves.push(Move { technique: step.technique, line_name: line.name, is_direct, findings })
    pencil_in(findings, edit sheet)
  }

  expect rows_of(drawing).map(row => sheet.pattern(row)) == answer
  moves
}
