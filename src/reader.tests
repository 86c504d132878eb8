// Follows a puzzle's printed steps with a pencil, and takes nothing in them on trust.
import ./phrases { blanks, choices, items, unreadable }
import ./worksheet { Figure, Line, Sheet, lines_of, lone_box, rows_of }

const techniques: List<Text> = [
  "Arithmetic", "Bringing down", "Last digits", "Carries", "Size limits",
]

data PrintedStep { technique: Text, sentences: List<Text> }

// A heading has no full stop after its technique, so that runs into the step's first sentence.
fn split_steps(text: Str) -> List<PrintedStep> {
  sentences = text.trim_suffix(".").split_text(". ").map(sentence => copy sentence)
  numbers = sentences.filter_map(sentence => sentence.to_int())
  expect sentences[0] == "1" and numbers == List.filled_by(numbers.size, at => at + 1)

  sentences[1..].split_where(sentence => sentence.to_int() is not none).map(step => {
    technique = techniques.first_where(name => step[0].starts_with(name)) else unreadable(step[0])
    var body = copy step
    body[0] = step[0].trim_prefix("{technique} ")
    PrintedStep { technique, sentences: body }
  })
}

// Returns the line of working that a step begins with, which it has to quote as it stands.
fn quoted_line(sentence: Str, lines: [Line], sheet: Sheet) -> Line {
  line =
    lines.first_where(each => blanks(sentence, each.opening) is not none) else unreadable(sentence)
  if line.relation is not :copied {
    expect blanks(sentence, line.opening) == line.figures().map(figure => sheet.pattern(figure))
  }

  line
}

// Reads "B2 is 4 or 9" or "B1 isn't 0".
fn shortlist(text: Str) -> (Text, List<Int>) {
  if text.strip_suffix(" isn't 0") is some(box) { return (box, [1, 2, 3, 4, 5, 6, 7, 8, 9]) }
  some([box, digits]) = blanks(text, "_ is _") else unreadable(text)
  (box, choices(digits))
}

fn check_reminders(sentence: Str, sheet: Sheet) {
  reminders = sentence.strip_prefix("We know that ") else return
  for reminder in reminders.replace(" and that ", ", that ").split_text(", that ") {
    (box, digits) = shortlist(reminder)
    expect digits == sheet.options(box)
  }
}

// What a step concludes: the digits that are left for each of a figure's boxes.
data Conclusion { figure: Figure, digits: List<List<Int>> }

fn read_conclusion(sentence: Str, technique: Str, line: Line) -> Conclusion {
  some([name, value]) = blanks(sentence, "So _ is _") else unreadable(sentence)
  if technique != "Arithmetic" {
    return Conclusion { figure: lone_box(name), digits: [choices(value)] }
  }

  figure = line.figures().first_where(each => each.name == name) else unreadable(sentence)
  expect value.size == figure.boxes.size
  Conclusion { figure, digits: value.char_list().map(digit => choices("{digit}")) }
}

// A step has to rule something out, and can't bring back a digit that's already gone.
fn pencil_in(conclusion: Conclusion, edit sheet: Sheet) {
  before = copy sheet
  for at, box in conclusion.figure.boxes {
    expect conclusion.digits[at].all(digit => before.options(box).has(digit))
    sheet.digits[box] = conclusion.digits[at].sorted()
  }

  expect sheet != before
}

// Checks that the steps lead from the drawing to the answer's rows.
pub fn follow(drawing: [Text], text: Str, answer: [Text]) {
  lines = lines_of(drawing)
  var sheet = Sheet(drawing)
  for step in split_steps(text) {
    line = quoted_line(step.sentences[0], lines, sheet)
    check_reminders(step.sentences[1], sheet)
    conclusion = read_conclusion(step.sentences[step.sentences.size - 1], step.technique, line)
    pencil_in(conclusion, edit sheet)
  }

  expect rows_of(drawing).map(row => sheet.pattern(row)) == answer
}
