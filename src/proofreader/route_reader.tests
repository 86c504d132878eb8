// A reader who has a puzzle's bigger hint, and never sees its steps. She reasons only about the
// boxes that the route names, in the ways that it names, and leaves the rest to a calculator.
import ./calculator
import ./column_reasons { box_at, column_boxes, fillings, from_to }
import ./phrases { blanks, unreadable }
import ./reasons { combined }
import ./worksheet { Figure, Line, Sheet, lines_of }

data Entry { verb: Text, box: Text, technique: Text }

// An entry with no verb has that of the one before.
fn read_route(hint: Str) -> List<Entry> {
  var entries = List<Entry>()
  for phrase in hint.cut('.').0.split_text(", then ") {
    some([target, technique]) = blanks(phrase, "_ by _") else unreadable(phrase)
    entries.push(
      if blanks(target, "_ _") is some([verb, box]) {
        Entry { verb: verb.lower_ascii(), box, technique }
      } else {
        Entry { verb: entries.last()?.verb else unreadable(hint), box: target, technique }
      }
    )
  }

  entries
}

fn carry_into(line: Line, place: Int, value: fn(Figure) -> Int) -> Int {
  combined(line.relation, line.operands.map(each => value(each) % 10.pow(place))) / 10.pow(place)
}

fn column_can_end_right(line: Line, place: Int, sheet: Sheet) -> Bool {
  total = box_at(line.total, place) else panic("the total has a digit in each column")
  carries = from_to(
    carry_into(line, place, each => sheet.least(each)),
    carry_into(line, place, each => sheet.most(each)),
  )
  fillings(column_boxes(line, place), sheet).any(digits => {
    column = if digits.is_empty() { 0 } else { combined(line.relation, digits) }
    carries.any(carry => sheet.options(total).has((column + carry) % 10))
  })
}

// A factor changes the carry as well as the column, so each of its digits is tried in turn.
fn column_fits(line: Line, place: Int, sheet: Sheet) -> Bool {
  match line.relation {
    :times => {
      factor = line.operands[1].boxes[0]
      sheet.options(factor)
        .any(digit => column_can_end_right(line, place, sheet.supposing(factor, digit)))
    }
    :plus => column_can_end_right(line, place, sheet)
    :copied | :less_than => true
  }
}

fn sizes_fit(line: Line, sheet: Sheet) -> Bool {
  least = combined(line.relation, line.operands.map(each => sheet.least(each)))
  most = combined(line.relation, line.operands.map(each => sheet.most(each)))
  if line.relation is :less_than { return least < sheet.most(line.total) }
  least <= sheet.most(line.total) and most >= sheet.least(line.total)
}

fn fits(technique: Str, line: Line, sheet: Sheet) -> Bool {
  match technique {
    "last digits" => column_fits(line, 0, sheet)
    "carries" => from_to(1, line.total.boxes.size - 1).all(place => column_fits(line, place, sheet))
    "size limits" => sizes_fit(line, sheet)
    else => unreadable(technique)
  }
}

// The route doesn't say which line of the working to use, so she tries each that has the box.
fn Entry.digits_left(self, lines: [Line], sheet: Sheet) -> List<Int> {
  with_box = lines.filter(line => line.figures().any(figure => figure.boxes.has(@box)))
  sheet.options(@box).filter(digit => {
    supposed = sheet.supposing(@box, digit)
    with_box.all(line => fits(@technique, line, supposed))
  })
}

// Checks that each entry can be done at its turn, and that they lead to the answer. The digit that
// the hint gives away isn't used.
pub fn follow(puzzle: [Text], hint: Str, answer: [Text]) {
  lines = lines_of(puzzle)
  var sheet = Sheet(puzzle)
  for entry in read_route(hint) {
    calculator.fill_in(edit sheet, puzzle)
    left = entry.digits_left(lines, sheet)
    match entry.verb {
      "find" => expect left.size == 1
      "shortlist" => expect 1 <= left.size <= 4
      else => unreadable(entry.verb)
    }

    sheet.digits[entry.box] = left
  }

  calculator.fill_in(edit sheet, puzzle)
  expect sheet == Sheet(answer)
}
