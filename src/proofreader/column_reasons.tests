// Checks the reasons that are about one column: its digits, and what's carried into it.
import ./phrases { blanks, choices, items, number, unreadable }
import ./reasons { Question, calculation, combined, sign }
import ./worksheet { Figure, Line, Relation, Sheet }

// Returns how many columns there are to the right of the named one.
fn place_of(name: Str) -> Int {
  name.words().list().sum(word => match word.trim_suffix("s") {
    "ten" => 1
    "hundred" => 2
    "thousand" => 3
    "million" => 6
    else => unreadable(name)
  })
}

pub fn box_at(figure: Figure, place: Int) -> Text? {
  copy try figure.boxes.reversed().get(place - figure.zeros)
}

// A product's factor takes part in every column.
pub fn column_boxes(line: Line, place: Int) -> List<Text> {
  if line.relation is not :times { return line.operands.filter_map(each => box_at(each, place)) }
  box = box_at(line.operands[0], place) else return []
  [box, line.operands[1].boxes[0]]
}

// Returns the values of the operands, without their digits in this column or to the left of it.
fn right_of(line: Line, place: Int, value: fn(Figure) -> Int) -> List<Int> {
  var values = line.operands.map(each => value(each) % 10.pow(place))
  values.truncate(line.operands.count(each => each.zeros < place))
  values
}

fn digit_or_name(box: Str, sheet: Sheet) -> Text {
  if sheet.options(box) is [digit] { "{digit}" } else { box }
}

// Checks a sentence about a carry, and returns its column and the carries that it allows.
fn read_carry(sentence: Str, line: Line, sheet: Sheet) -> (Int, List<Int>) {
  if blanks(sentence, "Nothing is carried into the _") is some([name]) {
    place = place_of(name)
    expect combined(line.relation, right_of(line, place, each => sheet.most(each))) < 10.pow(place)
    return (place, [0])
  }

  some([name, amount, carry]) = blanks(
    sentence,
    "The digits to the right of the _ make _, so the carry is _",
  ) else unreadable(sentence)
  place = place_of(name)
  lowest = right_of(line, place, each => sheet.least(each))
  highest = right_of(line, place, each => sheet.most(each))
  (least, most) = if blanks(amount, "at least _ and at most _") is some([low, high]) {
    (calculation(low, line.relation, lowest), calculation(high, line.relation, highest))
  } else if blanks(amount, "at most _") is some([high]) {
    (0, calculation(high, line.relation, highest))
  } else {
    (calculation(amount, line.relation, lowest), calculation(amount, line.relation, highest))
  }

  carries = if blanks(carry, "from _ to _") is some([low, high]) {
    from_to(number(low), number(high))
  } else {
    choices(carry)
  }

  expect carries == from_to(least / 10.pow(place), most / 10.pow(place))
  (place, carries)
}

pub fn from_to(low: Int, high: Int) -> List<Int> { List.filled_by(high - low + 1, at => low + at) }

// Checks that a rule such as "A2 × 6 + 4 must end in 8" has the column's digits and its carry.
fn check_rule(rule: Str, operands: [Text], relation: Relation, carries: [Int], total: Str) {
  if rule == "{total} is just that carry" {
    expect operands.is_empty()
  } else if blanks(rule, "_ has nothing added to it, and gives {total}") is some(named) {
    expect named == operands and carries == [0]
  } else {
    carry = match carries {
      [0] => ""
      [only] => " + {only}"
      else => " plus the carry"
    }

    expect not operands.is_empty()
    expect rule == "{operands.join(sign(relation))}{carry} must end in {total}"
  }
}

// Returns every way to take one of the digits that each box may hold.
pub fn fillings(boxes: [Text], sheet: Sheet) -> List<List<Int>> {
  var lists: List<List<Int>> = [[]]
  for box in boxes {
    lists = lists.flat_map(list => sheet.options(box).map(digit => list + [digit]))
  }

  lists
}

fn by_column(question: Question, rule: Str, place: Int, carries: [Int]) -> List<Int> {
  Question { line, box, sheet } = question
  boxes = column_boxes(line, place)
  total = box_at(line.total, place) else unreadable(rule)
  check_rule(
    rule,
    boxes.map(each => digit_or_name(each, sheet)),
    line.relation,
    carries,
    digit_or_name(total, sheet),
  )

  sheet.options(box).filter(digit => {
    supposed = sheet.supposing(box, digit)
    fillings(boxes, supposed).any(digits => {
      column = if digits.is_empty() { 0 } else { combined(line.relation, digits) }
      carries.any(carry => supposed.options(total).has((column + carry) % 10))
    })
  })
}

// With an unknown factor, a step lists the multiples of the digits as far as the column.
fn by_multiples(question: Question, reasoning: Str) -> List<Int> {
  Question { line, box, sheet } = question
  expect line.relation is :times
  factor = line.operands[1].boxes[0]
  (name, base_text, digit_text, listed) = if box == factor {
    some([name, base, digit, listed]) = blanks(
      reasoning,
      "The _ digit of _ × {factor} must be _. That leaves only _",
    ) else unreadable(reasoning)
    (name, base, digit, listed)
  } else {
    some([digit, name, base, listed]) = blanks(
      reasoning,
      "_ is the _ digit of _ × {factor}, which comes to _",
    ) else unreadable(reasoning)
    (name, base, digit, listed)
  }

  place = place_of(name)
  base = number(base_text)
  total = box_at(line.total, place) else unreadable(reasoning)
  expect digit_text == digit_or_name(total, sheet)
  expect right_of(line, place + 1, each => sheet.least(each))[0] == base
  expect right_of(line, place + 1, each => sheet.most(each))[0] == base

  if box == factor {
    fitting = sheet.options(factor)
      .filter(digit => sheet.options(total).has(base * digit / 10.pow(place) % 10))
    expect items(listed, "or") == fitting.map(digit => "{base} × {digit} = {base * digit}")
    return fitting
  }

  multiples = choices(listed)
  expect box == total and multiples == sheet.options(factor).map(digit => base * digit)
  sheet.options(box)
    .filter(digit => multiples.any(multiple => multiple / 10.pow(place) % 10 == digit))
}

// A product ends in at least as many zeros as the number that's multiplied.
fn by_zeros(question: Question, multiplied: Str, zeros: Str, product: Str) -> List<Int> {
  Question { line, box, sheet } = question
  expect line.relation is :times
  expect multiplied == line.operands[0].name and product == line.total.name
  expect number(zeros) == 0 and sheet.pattern(line.operands[0]).ends_with(zeros)
  expect line.total.boxes.last_items(zeros.size).has(box)
  [0]
}

pub fn by_last_digits(question: Question, sentences: [Text]) -> List<Int> {
  reasoning = sentences.join(". ")
  rule = reasoning.strip_prefix("In the last column, ") else unreadable(reasoning)
  by_column(question, rule, 0, [0])
}

pub fn by_carries(question: Question, sentences: [Text]) -> List<Int> {
  reasoning = sentences.join(". ")
  if blanks(reasoning, "_ ends in _, so _ does too") is some([multiplied, zeros, product]) {
    return by_zeros(question, multiplied, zeros, product)
  }

  some([carry, rule]) = blanks(reasoning, "_. Then _") else return by_multiples(question, reasoning)
  (place, carries) = read_carry(carry, question.line, question.sheet)
  by_column(question, rule, place, carries)
}
