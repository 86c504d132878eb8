// A reader's pencil copy of a puzzle, made from its drawing. It shares no code with the program.
// Each digit, shown or hidden, goes by the name that the book gives it, such as B2.
import ./brute_force { is_multiplication, read_numbers }

// A row or a part of one, followed by some unwritten zeros.
pub data Figure { name: Text, boxes: List<Text>, zeros: Int = 0 }

pub fn lone_box(box: Str) -> Figure { Figure { name: box, boxes: [box] } }

fn Figure.start(self, size: Int) -> Figure {
  if size == @boxes.size { return self }
  if size == 1 { return lone_box(@boxes[0]) }
  Figure { name: "the start of {@name}", boxes: @boxes[..size] }
}

pub fn rows_of(drawing: [Text]) -> List<Figure> {
  var rows = List<Figure>()
  for at, number in read_numbers(drawing) {
    name = "ABCDEFGHIJK"[at..at + 1]
    rows.push(Figure { name, boxes: List.filled_by(number.pattern.size, i => "{name}{i + 1}") })
  }

  rows
}

pub type Relation = times | plus | copied | less_than

// One line of the working. A small hint calls it by its name, and a step that uses it begins with
// its opening, which has a _ for each figure.
pub data Line {
  name: Text,
  opening: Text,
  relation: Relation,
  operands: List<Figure>,
  total: Figure,
}

pub fn Line.figures(self) -> List<Figure> { @operands + [@total] }

fn product(base: Figure, factor: Str, total: Figure) -> Line {
  name = "{base.name} × {factor} = {total.name}"
  Line {
    name,
    opening: "{name} reads _ × _ = _",
    relation: :times,
    operands: [base, lone_box(factor)],
    total,
  }
}

fn multiplication_lines(rows: [Figure]) -> List<Line> {
  var lines = List<Line>(), operands = List<Figure>()
  for zeros, factor in rows[1].boxes.reversed() {
    lines.push(product(rows[0], factor, rows[2 + zeros]))
    operands.push(Figure { ..rows[2 + zeros], zeros })
  }

  lines.push(Line {
    name: "the addition",
    opening: "The addition reads {operands.map(_ => "_").join(" + ")} = _",
    relation: :plus,
    operands,
    total: rows[rows.size - 1],
  })

  lines
}

fn division_lines(rows: [Figure]) -> List<Line> {
  [quotient, divisor, dividend, ..] = rows else panic("a division begins with three rows")
  var lines = List<Line>(), used = dividend.boxes.size - quotient.boxes.size + 1
  var current = dividend.start(used)
  for at, factor in quotient.boxes {
    taken = rows[3 + 2 * at]
    next = rows[4 + 2 * at]
    var left = copy next
    if dividend.boxes.get(used) is some(source) {
      left = next.start(next.boxes.size - 1)
      target = next.boxes[next.boxes.size - 1]
      lines.push(Line {
        name: "the digit brought down to row {next.name}",
        opening: "{source} is brought down to {target}",
        relation: :copied,
        operands: [lone_box(source)],
        total: lone_box(target),
      })
    }

    lines.push(product(divisor, factor, taken))
    lines.push(Line {
      name: "the subtraction of row {taken.name}",
      opening: "Adding {taken.name} back to its remainder gives _ + _ = _",
      relation: :plus,
      operands: [taken, left],
      total: current,
    })

    lines.push(Line {
      name: "the remainder in row {next.name}",
      opening: "The remainder in row {next.name}, _, must be less than the divisor, _",
      relation: :less_than,
      operands: [left],
      total: divisor,
    })

    current = next
    used += 1
  }

  lines
}

pub fn lines_of(drawing: [Text]) -> List<Line> {
  rows = rows_of(drawing)
  if is_multiplication(drawing) { multiplication_lines(rows) } else { division_lines(rows) }
}

// The digits that each box may hold, in rising order.
pub data Sheet { digits: Map<Text, List<Int>> }

// A reader may think that a lone box could be 0, so the steps have to rule that out too.
pub fn Sheet.new(drawing: [Text]) -> Sheet {
  numbers = read_numbers(drawing)
  var digits = Map<Text, List<Int>>()
  for index, row in rows_of(drawing) {
    for at, box in row.boxes {
      shown = numbers[index].pattern[at]
      digits[box] = [0, 1, 2, 3, 4, 5, 6, 7, 8, 9].filter(digit => if shown == '?' {
        digit > 0 or at > 0 or row.boxes.size == 1
      } else {
        digit == Int(shown - '0')
      })
    }
  }

  Sheet { digits }
}

pub fn Sheet.options(self, box: Str) -> List<Int> {
  copy (@digits.get(box) else panic("the puzzle has no box {box}"))
}

pub fn Sheet.is_filled(self, box: Str) -> Bool { @options(box).size == 1 }

// Writes a figure as far as it's filled in, as in 6□40.
pub fn Sheet.pattern(self, figure: Figure) -> Text {
  digits = figure.boxes.map(box => if @options(box) is [digit] { "{digit}" } else { "□" })
  digits.join("") + "0".repeat(figure.zeros)
}

pub fn Sheet.supposing(self, box: Str, digit: Int) -> Sheet {
  var supposed = self
  supposed.digits[box] = [digit]
  supposed
}

fn Figure.value(self, digit_in: fn(Str) -> Int) -> Int {
  var value = 0
  for box in @boxes { value = 10 * value + digit_in(box) }
  value * 10.pow(@zeros)
}

pub fn Sheet.least(self, figure: Figure) -> Int { figure.value(box => @options(box)[0]) }

pub fn Sheet.most(self, figure: Figure) -> Int { figure.value(box => @options(box).reversed()[0]) }
