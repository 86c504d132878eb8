// What the hints call the parts of a sum. A row has a letter, and B2 is the second digit of row B.
import ./drawing { digit_or_box, row_letter }
import ./facts { Cell, Digit, Fact, Number, Place }
import ./prose { unbroken }
import ./sums { Form }

fn row_index(form: Form, cell: Cell) -> Size {
  form.rows.find_last_where(row => row.number.first <= cell) else panic("every cell is in a row")
}

pub fn row_name(form: Form, cell: Cell) -> Text { row_letter(row_index(form, cell)) }

pub fn cell_name(form: Form, cell: Cell) -> Text {
  "{row_name(form, cell)}{cell - form.rows[row_index(form, cell)].number.first + 1}"
}

// A number is a whole row, one digit of a row, or the first digits of a row.
pub fn number_name(form: Form, number: Number) -> Text {
  row = row_name(form, number.first)
  if number.size == form.rows[row_index(form, number.first)].number.size { return row }
  if number.size == 1 { cell_name(form, number.first) } else { "the start of {row}" }
}

pub fn fact_name(form: Form, fact: Fact) -> Text {
  names = fact.numbers().map(number => number_name(form, number))
  match fact.kind {
    :product => unbroken("{names[0]} × {names[1]} = {names[2]}")
    :addition => "the addition"
    :subtraction => "the subtraction of row {names[0]}"
    :brought_down => "the digit brought down to row {row_name(form, fact.total.first)}"
    :remainder => "the remainder in row {row_name(form, fact.terms[0].first)}"
  }
}

// These reach the first digit of the longest result that any difficulty has.
const place_names: List<Text> = [
  "units", "tens", "hundreds", "thousands", "ten thousands", "hundred thousands", "millions",
]

pub fn place_name(place: Place) -> Text { place_names[place] }

// Writes a number as far as it's known, with its unwritten zeros, as in 6□40.
pub fn pattern(number: Number, known: [Digit?]) -> Text {
  number.cells().map(cell => digit_or_box(known[cell])).join("") + "0".repeat(number.shift)
}

test "facts are named by their rows" {
  product = sums.multiplication(347, 26).form
  expect product.facts.map(fact => fact_name(product, fact))
    == [unbroken("A × B2 = C"), unbroken("A × B1 = D"), "the addition"]

  division = sums.division(902, 34).form
  expect division.facts[..4].map(fact => fact_name(division, fact)) == [
    "the digit brought down to row E",
    unbroken("B × A1 = D"),
    "the subtraction of row D",
    "the remainder in row E",
  ]
  expect number_name(division, division.facts[2].total) == "the start of C"
}

expect pattern(Number { first: 0, size: 3, shift: 1 }, [6, none, 4]) == "6□40"
