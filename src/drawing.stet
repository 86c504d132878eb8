// Draws a worked sum as lines of monospaced text. Each digit has a space before it, and each row
// has a letter that the hints call it by.
import ./facts { Digit }
import ./sums { Form, Row }

pub const box = "□"

pub fn row_letter(index: Size) -> Text { "{Char(u8('A') + u8(index))}" }

pub fn digit_or_box(digit: Digit?) -> Text {
  if digit is some(shown) { "{shown}" } else { box }
}

fn spaced(row: Row, shown: [Digit?]) -> Text {
  row.number.cells().map(cell => digit_or_box(shown[cell])).join(" ")
}

// The right-hand edge that the columns of a sum are counted from.
type Grid { width: Size }

fn Grid.aligned(self, text: Str, column: Size) -> Text {
  (text + "  ".repeat(column)).pad_start(@width)
}

fn Grid.row(self, form: Form, shown: [Digit?], index: Size, prefix: Str = "") -> Text {
  row = form.rows[index]
  "{@aligned(prefix + spaced(row, shown), row.column)}  {row_letter(index)}"
}

fn Grid.rule(self, length: Size, column: Size = 0) -> Text {
  @aligned("─".repeat(length), column).trim_end()
}

fn draw_multiplication(form: Form, shown: [Digit?]) -> List<Text> {
  result_index = form.rows.size - 1
  multiplier_columns = form.rows[1].number.size
  sign_column = max(form.rows[0].number.size, multiplier_columns)
  grid = Grid { width: 2 * max(form.rows[result_index].number.size, sign_column + 1) - 1 }
  sign = "× " + "  ".repeat(sign_column - multiplier_columns)

  var lines: List<Text> = [
    grid.row(form, shown, 0),
    grid.row(form, shown, 1, sign),
    grid.rule(grid.width),
  ]
  for index in 2..result_index { lines.push(grid.row(form, shown, index)) }
  lines.push(grid.rule(grid.width))
  lines.push(grid.row(form, shown, result_index))
  lines
}

fn draw_division(form: Form, shown: [Digit?]) -> List<Text> {
  divisor = "{row_letter(1)}  {spaced(form.rows[1], shown)} │ "
  dividend_width = 2 * form.rows[2].number.size - 1
  grid = Grid { width: divisor.char_count() + dividend_width }

  var lines: List<Text> = [
    grid.row(form, shown, 0),
    grid.aligned("┌─" + "─".repeat(dividend_width), 0),
    grid.row(form, shown, 2, divisor),
  ]
  for index in 3..form.rows.size by 2 {
    product = form.rows[index]
    lines.push(grid.row(form, shown, index, "− "))
    lines.push(grid.rule(2 * product.number.size + 1, product.column))
    lines.push(grid.row(form, shown, index + 1))
  }

  lines
}

// `shown` has an entry for each cell, which is none for a box.
pub fn draw(form: Form, shown: [Digit?]) -> List<Text> {
  match form.operation {
    :multiplication => draw_multiplication(form, shown)
    :division => draw_division(form, shown)
  }
}
