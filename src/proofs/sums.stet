// Why a sum's facts hold just when it's correctly worked.
part of sums

spec fn all_hold(list: [Fact], digits: [Digit]) -> Bool {
  every fact in list { satisfies(digits, fact) }
}

proof fn shift_moves_digits(number: Number, shifted: Number, digits: [Digit], place: Int) {
  require number.shift == 0, shifted.first == number.first, shifted.size == number.size
  claim exact_value(shifted, digits, place + shifted.shift) == exact_value(number, digits, place)
  decreases number.size - place

  if place < number.size { shift_moves_digits(number, shifted, digits, place + 1) }
}

proof fn zeros_scale(number: Number, digits: [Digit], zeros: Int) {
  require 0 <= zeros <= number.shift
  claim exact_value(number, digits, 0) == 10.power(zeros) * exact_value(number, digits, zeros)

  if zeros > 0 { zeros_scale(number, digits, zeros - 1) }
}

// The first few partial products add up to the top number times the multiplier's last few digits.
proof fn products_add_up(rows: [Row], terms: [Number], digits: [Digit]) {
  require are_written(rows), terms.size + 2 <= rows.size
  require every place, term in terms {
    term.first == rows[2 + place].number.first
      and term.size == rows[2 + place].number.size
      and term.shift == place
  }

  require every place in 0..terms.size {
    row_value(rows, digits, 2 + place)
      == row_value(rows, digits, 0) * exact_digit(rows[1].number, digits, place)
  }

  claim exact_sum(terms, digits, 0)
    == row_value(rows, digits, 0) * (
      row_value(rows, digits, 1)
        - 10.power(terms.size) * exact_value(rows[1].number, digits, terms.size)
    )

  if terms.last() is some(last) {
    place = terms.size - 1
    products_add_up(rows, terms[..place], digits)
    shift_moves_digits(rows[2 + place].number, last, digits, 0)
    zeros_scale(last, digits, place)
  }
}

spec fn has_division_rows(rows: [Row]) -> Bool {
  are_written(rows) and rows.size >= 3 and rows.size == 3 + 2 * rows[0].number.size
}

proof fn start_drops_digits(number: Number, start: Number, digits: [Digit], place: Int) {
  require number.shift == 0, start.shift == 0, start.first == number.first
  require start.size <= number.size, place >= 0
  claim exact_value(start, digits, place)
    == exact_value(number, digits, place + number.size - start.size)
  decreases start.size - place

  if place < start.size { start_drops_digits(number, start, digits, place + 1) }
}

proof fn division_is_unique(amount: Int, divisor: Int, quotient: Int, left: Int) {
  require amount >= 0, divisor >= 0, left >= 0
  claim (amount == divisor * quotient + left and left < divisor)
    == (divisor > 0 and quotient == amount / divisor and left == amount % divisor)
}

// After each stage, the quotient and the remainder are right for the dividend's digits so far.
proof fn stages_divide(rows: [Row], digits: [Digit], stage: Int) {
  require has_division_rows(rows), 0 <= stage < rows[0].number.size, row_value(rows, digits, 1) > 0
  require every each in 0..rows[0].number.size { is_division_stage(rows, digits, each) }
  claim exact_value(rows[2].number, digits, rows[0].number.size - 1 - stage)
    == row_value(rows, digits, 1) * exact_value(
      rows[0].number,
      digits,
      rows[0].number.size - 1 - stage,
    ) + amount_to_divide(rows, digits, stage) % row_value(rows, digits, 1)

  if stage > 0 { stages_divide(rows, digits, stage - 1) }
}

proof fn stages_make_division(rows: [Row], digits: [Digit]) {
  require has_division_rows(rows)
  require every stage in 0..rows[0].number.size { is_division_stage(rows, digits, stage) }
  claim is_long_division(rows, digits)

  last = rows[0].number.size - 1
  stages_divide(rows, digits, last)
}
