// Why a sum's facts hold just when it's correctly worked.
part of sums

spec fn all_hold(list: [Fact], digits: [Digit]) -> Bool {
  every fact in list { satisfies(digits, fact) }
}

// A row has at least one digit, and no unwritten zeros.
spec fn are_written(rows: [Row]) -> Bool {
  every row in rows { row.number.size >= 1 and row.number.shift == 0 }
}

proof fn shift_moves_digits(number: Number, shifted: Number, digits: [Digit], place: Int) {
  require number.shift == 0, shifted.first == number.first, shifted.size == number.size
  claim exact_value(shifted, digits, place + shifted.shift) == exact_value(number, digits, place)
  decreases number.size - place

  if place < number.size { shift_moves_digits(number, shifted, digits, place + 1) }
}

proof fn zeros_scale(number: Number, digits: [Digit], zeros: Int) {
  require 0 <= zeros <= number.shift
  claim exact_value(number, digits, 0) == 10.power(zeros) * exact_value(number, digits, zeros)

  if zeros > 0 { zeros_scale(number, digits, zeros - 1) }
}

// The first few partial products add up to the top number times the multiplier's last few digits.
proof fn products_add_up(rows: [Row], terms: [Number], digits: [Digit]) {
  require are_written(rows), terms.size + 2 <= rows.size
  require every place, term in terms {
    term.first == rows[2 + place].number.first
      and term.size == rows[2 + place].number.size
      and term.shift == place
  }

  require every place in 0..terms.size {
    row_value(rows, digits, 2 + place)
      == row_value(rows, digits, 0) * exact_digit(rows[1].number, digits, place)
  }

  claim exact_sum(terms, digits, 0)
    == row_value(rows, digits, 0) * (
      row_value(rows, digits, 1)
        - 10.power(terms.size) * exact_value(rows[1].number, digits, terms.size)
    )

  if terms.last() is some(last) {
    place = terms.size - 1
    products_add_up(rows, terms[..place], digits)
    shift_moves_digits(rows[2 + place].number, last, digits, 0)
    zeros_scale(last, digits, place)
  }
}
