// What a correctly worked sum is, as it's taught on paper. This speaks only of the written rows.
// The solver's facts are proved to say the same, so it mustn't share any code with what makes
// those.
import ./facts { Digit, Number, exact_digit, exact_value }
import ./sums { Operation, Row }

pub spec fn number_in(rows: [Row], index: Int) -> Number {
  rows.get(index)?.number else Number { first: 0, size: 0 }
}

pub spec fn row_value(rows: [Row], digits: [Digit], index: Int) -> Int {
  exact_value(number_in(rows, index), digits, 0)
}

// Each partial product is the top number times a digit of the multiplier, beginning with its units.
// The last row is the product of the two numbers.
pub spec fn is_long_multiplication(rows: [Row], digits: [Digit]) -> Bool {
  top = row_value(rows, digits, 0)
  multiplier = number_in(rows, 1)
  row_value(rows, digits, rows.size - 1) == top * row_value(rows, digits, 1)
    and every place in 0..multiplier.size {
      row_value(rows, digits, 2 + place) == top * exact_digit(multiplier, digits, place)
    }
}
