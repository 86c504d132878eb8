// Says that cells 0 to 2, times cell 3, give cells 4 to 7.
const product = Fact {
  kind: :product,
  terms: [Number { first: 0, size: 3 }],
  factor: 3,
  total: Number { first: 4, size: 4 },
}

// Reads a digit or a ? for each cell, and skips the rest of the text.
fn bounds_of(text: Str) -> Bounds {
  cells = text.bytes.filter(byte => byte.is_digit() or byte == '?')
  Bounds {
    lowest: cells.map(byte => Digit(byte.to_digit(10) else 0)),
    highest: cells.map(byte => Digit(byte.to_digit(10) else 9)),
  }
}

test "sizes rule out a factor that's too small or too big" {
  expect bounds_of("3?7 x 5 = 2?82").falls_short(product)
  expect not bounds_of("3?7 x 6 = 2?82").falls_short(product)
  expect bounds_of("3?7 x 7 = 20?2").overshoots(product)
  expect not bounds_of("3?7 x 6 = 20?2").overshoots(product)
}

test "a remainder overshoots as soon as it equals the divisor" {
  fact = Fact {
    kind: :remainder,
    terms: [Number { first: 0, size: 2 }],
    total: Number { first: 2, size: 2 },
  }

  expect bounds_of("39 < 3?").overshoots(fact)
  expect not bounds_of("38 < 3?").overshoots(fact)
  expect not bounds_of("1? < 3?").falls_short(fact)
}

test "last digits have to agree" {
  expect bounds_of("??7 x 5 = ???2").misses_digit(product, 0)
  expect not bounds_of("??7 x 6 = ???2").misses_digit(product, 0)
}

test "a column counts what's carried into it" {
  expect carry_into(product, bounds_of("347 x 6 = 2082").lowest, 1) == 4
  expect carry_into(product, bounds_of("347 x 6 = 2082").lowest, 2) == 2
  expect bounds_of("?37 x 6 = ??82").misses_digit(product, 1)
  expect not bounds_of("?47 x 6 = ??82").misses_digit(product, 1)
}

test "an unknown carry is still limited" {
  // Doubling carries 0 or 1, so the hundreds digit is 6 or 7.
  hundreds = each(0..10)
  expect bounds_of("3?? x 2 = ?{hundreds}??").misses_digit(product, 2) == (hundreds is not 6 | 7)
}
