// Why arguments about sizes and columns are sound: bigger digits never make a smaller value or a
// smaller carry, and an equation between whole numbers also holds column by column.
part of bounds

spec fn exact_column(terms: [Number], digits: [Digit], place: Int) -> Int {
  claim result >= 0

  last = terms.last() else return 0
  exact_column(terms[..terms.size - 1], digits, place) + exact_digit(last, digits, place)
}

spec fn exact_carry(fact: Fact, digits: [Digit], place: Int) -> Int {
  claim result >= 0

  if place <= 0 { return 0 }
  below = exact_column(fact.terms, digits, place - 1) * exact_factor(fact, digits)
  (below + exact_carry(fact, digits, place - 1)) / 10
}

spec fn with_carry(fact: Fact, digits: [Digit], place: Int) -> Int {
  exact_column(fact.terms, digits, place) * exact_factor(fact, digits)
    + exact_carry(fact, digits, place)
}

proof fn value_grows(number: Number, low: [Digit], high: [Digit], place: Int) {
  require is_at_most(low, high)
  claim exact_value(number, low, place) <= exact_value(number, high, place)
  decreases number.shift + number.size - place

  if place < number.shift + number.size { value_grows(number, low, high, place + 1) }
}

proof fn terms_grow(terms: [Number], low: [Digit], high: [Digit], place: Int) {
  require is_at_most(low, high)
  claim exact_sum(terms, low, place) <= exact_sum(terms, high, place)
  claim exact_column(terms, low, place) <= exact_column(terms, high, place)

  if terms.last() is some(last) {
    terms_grow(terms[..terms.size - 1], low, high, place)
    value_grows(last, low, high, place)
  }
}

proof fn sides_grow(fact: Fact, low: [Digit], high: [Digit]) {
  require is_at_most(low, high)
  claim exact_left_side(fact, low) <= exact_left_side(fact, high)
  claim exact_value(fact.total, low, 0) <= exact_value(fact.total, high, 0)

  terms_grow(fact.terms, low, high, 0)
  value_grows(fact.total, low, high, 0)
}

proof fn columns_grow(fact: Fact, low: [Digit], high: [Digit], place: Int) {
  require is_at_most(low, high), place >= 0
  claim with_carry(fact, low, place) <= with_carry(fact, high, place)
  claim exact_digit(fact.total, low, place) <= exact_digit(fact.total, high, place)

  if place > 0 { columns_grow(fact, low, high, place - 1) }
}

proof fn sum_splits(terms: [Number], digits: [Digit], place: Int) {
  claim exact_sum(terms, digits, place)
    == exact_column(terms, digits, place) + 10 * exact_sum(terms, digits, place + 1)

  if terms.size > 0 { sum_splits(terms[..terms.size - 1], digits, place) }
}

// An equation still holds without its lowest columns, once their carry is added.
spec fn holds_from(fact: Fact, digits: [Digit], place: Int) -> Bool {
  exact_sum(fact.terms, digits, place) * exact_factor(fact, digits)
      + exact_carry(fact, digits, place)
    == exact_value(fact.total, digits, place)
}

proof fn column_ends_in_total(fact: Fact, digits: [Digit], place: Int) {
  require satisfies(digits, fact), place >= 0
  claim if fact.kind is not :remainder {
    with_carry(fact, digits, place) % 10 == exact_digit(fact.total, digits, place)
      and holds_from(fact, digits, place + 1)
  }

  if place > 0 { column_ends_in_total(fact, digits, place - 1) }
  sum_splits(fact.terms, digits, place)
}
