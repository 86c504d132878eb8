// The two ways to see that a fact can't hold: the sizes of its sides, and the digits and the carry
// in one of its columns. Every deduction comes down to one of these.
import ./facts {
  Cell, Digit, Fact, Number, Place, exact_digit, exact_factor, exact_left_side, exact_sum,
  exact_value, satisfies,
}

part proofs/bounds

// The lowest and the highest digit that each cell may hold.
pub data Bounds { lowest: List<Digit>, highest: List<Digit> }

pub spec fn is_at_most(low: [Digit], high: [Digit]) -> Bool {
  low.size == high.size and every cell in 0..low.size { low[cell] <= high[cell] }
}

pub spec fn is_within(digits: [Digit], bounds: Bounds) -> Bool {
  is_at_most(bounds.lowest, digits) and is_at_most(digits, bounds.highest)
}

pub fn Bounds.supposing(self, cell: Cell, digit: Digit) -> Bounds {
  claim every digits: [Digit] {
    if is_within(digits, self) and digits[cell] == digit { is_within(digits, result) }
  }

  var narrowed = self
  narrowed.lowest[cell] = digit
  narrowed.highest[cell] = digit
  narrowed
}

// Says whether the fact's left side is too big, even at its smallest.
pub fn Bounds.overshoots(self, fact: Fact) -> Bool {
  claim every digits: [Digit] {
    if is_within(digits, self) and satisfies(digits, fact) { not result }
  } by {
    // In a solution, each side is at least what the lowest digits make it,
    sides_grow(fact, @lowest, digits)

    // and at most what the highest do.
    sides_grow(fact, digits, @highest)
  }

  left = fact.left_side(@lowest)
  total = fact.total.value(@highest)
  if fact.kind is :remainder { left >= total } else { left > total }
}

// Says whether the fact's left side is too small, even at its biggest.
pub fn Bounds.falls_short(self, fact: Fact) -> Bool {
  claim every digits: [Digit] {
    if is_within(digits, self) and satisfies(digits, fact) { not result }
  } by {
    // In a solution, each side is at least what the lowest digits make it,
    sides_grow(fact, @lowest, digits)

    // and at most what the highest do.
    sides_grow(fact, digits, @highest)
  }

  fact.kind is not :remainder and fact.left_side(@highest) < fact.total.value(@lowest)
}

// Returns what the left side's digits in one column come to, before the carry is added.
fn column_value(fact: Fact, digits: [Digit], place: Place) -> Int {
  claim result == exact_column(fact.terms, digits, place) * exact_factor(fact, digits)

  var sum = 0
  for term in fact.terms { sum += term.digit_at(digits, place) }

  sum * fact.factor_value(digits)
}

pub fn carry_into(fact: Fact, digits: [Digit], place: Place) -> Int {
  claim result == exact_carry(fact, digits, place)

  var carry = 0
  for below in 0..place { carry = (column_value(fact, digits, below) + carry) / 10 }

  carry
}

// Says whether the column can't end in the total's digit, whatever is carried into it.
pub fn Bounds.misses_digit(self, fact: Fact, place: Place) -> Bool {
  claim every digits: [Digit] {
    if is_within(digits, self) and satisfies(digits, fact) { not result }
  } by {
    columns_grow(fact, @lowest, digits, place)
    columns_grow(fact, digits, @highest, place)
    column_ends_in_total(fact, digits, place)
  }

  if fact.kind is :remainder { return false }
  least = column_value(fact, @lowest, place) + carry_into(fact, @lowest, place)
  most = column_value(fact, @highest, place) + carry_into(fact, @highest, place)
  low = fact.total.digit_at(@lowest, place)
  high = fact.total.digit_at(@highest, place)
  next_ending_in(low, high, from: least) > most
}

// Returns the first number, counting up from `from`, that ends in a digit from `low` to `high`.
fn next_ending_in(low: Digit, high: Digit, from: Size) -> Int {
  if low <= from % 10 <= high { from } else { from + (low - from).floor_mod(10) }
}
