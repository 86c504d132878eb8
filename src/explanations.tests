import ./fixtures { division, product }

// Explains the last of some deductions, given as a fact's index, an argument and its cells.
fn explained(
  sum: sums.Sum,
  hidden: [Cell],
  moves: [(Size, deductions.Argument, List<Cell>)],
) -> Text {
  var candidates = Candidates(sum.form, sum.hiding(hidden)), text = ""
  for (fact_index, argument, cells) in moves {
    deduction = Deduction { fact_index, argument, cells }
    before = copy candidates
    candidates.apply(sum.form, deduction)
    text = explain(sum.form, Step { deduction, before, after: candidates })
  }

  prose.wrap(text, 1000).join("")
}

test "arithmetic" {
  expect explained(product, [1], [(0, :arithmetic, [0, 1, 2])])
    == "A × B2 = C reads 3□7 × 6 = 2082. Work out 2082 ÷ 6 = 347. So A is 347."
  expect explained(product, [10], [(2, :arithmetic, [9, 10, 11])])
    == "The addition reads 2082 + 6□40 = 9022. Work out 9022 − 2082 = 6940. So D is 694."
  expect explained(division, [4], [(2, :arithmetic, [4, 5])])
    == "Adding D back to its remainder gives 68 + 22 = □0. Work out 68 + 22 = 90. "
      + "So the start of C is 90."
  expect explained(division, [11], [(0, :arithmetic, [11])])
    == "C3 is brought down to E3. So E3 is 2."
}

test "last digits" {
  expect explained(product, [1, 4], [(0, :column(0, none), [4])])
    == "A × B2 = C reads 3□7 × □ = 2082. In the last column, 7 × B2 must end in 2. So B2 is 6."
  expect explained(product, [8, 12], [(2, :column(0, none), [8])])
    == "The addition reads 208□ + 6940 = □022. "
      + "In the last column, C4 has nothing added to it, and gives 2. So C4 is 2."
}

test "carries" {
  expect explained(product, [1, 6], [(0, :column(1, none), [1])])
    == "A × B2 = C reads 3□7 × 6 = 2□82. The digits to the right of the tens make 7 × 6 = 42, "
      + "so the carry is 4. Then A2 × 6 + 4 must end in 8. So A2 is 4 or 9."
  expect explained(product, [6, 7], [(2, :column(2, none), [6])])
    == "The addition reads 2□□2 + 6940 = 9022. The digits to the right of the hundreds make at "
      + "least 2 + 40 = 42 and at most 92 + 40 = 132, so the carry is 0 or 1. "
      + "Then C2 + 9 plus the carry must end in 0. So C2 is 0 or 1."
  expect explained(product, [0, 4, 8], [(0, :column(1, none), [4])])
    == "A × B2 = C reads □47 × □ = 208□. The tens digit of 47 × B2 must be 8. "
      + "That leaves only 47 × 4 = 188 or 47 × 6 = 282. So B2 is 4 or 6."
  expect explained(product, [0, 4, 6, 8], [(0, :column(1, none), [4]), (0, :column(0, 4), [8])])
    == "A × B2 = C reads □47 × □ = 2□8□. We know that B2 is 4 or 6. In the last column, "
      + "7 × B2 must end in C4. So C4 is 2 or 8."
  expect explained(product, [4, 6, 8], [(0, :column(1, none), [4]), (0, :column(2, 4), [6])])
    == "A × B2 = C reads 347 × □ = 2□8□. We know that B2 is 4 or 6. C2 is the hundreds digit "
      + "of 347 × B2, which comes to 1388 or 2082. So C2 is 0 or 3."
}

test "a round number's zeros carry over, whatever it's multiplied by" {
  expect explained(sums.multiplication(3000, 26), [5, 8], [(0, :column(2, 5), [8])])
    == "A × B2 = C reads 3000 × □ = 18□00. A ends in 000, so C does too. So C3 is 0."
}

test "size limits" {
  expect explained(product, [1, 4], [(0, :size_limits, [4])])
    == "A × B2 = C reads 3□7 × □ = 2082. If B2 were 5 or less, the product would be at most "
      + "397 × 5 = 1985, but C can't be less than 2082. If B2 were 7 or more, the product would "
      + "be at least 307 × 7 = 2149, but C can't be more than 2082. So B2 is 6."
  expect explained(product, [1, 9, 10], [(1, :size_limits, [9])])
    == "A × B1 = D reads 3□7 × 2 = □□4. That makes D at least 307 × 2 = 614 and at most "
      + "397 × 2 = 794. So D1 is 6 or 7."
  expect explained(division, [15], [(6, :size_limits, [15])])
    == "The remainder in row G, □8, must be less than the divisor, 34. "
      + "That makes the remainder at most 33. So G1 is 1 or 2."
}

test "a step repeats the shortlists that it needs, and no others" {
  expect explained(product, [1, 6, 9], [(0, :column(1, none), [1]), (1, :column(2, none), [9])])
    .contains("We know that A2 is 4 or 9. The digits to the right of the hundreds make at least 47")
  expect not explained(product, [1, 11], [(0, :column(1, none), [1]), (1, :column(0, none), [11])])
    .contains("We know")
}

test "a step says so when it relies on a first digit not being 0" {
  expect explained(sums.multiplication(547, 26), [0], [(0, :column(2, none), [0])])
    == "A × B2 = C reads □47 × 6 = 3282. We know that A1 isn't 0. The digits to the right of the "
      + "hundreds make 47 × 6 = 282, so the carry is 2. Then A1 × 6 + 2 must end in 2. So A1 is 5."
}

test "a shortlist can be brought down" {
  var before = Candidates(division.form, division.hiding([6, 11]))
  before.by_cell[6] = [2, 7]
  deduction = Deduction { fact_index: 0, argument: :column(0, 6), cells: [11] }
  var after = copy before
  after.apply(division.form, deduction)
  expect prose.wrap(explain(division.form, Step { deduction, before, after }), 1000)
    == ["C3 is brought down to E3. We know that C3 is 2 or 7. So E3 is 2 or 7."]
}
