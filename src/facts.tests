test "a number is read from its cells, with its unwritten zeros" {
  number = Number { first: 1, size: 3, shift: 1 }
  expect number.value([9, 6, 9, 4, 9]) == 6940
  expect number.cells() == [1, 2, 3]
  expect number.cell_at(1) == 3 and number.cell_at(3) == 1
  expect number.cell_at(each(0, 4)) is none
}

test "a product has to be exact" {
  fact = Fact {
    kind: :product,
    terms: [Number { first: 0, size: 2 }],
    factor: 2,
    total: Number { first: 3, size: 3 },
  }

  expect fact.holds([4, 7, 6, 2, 8, 2])
  expect not fact.holds([4, 7, 6, 2, 8, each(1, 3)])
}

test "a remainder has to be less than the divisor" {
  fact = Fact {
    kind: :remainder,
    terms: [Number { first: 0, size: 1 }],
    total: Number { first: 1, size: 1 },
  }

  expect fact.holds([6, 7])
  expect not fact.holds([each(7, 8), 7])
}
