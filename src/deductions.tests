import ./fixtures { product }

// Returns the candidates for some cells after an argument from 347 × 6 = 2082.
fn deduced(hidden: [Cell], argument: Argument, cells: [Cell]) -> List<List<Digit>> {
  var candidates = Candidates(product.form, product.hiding(hidden))
  candidates.apply(product.form, Deduction { fact_index: 0, argument, cells })
  cells.map(cell => candidates.by_cell[cell])
}

test "only a box that leads a number starts without 0" {
  candidates = Candidates(product.form, product.hiding([0, 1]))
  expect candidates.by_cell[0] == [1, 2, 3, 4, 5, 6, 7, 8, 9]
  expect candidates.by_cell[1] == [0, 1, 2, 3, 4, 5, 6, 7, 8, 9]
  expect candidates.by_cell[2] == [7]
}

test "arithmetic multiplies and divides" {
  expect deduced([5, 6, 7, 8], :arithmetic, [5, 6, 7, 8]) == [[2], [0], [8], [2]]
  expect deduced([0, 1, 2], :arithmetic, [0, 1, 2]) == [[3], [4], [7]]
}

test "7 times only 6 ends in 2" { expect deduced([1, 4], :column(0, none), [4]) == [[6]] }

test "6 times any digit is even" {
  expect deduced([2, 8], :column(0, 2), [8]) == [[0, 2, 4, 6, 8]]
}

test "a column with a carry can leave two digits" {
  expect deduced([0, 1], :column(1, none), [1]) == [[4, 9]]
}

test "size limits leave a range" {
  expect deduced([1, 4, 6], :size_limits, [4]) == [[6, 7, 8, 9]]
}
