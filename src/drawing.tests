import ./fixtures { product }

fn picture(sum: sums.Sum, hidden: [facts.Cell] = []) -> Text {
  draw(sum.form, sum.hiding(hidden)).map(line => "|{line}").join("\n")
}

test "each partial product ends under the digit that made it" {
  expect picture(product, [1, 4, 6]) == """
    |  3 □ 7  A
    |×   2 □  B
    |───────
    |2 □ 8 2  C
    |6 9 4    D
    |───────
    |9 0 2 2  E
    """
}

test "the quotient, the products and the digits brought down line up with the dividend" {
  expect picture(sums.division(14_450, 34), [0, 9]) == """
    |             □ 2 5  A
    |       ┌──────────
    |B  3 4 │ 1 4 4 5 □  C
    |       − 1 3 6      D
    |       ───────
    |             8 5    E
    |           − 6 8    F
    |           ─────
    |             1 7 0  G
    |           − 1 7 0  H
    |           ───────
    |                 0  I
    """
}
