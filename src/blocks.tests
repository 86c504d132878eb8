test "a hint that exactly fills a page has one heading, and a longer one has one for each page" {
  page = PageSize { width: 19, height: 7 }
  expect hint_blocks(2, ["a", "b"], page) == [["Puzzle 2", "a", "b"]]
  expect hint_blocks(2, ["a", "b", "c", "d"], page)
    == [["Puzzle 2", "a", "b"], ["Puzzle 2, continued", "c", "d"]]
  expect hint_blocks(10, ["a", "b", "c", "d"], page)
    == [["Puzzle 10", "a", "b"], ["Puzzle 10,", "continued", "c"], ["Puzzle 10,", "continued", "d"]]
}
