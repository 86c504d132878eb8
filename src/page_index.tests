import ./pages { PageSize, Section, lay_out }

// A page has room for three lines.
fn two_puzzles(first_page: Int) -> List<Page> {
  sections: List<Section> = [
    Section { title: "Contents", blocks: [["Answers"]] },
    Section { title: "Medium puzzles", blocks: [["Puzzle 1", "a"], ["Puzzle 2", "b"]] },
    Section { title: "Small hints", blocks: [["Puzzle 1"], ["Puzzle 2"]] },
    Section { title: "Bigger hints", blocks: [["Puzzle 1", "a", "a"], ["a"], ["Puzzle 2"]] },
    Section { title: "Steps for 1", blocks: [["Puzzle 1", "a"], ["a"]] },
    Section { title: "Steps for 2", blocks: [["Puzzle 2", "b"]] },
    Section { title: "Answers", blocks: [["Puzzle 1", "a"], ["Puzzle 2", "b"]] },
  ]
  lay_out(sections, PageSize { width: 21, height: 7 }, first_page)
}

fn two_puzzle_index(first_page: Int) -> PageIndex {
  PageIndex.of(two_puzzles(first_page), count: 2)
}

test "the index has the first page of each part that the book has" {
  expect two_puzzle_index(first_page: 1).parts.map(start => "{start.part.caption()} {start.page}")
    == ["Medium puzzles 2", "Small hints 4", "Bigger hints 5", "Steps 7", "Answers 10"]
}

test "an entry is found where it begins, even if it runs on or shares a page" {
  expect two_puzzle_index(first_page: 1).puzzles == [
    References { small_hint: 4, bigger_hint: 5, steps: 7, answer: 10 },
    References { small_hint: 4, bigger_hint: 6, steps: 9, answer: 11 },
  ]
}

test "the index gives the numbers that head the pages, wherever they begin" {
  index = two_puzzle_index(first_page: 95)
  expect index.parts.map(start => start.page) == [96, 98, 99, 101, 104]
  expect index.puzzles == [
    References { small_hint: 98, bigger_hint: 99, steps: 101, answer: 104 },
    References { small_hint: 98, bigger_hint: 100, steps: 103, answer: 105 },
  ]
}
