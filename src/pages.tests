const small = PageSize { width: 6, height: 8 }

test "a block that doesn't fit moves whole to the next page" {
  section = Section { title: "Title", blocks: [["a"], ["b", "b"], ["c"], ["d", "d", "d"]] }
  expect lay_out([section], small, first_page: 1).map(page => page.lines) == [
    ["Title", "Page 1", "", "a", "", "b", "b", ""],
    ["Title", "Page 2", "", "c", ""],
    ["Title", "Page 3", "", "d", "d", "d", ""],
  ]
}

test "a section starts a new page" {
  pages = lay_out(
    [Section { title: "One", blocks: [["a"]] }, Section { title: "Two", blocks: [["b"]] }],
    small,
    first_page: 1,
  )
  expect pages.map(page => "{page.lines[0]} {page.lines[3]} {page.lines[1]}")
    == ["One a Page 1", "Two b Page 2"]
}

test "the numbers run on from the first page's, through every section" {
  sections: List<Section> = [
    Section { title: "One", blocks: [["a", "a"], ["b", "b"]] },
    Section { title: "Two", blocks: [["c"]] },
  ]
  pages = lay_out(sections, PageSize { ..small, width: 10 }, first_page: 9999)
  expect pages.map(page => page.lines[1]) == ["Page 9999", "Page 10000", "Page 10001"]
}

fn lay_out_one(block: Block) -> List<Page> {
  lay_out([Section { title: "", blocks: [block] }], small, first_page: 1)
}

test "a block may fill the page, but is refused rather than wrapped or split" {
  expect lay_out_one(["□□□□□□", "2", "3", "4"]).size == 1
  expect lay_out_one(["□□□□□□□"]) fails :too_wide
  expect lay_out_one(["1", "2", "3", "4", "5"]) fails :too_tall
}
