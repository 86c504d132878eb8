// Makes a book that runs from easy to hard, with its contents and page references.
import ./blocks {
  answer_block, hint_section, instructions_section, question_block, solution_sections,
}
import ./graded_puzzles { Counts, set_puzzles }
import ./hints
import ./page_index { PageIndex, PartStart, is_right }
import ./pages {
  Block, Page, PageSize, Section, are_numbered, blocks_under, fits, lay_out, printed_under,
}
import ./parts { Part, steps_title }
import ./puzzles { Puzzle, has_no_repeats }
import ./references { referring_block }
import ./requests { Request }

// A number that's too long makes the line too wide, and then no book is laid out.
fn contents_line(start: PartStart, width: Int) -> Text {
  ending = " {start.page}"
  "{start.part.caption()} ".pad_end(width - ending.size, '.') + ending
}

fn contents(index: PageIndex, width: Int) -> Block {
  index.parts.map(start => contents_line(start, width))
}

// Says that each level has as many puzzles as were asked for. Each is whole in one block, with its
// own references, and so are its answer and the copy that goes with its steps.
spec fn has_puzzles(all: [Section], counts: Counts, puzzles: [Puzzle], index: PageIndex) -> Bool {
  easy = blocks_under("Easy puzzles", all)
  medium = blocks_under("Medium puzzles", all)
  hard = blocks_under("Hard puzzles", all)
  answers = blocks_under("Answers", all)
  questions = easy + medium + hard
  easy.size == counts.easy
    and medium.size == counts.medium
    and hard.size == counts.hard
    and questions.size == puzzles.size
    and answers.size == puzzles.size
    and index.puzzles.size == puzzles.size
    and every at, puzzle in puzzles {
      questions[at] == referring_block(at + 1, puzzle, index.puzzles[at])
        and answers[at] == answer_block(at + 1, puzzle)
        and blocks_under(steps_title(at + 1), all).has(question_block(at + 1, puzzle))
    }
}

fn sections(puzzles: [Puzzle], counts: Counts, index: PageIndex, page: PageSize) -> List<Section> {
  require puzzles.size == counts.easy + counts.medium + counts.hard,
    index.puzzles.size == puzzles.size
  claim has_puzzles(result, counts, puzzles, index)
  claim blocks_under("Contents", result) == [contents(index, page.width)]

  var questions = List<Block>()
  for at, puzzle in puzzles {
    invariant questions.size == at
    invariant every done in 0..at {
      questions[done] == referring_block(done + 1, puzzles[done], index.puzzles[done])
    }

    questions.push(referring_block(at + 1, puzzle, index.puzzles[at]))
  }

  // A level with no puzzles gets no pages.
  first_hard = counts.easy + counts.medium
  var all: List<Section> = [
    Section { title: Part.contents.title(), blocks: [contents(index, page.width)] },
    instructions_section(page, has_shortlists: counts.hard > 0),
    Section { title: Part.level(:easy).title(), blocks: questions[..counts.easy] },
    Section { title: Part.level(:medium).title(), blocks: questions[counts.easy..first_hard] },
    Section { title: Part.level(:hard).title(), blocks: questions[first_hard..] },
    hint_section(:small_hints, puzzles, page, hints.small_hint, at => [
      index.puzzles[at].after_small_hint(),
    ]),
    hint_section(:bigger_hints, puzzles, page, hints.bigger_hint, at => [
      index.puzzles[at].after_bigger_hint(),
    ]),
  ]
  spec front = all
  prove blocks_under("Contents", front) == front[0].blocks
  prove blocks_under("Easy puzzles", front) == front[2].blocks
  prove blocks_under("Medium puzzles", front) == front[3].blocks
  prove blocks_under("Hard puzzles", front) == front[4].blocks
  solutions = solution_sections(puzzles, page)
  prove blocks_under("Easy puzzles", solutions) == []
  prove blocks_under("Medium puzzles", solutions) == []
  prove blocks_under("Hard puzzles", solutions) == []
  all.append(solutions)
  prove blocks_under("Contents", all) == front[0].blocks
  all
}

proof fn pages_show_sections(printed: [Page]) {
  claim every title: Text {
    blocks_under(title, printed.map(page => page.shows)) == printed_under(title, printed)
  }
}

pub fn make(request: Request, counts: Counts, first_page: Int = 1) -> List<Page> {
  claim if succeeds {
    are_numbered(result, first_page) and every page in result { fits(page, request.page) }
  }

  // No sum appears twice, and the contents and the puzzles give the right page numbers.
  claim if succeeds {
    any puzzles: [Puzzle], index: PageIndex {
      has_no_repeats(puzzles)
        and is_right(index, result)
        and has_puzzles(result.map(page => page.shows), counts, puzzles, index)
        and printed_under("Contents", result) == [contents(index, request.page.width)]
    }
  }

  puzzles = set_puzzles(request, counts)

  // Contents takes one page and a reference takes one line, whatever their numbers are. So a draft
  // without the numbers has everything on the same page as the book does.
  blank = PageIndex.blank(puzzles.size)
  draft = lay_out(sections(puzzles, counts, blank, request.page), request.page, first_page)
  index = PageIndex.of(draft, puzzles.size)
  printed = lay_out(sections(puzzles, counts, index, request.page), request.page, first_page)
  if PageIndex.of(printed, puzzles.size) != index { panic("page numbers don't move anything") }

  proof pages_show_sections(printed)
  printed
}
