// Makes a book whose puzzles are all of one difficulty.
import ./blocks {
  answer_block, hint_section, instructions_section, question_block, solution_sections,
}
import ./difficulty { Difficulty }
import ./hints
import ./pages { Block, Page, PageSize, Section, blocks_under, printed_under }
import ./parts { Part, steps_title }
import ./puzzles { Puzzle, has_no_repeats }
import ./requests { Refusal, Request }
import ./setter { Setter }

pub fn set_puzzles(request: Request, difficulty: Difficulty, count: Int) -> List<Puzzle> {
  claim if succeeds { result.size == max(count, 0) and has_no_repeats(result) }

  shapes = request.shapes(difficulty)
  if shapes.any(choices => choices.is_empty()) {
    fail Refusal.page_too_small(request.smallest_page(difficulty))
  }

  var setter = Setter(request.seed, difficulty), puzzles = List<Puzzle>()
  for at in 0..count {
    invariant every puzzle in puzzles { setter.past_sums.has(puzzle.key) }

    puzzles.push(setter.next(shapes[at % shapes.size]) else fail Refusal.ran_out(difficulty, at))
  }

  puzzles
}

fn sections(puzzles: [Puzzle], difficulty: Difficulty, page: PageSize) -> List<Section> {
  claim blocks_under("Puzzles", result).size == puzzles.size
  claim blocks_under("Answers", result).size == puzzles.size
  claim every at, puzzle in puzzles {
    blocks_under("Puzzles", result)[at] == question_block(at + 1, puzzle)
      and blocks_under("Answers", result)[at] == answer_block(at + 1, puzzle)
      and blocks_under(steps_title(at + 1), result).has(question_block(at + 1, puzzle))
  }

  var questions = List<Block>()
  for at, puzzle in puzzles { questions.push(question_block(at + 1, puzzle)) }

  var all: List<Section> = [
    instructions_section(page, has_shortlists: difficulty is :hard),
    Section { title: Part.puzzles.title(), blocks: questions },
    hint_section(:small_hints, puzzles, page, hints.small_hint, ending: _ => []),
    hint_section(:bigger_hints, puzzles, page, hints.bigger_hint, ending: _ => []),
  ]
  all.append(solution_sections(puzzles, page))
  all
}

pub fn make(
  request: Request,
  difficulty: Difficulty,
  count: Int,
  first_page: Int = 1,
) -> List<Page> {
  claim if succeeds {
    every page in result { pages.fits(page, request.page) }
  }

  claim if succeeds { pages.are_numbered(result, first_page) }

  // It has as many puzzles as were asked for, and no sum twice. Each is whole on one page, and so
  // are its answer and the copy that goes with its steps.
  claim if succeeds {
    any puzzles: [Puzzle] {
      puzzles.size == max(count, 0)
        and has_no_repeats(puzzles)
        and printed_under("Puzzles", result).size == puzzles.size
        and printed_under("Answers", result).size == puzzles.size
        and every at, puzzle in puzzles {
          printed_under("Puzzles", result)[at] == question_block(at + 1, puzzle)
            and printed_under("Answers", result)[at] == answer_block(at + 1, puzzle)
            and printed_under(steps_title(at + 1), result).has(question_block(at + 1, puzzle))
        }
    }
  }

  all = sections(set_puzzles(request, difficulty, count), difficulty, request.page)
  pages.lay_out(all, request.page, first_page)
}
