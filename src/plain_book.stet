// Makes a book whose puzzles are all of one difficulty.
import ./blocks {
  answer_block, hint_section, instructions_section, question_block, solution_sections, steps_title,
  sum_block,
}
import ./difficulty { Difficulty, Shape }
import ./hints
import ./pages { Block, Page, PageSize, Section, blocks_under, margin_lines, printed_under }
import ./puzzles { Puzzle, has_no_repeats }
import ./setter { Setter }
import ./sums { Operation, Sum }

// What the editor asks for. The puzzles take the operations in turn.
pub data Request {
  page: PageSize,
  operations: List<Operation>,
  difficulty: Difficulty,
  count: Int,
  seed: Int,
  first_page: Int = 1,
} where operations.size > 0

pub type Refusal = page_too_small(needed: PageSize) | ran_out(found: Int)

// This leaves room for the longest word and the longest title.
const min_prose_width = 16

fn largest_sum(shape: Shape) -> Sum {
  base = 10.pow(shape.base_digits) - 1
  factors = 10.pow(shape.factors) - 1
  match shape.operation {
    :multiplication => sums.multiplication(base, factors)
    :division => sums.division(base * factors + base - 1, base)
  }
}

// Returns the smallest page that holds any puzzle of this shape.
fn page_for(shape: Shape) -> PageSize {
  sum = largest_sum(shape)
  block = sum_block(1, sum.form, sum.hiding([]))
  var width = min_prose_width
  for line in block { width = max(width, line.char_count()) }
  PageSize { width, height: block.size + margin_lines }
}

pub fn Request.shapes(self, operation: Operation) -> List<Shape> {
  @difficulty.shapes(operation).filter(shape => {
    needed = page_for(shape)
    needed.width <= @page.width and needed.height <= @page.height
  })
}

pub fn Request.smallest_page(self) -> PageSize {
  var page = PageSize { width: 0, height: 0 }
  for operation in @operations {
    needed = page_for(@difficulty.shapes(operation)[0])
    page = PageSize {
      width: max(page.width, needed.width),
      height: max(page.height, needed.height),
    }
  }

  page
}

pub fn set_puzzles(request: Request) -> List<Puzzle> {
  claim if succeeds {
    result.size == max(request.count, 0) and has_no_repeats(result)
  }

  shapes = request.operations.map(operation => request.shapes(operation))
  if shapes.any(choices => choices.is_empty()) {
    fail Refusal.page_too_small(request.smallest_page())
  }

  var setter = Setter(request.seed, request.difficulty), puzzles = List<Puzzle>()
  for at in 0..request.count {
    invariant every puzzle in puzzles { setter.used.has(puzzle.key) }

    puzzles.push(setter.next(shapes[at % shapes.size]) else fail Refusal.ran_out(at))
  }

  puzzles
}

fn sections(puzzles: [Puzzle], difficulty: Difficulty, page: PageSize) -> List<Section> {
  claim blocks_under("Puzzles", result).size == puzzles.size
  claim blocks_under("Answers", result).size == puzzles.size
  claim every at, puzzle in puzzles {
    blocks_under("Puzzles", result)[at] == question_block(at + 1, puzzle)
      and blocks_under("Answers", result)[at] == answer_block(at + 1, puzzle)
      and blocks_under(steps_title(at + 1), result).has(question_block(at + 1, puzzle))
  }

  var questions = List<Block>()
  for at, puzzle in puzzles { questions.push(question_block(at + 1, puzzle)) }

  var all: List<Section> = [
    instructions_section(page, has_shortlists: difficulty is :hard),
    Section { title: "Puzzles", blocks: questions },
    hint_section("Small hints", puzzles, page, hints.small_hint),
    hint_section("Bigger hints", puzzles, page, hints.bigger_hint),
  ]
  all.append(solution_sections(puzzles, page))
  all
}

pub fn make(request: Request) -> List<Page> {
  claim if succeeds {
    every page in result { pages.fits(page, request.page) }
  }

  claim if succeeds { pages.are_numbered(result, request.first_page) }

  // It has as many puzzles as were asked for, and no sum twice. Each is whole on one page, and so
  // are its answer and the copy that goes with its steps.
  claim if succeeds {
    any puzzles: [Puzzle] {
      puzzles.size == max(request.count, 0)
        and has_no_repeats(puzzles)
        and printed_under("Puzzles", result).size == puzzles.size
        and printed_under("Answers", result).size == puzzles.size
        and every at, puzzle in puzzles {
          printed_under("Puzzles", result)[at] == question_block(at + 1, puzzle)
            and printed_under("Answers", result)[at] == answer_block(at + 1, puzzle)
            and printed_under(steps_title(at + 1), result).has(question_block(at + 1, puzzle))
        }
    }
  }

  all = sections(set_puzzles(request), request.difficulty, request.page)
  pages.lay_out(all, request.page, request.first_page)
}
