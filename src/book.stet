// Makes the whole book: chooses sums that fit the page, and arranges the puzzles, hints and
// answers.
import ./difficulty { Difficulty, Shape }
import ./drawing { box }
import ./facts { Digit }
import ./hints
import ./pages { Block, Page, PageSize, Section, margin_lines }
import ./prose { wrap }
import ./puzzles { Puzzle }
import ./setter { Setter }
import ./sums { Form, Operation, Sum }

// What the editor asks for. The puzzles take the operations in turn.
pub data Request {
  page: PageSize,
  operations: List<Operation>,
  difficulty: Difficulty,
  count: Int,
  seed: Int,
} where operations.size > 0

pub type Refusal = page_too_small(needed: PageSize) | ran_out(found: Int)

// This leaves room for the longest word and the longest title.
const min_prose_width = 16

const instructions: List<Text> = [
  "Each {box} hides one digit of a long multiplication or a long division. No number begins with a hidden 0.",
  "Each puzzle has just one solution, and you never need to guess.",
  "Each row has a letter. In the hints, B2 means the second digit of row B, counting from the left.",
  "The small hints say where to start, and the bigger hints give you a route. After those come all the steps, and then the answers.",
]

fn sum_block(number: Int, form: Form, shown: [Digit?]) -> Block {
  var lines: Block = ["Puzzle {number}", ""]
  lines.append(drawing.draw(form, shown))
  lines
}

fn largest_sum(shape: Shape) -> Sum {
  base = 10.pow(shape.base_digits) - 1
  factors = 10.pow(shape.factors) - 1
  match shape.operation {
    :multiplication => sums.multiplication(base, factors)
    :division => sums.division(base * factors + base - 1, base)
  }
}

// Returns the smallest page that holds any puzzle of this shape.
fn page_for(shape: Shape) -> PageSize {
  sum = largest_sum(shape)
  block = sum_block(1, sum.form, sum.hiding([]))
  var width = min_prose_width
  for line in block { width = max(width, line.char_count()) }
  PageSize { width, height: block.size + margin_lines }
}

fn Request.shapes(self, operation: Operation) -> List<Shape> {
  @difficulty.shapes(operation).filter(shape => {
    needed = page_for(shape)
    needed.width <= @page.width and needed.height <= @page.height
  })
}

fn Request.smallest_page(self) -> PageSize {
  var page = PageSize { width: 0, height: 0 }
  for operation in @operations {
    needed = page_for(@difficulty.shapes(operation)[0])
    page = PageSize {
      width: max(page.width, needed.width),
      height: max(page.height, needed.height),
    }
  }

  page
}

fn set_puzzles(request: Request) -> List<Puzzle> {
  shapes = request.operations.map(operation => request.shapes(operation))
  if shapes.any(choices => choices.is_empty()) {
    fail Refusal.page_too_small(request.smallest_page())
  }

  var setter = Setter(request.seed, request.difficulty), puzzles = List<Puzzle>()
  for at in 0..request.count {
    puzzles.push(setter.next(shapes[at % shapes.size]) else fail Refusal.ran_out(at))
  }

  puzzles
}

// Unlike a puzzle, a paragraph that's taller than the page may run on to the next.
fn paragraph(lines: [Text], page: PageSize) -> List<Block> {
  lines.chunks(page.height - margin_lines).map(chunk => copy chunk)
}

fn hint_section(
  title: Text,
  puzzles: [Puzzle],
  page: PageSize,
  hint: fn(Puzzle) -> Text,
) -> Section {
  var blocks = List<Block>()
  for at, puzzle in puzzles {
    blocks += paragraph(wrap("Puzzle {at + 1}", page.width) + wrap(hint(puzzle), page.width), page)
  }

  Section { title, blocks }
}

// The puzzle is drawn again, so that the reader can fill it in without turning back.
fn steps_section(number: Int, puzzle: Puzzle, page: PageSize) -> Section {
  var blocks: List<Block> = [sum_block(number, puzzle.form, puzzle.shown)]
  for step in hints.worked_steps(puzzle) {
    blocks += paragraph(wrap(step.heading, page.width) + wrap(step.text, page.width), page)
  }

  Section { title: "Steps for {number}", blocks }
}

fn sections(puzzles: [Puzzle], page: PageSize) -> List<Section> {
  var questions = List<Block>(), answers = List<Block>(), steps = List<Section>()
  for at, puzzle in puzzles {
    questions.push(sum_block(at + 1, puzzle.form, puzzle.shown))
    answers.push(sum_block(at + 1, puzzle.form, puzzle.answer.map(digit => some(digit))))
    steps.push(steps_section(at + 1, puzzle, page))
  }

  var all: List<Section> = [
    Section {
      title: "How to play",
      blocks: instructions.flat_map(text => paragraph(wrap(text, page.width), page)),
    },
    Section { title: "Puzzles", blocks: questions },
    hint_section("Small hints", puzzles, page, hints.small_hint),
    hint_section("Bigger hints", puzzles, page, hints.bigger_hint),
  ]
  all.append(steps)
  all.push(Section { title: "Answers", blocks: answers })
  all
}

pub fn make(request: Request) -> List<Page> {
  claim if succeeds {
    every page in result { pages.fits(page, request.page) }
  }

  pages.lay_out(sections(set_puzzles(request), request.page), request.page)
}
