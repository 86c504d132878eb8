// What the editor asks of either kind of book, which sums fit her page, and why she may be refused.
import ./blocks { sum_block }
import ./difficulty { Difficulty, Shape }
import ./pages { PageSize, margin_lines }
import ./sums { Operation, Sum }

// The puzzles take the operations in turn.
pub data Request { page: PageSize, operations: List<Operation>, seed: Int }
  where operations.size > 0

pub type Refusal = page_too_small(needed: PageSize) | ran_out(difficulty: Difficulty, found: Int)

// This leaves room for the longest word and the longest title.
const min_prose_width = 16

fn largest_sum(shape: Shape) -> Sum {
  base = 10.pow(shape.base_digits) - 1
  factors = 10.pow(shape.factors) - 1
  match shape.operation {
    :multiplication => sums.multiplication(base, factors)
    :division => sums.division(base * factors + base - 1, base)
  }
}

// Returns the smallest page that holds any puzzle of this shape.
fn page_for(shape: Shape) -> PageSize {
  sum = largest_sum(shape)
  block = sum_block(1, sum.form, sum.hiding([]))
  var width = min_prose_width
  for line in block { width = max(width, line.char_count()) }
  PageSize { width, height: block.size + margin_lines }
}

// Returns the shapes that fit the page, for each operation in turn.
pub fn Request.shapes(self, difficulty: Difficulty) -> List<List<Shape>> {
  @operations.map(operation => difficulty.shapes(operation).filter(shape => {
    needed = page_for(shape)
    needed.width <= @page.width and needed.height <= @page.height
  }))
}

pub fn Request.smallest_page(self, difficulty: Difficulty) -> PageSize {
  var page = PageSize { width: 0, height: 0 }
  for operation in @operations {
    needed = page_for(difficulty.shapes(operation)[0])
    page = PageSize {
      width: max(page.width, needed.width),
      height: max(page.height, needed.height),
    }
  }

  page
}
