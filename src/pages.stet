// Fits blocks of lines onto numbered pages.

// The width is in characters, and the height is in lines.
pub data PageSize { width: Int, height: Int }

// Lines that have to stay together on one page.
pub type Block = List<Text>

// A section starts on a new page, and its title heads each of its pages.
pub data Section { title: Text, blocks: List<Block> }

// The title, the page number, and a blank line above and below the blocks.
pub const margin_lines = 4

pub type Misfit = too_wide | too_tall

// Counts the lines that blocks take, with a blank one after each.
spec fn spaced_height(blocks: [Block]) -> Int { blocks.sum(block => block.size + 1) }

// Deals blocks out to pages that each have `room` lines for them.
fn paginate(blocks: [Block], room: Int) -> List<List<Block>> {
  claim fails == blocks.any(block => block.size > room)

  // Every block is on some page, whole and in its turn.
  claim if succeeds { result.flat_map(page => page) == blocks }
  claim if succeeds {
    every page in result { page.size > 0 and spaced_height(page) <= room + 1 }
  }

  var pages = List<List<Block>>(), page = List<Block>(), used = 0
  for at, block in blocks {
    invariant pages.flat_map(done => done) + page == blocks[..at]
    invariant used == spaced_height(page) and (page.size == 0 or used <= room + 1)

    if block.size > room { fail Misfit.too_tall }
    if used + block.size > room {
      pages.push(replace(edit page, []))
      used = 0
    }

    page.push(block)
    used += block.size + 1
  }

  if not page.is_empty() { pages.push(page) }
  pages
}

fn page_lines(title: Str, blocks: [Block], number: Int, size: PageSize) -> List<Text> {
  proved require spaced_height(blocks) <= size.height - margin_lines + 1
  claim result.size <= size.height

  var lines: List<Text> = [title, "Page {number}", ""]
  for at, block in blocks {
    invariant lines.size == 3 + spaced_height(blocks[..at])

    lines.extend(block)
    lines.push("")
  }

  lines
}

pub spec fn fits(page: [Text], size: PageSize) -> Bool {
  page.size <= size.height and every line in page { line.char_count() <= size.width }
}

// Returns the lines of each page. It fails rather than wrap a line or split a block.
pub fn lay_out(sections: [Section], size: PageSize) -> List<List<Text>> {
  claim if succeeds {
    every page in result { fits(page, size) }
  }

  var pages = List<List<Text>>()
  for section in sections {
    for blocks in paginate(section.blocks, size.height - margin_lines) {
      lines = page_lines(section.title, blocks, pages.size + 1, size)
      if lines.any(line => line.char_count() > size.width) { fail Misfit.too_wide }
      pages.push(lines)
    }
  }

  pages
}
