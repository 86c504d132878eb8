// Fits blocks of lines onto numbered pages.

// The width is in characters, and the height is in lines.
pub data PageSize { width: Int, height: Int }

// Lines that have to stay together on one page.
pub type Block = List<Text>

// A section starts on a new page, and its title heads each of its pages.
pub data Section { title: Text, blocks: List<Block> }

// The title, the page number, and a blank line above and below the blocks.
pub const margin_lines = 4

pub type Misfit = too_wide | too_tall

// Counts the lines that blocks take, with a blank one after each.
spec fn spaced_height(blocks: [Block]) -> Int { blocks.sum(block => block.size + 1) }

// Deals blocks out to pages that each have `room` lines for them.
fn paginate(blocks: [Block], room: Int) -> List<List<Block>> {
  claim fails == blocks.any(block => block.size > room)

  // Every block is on some page, whole and in its turn.
  claim if succeeds { result.flat_map(page => page) == blocks }
  claim if succeeds {
    every page in result { page.size > 0 and spaced_height(page) <= room + 1 }
  }

  var pages = List<List<Block>>(), page = List<Block>(), used = 0
  for at, block in blocks {
    invariant pages.flat_map(done => done) + page == blocks[..at]
    invariant used == spaced_height(page) and (page.size == 0 or used <= room + 1)

    if block.size > room { fail Misfit.too_tall }
    if used + block.size > room {
      pages.push(replace(edit page, []))
      used = 0
    }

    page.push(block)
    used += block.size + 1
  }

  if not page.is_empty() { pages.push(page) }
  pages
}

// A page's number and lines, and for proofs, the part of a section that they show.
pub type Page {
  pub readonly number: Int,
  pub readonly lines: List<Text>,
  pub readonly shows: ProofOnly<Section>,
}
  // Below its heading, a page has just its blocks. Each is whole, and has a blank line after it.
  claim @lines.size >= 3 and @lines[0] == @shows.title and @lines[3..] == spaced(@shows.blocks)

pub spec fn spaced(blocks: [Block]) -> [Text] { blocks.flat_map(block => block + [""]) }

fn page_label(number: Int) -> Text { "Page {number}" }

fn Page.new(title: Str, blocks: [Block], number: Int) -> Page {
  claim result.shows.title == title and result.shows.blocks == blocks
  claim result.number == number and result.lines[1] == page_label(number)
  claim result.lines.size == 3 + spaced_height(blocks)

  var lines: List<Text> = [title, page_label(number), ""]
  for block in blocks {
    lines.extend(block)
    lines.push("")
  }

  Page { number, lines, shows: proof_only(Section { title, blocks }) }
}

pub spec fn fits(page: Page, size: PageSize) -> Bool {
  page.lines.size <= size.height and every line in page.lines { line.char_count() <= size.width }
}

pub spec fn are_numbered(pages: [Page], first_page: Int) -> Bool {
  every at, page in pages {
    page.number == first_page + at and page.lines[1] == "Page {first_page + at}"
  }
}

// The blocks of all the sections that have this title, in order.
pub spec fn blocks_under(title: Str, sections: [Section]) -> [Block] {
  sections.flat_map(section => if section.title == title { section.blocks } else { [] })
}

// The blocks on all the pages that have this title, in order.
pub spec fn printed_under(title: Str, pages: [Page]) -> [Block] {
  pages.flat_map(page => if page.shows.title == title { page.shows.blocks } else { [] })
}

// Fails rather than wrap a line or split a block.
pub fn lay_out(sections: [Section], size: PageSize, first_page: Int) -> List<Page> {
  claim if succeeds {
    every page in result { fits(page, size) }
  }

  claim if succeeds { are_numbered(result, first_page) }

  // No block is lost, repeated, split or out of turn, and each is under its section's title.
  claim if succeeds {
    result.flat_map(page => page.shows.blocks) == sections.flat_map(section => section.blocks)
  }

  claim if succeeds {
    every title: Text {
      printed_under(title, result) == blocks_under(title, sections)
    }
  }

  var pages = List<Page>()
  for section in sections { add_section(edit pages, section, size, first_page) }

  pages
}

fn add_section(edit pages: List<Page>, section: Section, size: PageSize, first_page: Int) {
  proved require every page in pages { fits(page, size) }
  proved require are_numbered(pages, first_page)
  claim every page in pages { fits(page, size) }
  claim are_numbered(pages, first_page)
  claim if succeeds { continues(pages, old pages, section.title, section.blocks) }

  dealt = paginate(section.blocks, size.height - margin_lines)
  for at, blocks in dealt {
    invariant continues(pages, old pages, section.title, dealt[..at].flat_map(page => page))

    page = Page(section.title, blocks, first_page + pages.size)
    if page.lines.any(line => line.char_count() > size.width) { fail Misfit.too_wide }
    pages.push(page)
  }
}

// Says that the pages show what the earlier ones did, and then these blocks under this title.
spec fn continues(pages: [Page], earlier: [Page], title: Str, blocks: [Block]) -> Bool {
  pages.flat_map(page => page.shows.blocks) == earlier.flat_map(page => page.shows.blocks) + blocks
    and every other: Text {
      printed_under(other, pages)
        == printed_under(other, earlier) + if other == title { blocks } else { [] }
    }
}
