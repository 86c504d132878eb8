// Finds where a graded book's parts, hints, steps and answers begin, by reading its pages.
import ./blocks { heading }
import ./pages { Page }
import ./parts { Part, listed_parts }
import ./references { References }

pub data PartStart { part: Part, page: Int }

// All the page numbers that a book gives. Each is the number that heads the page.
pub data PageIndex { parts: List<PartStart>, puzzles: List<References> }

// Stands in for the page numbers until they're known.
pub fn PageIndex.blank(count: Size) -> PageIndex {
  unknown = References { small_hint: 0, bigger_hint: 0, steps: 0, answer: 0 }
  PageIndex { parts: [], puzzles: List.filled(count, unknown) }
}

// Says that the page with this number is the first with its part's title.
spec fn begins_part(pages: [Page], start: PartStart) -> Bool {
  any at, page in pages {
    page.number == start.page
      and page.lines[0] == start.part.title()
      and every earlier in 0..at { pages[earlier].lines[0] != start.part.title() }
  }
}

// Says that the page with this number is in this part, and has this puzzle's heading.
spec fn begins_entry(pages: [Page], page_number: Int, part: Part, number: Int) -> Bool {
  any page in pages {
    page.number == page_number
      and page.lines[0] == part.title()
      and page.lines.has("Puzzle {number}")
  }
}

// Says that a reader who turns to any page in the index finds what she's looking for.
pub spec fn is_right(index: PageIndex, pages: [Page]) -> Bool {
  (every start in index.parts { begins_part(pages, start) })
    and every at, references in index.puzzles {
      begins_entry(pages, references.small_hint, :small_hints, at + 1)
        and begins_entry(pages, references.bigger_hint, :bigger_hints, at + 1)
        and begins_entry(pages, references.steps, :steps(at + 1), at + 1)
        and begins_entry(pages, references.answer, :answers, at + 1)
    }
}

fn part_starts(pages: [Page]) -> List<PartStart> {
  claim every start in result { begins_part(pages, start) }

  var starts = List<PartStart>()
  for part in listed_parts {
    title = part.title()
    first = pages.first_where(page => page.lines[0] == title) else continue
    starts.push(PartStart { part, page: first.number })
  }

  starts
}

// Returns the page on which each puzzle's entry begins. `part_for` gives the part that has the
// entry for a puzzle's number.
fn entry_pages(pages: [Page], part_for: fn(Int) -> Part) -> List<Int> {
  claim every at, page in result { begins_entry(pages, page, part_for(at + 1), at + 1) }

  var found = List<Int>()
  for page in pages {
    for line in page.lines {
      number = found.size + 1
      if page.lines[0] != part_for(number).title() { break }
      if line == heading(number) { found.push(page.number) }
    }
  }

  found
}

pub fn PageIndex.of(pages: [Page], count: Size) -> PageIndex {
  claim result.puzzles.size == count and is_right(result, pages)

  small_hints = entry_pages(pages, _ => :small_hints)
  bigger_hints = entry_pages(pages, _ => :bigger_hints)
  steps = entry_pages(pages, number => :steps(number))
  answers = entry_pages(pages, _ => :answers)
  PageIndex {
    parts: part_starts(pages),
    puzzles: List.filled_by(count, at => References {
      small_hint: small_hints[at],
      bigger_hint: bigger_hints[at],
      steps: steps[at],
      answer: answers[at],
    }),
  }
}
