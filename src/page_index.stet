// Finds where a graded book's parts, hints, steps and answers begin, by reading its pages.
import ./blocks { heading }
import ./pages { Page }
import ./parts { Part, listed_parts }
import ./references { References }

pub data PartStart { part: Part, page: Int }

// All the page numbers that a book gives. Each is the number that heads the page, which counts from
// the book's `first_page`.
pub data PageIndex { parts: List<PartStart>, puzzles: List<References> }

// Stands in for the page numbers until they're known.
pub fn PageIndex.blank(count: Size) -> PageIndex {
  unknown = References { small_hint: 0, bigger_hint: 0, steps: 0, answer: 0 }
  PageIndex { parts: [], puzzles: List.filled(count, unknown) }
}

// Says that the page is the first with its part's title.
spec fn begins_part(pages: [Page], first_page: Int, start: PartStart) -> Bool {
  at = start.page - first_page
  0 <= at < pages.size
    and pages[at].lines[0] == start.part.title()
    and every earlier in 0..at { pages[earlier].lines[0] != start.part.title() }
}

// Says that the page is in this part, and has this puzzle's heading.
spec fn begins_entry(pages: [Page], first_page: Int, page: Int, part: Part, number: Int) -> Bool {
  at = page - first_page
  0 <= at < pages.size
    and pages[at].lines[0] == part.title()
    and pages[at].lines.has("Puzzle {number}")
}

// Says that a reader who turns to any page in the index finds what she's looking for.
pub spec fn is_right(index: PageIndex, pages: [Page], first_page: Int) -> Bool {
  (every start in index.parts { begins_part(pages, first_page, start) })
    and every at, references in index.puzzles {
      begins_entry(pages, first_page, references.small_hint, :small_hints, at + 1)
        and begins_entry(pages, first_page, references.bigger_hint, :bigger_hints, at + 1)
        and begins_entry(pages, first_page, references.steps, :steps(at + 1), at + 1)
        and begins_entry(pages, first_page, references.answer, :answers, at + 1)
    }
}

fn part_starts(pages: [Page], first_page: Int) -> List<PartStart> {
  claim every start in result { begins_part(pages, first_page, start) }

  var starts = List<PartStart>()
  for part in listed_parts {
    title = part.title()
    at = pages.find_where(page => page.lines[0] == title) else continue
    starts.push(PartStart { part, page: first_page + at })
  }

  starts
}

// Returns the page on which each puzzle's entry begins. `part_for` gives the part that has the
// entry for a puzzle's number.
fn entry_pages(pages: [Page], first_page: Int, part_for: fn(Int) -> Part) -> List<Int> {
  claim every at, page in result {
    begins_entry(pages, first_page, page, part_for(at + 1), at + 1)
  }

  var found = List<Int>()
  for at, page in pages {
    for line in page.lines {
      number = found.size + 1
      if page.lines[0] != part_for(number).title() { break }
      if line == heading(number) { found.push(first_page + at) }
    }
  }

  found
}

pub fn PageIndex.of(pages: [Page], first_page: Int, count: Size) -> PageIndex {
  claim result.puzzles.size == count and is_right(result, pages, first_page)

  small_hints = entry_pages(pages, first_page, _ => :small_hints)
  bigger_hints = entry_pages(pages, first_page, _ => :bigger_hints)
  steps = entry_pages(pages, first_page, number => :steps(number))
  answers = entry_pages(pages, first_page, _ => :answers)
  PageIndex {
    parts: part_starts(pages, first_page),
    puzzles: List.filled_by(count, at => References {
      small_hint: small_hints[at],
      bigger_hint: bigger_hints[at],
      steps: steps[at],
      answer: answers[at],
    }),
  }
}
