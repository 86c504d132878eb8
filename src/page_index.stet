// Finds where a graded book's parts, hints, steps and answers begin, by reading its pages.
import ./book { heading, steps_title }
import ./pages { Page }

// The parts that Contents lists, in order.
pub table Part | caption: Str {
  instructions | "How to play"
  easy         | "Easy puzzles"
  medium       | "Medium puzzles"
  hard         | "Hard puzzles"
  small_hints  | "Small hints"
  bigger_hints | "Bigger hints"
  steps        | "Steps"
  answers      | "Answers"
}

// Returns the title of the page that has this puzzle's entry.
fn Part.title(self, number: Int) -> Text {
  if self is :steps { steps_title(number) } else { @caption }
}

pub data PartStart { part: Part, page: Int }

// Where a reader can look one puzzle up.
pub data References { small_hint: Int, bigger_hint: Int, steps: Int, answer: Int }

// All the page numbers that a book gives.
pub data PageIndex { parts: List<PartStart>, puzzles: List<References> }

// Stands in for the page numbers until they're known.
pub fn PageIndex.blank(count: Size) -> PageIndex {
  unknown = References { small_hint: 0, bigger_hint: 0, steps: 0, answer: 0 }
  PageIndex { parts: [], puzzles: List.filled(count, unknown) }
}

// Says that the page is the first with its part's title.
spec fn begins_part(pages: [Page], start: PartStart) -> Bool {
  1 <= start.page <= pages.size
    and pages[start.page - 1].lines[0] == start.part.title(1)
    and every at in 0..start.page - 1 { pages[at].lines[0] != start.part.title(1) }
}

// Says that the page is in this part, and has this puzzle's heading.
spec fn begins_entry(pages: [Page], page: Int, part: Part, number: Int) -> Bool {
  1 <= page <= pages.size
    and pages[page - 1].lines[0] == part.title(number)
    and pages[page - 1].lines.has(heading(number))
}

// Says that a reader who turns to any page in the index finds what she's looking for.
pub spec fn is_right(index: PageIndex, pages: [Page]) -> Bool {
  (every start in index.parts { begins_part(pages, start) })
    and every at, references in index.puzzles {
      begins_entry(pages, references.small_hint, :small_hints, at + 1)
        and begins_entry(pages, references.bigger_hint, :bigger_hints, at + 1)
        and begins_entry(pages, references.steps, :steps, at + 1)
        and begins_entry(pages, references.answer, :answers, at + 1)
    }
}

fn part_starts(pages: [Page]) -> List<PartStart> {
  claim every start in result { begins_part(pages, start) }

  var starts = List<PartStart>()
  for part in Part.all {
    title = part.title(1)
    at = pages.find_where(page => page.lines[0] == title) else continue
    starts.push(PartStart { part, page: at + 1 })
  }

  starts
}

// Returns the page on which each puzzle's entry in this part begins.
fn entry_pages(pages: [Page], part: Part) -> List<Int> {
  claim every at, page in result { begins_entry(pages, page, part, at + 1) }

  var found = List<Int>()
  for at, page in pages {
    for line in page.lines {
      number = found.size + 1
      if page.lines[0] != part.title(number) { break }
      if line == heading(number) { found.push(at + 1) }
    }
  }

  found
}

pub fn PageIndex.of(pages: [Page], count: Size) -> PageIndex {
  claim result.puzzles.size == count and is_right(result, pages)

  small_hints = entry_pages(pages, :small_hints)
  bigger_hints = entry_pages(pages, :bigger_hints)
  steps = entry_pages(pages, :steps)
  answers = entry_pages(pages, :answers)
  PageIndex {
    parts: part_starts(pages),
    puzzles: List.filled_by(count, at => References {
      small_hint: small_hints[at],
      bigger_hint: bigger_hints[at],
      steps: steps[at],
      answer: answers[at],
    }),
  }
}
