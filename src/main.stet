// The command: reads the editor's choices, and prints the book with a form feed between its pages.
import cli
import io
import ./difficulty { Difficulty }
import ./graded_book
import ./graded_puzzles { Count, Counts }
import ./pages { Misfit, Page, PageSize, are_numbered }
import ./plain_book
import ./requests { Refusal, Request }
import ./sums { Operation }

const form_feed = "\u{c}"

type Positive = Int where it >= 1
type FirstPage = Int where 1 <= it <= 9999
type Operations = multiplication | division | both

// Prints a book of missing-digit puzzles, with graded hints and answers.
// Any of --easy, --medium and --hard makes a graded book, which runs from easy to hard, with
// contents and page references. Use them in place of --difficulty and --count.
data Options {
  width: Positive = 40,            // characters on a line
  height: Positive = 30,           // lines on a page
  first_page: FirstPage = 1,       // the number that heads the first page
  operations: Operations = :both,  // the kind of sum
  difficulty: Difficulty?,         // how much reasoning a puzzle takes, medium by default
  count: Positive?,                // how many puzzles to set, 6 by default
  easy: Count?,                    // how many easy puzzles a graded book has, 0 by default
  medium: Count?,                  // how many medium puzzles a graded book has, 0 by default
  hard: Count?,                    // how many hard puzzles a graded book has, 0 by default
  seed: Int?,                      // repeat the book that this number gave before
}

Options is cli.Cli { operations as "--operations", difficulty as "--difficulty" }

fn Options.is_graded(self) -> Bool {
  @easy is not none or @medium is not none or @hard is not none
}

fn Options.mistake(self) -> LogLine? {
  if not @is_graded() { return none }
  if @difficulty is not none or @count is not none {
    return "--easy, --medium and --hard can't be used with --difficulty or --count"
  }

  if [@easy, @medium, @hard].all(count => (count else 0) == 0) {
    return "a graded book needs at least one puzzle"
  }

  none
}

table chosen(operations: Operations) -> List<Operation> {
  :multiplication => [:multiplication]
  :division       => [:division]
  :both           => [:multiplication, :division]
}

fn Options.request(self, seed: Int) -> Request {
  Request {
    page: PageSize { width: @width, height: @height },
    operations: chosen(@operations),
    seed,
  }
}

fn Options.counts(self) -> Counts {
  Counts { easy: @easy else 0, medium: @medium else 0, hard: @hard else 0 }
}

fn report_refusal(refusal: Refusal, is_graded: Bool) -> u8 {
  match refusal {
    :page_too_small(needed) => io.report(
      2,
      "missing-digits: these puzzles need at least --width {needed.width} --height {needed.height}",
    )
    :ran_out(difficulty, found) if is_graded => io.report(
      1,
      "missing-digits: found only {found} different {difficulty.name} puzzles for this page",
    )
    :ran_out(_, found) => io.report(
      1,
      "missing-digits: found only {found} different puzzles for this page and difficulty",
    )
  }
}

spec fn page_text(page: Page) -> [u8] { page.lines.flat_map(line => "{line}\n".bytes) }

spec fn book_text(printed: [Page]) -> [u8] {
  first = printed.first() else return []
  page_text(first) + printed[1..].flat_map(page => form_feed.bytes + page_text(page))
}

fn print_pages(printed: [Page]) {
  claim if succeeds { io.printed() == book_text(printed) }

  io.with_stdout(add => {
    first = printed.first() else return
    for line in first.lines { add("{line}\n") }
    for page in printed[1..] {
      add(form_feed)
      for line in page.lines { add("{line}\n") }
    }
  })
}

fn main() -> u8 {
  // Only the pages that were made are printed, and the command succeeds only if they all were.
  claim before print_pages(printed) {
    (any plain_book.make returned made { made == printed })
      or any graded_book.make returned made { made == printed }
  }

  claim if result == 0 {
    after plain_book.make returned _ { print_pages returned _ }
  }

  claim if result == 0 {
    after graded_book.make returned _ { print_pages returned _ }
  }

  // The pages are numbered in order, from the number on the command line.
  claim before print_pages(printed) {
    any cli.read<Options> returned options { are_numbered(printed, options.first_page) }
  }

  options = cli.read<Options>("missing-digits") catch e { return cli.report(e) }
  if options.mistake() is some(message) {
    return cli.report(cli.invalid("missing-digits", message))
  }

  // A fresh seed is short, so that it's easy to write down.
  seed = options.seed else Random.below(1_000_000)
  request = options.request(seed)
  printed = {
    if options.is_graded() {
      graded_book.make(request, options.counts(), options.first_page)
    } else {
      plain_book.make(
        request,
        options.difficulty else :medium,
        options.count else 6,
        options.first_page,
      )
    }
  } catch e {
    return match e {
      Refusal(refusal) => report_refusal(refusal, options.is_graded())
      Misfit(_) => io.report(2, "missing-digits: this book needs a larger page")
    }
  }

  print_pages(printed) catch e {
    return io.report(3, "missing-digits: the output is incomplete: {e}")
  }

  if options.seed is none { io.print_error("To make this book again, add --seed {seed}") }

  0
}
