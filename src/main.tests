// These tests run the real main on a simulated machine.
import codec
import sha256
import server/scenarios { CommandResult, run_command }
import ./proofreader/brute_force { is_multiplication, read_numbers, solutions }
import ./proofreader/graded_proofreader { check_graded_book }
import ./proofreader/levels
import ./proofreader/phrases { number, unreadable }
import ./proofreader/proofreader { Checked, check_book }
import ./samples

fn with_tool(scene: fn()) { scenarios.run(main, autostart: false, scene) }

// Returns the word that follows an option on a command line.
fn given(arguments: Str, option: Str) -> Text? {
  words = arguments.words().list()
  at = try words.find(option)
  copy words[at + 1]
}

fn given_number(arguments: Str, option: Str) -> Int? { number(try given(arguments, option)) }

data CheckedBook { text: Text, puzzles: List<Checked> }

// Runs the command, and has the proofreader check that it printed the book that was asked for. The
// defaults are README.md's, and aren't taken from the program.
fn proofread(arguments: Str) -> CheckedBook {
  outcome = run_command(arguments)
  expect outcome.exit_code == 0

  text = outcome.stdout
  width = given_number(arguments, "--width") else 40
  height = given_number(arguments, "--height") else 30
  first_page = given_number(arguments, "--first-page") else 1
  easy = given_number(arguments, "--easy") else 0
  medium = given_number(arguments, "--medium") else 0
  hard = given_number(arguments, "--hard") else 0
  puzzles = if easy + medium + hard > 0 {
    check_graded_book(text, width, height, easy, medium, hard, first_page)
  } else {
    name = given(arguments, "--difficulty") else "medium"
    difficulty = Difficulty.from_name(name) else unreadable(name)
    count = given_number(arguments, "--count") else 6
    check_book(text, difficulty, width, height, count, first_page)
  }

  CheckedBook { text, puzzles }
}

test "a book can be made again from the seed that it reports" with scenarios {
  arguments = each("--count 2", "--easy 1 --hard 1")
  with_tool(() => {
    first = run_command(arguments)
    seed = first.stderr.trim().trim_prefix("To make this book again, add --seed ")
    expect first.exit_code == 0
    expect run_command("{arguments} --seed {seed}") == CommandResult { stdout: first.stdout }
    expect run_command("{arguments} --seed 1{seed}").stdout != first.stdout
  })
}

test "the book has the operations that were chosen" with scenarios {
  with_tool(() => {
    for operations in ["multiplication", "division", "both"] {
      text = run_command("--seed 1 --count 2 --operations {operations}").stdout
      expect text.contains("The addition") == (operations != "division")
      expect text.contains("│") == (operations != "multiplication")
    }
  })
}

test "by default, there are six medium puzzles of both kinds, on pages of 40 by 30" with scenarios {
  with_tool(() => {
    book = proofread("--seed 2")
    expect book.puzzles.map(puzzle => is_multiplication(puzzle.drawing))
      == [true, false, true, false, true, false]
    expect book.text == run_command("--seed 2 --width 40 --height 30").stdout
  })
}

test "a page that's too small is refused, with the size that would do" with scenarios {
  with_tool(() => {
    expect run_command("--width 20 --difficulty hard") == CommandResult {
      exit_code: 2,
      stderr: "missing-digits: these puzzles need at least --width 21 --height 18\n",
    }

    expect run_command("--operations division --width 18 --seed 1") == CommandResult {
      exit_code: 2,
      stderr: "missing-digits: these puzzles need at least --width 19 --height 15\n",
    }
  })
}

test "wrong options print no book" with scenarios {
  with_tool(() => {
    for arguments in [
      "--width 0", "--height 1", "--count 0", "--count x", "--difficulty cruel", "extra",
    ] {
      outcome = run_command(arguments)
      expect outcome.exit_code == 2 and outcome.stdout == ""
    }
  })
}

test "a page may be as large as a number can be" with scenarios {
  with_tool(() => {
    huge = Int.max_value()
    _ = proofread("--seed {huge} --count 2 --width {huge} --height {huge}")
  })
}

// Every difficulty fits these pages.
type Width = Int where 21 <= it <= 80
type Height = Int where 18 <= it <= 66

test "a proofreader finds no fault in a book" (
  seed: u32,
  difficulty: Difficulty,
  width: Width,
  height: Height,
  first_page: FirstPage,
) with scenarios {
  set_time_limit(120s)
  with_tool(() => {
    page = "--width {width} --height {height} --first-page {first_page}"
    _ = proofread("--seed {seed} --count 2 --difficulty {difficulty.name} {page}")
  })
}

test "a proofreader finds no fault on the smallest page of all" with scenarios {
  with_tool(() => {
    _ = proofread("--seed 1 --count 20 --operations multiplication --width 16 --height 13")
  })
}

// Some of the steps' wordings come up only once in dozens of puzzles.
test "a proofreader finds no fault in a long book" with scenarios {
  set_time_limit(120s)
  difficulty = each(Difficulty.all)
  with_tool(() => {
    puzzles = proofread("--seed 1 --count 60 --difficulty {difficulty.name}").puzzles

    // A long book also reaches each limit of its level.
    expect Set.of(puzzles.map(puzzle => levels.size_of(puzzle.drawing)))
      == Set.of(levels.sizes(difficulty))
    expect levels.longest_shortlist(puzzles.flat_map(puzzle => puzzle.moves))
      == if difficulty is :hard { 4 } else { 1 }
  })
}

// The page is small, so that hints run on under numbers of three digits too.
test "a book's puzzles are numbered in order past 100" with scenarios {
  set_time_limit(120s)
  with_tool(() => {
    book = proofread(
      "--difficulty medium --count 105 --operations multiplication --width 16 --height 13 --seed 1"
    )
    expect book.text.contains("\nPuzzle 100,\ncontinued\n")
  })
}

test "a graded book's puzzles are numbered in order past 100" with scenarios {
  set_time_limit(120s)
  with_tool(() => {
    book = proofread(
      "--easy 97 --medium 2 --hard 3 --operations multiplication --width 21 --height 16 --seed 1"
    )
    expect book.text.contains("\nPuzzle 102, continued\n")
  })
}

test "another remainder, order or operation doesn't make a new sum" with scenarios {
  (seed, smaller, larger) = each((78, 40, 53), (84, 74, 89), (63, 57, 99))
  with_tool(() => {
    puzzles = proofread("--difficulty easy --count 20 --seed {seed}").puzzles
    expect puzzles.count(puzzle => solutions(puzzle.drawing)[0][..2].sorted() == [smaller, larger])
      == 1
  })
}

test "the steps allow for a hidden remainder of 0" with scenarios {
  with_tool(() => {
    book = proofread("--seed 4 --count 2 --difficulty hard --width 21 --height 18")
    expect book.text.contains("70 + 0 = 70")
  })
}

test "a puzzle doesn't show two numbers that one division would finish" with scenarios {
  (seed, difficulty, operation, rows) = each(
    (3, Difficulty.easy, "division", [1, 2]),
    (11_740, Difficulty.medium, "division", [1, 2]),
    (84, Difficulty.easy, "multiplication", [0, 4]),
  )
  with_tool(() => {
    book =
      proofread("--seed {seed} --count 1 --difficulty {difficulty.name} --operations {operation}")
    numbers = read_numbers(book.puzzles[0].drawing)
    expect rows.any(row => numbers[row].pattern.has('?'))
  })
}

test "a step about a number that ends in 00 doesn't list its zeros" with scenarios {
  with_tool(() => {
    text = proofread("--seed 94 --count 1 --operations multiplication --width 500").text
    expect text.contains("□00 × □ = 4□0")
    expect not text.contains("0, 0")
  })
}

test "a hard puzzle's hints tell of the shortlist that it begins with" with scenarios {
  hint = each(
    "Start with A × B3 = C, and think about last digits. That gives only a shortlist.",
    "Shortlist A3 by last digits, then find B2 by last digits, then B3 by last digits, "
      + "then B1 by carries. The rest is arithmetic. To start you off, B2 is 5.",
  )
  with_tool(() => {
    text = run_command("--difficulty hard --count 1 --seed 152 --width 500").stdout
    expect text.lines().has(hint)
  })
}

fn hint_lines(text: Str) -> List<Text> {
  var found = List<Text>()
  for page in text.split('\u{c}') {
    lines = page.lines().map(line => copy line)
    if lines[0].ends_with(" hints") { found += lines[2..].filter(line => not line.is_empty()) }
  }

  found
}

test "the sample books come out exactly" with scenarios {
  sample = each(samples.books)
  with_tool(() => {
    outcome = run_command(sample.arguments)
    expect outcome.exit_code == 0

    text = outcome.stdout
    if sample.contents is some(lines) {
      expect text.cut('\u{c}').0 == "Contents\nPage {sample.first_page}\n\n{lines}\n\n"
    } else {
      expect text.starts_with("How to play\nPage {sample.first_page}\n")
    }

    if sample.hints is some(lines) { expect hint_lines(text).join("\n") == lines }
    if sample.last_page is some(page) { expect text.contains("Answers\nPage {page}\n") }
    expect codec.hex(sha256.sha256(text)) == sample.digest
  })
}

test "a hard puzzle's hints fit the smallest page that the puzzle does" with scenarios {
  with_tool(() => {
    _ = proofread(
      "--seed 1 --count 10 --difficulty hard --operations multiplication --width 16 --height 14"
    )
  })
}

// These pages are so small that most bigger hints run on, and a heading wraps on the narrower ones.
test "a proofreader finds no fault wherever a hint is cut" with scenarios {
  set_time_limit(120s)
  width = each(16, 18, 19, 21)
  height = each(14..=18)
  with_tool(() => {
    options = "--operations multiplication --width {width} --height {height} --seed {height}"
    _ = proofread("--difficulty hard --count 3 {options}")
    if width == 21 and height >= 16 { _ = proofread("--hard 3 {options}") }
  })
}

test "a graded book's wrong options are refused, with the reason" with scenarios {
  (arguments, reason) = each(
    ("--easy 2 --difficulty medium --seed 1", "can't be used with --difficulty or --count"),
    ("--medium 2 --count 6", "can't be used with --difficulty or --count"),
    ("--hard 0 --count 2", "can't be used with --difficulty or --count"),
    ("--easy 0 --hard 0 --seed 1", "needs at least one puzzle"),
    ("--medium 0", "needs at least one puzzle"),
    ("--easy 2 --hard -1", "at least 0"),
  )
  with_tool(() => {
    outcome = run_command(arguments)
    expect outcome.exit_code == 2 and outcome.stdout == ""
    expect outcome.stderr.contains(reason)
  })
}

test "a small page is refused with the size that the whole graded book needs" with scenarios {
  huge = Int.max_value()
  arguments = each(
    "--easy 2 --hard 2 --width 20 --height 14 --seed 1",
    "--hard 1 --height 1",
    "--easy {huge} --medium {huge} --hard {huge} --height 19",
  )
  with_tool(() => {
    expect run_command(arguments) == CommandResult {
      exit_code: 2,
      stderr: "missing-digits: these puzzles need at least --width 21 --height 20\n",
    }
  })
}

test "the help describes graded books and the first page" with scenarios {
  with_tool(() => {
    help = run_command("--help").stdout
    for phrase in [
      "--easy N",
      "--medium N",
      "--hard N",
      "makes a graded book",
      "page references",
      "--first-page N",
      "the number that heads the first page",
      "9999",
    ] {
      expect help.contains(phrase)
    }
  })
}

type Few = Int where 0 <= it <= 2
type GradedHeight = Int where 20 <= it <= 66

test "a proofreader finds no fault in a graded book" (
  seed: u32,
  easy: Few,
  medium: Few,
  hard: Few,
  width: Width,
  height: GradedHeight,
  first_page: FirstPage,
) with scenarios {
  set_time_limit(120s)
  with_tool(() => {
    counts = "--easy {easy} --medium {medium} --hard {hard}"
    page = "--width {width} --height {height} --first-page {first_page}"
    arguments = "{counts} --seed {seed} {page}"
    if easy + medium + hard == 0 {
      outcome = run_command(arguments)
      expect outcome.exit_code == 2 and outcome.stdout == ""
    } else {
      _ = proofread(arguments)
    }
  })
}

test "a proofreader finds no fault in a long graded book" with scenarios {
  set_time_limit(120s)
  (width, height) = each((21, 20), (40, Int.max_value()))
  with_tool(() => {
    _ = proofread("--easy 12 --medium 11 --hard 10 --seed 306 --width {width} --height {height}")
  })
}

test "a hint that fills its page leaves its reference for the next" with scenarios {
  with_tool(() => {
    book = proofread("--hard 1 --operations multiplication --width 21 --height 16 --seed 4")
    expect book.text.contains("\n\nPuzzle 1, continued\nSteps: page")
  })
}

test "a reference that's left for the next page says which puzzle it's for" with scenarios {
  with_tool(() => {
    text = run_command("--hard 5 --width 21 --height 20 --seed -2000000").stdout
    expect text.contains("Page 16\n\nPuzzle 2, continued\nyou off, D2 is 4.\nSteps: page 35\n")
    expect text.contains("Page 19\n\nPuzzle 3, continued\nSteps: page 54\n")
  })
}

test "a first page that isn't a whole number from 1 to 9999 is refused" with scenarios {
  book_options = each("--seed 1", "--seed 1 --easy 1")
  number = each("0", "10000", "iv", "-1", "1.5", "1,000", "99999999999999999999", "")
  with_tool(() => {
    outcome = run_command("{book_options} --first-page {number}")
    expect outcome.exit_code == 2 and outcome.stdout == ""
    expect outcome.stderr.lines()[0].contains("--first-page")
  })
}

test "a first page of 1 changes nothing" with scenarios {
  arguments = each("--count 2 --seed 1", "--easy 1 --hard 1 --seed 1")
  with_tool(() => {
    expect run_command("{arguments} --first-page 1") == run_command(arguments)
  })
}

// Retypes a line of a book that began at page 1, as the editor would by hand.
fn renumbered(line: Str, first_page: Int) -> Text {
  (words, some(digits)) = line.cut_last(' ') else return line
  number = digits.to_int() else return line
  moved = "{number - 1 + first_page}"
  if words == "Page" or words.ends_with(": page") { return "{words} {moved}" }
  if not words.ends_with("...") { return line }
  "{words[..words.size + digits.size - moved.size]} {moved}"
}

test "a first page changes nothing but the page numbers" with scenarios {
  set_time_limit(120s)
  arguments = each(
    "--count 2 --operations multiplication --width 16 --height 13 --seed 1",
    "--easy 1 --medium 1 --hard 1 --width 21 --height 20 --seed 1",
  )
  with_tool(() => {
    usual = run_command(arguments)
    expect usual.exit_code == 0
    for first_page in [2, 98, 9999] {
      lines = usual.stdout.split('\n').map(line => renumbered(line, first_page))
      expect run_command("{arguments} --first-page {first_page}")
        == CommandResult { stdout: lines.join("\n") }
    }
  })
}
