// Has the proofreader read books of all sizes, and those with puzzles that are rare.
import server/scenarios { run_command }
import ../difficulty { Difficulty }
import ../fixtures { seed_with_shared_sum }
import ../main { proofread, with_tool }
import ../proofreader/brute_force { read_numbers, solutions }
import ../proofreader/levels

// Every difficulty fits these pages.
type Width = Int where 21 <= it <= 80
type Height = Int where 18 <= it <= 66
type GradedHeight = Int where 20 <= it <= 66

type FirstPage = Int where 1 <= it <= 9999
type Few = Int where 0 <= it <= 2

test "a proofreader finds no fault in a book" (
  seed: u32,
  difficulty: Difficulty,
  width: Width,
  height: Height,
  first_page: FirstPage,
) with scenarios {
  set_time_limit(120s)
  with_tool(() => {
    page = "--width {width} --height {height} --first-page {first_page}"
    _ = proofread("--seed {seed} --count 2 --difficulty {difficulty.name} {page}")
  })
}

test "a proofreader finds no fault in a graded book" (
  seed: u32,
  easy: Few,
  medium: Few,
  hard: Few,
  width: Width,
  height: GradedHeight,
  first_page: FirstPage,
) with scenarios {
  set_time_limit(120s)
  with_tool(() => {
    counts = "--easy {easy} --medium {medium} --hard {hard}"
    page = "--width {width} --height {height} --first-page {first_page}"
    arguments = "{counts} --seed {seed} {page}"
    if easy + medium + hard == 0 {
      outcome = run_command(arguments)
      expect outcome.exit_code == 2 and outcome.stdout == ""
    } else {
      _ = proofread(arguments)
    }
  })
}

test "a proofreader finds no fault on the smallest page of all" with scenarios {
  with_tool(() => {
    _ = proofread("--seed 1 --count 20 --operations multiplication --width 16 --height 13")
  })
}

// Some of the steps' wordings come up only once in dozens of puzzles.
test "a proofreader finds no fault in a long book" with scenarios {
  set_time_limit(120s)
  difficulty = each(Difficulty.all)
  with_tool(() => {
    puzzles = proofread("--seed 1 --count 60 --difficulty {difficulty.name}").puzzles

    // A long book also reaches each limit of its level.
    expect Set.of(puzzles.map(puzzle => levels.size_of(puzzle.drawing)))
      == Set.of(levels.sizes(difficulty))
    expect levels.longest_shortlist(puzzles.flat_map(puzzle => puzzle.moves))
      == if difficulty is :hard { 4 } else { 1 }
  })
}

test "a proofreader finds no fault in a long graded book" with scenarios {
  set_time_limit(120s)
  (width, height) = each((21, 20), (40, Int.max_value()))
  with_tool(() => {
    counts = "--easy 12 --medium 11 --hard 10"
    _ = proofread("{counts} --seed {seed_with_shared_sum} --width {width} --height {height}")
  })
}

// The page is small, so that hints run on under numbers of three digits too.
test "a book's puzzles are numbered in order past 100" with scenarios {
  set_time_limit(120s)
  with_tool(() => {
    book = proofread(
      "--difficulty medium --count 105 --operations multiplication --width 16 --height 13 --seed 1"
    )
    expect book.text.contains("\nPuzzle 100,\ncontinued\n")
  })
}

test "a graded book's puzzles are numbered in order past 100" with scenarios {
  set_time_limit(120s)
  with_tool(() => {
    book = proofread(
      "--easy 97 --medium 2 --hard 3 --operations multiplication --width 21 --height 16 --seed 1"
    )
    expect book.text.contains("\nPuzzle 102, continued\n")
  })
}

test "another remainder, order or operation doesn't make a new sum" with scenarios {
  (seed, smaller, larger) = each((78, 40, 53), (84, 74, 89), (63, 57, 99))
  with_tool(() => {
    puzzles = proofread("--difficulty easy --count 20 --seed {seed}").puzzles
    expect puzzles.count(puzzle => solutions(puzzle.drawing)[0][..2].sorted() == [smaller, larger])
      == 1
  })
}

test "the steps allow for a hidden remainder of 0" with scenarios {
  with_tool(() => {
    book = proofread("--seed 4 --count 2 --difficulty hard --width 21 --height 18")
    expect book.text.contains("70 + 0 = 70")
  })
}

test "a puzzle doesn't show two numbers that one division would finish" with scenarios {
  (seed, difficulty, operation, rows) = each(
    (3, Difficulty.easy, "division", [1, 2]),
    (11_740, Difficulty.medium, "division", [1, 2]),
    (84, Difficulty.easy, "multiplication", [0, 4]),
  )
  with_tool(() => {
    book =
      proofread("--seed {seed} --count 1 --difficulty {difficulty.name} --operations {operation}")
    numbers = read_numbers(book.puzzles[0].drawing)
    expect rows.any(row => numbers[row].pattern.has('?'))
  })
}

test "a step about a number that ends in 00 doesn't list its zeros" with scenarios {
  with_tool(() => {
    text = proofread("--seed 94 --count 1 --operations multiplication --width 500").text
    expect text.contains("□00 × □ = 4□0")
    expect not text.contains("0, 0")
  })
}
