// The defaults, what the options choose, and the help.
import server/scenarios { CommandResult, run_command }
import ../main { proofread, with_tool }
import ../proofreader/brute_force { is_multiplication }

test "by default, there are six medium puzzles of both kinds, on pages of 40 by 30" with scenarios {
  with_tool(() => {
    book = proofread("--seed 2")
    expect book.puzzles.map(puzzle => is_multiplication(puzzle.drawing))
      == [true, false, true, false, true, false]
    expect book.text == run_command("--seed 2 --width 40 --height 30").stdout
  })
}

test "the book has the operations that were chosen" with scenarios {
  with_tool(() => {
    for operations in ["multiplication", "division", "both"] {
      text = run_command("--seed 1 --count 2 --operations {operations}").stdout
      expect text.contains("The addition") == (operations != "division")
      expect text.contains("│") == (operations != "multiplication")
    }
  })
}

test "a page may be as large as a number can be" with scenarios {
  with_tool(() => {
    huge = Int.max_value()
    _ = proofread("--seed {huge} --count 2 --width {huge} --height {huge}")
  })
}

test "a book can be made again from the seed that it reports" with scenarios {
  arguments = each("--count 2", "--easy 1 --hard 1")
  with_tool(() => {
    first = run_command(arguments)
    seed = first.stderr.trim().trim_prefix("To make this book again, add --seed ")
    expect first.exit_code == 0
    expect run_command("{arguments} --seed {seed}") == CommandResult { stdout: first.stdout }
    expect run_command("{arguments} --seed 1{seed}").stdout != first.stdout
  })
}

test "the help describes graded books and the first page" with scenarios {
  with_tool(() => {
    help = run_command("--help").stdout
    for phrase in [
      "--easy N",
      "--medium N",
      "--hard N",
      "makes a graded book",
      "page references",
      "--first-page N",
      "the number that heads the first page",
      "9999",
    ] {
      expect help.contains(phrase)
    }
  })
}
