// Requests that get no book. Running out of puzzles takes too long here, so test/'s scripts try it.
import server/scenarios { CommandResult, run_command }
import ../main { with_tool }

test "wrong options print no book" with scenarios {
  with_tool(() => {
    for arguments in [
      "--width 0", "--height 1", "--count 0", "--count x", "--difficulty cruel", "extra",
    ] {
      outcome = run_command(arguments)
      expect outcome.exit_code == 2 and outcome.stdout == ""
    }
  })
}

test "a graded book's wrong options are refused, with the reason" with scenarios {
  (arguments, reason) = each(
    ("--easy 2 --difficulty medium --seed 1", "can't be used with --difficulty or --count"),
    ("--medium 2 --count 6", "can't be used with --difficulty or --count"),
    ("--hard 0 --count 2", "can't be used with --difficulty or --count"),
    ("--easy 0 --hard 0 --seed 1", "needs at least one puzzle"),
    ("--medium 0", "needs at least one puzzle"),
    ("--easy 2 --hard -1", "at least 0"),
  )
  with_tool(() => {
    outcome = run_command(arguments)
    expect outcome.exit_code == 2 and outcome.stdout == ""
    expect outcome.stderr.contains(reason)
  })
}

test "a first page that isn't a whole number from 1 to 9999 is refused" with scenarios {
  book_options = each("--seed 1", "--seed 1 --easy 1")
  number = each("0", "10000", "iv", "-1", "1.5", "1,000", "99999999999999999999", "")
  with_tool(() => {
    outcome = run_command("{book_options} --first-page {number}")
    expect outcome.exit_code == 2 and outcome.stdout == ""
    expect outcome.stderr.lines()[0].contains("--first-page")
  })
}

test "a page that's too small is refused, with the size that would do" with scenarios {
  with_tool(() => {
    expect run_command("--width 20 --difficulty hard") == CommandResult {
      exit_code: 2,
      stderr: "missing-digits: these puzzles need at least --width 21 --height 18\n",
    }

    expect run_command("--operations division --width 18 --seed 1") == CommandResult {
      exit_code: 2,
      stderr: "missing-digits: these puzzles need at least --width 19 --height 15\n",
    }
  })
}

test "a small page is refused with the size that the whole graded book needs" with scenarios {
  huge = Int.max_value()
  arguments = each(
    "--easy 2 --hard 2 --width 20 --height 14 --seed 1",
    "--hard 1 --height 1",
    "--easy {huge} --medium {huge} --hard {huge} --height 19",
    "--easy 4000 --hard 1 --operations division --height 19 --seed 1",  // It would run out, too.
  )
  with_tool(() => {
    expect run_command(arguments) == CommandResult {
      exit_code: 2,
      stderr: "missing-digits: these puzzles need at least --width 21 --height 20\n",
    }
  })
}
