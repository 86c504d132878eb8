// The small and bigger hints as they're printed, and how they run on from one page to the next.
import server/scenarios { run_command }
import ../main { proofread, with_tool }

test "a hard puzzle's hints tell of the shortlist that it begins with" with scenarios {
  hint = each(
    "Start with A × B3 = C, and think about last digits. That gives only a shortlist.",
    "Shortlist A3 by last digits, then find B2 by last digits, then B3 by last digits, "
      + "then B1 by carries. The rest is arithmetic. To start you off, B2 is 5.",
  )
  with_tool(() => {
    text = run_command("--difficulty hard --count 1 --seed 152 --width 500").stdout
    expect text.lines().has(hint)
  })
}

test "a hard puzzle's hints fit the smallest page that the puzzle does" with scenarios {
  with_tool(() => {
    _ = proofread(
      "--seed 1 --count 10 --difficulty hard --operations multiplication --width 16 --height 14"
    )
  })
}

// These pages are so small that most bigger hints run on, and a heading wraps on the narrower ones.
test "a proofreader finds no fault wherever a hint is cut" with scenarios {
  set_time_limit(120s)
  width = each(16, 18, 19, 21)
  height = each(14..=18)
  with_tool(() => {
    options = "--operations multiplication --width {width} --height {height} --seed {height}"
    _ = proofread("--difficulty hard --count 3 {options}")
    if width == 21 and height >= 16 { _ = proofread("--hard 3 {options}") }
  })
}

test "a hint that fills its page leaves its reference for the next" with scenarios {
  with_tool(() => {
    book = proofread("--hard 1 --operations multiplication --width 21 --height 16 --seed 4")
    expect book.text.contains("\n\nPuzzle 1, continued\nSteps: page")
  })
}

// This gives the hard level seed 0. One of its bigger hints leaves its last line and its reference
// for the next page, and another leaves just its reference.
test "a reference that's left for the next page says which puzzle it's for" with scenarios {
  with_tool(() => {
    text = run_command("--hard 5 --width 21 --height 20 --seed -2000000").stdout
    expect text.contains("Page 16\n\nPuzzle 2, continued\nyou off, D2 is 4.\nSteps: page 35\n")
    expect text.contains("Page 19\n\nPuzzle 3, continued\nSteps: page 54\n")
  })
}
