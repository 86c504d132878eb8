// What --first-page changes, and what it leaves alone.
import server/scenarios { CommandResult, run_command }
import ../main { with_tool }

test "a first page of 1 changes nothing" with scenarios {
  arguments = each("--count 2 --seed 1", "--easy 1 --hard 1 --seed 1")
  with_tool(() => {
    expect run_command("{arguments} --first-page 1") == run_command(arguments)
  })
}

// Retypes a line of a book that began at page 1, as the editor would by hand.
fn renumbered(line: Str, first_page: Int) -> Text {
  (words, some(digits)) = line.cut_last(' ') else return line
  number = digits.to_int() else return line
  moved = "{number - 1 + first_page}"
  if words == "Page" or words.ends_with(": page") { return "{words} {moved}" }
  if not words.ends_with("...") { return line }
  "{words[..words.size + digits.size - moved.size]} {moved}"
}

test "a first page changes nothing but the page numbers" with scenarios {
  set_time_limit(120s)
  arguments = each(
    "--count 2 --operations multiplication --width 16 --height 13 --seed 1",
    "--easy 1 --medium 1 --hard 1 --width 21 --height 20 --seed 1",
  )
  with_tool(() => {
    usual = run_command(arguments)
    expect usual.exit_code == 0
    for first_page in [2, 98, 9999] {
      lines = usual.stdout.split('\n').map(line => renumbered(line, first_page))
      expect run_command("{arguments} --first-page {first_page}")
        == CommandResult { stdout: lines.join("\n") }
    }
  })
}
