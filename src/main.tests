// Runs the real main on a simulated machine, for the tests in command/.
import server/scenarios { run_command }
import ./proofreader/graded_proofreader { check_graded_book }
import ./proofreader/phrases { number, unreadable }
import ./proofreader/proofreader { Checked, check_book }

pub fn with_tool(scene: fn()) { scenarios.run(main, autostart: false, scene) }

// Returns the word that follows an option on a command line.
fn given(arguments: Str, option: Str) -> Text? {
  words = arguments.words().list()
  at = try words.find(option)
  copy words[at + 1]
}

fn given_number(arguments: Str, option: Str) -> Int? { number(try given(arguments, option)) }

pub data CheckedBook { text: Text, puzzles: List<Checked> }

// Runs the command, and has the proofreader check that it printed the book that was asked for. The
// defaults are README.md's, and aren't taken from the program.
pub fn proofread(arguments: Str) -> CheckedBook {
  outcome = run_command(arguments)
  expect outcome.exit_code == 0

  text = outcome.stdout
  width = given_number(arguments, "--width") else 40
  height = given_number(arguments, "--height") else 30
  first_page = given_number(arguments, "--first-page") else 1
  easy = given_number(arguments, "--easy") else 0
  medium = given_number(arguments, "--medium") else 0
  hard = given_number(arguments, "--hard") else 0
  puzzles = if easy + medium + hard > 0 {
    check_graded_book(text, width, height, easy, medium, hard, first_page)
  } else {
    name = given(arguments, "--difficulty") else "medium"
    difficulty = Difficulty.from_name(name) else unreadable(name)
    count = given_number(arguments, "--count") else 6
    check_book(text, difficulty, width, height, count, first_page)
  }

  CheckedBook { text, puzzles }
}
