// The parts of a book, and the titles that head their pages.
import ./difficulty { Difficulty }

pub type Part =
  | contents
  | instructions
  | puzzles            // in a plain book
  | level(Difficulty)  // in a graded book
  | small_hints
  | bigger_hints
  | steps(number: Int)  // for one puzzle
  | answers

pub fn steps_title(number: Int) -> Text {
  claim result.starts_with("Steps")

  "Steps for {number}"
}

pub fn Part.title(self) -> Text {
  match self {
    :contents => "Contents"
    :instructions => "How to play"
    :puzzles => "Puzzles"
    :level(:easy) => "Easy puzzles"
    :level(:medium) => "Medium puzzles"
    :level(:hard) => "Hard puzzles"
    :small_hints => "Small hints"
    :bigger_hints => "Bigger hints"
    :steps(number) => steps_title(number)
    :answers => "Answers"
  }
}

// The parts that Contents lists, in order. The first puzzle's steps stand for them all.
pub const listed_parts: List<Part> = [
  :instructions,
  :level(:easy),
  :level(:medium),
  :level(:hard),
  :small_hints,
  :bigger_hints,
  :steps(1),
  :answers,
]

// Returns the name that Contents gives a part.
pub fn Part.caption(self) -> Text {
  if self is :steps(_) { "Steps" } else { @title() }
}
