// Small pieces of English, and wrapping for narrow pages.
import unicode/wrapping

const no_break_space = "\u{a0}"

// Marks a phrase, such as a calculation, that `wrap` should keep on one line if it can.
pub fn unbroken(phrase: Str) -> Text { phrase.replace(" ", no_break_space) }

// Breaks text into lines at its spaces. A word that's wider than the page gets a line to itself.
pub fn wrap(text: Str, width: Int) -> List<Text> {
  words = text.words().map(word => if word.char_count() > width {
    word.replace(no_break_space, " ")
  } else {
    copy word
  })

  wrapping
    .at_spaces(words.join(" "), F64(width), word => F64(word.char_count()))
    .map(line => line.replace(no_break_space, " "))
}

// Joins items as in "1, 2 or 3".
pub fn listed(items: [Text], conjunction: Str) -> Text {
  if items.size <= 1 { return items.join("") }
  "{items[..items.size - 1].join(", ")} {conjunction} {items[items.size - 1]}"
}

expect listed(["1"], "or") == "1"
expect listed(["1", "2", "3"], "or") == "1, 2 or 3"

test "a calculation stays on one line unless it's wider than the page" {
  text = "Then {unbroken("47 × 6 = 282")} here"
  expect wrap(text, 12) == ["Then", "47 × 6 = 282", "here"]
  expect wrap(text, 11) == ["Then 47 × 6", "= 282 here"]
}
