// Takes the book's sentences apart, for the proofreader.

// Returns what stands in the text for each _ in the template, or none if the rest differs.
pub fn blanks(text: Str, template: Str) -> List<Text>? {
  (opening, later) = template.cut('_')
  rest = try text.strip_prefix(opening)
  after_blank = later else return if rest.is_empty() { some(List<Text>()) } else { none }
  if not after_blank.has('_') { return [copy try rest.strip_suffix(after_blank)] }

  blank = rest.cut_text(after_blank.cut('_').0).0
  var found: List<Text> = [blank]
  found.append(try blanks(rest[blank.size..], after_blank))
  found
}

// Fails the test, so that no sentence goes unchecked.
pub fn unreadable(text: Str) -> never { panic("the proofreader can't follow: {text}") }

pub fn number(text: Str) -> Int { text.to_int() else unreadable(text) }

// Splits a list such as "1, 2 or 3", which has to name each of its items just once.
pub fn items(text: Str, conjunction: Str) -> List<Text> {
  found = text.replace(" {conjunction} ", ", ").split_text(", ").map(item => copy item)
  expect Set.of(found).size == found.size
  found
}

pub fn choices(text: Str) -> List<Int> { items(text, "or").map(item => number(item)) }

expect blanks("So B2 is 4 or 9", "So _ is _") is some(["B2", "4 or 9"])
expect blanks("So B2 isn't 0", "So _ is _") is none
expect choices("1, 2 or 3") == [1, 2, 3]
