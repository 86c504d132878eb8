// Books that the owner has specified, character for character.
import codec
import sha256
import server/scenarios { run_command }
import ../main { with_tool }

// The digest is the SHA-256 of the whole book. Only the part that a sample is about is written out.
data Sample {
  arguments: Text,
  first_page: Int = 1,
  last_page: Int? = none,
  contents: Text? = none,
  hints: Text? = none,
  digest: Text,
}

fn hint_lines(text: Str) -> List<Text> {
  var found = List<Text>()
  for page in text.split('\u{c}') {
    lines = page.lines().map(line => copy line)
    if lines[0].ends_with(" hints") { found += lines[2..].filter(line => not line.is_empty()) }
  }

  found
}

test "the sample books come out exactly" with scenarios {
  sample = each(plain_books + graded_books + numbered_books)
  with_tool(() => {
    outcome = run_command(sample.arguments)
    expect outcome.exit_code == 0

    text = outcome.stdout
    if sample.contents is some(lines) {
      expect text.cut('\u{c}').0 == "Contents\nPage {sample.first_page}\n\n{lines}\n\n"
    } else {
      expect text.starts_with("How to play\nPage {sample.first_page}\n")
    }

    if sample.hints is some(lines) { expect hint_lines(text).join("\n") == lines }
    if sample.last_page is some(page) { expect text.contains("Answers\nPage {page}\n") }
    expect codec.hex(sha256.sha256(text)) == sample.digest
  })
}

const plain_books: List<Sample> = [
  // The route begins with a shortlist.
  Sample {
    arguments: "--difficulty hard --count 1 --seed 152",
    hints: """
      Puzzle 1
      Start with A × B3 = C, and think about
      last digits. That gives only a
      shortlist.
      Puzzle 1
      Shortlist A3 by last digits, then find
      B2 by last digits, then
      B3 by last digits, then B1 by carries.
      The rest is arithmetic. To start you
      off, B2 is 5.
      """,
    digest: "d6cd0309660f8a34435b00b7306e0f6e9aa95c8f121215cc0434159af491375a",
  },
  // The route begins with a find, so the small hint has no warning.
  Sample {
    arguments: "--difficulty hard --count 1 --seed 49",
    hints: """
      Puzzle 1
      Start with the addition, and think about
      last digits.
      Puzzle 1
      Find C5 by last digits, then shortlist
      A4 by last digits, then find
      B1 by last digits, then
      B3 by last digits, then
      B2 by last digits. The rest is
      arithmetic. To start you off, C5 is 4.
      """,
    digest: "88d7cbbd510233ef13f01001d3fd1ed7a87883017a8ce855bcd344344e1da7d2",
  },
  // Two steps in a row shortlist A1 by size limits, and make one entry.
  Sample {
    arguments: "--difficulty hard --count 1 --seed 265",
    hints: """
      Puzzle 1
      Start with the addition, and think about
      carries. That gives only a shortlist.
      Puzzle 1
      Shortlist C1 by carries, then
      A1 by size limits, then
      B1 by size limits, then find
      B1 by last digits, then B2 by carries.
      The rest is arithmetic. To start you
      off, B1 is 5.
      """,
    digest: "60f6861badcf5add78d201c6a9818511487f75701a6e1a70e388a4cf4ed310dc",
  },
  // Bringing down isn't in the route, and F3 is shortlisted and then found by the same technique.
  Sample {
    arguments: "--difficulty hard --operations division --count 1 --seed 100",
    hints: """
      Puzzle 1
      Fill in what you can work out directly.
      Then look at the subtraction of row H,
      and think about carries. That gives only
      a shortlist.
      Puzzle 1
      Shortlist G1 by carries, then
      F3 by last digits, then find
      F3 by last digits, then
      G1 by last digits, then shortlist
      B2 by last digits, then
      A1 by last digits, then find
      A1 by size limits, then A3 by carries.
      The rest is arithmetic. To start you
      off, F3 is 2.
      """,
    digest: "df7cf54f37c184a0039d97c1bf4fd63d5bb24136efb276af82d68abbc5d6cb3c",
  },
  // A4 is shortlisted twice, but not in a row, and the hint runs over three pages.
  Sample {
    arguments: "--difficulty hard --count 1 --seed 1 --width 21 --height 18",
    hints: """
      Puzzle 1
      Start with the
      addition, and think
      about size limits.
      That gives only a
      shortlist.
      Puzzle 1
      Shortlist
      E1 by size limits,
      then C2 by carries,
      then
      A1 by size limits,
      then
      B3 by size limits,
      then
      A4 by last digits,
      then
      B2 by last digits,
      then find
      B2 by size limits,
      Puzzle 1, continued
      then A1 by carries,
      then D1 by carries,
      then
      A2 by size limits,
      then
      B3 by size limits,
      then shortlist
      A4 by last digits,
      then find
      A4 by last digits,
      then shortlist
      A3 by carries, then
      find
      Puzzle 1, continued
      A3 by size limits.
      The rest is
      arithmetic. To start
      you off, B2 is 5.
      """,
    digest: "c997c6f612cee64afa983344d66d06e5fb3ab313ea7e4a752452d85de19563e5",
  },
  // A medium book has no shortlists.
  Sample {
    arguments: "--difficulty medium --count 2 --seed 7",
    hints: """
      Puzzle 1
      Start with A × B3 = C, and think about
      last digits.
      Puzzle 2
      Start with the subtraction of row F, and
      think about last digits.
      Puzzle 1
      Find B3 by last digits, then
      B2 by last digits, then A2 by carries,
      then A1 by size limits, then
      B1 by carries. The rest is arithmetic.
      To start you off, B3 is 3.
      Puzzle 2
      Find E3 by last digits, then
      G1 by carries, then D2 by carries, then
      A2 by size limits, then A1 by carries.
      The rest is arithmetic. To start you
      off, E3 is 2.
      """,
    digest: "7fe59b45d0b391047c7e08f9543cd0dd459307dc0ec7301877de74a1ff7ce444",
  },
  // Both sums have 83 as one of their two numbers, which isn't a repeat.
  Sample {
    arguments: "--difficulty easy --count 2 --seed 106",
    hints: """
      Puzzle 1
      Start with the addition, and think about
      last digits.
      Puzzle 2
      Fill in what you can work out directly.
      Then look at B × A1 = D, and think about
      last digits.
      Puzzle 1
      Find E4 by last digits. The rest is
      arithmetic. To start you off, E4 is 7.
      Puzzle 2
      Find A1 by last digits, then
      E2 by last digits, then
      F3 by last digits, then
      A2 by last digits. The rest is
      arithmetic. To start you off, A1 is 8.
      """,
    digest: "cef9dacf1cac2fc284f5610d380a914fb8db96ce61460c59bf890485aa7118fa",
  },
  // The heading wraps on each page that the bigger hint runs on to.
  Sample {
    arguments: "--difficulty hard --operations multiplication --count 1 --width 16 --height 14 --seed 199",
    hints: """
      Puzzle 1
      Start with the
      addition, and
      think about
      carries. That
      gives only a
      shortlist.
      Puzzle 1
      Shortlist
      C1 by carries,
      then find
      E2 by carries,
      then shortlist
      B2 by size
      limits, then A1
      by size limits,
      then find B2 by
      Puzzle 1,
      continued
      size limits,
      then
      A1 by carries,
      then shortlist
      E1 by size
      limits, then B1
      by size limits,
      then find E1 by
      Puzzle 1,
      continued
      size limits,
      then B1 by size
      limits, then
      shortlist B3 by
      last digits,
      then
      C2 by carries,
      then find
      Puzzle 1,
      continued
      C1 by carries,
      then
      B3 by carries.
      The rest is
      arithmetic. To
      start you off,
      E2 is 3.
      """,
    digest: "ae2aed11525648ae13efdc2b75d953510b17a069f402c33823dadcdefea1e1a2",
  },
  // This is the default book.
  Sample {
    arguments: "--seed 2",
    last_page: 29,
    digest: "a42793e310153c52dd32cd52627121eff0c0a1990aa3434adf8d3098b0af4e4b",
  },
  // It has the narrowest divisions, and a negative seed.
  Sample {
    arguments: "--operations division --count 2 --width 19 --height 15 --seed -1",
    last_page: 32,
    digest: "b21a7bf579d0b3695ed019d845f02fc06c225091c43243c1a468e0d7969a5d2c",
  },
  // A repeat is passed over.
  Sample {
    arguments: "--difficulty easy --count 7 --seed 63",
    last_page: 28,
    digest: "a6bbdd176f66055a5ca228c37a6dde4a72aa149d6b1f05045c9d57e49dbb6920",
  },
]

const graded_books: List<Sample> = [
  // It has all three levels.
  Sample {
    arguments: "--easy 2 --medium 2 --hard 1 --seed 7",
    contents: """
      How to play .......................... 2
      Easy puzzles ......................... 3
      Medium puzzles ....................... 4
      Hard puzzles ......................... 6
      Small hints .......................... 7
      Bigger hints ......................... 9
      Steps ............................... 11
      Answers ............................. 27
      """,
    digest: "551c6db40feebfe2dfcff2c18f70d171d0293d30533f1448abec9164099dff80",
  },
  // It has one level, and only divisions.
  Sample {
    arguments: "--medium 6 --operations division --seed 3",
    contents: """
      How to play .......................... 2
      Medium puzzles ....................... 3
      Small hints .......................... 9
      Bigger hints ........................ 11
      Steps ............................... 14
      Answers ............................. 35
      """,
    digest: "b3e8fa5bf33f3470c1a76236df113a031b7238b710bb1b00a146f7b2a9465c4c",
  },
  // It has two levels of four puzzles.
  Sample {
    arguments: "--easy 4 --medium 4 --seed 306",
    contents: """
      How to play .......................... 2
      Easy puzzles ......................... 3
      Medium puzzles ....................... 5
      Small hints .......................... 7
      Bigger hints ......................... 9
      Steps ............................... 12
      Answers ............................. 32
      """,
    digest: "ebb6bfe8d55fd5b8efbda3bd74c6cb776022477dd1ec0d49c7ee82e94627b1b9",
  },
  // This is the smallest page for these puzzles, and the bigger hints run on.
  Sample {
    arguments: "--hard 2 --medium 0 --easy 1 --width 21 --height 20 --seed 2",
    contents: """
      How to play ....... 2
      Easy puzzles ...... 5
      Hard puzzles ...... 6
      Small hints ....... 8
      Bigger hints ..... 10
      Steps ............ 15
      Answers .......... 43
      """,
    digest: "2faead437cdaba3bc808c2d8bc948ccbd3f608fc664da2b82dceab5f76102704",
  },
  // Each puzzle has a page to itself.
  Sample {
    arguments: "--medium 2 --hard 0 --operations division --width 32 --height 19 --seed 1",
    contents: """
      How to play .................. 2
      Medium puzzles ............... 4
      Small hints .................. 6
      Bigger hints ................. 7
      Steps ........................ 9
      Answers ..................... 26
      """,
    digest: "f45e48d982a44ebf4b00efb07fddb5ca761fbf692b780001affac27182bd0ac8",
  },
  // Each level's division has a seed of its own.
  Sample {
    arguments: "--easy 1 --medium 1 --hard 1 --operations division --seed 7",
    contents: """
      How to play .......................... 2
      Easy puzzles ......................... 3
      Medium puzzles ....................... 4
      Hard puzzles ......................... 5
      Small hints .......................... 6
      Bigger hints ......................... 7
      Steps ................................ 9
      Answers ............................. 23
      """,
    digest: "b29c2f9fc846de1a76d6ace3a69ede6ed25d6d1394cc1eed9e850e03d1f72715",
  },
  // The medium level has the largest seed, and the hard level's goes on from the smallest.
  Sample {
    arguments: "--medium 1 --hard 1 --seed 9223372036853775807",
    contents: """
      How to play .......................... 2
      Medium puzzles ....................... 3
      Hard puzzles ......................... 4
      Small hints .......................... 5
      Bigger hints ......................... 6
      Steps ................................ 7
      Answers ............................. 14
      """,
    digest: "836613f0f446ad0108ba3d00192fb185221dcd4ae4feb625b609f9e541835913",
  },
  // A medium division has an easy one's divisor and quotient, and is replaced.
  Sample {
    arguments: "--easy 2 --medium 2 --seed 3690",
    contents: """
      How to play .......................... 2
      Easy puzzles ......................... 3
      Medium puzzles ....................... 4
      Small hints .......................... 5
      Bigger hints ......................... 6
      Steps ................................ 8
      Answers ............................. 18
      """,
    digest: "d6a3130c5b7c77818e30226c32d1cda2c8f721a5e136ce02d2671c346e6da91c",
  },
  // A medium division has an easy multiplication's two numbers, and is replaced.
  Sample {
    arguments: "--easy 3 --medium 2 --seed 15927",
    contents: """
      How to play .......................... 2
      Easy puzzles ......................... 3
      Medium puzzles ....................... 5
      Small hints .......................... 6
      Bigger hints ......................... 7
      Steps ................................ 9
      Answers ............................. 22
      """,
    digest: "c53643061c4489dd10466d2a24d482fc3dd8a9e0767471a08ef733d664d5348c",
  },
  // One bigger hint leaves only its reference for the next page.
  Sample {
    arguments: "--hard 2 --width 21 --height 20 --seed 0 --first-page 90",
    first_page: 90,
    contents: """
      How to play ...... 91
      Hard puzzles ..... 94
      Small hints ...... 96
      Bigger hints ..... 97
      Steps ........... 101
      Answers ......... 126
      """,
    digest: "23782fd8702de4c73c267447100baba50e061bfd22352add98638bbce81ec372",
  },
  // One line of Contents has no room for dots.
  Sample {
    arguments: "--easy 1 --medium 1 --width 21 --height 20 --first-page 9999 --seed 1",
    first_page: 9999,
    contents: """
      How to play ... 10000
      Easy puzzles .. 10002
      Medium puzzles  10003
      Small hints ... 10004
      Bigger hints .. 10005
      Steps ......... 10008
      Answers ....... 10021
      """,
    digest: "43402be4e4540fe14a4534dc8bf828a84071606491d1cbd47d921bece7fb96e0",
  },
  // This is the shortest page for hard multiplications.
  Sample {
    arguments: "--easy 2 --hard 1 --operations multiplication --width 21 --height 16 --seed 4",
    contents: """
      How to play ....... 2
      Easy puzzles ...... 6
      Hard puzzles ...... 8
      Small hints ....... 9
      Bigger hints ..... 11
      Steps ............ 16
      Answers .......... 43
      """,
    digest: "dd81c02fbe00393a96ed1abd5cb780f83665c108fcabff126a4e06aed7b1a26e",
  },
]

const numbered_books: List<Sample> = [
  // It follows a title page and a foreword.
  Sample {
    arguments: "--difficulty easy --count 2 --seed 5 --first-page 7",
    first_page: 7,
    last_page: 15,
    digest: "7e52cb9c52474dfd60e371ddf811991b8f159ca9ca696ec36ce9711725a9b783",
  },
  // It asks for the default.
  Sample {
    arguments: "--count 1 --operations division --seed 3 --first-page 1",
    first_page: 1,
    last_page: 9,
    digest: "80665bb052d88d95d6562fb47a29bfbf645420aa0cefa7a71a463edf5358fa01",
  },
  // Its numbers grow from two digits to three.
  Sample {
    arguments: "--difficulty hard --count 1 --width 32 --seed 2 --first-page 98",
    first_page: 98,
    last_page: 108,
    digest: "9b8c6b01a3e54ab0de5805adfca6274909071402c76ab56130f4cc351fdc6cb4",
  },
  // It runs past 9999, on a small page.
  Sample {
    arguments: "--difficulty easy --operations multiplication --count 1 --width 21 --height 18 --seed 5 --first-page 9999",
    first_page: 9999,
    last_page: 10008,
    digest: "1ca2fe1e002236bc7608ed7c24ac6beb86471f0c1e2fbbef71cff29620211067",
  },
]
