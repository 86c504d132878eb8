# Missing digit puzzle setter

This command makes a large-print book of long multiplications and divisions in which some digits are hidden. It's for the editor of a puzzle book, who chooses the page size, the operations and the difficulty. Each puzzle has one solution that a reader can reach without guessing, and comes with three grades of hint and an answer.

## Making a book

Build the command, and then ask it for a book. This one has a single easy multiplication.

    stet build -o missing-digits
    ./missing-digits --width 36 --operations multiplication --difficulty easy --count 1 --seed 5 > book.txt

After a page on how to play, book.txt has this puzzle:

        □ □ 3  A
      ×   □ □  B
    ─────────
      2 6 6 5  C
    □ □ □ 1    D
    ─────────
    □ □ □ □ □  E

Its small hint says where to start, and its bigger hint gives a route and one digit. The third grade spells out every step, where B2 is the second digit of row B:

    1. Last digits
    A × B2 = C reads □□3 × □ = 2665. In
    the last column, 3 × B2 must end in
    5. So B2 is 5.

The book is UTF-8 text with a form feed between pages. Print it in a monospaced font that has □ and the line-drawing characters. The default page is meant for 18-point type on A4 or Letter. A page may use all of its lines, so if your software adds blank pages, lower `--height` by one.

## Making a graded book

A graded book runs from easy to hard, and has contents and page references. To make one, say how many puzzles you want of each level.

    ./missing-digits --easy 2 --medium 2 --hard 1 --seed 7 > book.txt

That book begins with these contents. A level with no puzzles would have no part.

    How to play .......................... 2
    Easy puzzles ......................... 3
    Medium puzzles ....................... 4
    Hard puzzles ......................... 6
    Small hints .......................... 7
    Bigger hints ......................... 9
    Steps ............................... 11
    Answers ............................. 27

The puzzles are numbered through the whole book, and each gives the pages of its small hint and its answer. The small hint ends with the page of the bigger hint, which ends with that of the steps.

    Puzzle 3
    Hint: page 7
    Answer: page 28

## Options

| Option | Meaning | Default |
|-|-|-|
| `--width` | characters on a line | 40 |
| `--height` | lines on a page | 30 |
| `--first-page` | the number that heads the first page, from 1 to 9999 | 1 |
| `--operations` | `multiplication`, `division` or `both` | `both` |
| `--difficulty` | `easy`, `medium` or `hard` | `medium` |
| `--count` | how many puzzles | 6 |
| `--easy`, `--medium`, `--hard` | how many puzzles of that level a graded book has | 0 |
| `--seed` | the same seed and options give the same book | a new one, shown on standard error |

Any of `--easy`, `--medium` and `--hard` makes a graded book. They have to ask for at least one puzzle between them, and can't be used with `--difficulty` or `--count`.

### Difficulty

| Difficulty | Multiplication | Divisor | The reader needs |
|-|-|-|-|
| easy | up to 3 × 2 digits | 2 digits | arithmetic and last digits |
| medium | up to 4 × 2 or 3 × 3 | 2 or 3 | carries or size limits too, and each step still fills a box |
| hard | up to 4 × 3 | 2 or 3 | to keep shortlists of up to four digits for a box, too |

A hard puzzle's bigger hint names the boxes to shortlist as well as those to find.

### Small pages

A small page gets only the sizes of sum that fit it whatever their digits are, and every choice fits 21 characters by 18 lines. A graded book needs 21 characters, and two lines more than a book of its most demanding level, so 20 lines are always enough. If no size fits, the command says what page it needs.

A small or bigger hint that's taller than a page runs on, and each later page of it begins with its puzzle's number, as in "Puzzle 2, continued". A graded book refers to such a hint by the page where it begins.

### Page numbers

If the book follows a foreword, or is a chapter of a longer one, `--first-page 7` heads its first page "Page 7", the next "Page 8", and so on, past 9999 if need be. No pages are added in front, and the puzzles are still numbered from 1. A graded book's contents and references use the new numbers.

### Exit codes

The exit code is 1 if there aren't enough different puzzles, 2 for a wrong option or a page that's too small, and 3 if output was lost. If a level of a graded book runs out of puzzles, the message names it. A closed pipe, as with `| head`, ends the command with 141.

## How the puzzles are chosen

No two puzzles in a book have the same two numbers. Those are the top number and the multiplier, or the divisor and the quotient, in either order, so 99 × 57 repeats both 57 × 99 and 5739 ÷ 99. Sharing one number is fine. An easy book runs out after about 5,400 puzzles with both operations, 3,400 divisions or 53,000 multiplications.

Each level of a graded book has a seed of its own, so that its puzzles are unrelated to the other levels'. Easy has the book's seed, medium that plus 1,000,000 and hard that plus 2,000,000, whichever levels the book has. Counting past the largest seed goes on from the smallest. The seed on standard error is the book's.

A level has the puzzles that `--difficulty` and `--count` give with its seed and the same operations and width, on a page two lines shorter. One whose two numbers are those of a sum in an easier level is replaced by the next unused one of the same operation. Within a level, those with fewer steps headed Last digits, Carries or Size limits come first, and on a tie those with fewer steps in all, so the operations needn't alternate.

## What's proved

`stet prove` proves these for every book that's made.

**Puzzles**

- A puzzle's answer is the only way to fill its boxes that gives a correctly worked sum, and no number begins with a hidden zero. Every puzzle is checked as it's set, and it's proved that one that passes keeps both rules. src/working.stet says what correctly worked means.
- No step rules out a digit of the answer. The steps begin from the puzzle alone, each takes up where the one before left off, and the last leaves no box open.
- A sum has a row for each part of its working, and each row is given its proper column.

**Books**

- A book has as many puzzles as were asked for, and so does each level's part of a graded book. The answers are in the same order as the puzzles.
- No two puzzles in a book have the same two numbers, in either kind of book.
- The headings of the puzzles and the answers are numbered from 1 in order, and the copy that goes with a puzzle's steps has the same heading.
- Cutting a hint into pieces loses none of its lines, and each piece is headed with the number that the hint was given. No piece is split across pages.
- No puzzle or answer is split across pages, and nor is the copy of a puzzle that goes with its steps.
- No page is too tall, and filling the pages loses, repeats and reorders nothing. Each line's width is checked on every run, and no book is printed if one is too wide.
- The first page has the number that `--first-page` gives, and each later page has one more than the page before.
- A graded book's page numbers are checked against its finished pages on every run, and no book is printed if they differ. It's proved that a number that passes is right: it names a part's first page, or the page with that puzzle's heading among the hints, steps or answers.
- Once a book is made, the command exits with 0 only if it has written every page, line for line, with a form feed between them.

## What's only tested

The proofs don't cover turning a puzzle into text, choosing the puzzles, or anything else in this list. `stet test --scripts` tests these, mostly by having a separate proofreader read generated books from their text.

- **The drawings.** A puzzle is drawn with its boxes and an answer with its digits, each in its column, and each row has its letter. The proofreader solves each printed puzzle by brute force.
- **The printed steps.** They're all there, under a title with their own puzzle's number, and they never need a guess. The proofreader follows them on its own copy of the puzzle. Every reason has to be true, and every conclusion has to follow from the step's reasons, the puzzle, the filled boxes and the shortlists that the step repeats. No list may name an item twice.
- **The printed hints.** Each puzzle has its own two hints, and every line of them is under its number on that page, even in books of over 1,000. The small hint points to the first step that takes thought, and says if that gives only a shortlist. The bigger hint lists the boxes that such steps shortlist or find, in order, and gives the digit of the first one found. The proofreader also solves each puzzle from that route, with only arithmetic and bringing down besides.
- **Long text.** A step or a paragraph of How to play that's taller than a page is cut up before the pages are filled.
- **The difficulty.** Each puzzle's size, techniques and shortlists match the table above for its book or its part, and a long book reaches each limit in the table. The level below can't solve it, even with a calculator, and no further digit could be hidden.
- **The choice and order of the puzzles.** A book has the operations that were chosen, and passing over a repeat changes no puzzle before it. A graded book's puzzles and their order from easy to hard match a plain model of the rules above, and its levels give each other away no more often than by chance.
- **A graded book's contents and references.** The parts are in order, Contents lists them all, and each page number is printed on the right line. The proofreader turns to every page that's named.
- **The command.** A reasonable request gets a book, and others get the right message and exit code. The options other than `--first-page` are passed on as the editor gave them, with the defaults above, and `--first-page` changes nothing but the page numbers.

## Finding your way in the code

src/main.stet reads the options, and calls plain_book.stet or graded_book.stet. Both get their puzzles from setter.stet, turn them into text with blocks.stet, and fill the pages with pages.stet. NOTES.md has the rules that must always hold, and the finer ones that aren't given here.

A module's own tests are beside it, and share src/fixtures.tests. The tests in src/command/ run the whole command, and the scripts in test/ run the built program on the largest books. The proofreader is in src/proofreader/, and begins at proofreader.tests. A sentence that it can't read fails the test, so a new wording has to be taught to it.
