# Missing digit puzzle setter

Prints a large-print book of long multiplications and divisions with hidden digits. Each puzzle has one solution, three grades of hint and an answer.

    stet build -o missing-digits
    ./missing-digits --width 32 --difficulty hard --count 20 > book.txt
    ./missing-digits --width 36 --operations multiplication --difficulty easy --count 1 --seed 5

The last of those sets this puzzle:

        □ □ 3  A
      ×   □ □  B
    ─────────
      2 6 6 5  C
    □ □ □ 1    D
    ─────────
    □ □ □ □ □  E

Its small hint says where to start, and its bigger hint gives a route and one digit. The third grade spells out every step, where B2 is the second digit of row B:

    1. Last digits
    A × B2 = C reads □□3 × □ = 2665. In
    the last column, 3 × B2 must end in
    5. So B2 is 5.

## Options

| Option | Meaning | Default |
|-|-|-|
| `--width` | characters on a line | 40 |
| `--height` | lines on a page | 30 |
| `--operations` | `multiplication`, `division` or `both` | `both` |
| `--difficulty` | `easy`, `medium` or `hard` | `medium` |
| `--count` | how many puzzles | 6 |
| `--seed` | the same seed and options give the same book | a new one, shown on standard error |

The book is UTF-8 text with a form feed between pages. Print it in a monospaced font that has □ and the line-drawing characters. The default page is meant for 18-point type on A4 or Letter.

A small page gets only the sums that fit it, and every choice fits 21 characters by 18 lines. If none fits, the command says what size it needs.

| Difficulty | Multiplication | Divisor | The reader needs |
|-|-|-|-|
| easy | up to 3 × 2 digits | 2 digits | arithmetic and last digits |
| medium | up to 4 × 2 or 3 × 3 | 2 or 3 | carries or size limits too, and each step still fills a box |
| hard | up to 4 × 3 | 2 or 3 | to keep shortlists of up to four digits for a box, too |

The exit code is 1 if there aren't enough different puzzles, 2 for a wrong option or a page that's too small, and 3 if output was lost.

## What's proved

- No deduction ever rules out a digit of a solution.
- A puzzle's answer is its only solution, and no number begins with a hidden zero. Every puzzle is checked as it's set, by following its deductions until no box is open, and it's proved that one that passes keeps both rules. A solution here is any filling that satisfies the list of equations and remainder limits made for the sum. That this list matches the printed sum is only tested.
- Dealing puzzles and paragraphs out to pages keeps each whole and in order, and no page is too tall. A paragraph that's taller than a page is cut up first.

Each line's width is checked at run time, and no book is printed if one is too wide.

## What's only tested

- A separate proofreader reads generated books from their text. It solves each puzzle by brute force, and checks the columns, the page sizes and that each puzzle is on one page. It also checks the steps' calculations and conclusions, and that those fill every box.
- The rest of the hints' wording is tested by examples.
- The setter finds puzzles of the chosen operations and difficulty, stops only when no further digit can be hidden, and repeats no sum.
