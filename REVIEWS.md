# Reviews

## 2027-01-08, at 8af7f51

**No bug found.**

### What I tried
I read the built program's books with a checker of my own, which shares nothing with the tests. It checks columns, leading zeros, repeats, page sizes, page numbers and references, a graded book's order, each step's calculations and conclusion, and the hints against the steps.

- **1,500 requests,** plain and graded, most of them near the smallest page, with first pages from 1 to 9999. Each refusal named a page that then worked. `--first-page` changed only page numbers and their dots. By brute force, every puzzle had just the printed answer.
- **6,000 puzzles at each level,** which took 2, 8 and 41 seconds to set. I solved all the easy ones, 4,403 medium and 368 hard by brute force. None showed both numbers of a plain division that would give a third. I read a list of the kinds of sentence that their steps use, with samples of the rare ones.
- **300 requests against the build from before `--first-page`,** without the option and with 1. All were identical. The 7 cases of the ticket and the 15 examples match too.
- **Odd input and output:** bad and repeated options, the largest and smallest numbers, more puzzles than there are, a full disk, a closed output and a closed pipe.
- **Six slips planted in a copy,** to see what the claims permit. All 90 claims were still proved with a wrong digit in the steps, a wrong digit in the bigger hint, every hint taken from puzzle 1, bigger hints printed as small ones, puzzle numbers that wrap at 100, and a wrong test of whether two sums are the same. README.md now says that those are only tested.

### For the owner to decide
These follow NOTES.md, so they aren't bugs, but a reader or the editor could mind them.

1. **Near repeats count as different sums.** With `--seed 2 --difficulty easy --count 34`, puzzles 14 and 34 are 9374 ÷ 99 and 9329 ÷ 99, with the same quotient and partial products. With `--seed 26 --difficulty easy --count 100`, puzzles 25 and 41 are 93 × 97 and 97 × 93. Of 200 easy books of 100 puzzles, 32 had a pair of the first kind and 5 of the second. Should they count as repeats? That would change some seeds' books.
2. **A page may hold nothing but a reference.** With `--seed 0 --hard 5 --width 21 --height 20`, page 16 has only "Steps: page 34", and doesn't say for which puzzle. Of 100 such books, 26 had a page that begins with a stranded reference. Should a hint that runs on repeat its puzzle's number?

Three more gaps behave as the owner has already settled. Contents drops its dots with `--easy 1 --medium 1 --width 21 --height 20 --first-page 9999`. That book is refused with exit 2 if it has `--easy 90001`. A graded book of the greatest width ends with exit 102 and no book.

## 2027-01-08, second review, at 40a5613

**No bug found, but most graded books have a fault that the owner should see.**

### For the owner to decide
**In most graded books, one puzzle gives away much of a later one.** README.md's own example, `--easy 2 --medium 2 --hard 1 --seed 7`, has these three multiplications:

| Puzzle | Level | Sum | Partial products |
|-|-|-|-|
| 1 | easy | 351 × 89 | 3159, 2808 |
| 3 | medium | 351 × 893 | 1053, 3159, 2808 |
| 5 | hard | 3509 × 893 | 10527, 31581, 28072 |

A reader who has solved puzzle 1 can copy rows A, D and E of puzzle 3 from it, and two digits of row B. Puzzle 3 then has all of puzzle 5's multiplier.

This isn't the chance likeness that the first review found. I counted books in which two levels share a top number or a divisor, and one's multiplier or quotient begins with the whole of the other's. Each row is for seeds 0 to 999:

| Request | Such books | If each level has a different seed |
|-|-|-|
| `--easy 2 --medium 2 --hard 2` | 749 | 0 |
| the same, with `--width 21 --height 20` | 749 | 1 |
| the same, with `--operations division` | 918 | 1 |
| `--easy 10 --medium 10 --hard 10` | 782 | 6 |

I don't count it as a bug, because the ticket for graded books requires it: each level has the puzzles that `--difficulty` gives with the same seed, only an identical sum is replaced, and the book above is that ticket's first case, to the character. Should such a puzzle be replaced too, or each level have a seed of its own? I'd choose the second, which also avoids looser likenesses such as puzzle 5's. Either would change most graded books, and neither need change any other book.

### What I tried
- **One level against another,** in the 4,000 graded books above.
- **Whether the steps' reasons are enough, and the bigger hint's route works,** which the first review didn't check. I ran the tests' proofreader on 30,000 puzzles at each level, in 1,800 books. It found no fault, and its brute force found just the printed answer to every one, including the hard ones.
- **Whether a puzzle is easier than its level,** with solvers of my own that read the printed book. A calculator solved none of 30,000 at each level, even when it also divided the dividend by the quotient. The level below solved none of 20,000 medium and 20,000 hard puzzles. Six of the hard ones need no shortlist if the reader takes on more open boxes at once than the steps ever do, as with `--seed 52 --difficulty hard --count 1`. That seems fair.
- **Where the book goes.** It was the same, byte for byte, on a terminal, through a non-blocking pipe, to a reader that waited two minutes, after a stop and a resume, on one core, and in other locales. A file that was cut short by one byte gave exit 3. An interrupt, a hang-up or a request to terminate ended the command, during setting or writing, and never with exit 0.
- **README.md's two sample books** match the program's.
