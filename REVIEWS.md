# Reviews

## 2027-01-08, at 8af7f51

**No bug found.**

### What I tried
I read the built program's books with a checker of my own, which shares nothing with the tests. It checks columns, leading zeros, repeats, page sizes, page numbers and references, a graded book's order, each step's calculations and conclusion, and the hints against the steps.

- **1,500 requests,** plain and graded, most of them near the smallest page, with first pages from 1 to 9999. Each refusal named a page that then worked. `--first-page` changed only page numbers and their dots. By brute force, every puzzle had just the printed answer.
- **6,000 puzzles at each level,** which took 2, 8 and 41 seconds to set. I solved all the easy ones, 4,403 medium and 368 hard by brute force. None showed both numbers of a plain division that would give a third. I read a list of the kinds of sentence that their steps use, with samples of the rare ones.
- **300 requests against the build from before `--first-page`,** without the option and with 1. All were identical. The 7 cases of the ticket and the 15 examples match too.
- **Odd input and output:** bad and repeated options, the largest and smallest numbers, more puzzles than there are, a full disk, a closed output and a closed pipe.
- **Six slips planted in a copy,** to see what the claims permit. All 90 claims were still proved with a wrong digit in the steps, a wrong digit in the bigger hint, every hint taken from puzzle 1, bigger hints printed as small ones, puzzle numbers that wrap at 100, and a wrong test of whether two sums are the same. README.md now says that those are only tested.

### For the owner to decide
These follow NOTES.md, so they aren't bugs, but a reader or the editor could mind them.

1. **Near repeats count as different sums.** With `--seed 2 --difficulty easy --count 34`, puzzles 14 and 34 are 9374 ÷ 99 and 9329 ÷ 99, with the same quotient and partial products. With `--seed 26 --difficulty easy --count 100`, puzzles 25 and 41 are 93 × 97 and 97 × 93. Of 200 easy books of 100 puzzles, 32 had a pair of the first kind and 5 of the second. Should they count as repeats? That would change some seeds' books.
2. **A page may hold nothing but a reference.** With `--seed 0 --hard 5 --width 21 --height 20`, page 16 has only "Steps: page 34", and doesn't say for which puzzle. Of 100 such books, 26 had a page that begins with a stranded reference. Should a hint that runs on repeat its puzzle's number?

Three more gaps behave as the owner has already settled. Contents drops its dots with `--easy 1 --medium 1 --width 21 --height 20 --first-page 9999`. That book is refused with exit 2 if it has `--easy 90001`. A graded book of the greatest width ends with exit 102 and no book.
