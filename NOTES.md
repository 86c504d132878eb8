# Notes

## Open questions
None.

## Rules that must always hold
1. Every puzzle has exactly one solution, and that's the printed answer.
2. The printed deductions are true, and following them fills every box without a guess.
3. No number begins with a hidden zero.
4. Every digit stands in its proper column.
5. No line is wider than the page, and no puzzle wraps or splits across pages.
6. The editor gets the operations and the difficulty that she chose.
7. A reader who follows the bigger hint's route needs nothing else but arithmetic and bringing down to fill every box.

## Other rules
- A multiplier or a quotient uses the digits 2 to 9, each at most once. The reader isn't told so, and no deduction relies on it.
- A final remainder of 0 is always shown, since hiding it would begin a number with a hidden zero. No step relies on that to rule out 0 for a one-digit remainder.
- A puzzle is kept only if the level below can't solve it. An easy one needs more than plain arithmetic. At every level, arithmetic includes dividing one known number by another, such as the dividend by the divisor, even where the printed steps take another way.
- A step repeats each shortlist that it relies on, so that the reader needn't look back.
- In a book with hard puzzles, How to play ends with a paragraph that says what a shortlist is.
- The small hint ends with "That gives only a shortlist." if the step that it points to fills no box.
- The bigger hint's route has an entry for each step headed Last digits, Carries or Size limits, in order. Its verb is "find" if the step fills its box, and "shortlist" if it doesn't. The digit given away is that of the first box that the route finds.
- Entries that are next to each other in the route, with the same verb, box and technique, are given once. The verb is printed for the first entry, and then only where it changes.
- A phrase such as "A3 by last digits" stays on one line where it fits, and its verb may end the line before. A hint that's taller than a page runs on.
- A multiplication has at least 2 × 2 digits if it's easy, 3 × 2 if it's medium and 3 × 3 if it's hard.
- Divisions are refused below 19 characters, or 21 if they're hard, so that no book has only the smallest ones.
- With both operations, the puzzles alternate, beginning with a multiplication.
- The setter gives up after 2,000 sums in a row that are repeats or too easy, and then prints no book.
- Each grade of hint, each puzzle's steps and the answers begin a new page, so that looking one up gives no more away.
