# Notes

## Open questions
None.

## Rules that must always hold
1. Every puzzle has exactly one solution, and that's the printed answer.
2. The printed deductions are true, and following them fills every box without a guess.
3. No number begins with a hidden zero.
4. Every digit stands in its proper column.
5. No line is wider than the page, and no puzzle wraps or splits across pages.
6. The editor gets the operations and the difficulty that she chose. In a graded book, each puzzle is of the level that its part names.
7. A reader who follows the bigger hint's route needs nothing else but arithmetic and bringing down to fill every box.
8. Every page number that a graded book gives is right: the part, or that puzzle's own hint, steps or answer, begins on the page that's headed with that number.
9. No two puzzles in a book have the same two numbers: the top number and multiplier, or the divisor and quotient, in either order and whatever the operation or remainder.
10. The pages are numbered in order from the number that the editor asked for, which changes nothing but page numbers and the dots that lead to them in Contents.
11. Puzzles are numbered from 1 in order, and every line of a hint is under its own puzzle's number on that page.

## Other rules

### Puzzles
- A multiplier or a quotient uses the digits 2 to 9, each at most once. The reader isn't told so, and no deduction relies on it.
- A multiplication has at least 2 × 2 digits if it's easy, 3 × 2 if it's medium and 3 × 3 if it's hard.
- Divisions are refused below 19 characters, or 21 if they're hard, so that no book has only the smallest ones.
- A final remainder of 0 is always shown, since hiding it would begin a number with a hidden zero. No step relies on that to rule out 0 for a one-digit remainder.
- A puzzle is kept only if the level below can't solve it. An easy one needs more than plain arithmetic. At every level, arithmetic includes dividing one known number by another, such as the dividend by the divisor, even where the printed steps take another way.
- With both operations, the puzzles are set alternately, beginning with a multiplication. A larger count begins with a smaller count's puzzles.
- The setter gives up after 2,000 sums in a row that are repeats or too easy, and then prints no book.

### Hints and steps
- Each grade of hint, each puzzle's steps and the answers begin a new page, so that looking one up gives no more away.
- In a book with hard puzzles, How to play ends with a paragraph that says what a shortlist is.
- The small hint ends with "That gives only a shortlist." if the step that it points to fills no box.
- The bigger hint's route has an entry for each step headed Last digits, Carries or Size limits. Its verb is "find" if the step fills its box, and "shortlist" if it doesn't. Neighboring entries with the same verb, box and technique are given once, and after the first entry a verb is printed only where it changes.
- A phrase such as "A3 by last digits" stays on one line where it fits, and its verb may end the line before.
- A step repeats each shortlist that it relies on, so that the reader needn't look back.
- A hint that runs on fills its first page. Its "continued" heading wraps, counts among the page's lines and has no blank line after it. A graded book's "More" or "Steps" line is part of the hint, so it may be alone under that heading. Steps and How to play run on with no such heading.

### Graded books
- Puzzles that tie on both counts of steps stay in the order that they were set.
- A replacement is the next puzzle of its operation that a larger count would give, and whose sum isn't in the book yet. It counts as set at that point, and not in the turn of the puzzle that it replaces. If that count would be refused, the level has run out.
- A level with no puzzles makes no demand on the page. A page that's too small is refused before any level can run out.
- A Contents line is the part's name, a space, dots, a space and its first page, and is exactly as wide as the page. If there's no room for dots it has none, as when the medium puzzles begin on page 10000 or later at 21 characters. From page 100000 that line would be too wide, so the book is refused with exit 2.
- A graded book has no greatest width. Its contents are as wide as the page, so a width of many billions runs out of memory, with exit 102 and no book.
