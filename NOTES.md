# Notes

## Open questions
None.

## Rules that must always hold
1. Every puzzle has exactly one solution, and that's the printed answer.
2. The printed deductions are true, and following them fills every box without a guess.
3. No number begins with a hidden zero.
4. Every digit stands in its proper column.
5. No line is wider than the page, and no puzzle wraps or splits across pages.
6. The editor gets the operations and the difficulty that she chose. In a graded book, each puzzle is of the level that its part names.
7. A reader who follows the bigger hint's route needs nothing else but arithmetic and bringing down to fill every box.
8. Every page number that a graded book gives is right: the part, or that puzzle's own hint, steps or answer, begins on the page that's headed with that number.
9. No two puzzles in a book have the same two numbers: the top number and multiplier, or the divisor and quotient, in either order and whatever the operation or remainder.
10. The first page has the number that the editor asked for, and each later page has one more than the page before.
11. Where the numbering begins changes nothing but page numbers, and the dots that lead to them in Contents. Without `--first-page`, it begins at 1.
12. Puzzles are numbered from 1 in order, and every line of a hint is under its own puzzle's number on that page.

## Other rules
- A multiplier or a quotient uses the digits 2 to 9, each at most once. The reader isn't told so, and no deduction relies on it.
- A final remainder of 0 is always shown, since hiding it would begin a number with a hidden zero. No step relies on that to rule out 0 for a one-digit remainder.
- A puzzle is kept only if the level below can't solve it. An easy one needs more than plain arithmetic. At every level, arithmetic includes dividing one known number by another, such as the dividend by the divisor, even where the printed steps take another way.
- A step repeats each shortlist that it relies on, so that the reader needn't look back.
- In a book with hard puzzles, How to play ends with a paragraph that says what a shortlist is.
- The small hint ends with "That gives only a shortlist." if the step that it points to fills no box.
- The bigger hint's route has an entry for each step headed Last digits, Carries or Size limits, in order. Its verb is "find" if the step fills its box, and "shortlist" if it doesn't. The digit given away is that of the first box that the route finds.
- Entries that are next to each other in the route, with the same verb, box and technique, are given once. The verb is printed for the first entry, and then only where it changes.
- A phrase such as "A3 by last digits" stays on one line where it fits, and its verb may end the line before.
- A hint that's taller than a page fills its first page, and each later page of it begins "Puzzle 2, continued", with no blank line after. That heading wraps, and counts among the page's lines. A reference gives the page where the hint begins. Steps and How to play run on with no such heading.
- A multiplication has at least 2 × 2 digits if it's easy, 3 × 2 if it's medium and 3 × 3 if it's hard.
- Divisions are refused below 19 characters, or 21 if they're hard, so that no book has only the smallest ones.
- With both operations, the puzzles alternate, beginning with a multiplication. Each level of a graded book is set that way, and then sorted.
- A larger count begins with a smaller count's puzzles. Passing over a repeat changes no puzzle before it.
- The setter gives up after 2,000 sums in a row that are repeats or too easy, and then prints no book.
- Each grade of hint, each puzzle's steps and the answers begin a new page, so that looking one up gives no more away.
- A level of a graded book has the puzzles that `--difficulty` and `--count` give with the level's seed and the same operations and width, on a page two lines shorter.
- The easy level has the book's seed, the medium one that plus 1,000,000 and the hard one that plus 2,000,000, whichever levels the book has. Counting past the largest seed goes on from the smallest.
- A puzzle whose sum is in an easier level is replaced by the next one of its operation that a larger count would give, and whose sum isn't in the book yet. If that count would be refused, the level has run out.
- Two puzzles may share one of their two numbers.
- Within a level, the puzzle with fewer steps headed Last digits, Carries or Size limits comes first. A tie goes to the one with fewer steps in all, and then to the one that was set first.
- A replacement counts as set when a larger count would give it. It doesn't take the turn of the puzzle that it replaces.
- Contents has a line for each later part, with one for all the steps. A line is the name, a space, dots, a space and the part's first page, and is exactly as wide as the page.
- A Contents line that has no room for dots is printed without them. At 21 characters, that's when the medium puzzles begin on the page numbered 10000 or later. From 100000 the line would be wider than the page, so the book is refused with exit 2.
- A graded book has no greatest width. Its contents are as wide as the page, so a width of many billions runs out of memory, with exit 102 and no book.
- A hint's "More" or "Steps" line is part of the hint when pages are filled, so a hint that runs on may leave just that line under the heading on its last page.
- A graded book needs 21 characters, and two lines more than a book of its most demanding level. A level with no puzzles makes no demand. A page that's too small is refused before any level can run out.
