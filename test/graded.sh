#!/bin/sh
# Runs the built program, $PROGRAM, on a long graded book and on a level that runs out.
set -eu

for first in 1 9999; do
  "$PROGRAM" --seed 1 --easy 200 --medium 200 --hard 200 --width 21 --height 20 \
    --first-page "$first" > book
  [ "$(grep -c '^Puzzle [0-9]*$' book)" = 3000 ]

  # The pages are numbered in order from the first.
  # Each puzzle has four references, and each names the page that has that puzzle's own heading.
  right=$(awk -v first="$first" '
    BEGIN {
      RS = "\f"; FS = "\n"
      label["Small hints"] = "Hint"; label["Bigger hints"] = "More"; label["Answers"] = "Answer"
    }
    {
      number = first + NR - 1
      if ($2 != "Page " number) misnumbered = 1
      for (at = 4; at <= NF; at++) {
        if ($at ~ /^Puzzle [0-9]+$/) {
          puzzle = $at
          begins[puzzle, ($1 ~ /^Steps for/ ? "Steps" : label[$1]) ": page " number] = 1
        }
        if ($at ~ /: page /) given[puzzle, $at] = 1
      }
    }
    END {
      for (reference in given) if (reference in begins) right++
      if (!misnumbered) print right
    }
  ' book)
  [ "$right" = 2400 ]
done

code=0
"$PROGRAM" --seed 1 --easy 9223372036854775807 --hard 1 --operations multiplication > book 2> err ||
  code=$?
[ "$code" = 1 ]
[ ! -s book ]
grep -q 'found only [0-9]* different easy puzzles' err
