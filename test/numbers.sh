#!/bin/sh
# Runs the built program, $PROGRAM, on books of both kinds whose puzzles' numbers reach four digits.
set -eu

# The numbers run from 1 five times over: for the puzzles, both hints, the steps and the answers.
for part in 1 2 3 4 5; do seq 1020; done > expected

for options in "--difficulty medium --count 1020" "--easy 980 --medium 20 --hard 20"; do
  "$PROGRAM" --seed 1 --operations multiplication --width 21 --height 16 $options > book
  sed -n 's/^Puzzle \([0-9]*\)$/\1/p' book | cmp - expected

  # A page of steps has its puzzle's number in its title. A page of hints begins with the next
  # puzzle's number, or with the last one's again, which wraps once it has four digits.
  awk '
    BEGIN { RS = "\f"; FS = "\n" }
    $1 ~ / hints$/ && $4 !~ /^Puzzle [0-9]+$/ {
      if (length(puzzle) < 4) {
        if ($4 != "Puzzle " puzzle ", continued") exit 1
      } else {
        if ($4 != "Puzzle " puzzle "," || $5 != "continued") exit 1
        wrapped++
      }
    }
    { for (at = 4; at <= NF; at++) if ($at ~ /^Puzzle [0-9]+$/) puzzle = substr($at, 8) }
    $1 ~ /^Steps/ && $1 != "Steps for " puzzle { exit 1 }
    END { if (!wrapped) exit 1 }
  ' book
done
