#!/bin/sh
# Runs the built program, $PROGRAM, on a long book and on more puzzles than there are.
set -eu

# Each puzzle has five headings: for itself, its two hints, its steps and its answer.
"$PROGRAM" --seed 1 --count 200 --difficulty hard --width 24 --height 20 > book
[ "$(grep -c '^Puzzle [0-9]*$' book)" = 1000 ]

code=0
"$PROGRAM" --seed 1 --count 100000 --difficulty easy --operations multiplication > book 2> err ||
  code=$?
[ "$code" = 1 ]
[ ! -s book ]
grep -q 'found only [0-9]* different puzzles' err

# README.md promises about 53,000 easy multiplications, so the setter mustn't give up before that.
[ "$(tr -cd 0-9 < err)" -ge 53000 ]

# A book that can't be written isn't reported as a success.
if [ -w /dev/full ]; then
  code=0
  "$PROGRAM" --seed 1 > /dev/full 2> err || code=$?
  [ "$code" = 3 ]
  grep -q 'the output is incomplete' err
fi
