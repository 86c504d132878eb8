#!/bin/sh
# Runs the built program, $PROGRAM, on more easy divisions than there are, in each kind of book.
set -eu

runs_out() {
  code=0
  "$PROGRAM" --seed 1 --operations division $1 > book 2> err || code=$?
  [ "$code" = 1 ]
  [ ! -s book ]
  [ "$(cat err)" = "missing-digits: $2" ]
}

runs_out "--difficulty easy --count 4000" \
  "found only 3441 different puzzles for this page and difficulty"
runs_out "--easy 4000" "found only 3441 different easy puzzles for this page"
