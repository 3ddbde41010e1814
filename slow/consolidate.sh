#!/bin/sh
# Consolidates three maps of thousands of surveys, each within seconds. Submitting those takes
# minutes, so this isn't in test/. Run it in an empty folder, with the built program in $PROGRAM.
set -eu

# Prints a square of $1 cells on a side, with dots where the condition $2 holds.
square() {
  awk -v n="$1" "BEGIN {
    for (y = 0; y < n; y++) { for (x = 0; x < n; x++) printf (($2) ? \". \" : \"40 \"); print \"\" }
  }"
}

# Submits the file `plot` to the map $1, on each of $2 days.
daily() {
  for day in $(seq "$2"); do
    "$PROGRAM" submit-dense "$1" plot --at 0,0 --date "$(date -d "2016-01-02 + $day days" +%F)"
  done > /dev/null
}

consolidate() { timeout 20 "$PROGRAM" consolidate "$1"; }

"$PROGRAM" init holed --width 5000 --height 5000
square 300 0 | "$PROGRAM" submit-dense holed - --at 0,0 --date 2016-01-01
printf '0,0,10\n4000,4000,10\n' | "$PROGRAM" submit-scattered holed - --date 2016-01-02
square 300 'x + y == 0' > plot
daily holed 3000
test "$(consolidate holed)" = \
  "joined $(seq -s ', ' 3 3002) into patch 3003: 89,999 cells in 0,0 to 299,299, 1 empty"

"$PROGRAM" init district --width 10100 --height 10100
square 10 0 > plot
for i in $(seq 4000); do
  "$PROGRAM" submit-dense district plot --at $((i % 64 * 150)),$((i / 64 * 150)) --date 2025-05-01
done > /dev/null
square 10000 0 | "$PROGRAM" submit-dense district - --at 0,0 --date 2026-01-01
printf '500,500,10\n10050,10050,10\n' | "$PROGRAM" submit-scattered district - --date 2026-02-01
square 1 0 | "$PROGRAM" submit-dense district - --at 20,20 --date 2026-03-01
test "$(consolidate district)" = \
  "joined $(seq -s ', ' 4001) into patch 4004: 100,000,000 cells in 0,0 to 9999,9999, 0 empty"

"$PROGRAM" init triangle --width 5000 --height 5000
square 320 'x > y' > plot
daily triangle 3650
test "$(consolidate triangle)" = 'no patches are worth joining'
