#!/bin/sh
# Runs millions of cells through each command, on a map of the largest size.
set -eu

"$PROGRAM" init map --width 1000000000 --height 1000000000

# Prints a square of $1 cells on a side, whose covers depend on $2.
square() {
  awk -v n="$1" -v k="$2" 'BEGIN {
    for (y = 0; y < n; y++) { for (x = 0; x < n; x++) printf "%d ", (x + y * k) % 101; print "" }
  }'
}

square 2000 3 | "$PROGRAM" submit-dense map - --date 2020-06-01 --at 7,7 --to 2006,2006
square 1000 5 | "$PROGRAM" submit-dense map - --date 2020-06-02 --at 1024,1024
for day in 3 4; do
  awk -v day="$day" 'BEGIN {
    for (i = 0; i < 100000; i++) printf "%d,%d,%d\n", 999999999 - i * 9973, 999999999 - i * day, day
  }' | "$PROGRAM" submit-scattered map - --date "2020-06-0$day"
done

# The second square buries 31 x 31 tiles of the first in this area.
"$PROGRAM" read map --from 1024,1024 --to 2015,2015 --stats 2> stats > /dev/null
grep -qx 'tiles opened: 961, buried and skipped: 961' stats

"$PROGRAM" read map --format csv > before
test "$(wc -l < before)" = $((1 + 2000 * 2000 + 1000 * 1000 - 983 * 983 + 199999))
grep -qx '999999999,999999999,4,2020-06-04' before
grep -qx '1023,1024,27,2020-06-01' before
grep -qx '1025,1025,6,2020-06-02' before
"$PROGRAM" read map --format csv --as-of 2020-06-01 > first_day
test "$(wc -l < first_day)" = $((1 + 2000 * 2000))
grep -qx '1025,1025,32,2020-06-01' first_day

"$PROGRAM" consolidate map
"$PROGRAM" patches map | grep -q ', 2 patches'
"$PROGRAM" read map --format csv | cmp - before

# With no limit on padding, one patch can span the whole map.
"$PROGRAM" join map 5 6 --max-padding 100
"$PROGRAM" read map --format csv | cmp - before

# The joins haven't changed the past.
"$PROGRAM" read map --format csv --as-of 2020-06-01 | cmp - first_day
"$PROGRAM" read map --format csv --as-of 2020-06-04 | cmp - before

# The second square is two joins deep by now, and the values that it buried come back.
test "$("$PROGRAM" surveys map --at 1025,1025 | tr '\n' ' ')" = \
  'survey,date,cover,patch 2,2020-06-02,6,7 1,2020-06-01,32,7 '
"$PROGRAM" withdraw map 2
"$PROGRAM" read map --format csv > without
test "$(wc -l < without)" = $((1 + 2000 * 2000 + 199999))
grep -qx '1025,1025,32,2020-06-01' without
"$PROGRAM" reinstate map 2
"$PROGRAM" read map --format csv | cmp - before
