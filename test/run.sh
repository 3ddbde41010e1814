#!/bin/sh
# Tries the built program, $PROGRAM, on a real disk and real pipes. It runs in an empty folder.
set -eu

"$PROGRAM" init map --width 1000 --height 1000

# More patches than a read keeps open, with fewer files allowed than there are patches.
for x in $(seq 0 299); do
  awk 'BEGIN { for (y = 0; y < 100; y++) print 5 }' |
    "$PROGRAM" submit-dense map - --date 2020-06-01 --at "$x,0" > /dev/null
done
ulimit -n 200
"$PROGRAM" read map --format csv > before
test "$(wc -l < before)" = 30001

# A read that's stalled on its pipe doesn't hold up a consolidation, and still sees the whole map.
"$PROGRAM" join map 1 2 | grep -q 'into patch 301'
mkfifo pipe
"$PROGRAM" read map --format csv > pipe &
reader=$!
exec 3< pipe
read -r heading <&3
"$PROGRAM" consolidate map | grep -q 'into patch 302: 30,000 cells in 0,0 to 299,99, 0 empty'
test "$(ls map/patches | wc -l)" = 302
{ echo "$heading"; cat <&3; } | cmp - before
wait "$reader"

# The next change removes the join that the read was using, and keeps the surveys.
"$PROGRAM" consolidate map | grep -q 'no patches are worth joining'
test "$(ls map/patches)" = "$(printf '%06d.patch\n' $(seq 1 300) 302)"
"$PROGRAM" read map --format csv | cmp - before

# A read can be piped into a submission to the same map.
"$PROGRAM" read map --format csv | cut -d, -f1-3 |
  "$PROGRAM" submit-scattered map - --date 2020-06-02 | grep -q 'patch 303: 30,000 cells'

# Crews who submit at once each get a patch of their own.
for x in 1 2 3 4 5 6 7 8; do
  echo "$x,500,$x" | "$PROGRAM" submit-scattered map - --date 2020-06-03 > /dev/null &
done
wait
test "$("$PROGRAM" read map --from 0,500 --format csv | wc -l)" = 9

# An older backup that's copied over the map is refused, until the matching catalog is back.
cp -R map backup
echo 9,500,9 | "$PROGRAM" submit-scattered map - --date 2020-06-04 > /dev/null
cp map/catalog newest
cp -R backup/. map
status=0
"$PROGRAM" consolidate map > printed 2> message || status=$?
test "$status" = 3
test ! -s printed
grep -q 'older than the patches, starting with 000312.patch' message
cp newest map/catalog
"$PROGRAM" read map --format csv | grep -qx 9,500,9,2020-06-04

# A stalled read doesn't hold up a withdrawal either, and still sees the patch that it takes apart.
"$PROGRAM" withdraw map 303 > /dev/null
"$PROGRAM" read map --format csv > before
"$PROGRAM" read map --format csv > pipe &
reader=$!
exec 3< pipe
read -r heading <&3
"$PROGRAM" withdraw map 1 | grep -qx 'took apart patch 302'
test -f map/patches/000302.patch
{ echo "$heading"; cat <&3; } | cmp - before
wait "$reader"
test "$("$PROGRAM" read map --format csv | wc -l)" = $(($(wc -l < before) - 100))
"$PROGRAM" reinstate map 1 > /dev/null
test ! -f map/patches/000302.patch
"$PROGRAM" read map --format csv | cmp - before
