#!/bin/sh
# Tries the built program, $PROGRAM, on a real disk. It runs in an empty folder.
set -eu

"$PROGRAM" init map --width 100 --height 100
"$PROGRAM" patches map | grep -q '100 x 100 cells, 0 patches'
