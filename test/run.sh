#!/bin/sh
# Runs the built program, $PROGRAM, on the examples. It starts in an empty folder.
set -eu
examples=$(dirname "$0")/../examples

"$PROGRAM" "$examples/doughnut-mug.scene" > report
grep -qx '    0       1        1         0  doughnut' report
grep -qx '   47       1        1         0  mug' report
