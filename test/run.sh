#!/bin/sh
# Runs the built program, $PROGRAM, on the examples. It starts in an empty folder.
set -eu
examples=$(dirname "$0")/../examples

"$PROGRAM" "$examples/doughnut-mug.scene" > report
printf 'doughnut 1 1 0\nmug 1 1 0\n' | diff - report
