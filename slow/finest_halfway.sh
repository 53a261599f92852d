#!/bin/sh
# Goes by way of a filled mug on the largest grid. Run it in an empty folder, with PROGRAM set.
set -eu
examples=$(dirname "$0")/../examples

"$PROGRAM" "$examples/doughnut-mug-alone.scene" out --halfway --grid 256 --frames 3 --size 64 > report
grep -qx 'doughnut into mug: by way of filled mug (1 route tried; 0 changes)' report
tail -n 1 report | grep -q '^Tear-free'
