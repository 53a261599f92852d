#!/bin/sh
# Runs the built program, $PROGRAM, on the examples. It starts in an empty folder.
set -eu
examples=$(dirname "$0")/../examples

"$PROGRAM" "$examples/doughnut-mug.scene" mug > report
grep -qx '    0       1        1         0  doughnut' report
grep -qx '   47       1        1         0  mug' report
grep -qx 'Tear-free: all 48 frames have 1 piece, 1 tunnel and 0 cavities.' report
[ "$(ls mug | wc -l)" -eq 48 ]
[ "$(wc -c < mug/frame-0047.ppm)" -eq $((15 + 512 * 512 * 3)) ]

"$PROGRAM" "$examples/kettlebell-bead.scene" bead --size 64 > report
grep -q '^kettlebell into bead: hole on hole' report
tail -n 1 report | grep -q '^Tear-free'

"$PROGRAM" "$examples/ball-doughnut.scene" ball --size 64 > report
grep -qx 'Not tear-free. Offending frames: [0-9]*' report
