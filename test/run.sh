#!/bin/sh
# Runs the built program, $PROGRAM, on the examples. It starts in an empty folder.
set -eu
examples=$(dirname "$0")/../examples

"$PROGRAM" "$examples/doughnut-mug.scene" mug > report
grep -qx '    0       1        1         0  doughnut' report
grep -qx '   47       1        1         0  mug' report
grep -qx 'Tear-free: all 48 frames have 1 piece, 1 tunnel and 0 cavities.' report
[ "$(ls mug | wc -l)" -eq 48 ]
[ "$(wc -c < mug/frame-0047.ppm)" -eq $((15 + 512 * 512 * 3)) ]

"$PROGRAM" "$examples/kettlebell-bead.scene" bead --size 64 > report
grep -q '^kettlebell into bead: hole on hole' report
tail -n 1 report | grep -q '^Tear-free'

"$PROGRAM" "$examples/ball-doughnut.scene" ball --size 64 > report
grep -qx 'Not tear-free. Offending frames: [0-9]*' report

"$PROGRAM" "$examples/doughnut-mug-alone.scene" alone --halfway --size 64 > report
grep -qx 'doughnut into mug: by way of filled mug (1 route tried; 0 changes)' report
grep -qx '   24       1        1         0  filled mug' report
tail -n 1 report | grep -q '^Tear-free'

"$PROGRAM" "$examples/doughnut-mug-alone.scene" alone --halfway --pause 4 --size 64 > report
[ "$(grep ' 0  filled mug$' report | cut -c 4-5 | tr '\n' ' ')" = '22 23 24 25 26 ' ]
tail -n 1 report | grep -q '^Tear-free: all 48 frames'
[ "$(ls alone | wc -l)" -eq 48 ]

# A straw's one carve makes its hole, so the option changes nothing.
cat > scene <<END
solid doughnut
  add ring radius 1 tube 0.4
solid straw
  add cylinder radius 0.3 height 3
  carve cylinder radius 0.25 height 4
END

"$PROGRAM" scene without --size 64 > expected
"$PROGRAM" scene with --size 64 --halfway > report
grep -q '^Not tear-free' report
diff expected report
diff -r without with
