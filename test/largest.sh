#!/bin/sh
# Runs the built program with the largest grid, the largest pictures and the longest pause.
set -eu

cat > scene <<END
solid ring
  add ring radius 1 tube 0.3
solid washer
  add cylinder radius 1.3 height 0.4
  carve cylinder radius 0.6 height 0.4
END

"$PROGRAM" scene out --grid 256 --frames 3 --size 64 > report
tail -n 1 report | grep -qx 'Tear-free: all 3 frames have 1 piece, 1 tunnel and 0 cavities.'

"$PROGRAM" scene out --grid 16 --frames 2 --size 4096 --tilt 0 > report
[ "$(wc -c < out/frame-0001.ppm)" -eq $((17 + 4096 * 4096 * 3)) ]

"$PROGRAM" scene out --grid 16 --frames 2003 --pause 1000 --size 64 --tilt 0 > report
[ "$(grep -c ' 0  ring$' report)" -eq 1001 ]
[ "$(grep -c ' 0  washer$' report)" -eq 1001 ]
[ "$(ls out | wc -l)" -eq 2003 ]

# The finer the grid, the more voxels lie along a sharp rim.
cat > scene <<END
solid bowl
  add ball radius 1
  carve ball radius 0.9 at 0 0 0.3
solid doughnut
  add ring radius 0.7 tube 0.3
END

"$PROGRAM" scene out --grid 256 --frames 2 --size 64 > report
grep -qx '    0       1        0         0  bowl' report
tail -n 1 report | grep -qx '  frame 1: tunnels go from 0 to 1'
