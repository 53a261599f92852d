#!/bin/sh
# Makes the most frames that the program allows. Run it in an empty folder, with PROGRAM set.
set -eu

cat > scene <<END
solid ring
  add ring radius 1 tube 0.3
solid washer
  add cylinder radius 1.3 height 0.4
  carve cylinder radius 0.6 height 0.4
END

"$PROGRAM" scene out --grid 12 --frames 10000 --size 64 --tilt 0 --tries 1 > report
grep -qx ' 9999       1        1         0  washer' report
[ "$(ls out | wc -l)" -eq 10000 ]
