#!/bin/sh
# Melts a doughnut straight into a mug. The mug's wall fuses for a moment that no frame shows, and
# none of the search's 100 alignments does better.
set -eu

cat > scene <<END
solid doughnut
  add ring radius 1 tube 0.4
solid mug
  add cylinder radius 0.8 height 2
  add ring at 1 0 0 radius 0.55 tube 0.14 axis y
  carve cylinder at 0 0 0.2 radius 0.66 height 2
END

cat > expected <<END
doughnut into mug: hole on hole (100 alignments tried; 2 changes, against 12 as supplied)

frame  pieces  tunnels  cavities

Not tear-free. Offending frames: 40
  frame 40: tunnels go from 1 to 2 (briefly, between frames 39 and 40)
END

# Every row of the table has one piece and one tunnel.
"$PROGRAM" scene out --size 64 > report
grep -v '^ *[0-9]*       1        1         0' report | diff expected -
