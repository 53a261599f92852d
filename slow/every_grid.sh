#!/bin/sh
# Counts a sharp-rimmed bowl at every grid from 32 to 256. Run it in an empty folder, with PROGRAM
# set.
set -eu

cat > scene <<END
solid bowl
  add ball radius 1
  carve ball radius 0.9 at 0 0 0.3
solid doughnut
  add ring radius 0.7 tube 0.3
END

for grid in $(seq 32 256); do
  echo "grid $grid"
  "$PROGRAM" scene out --grid "$grid" --frames 2 --size 64 > report
  grep -qx '    0       1        0         0  bowl' report

  # A note would come after this line.
  tail -n 1 report | grep -qx '  frame 1: tunnels go from 0 to 1'
done
