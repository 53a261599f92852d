# As supplied, these two holes miss each other. The search lays one on the other.

solid kettlebell
  color 6f7c8c
  add ball radius 0.85
  add ring at 0 0 0.9 radius 0.55 tube 0.15 axis y

solid bead
  color 7dbb6a
  add ball radius 1
  carve cylinder radius 0.45 height 3 axis 0.6 -1 0.5
