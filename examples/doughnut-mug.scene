# A doughnut and a coffee mug have the same single hole.

solid doughnut
  color e0954a
  add ring radius 0.82 tube 0.38 axis y

# A halfway shape: the mug before it's hollowed. Thin walls tear if they grow out of nothing.
solid lump
  color ead9b8
  add cylinder at -0.35 0 0 radius 0.9 height 2.1
  add ring at 0.7 0 0.05 radius 0.62 tube 0.16 axis y

solid mug
  color 4f9fd8
  add cylinder at -0.35 0 0 radius 0.9 height 2.1
  add ring at 0.7 0 0.05 radius 0.62 tube 0.16 axis y           # the handle
  carve cylinder at -0.35 0 0.3 radius 0.72 height 2.1          # room for the coffee
