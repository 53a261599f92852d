# A doughnut and a coffee mug have the same single hole. Melt them with --halfway.

solid doughnut
  color e0954a
  add ring radius 1 tube 0.4

solid mug
  color 4f9fd8
  add cylinder radius 0.8 height 2
  add ring at 1 0 0 radius 0.55 tube 0.14 axis y     # the handle
  carve cylinder at 0 0 0.2 radius 0.66 height 2     # room for the coffee
