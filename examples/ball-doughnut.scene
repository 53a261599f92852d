# A ball has no hole, so no alignment can melt it into a doughnut without tearing.

solid ball
  color d8574f
  add ball radius 1

solid doughnut
  color e0954a
  add ring radius 0.95 tube 0.45 axis y
