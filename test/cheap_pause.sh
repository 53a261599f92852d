#!/bin/sh
# Checks that a paused frame costs little more than saving it. It goes by processor time, which
# other work on the machine hardly changes.
set -eu
examples=$(dirname "$0")/../examples

# Runs a command, and prints how many seconds of processor time it took.
seconds() {
  ("$@" > report; times) > used
  tail -n 1 used | tr 'ms' '  ' | awk '{ print 60 * ($1 + $3) + $2 + $4 }'
}

# Takes how many shapes are shown, a pause, a scene and any more options. The film with the pause
# may cost twice as much as the one without, plus four times as much as copying it, plus a second.
check() {
  shapes=$1 pause=$2 scene=$3
  shift 3
  frames=$((shapes * (pause + 1)))
  plain=$(seconds "$PROGRAM" "$scene" out --tries 1 --frames "$shapes" "$@")
  paused=$(seconds "$PROGRAM" "$scene" out --tries 1 --frames "$frames" --pause "$pause" "$@")
  [ "$(ls out | wc -l)" -eq "$frames" ]
  mv report paused
  copying=$(seconds cp -r out copy)
  rm -r out copy

  echo "--pause $pause $*: $paused s, against $plain s with no pause and $copying s to copy"
  awk "BEGIN { exit !($paused <= 2 * $plain + 4 * $copying + 1) }"
}

check 2 120 "$examples/doughnut-mug-alone.scene" --size 320
{
  printf 'doughnut into mug: as supplied\n\nframe  pieces  tunnels  cavities\n'
  printf '%5d       1        1         0  doughnut\n' $(seq 0 120)
  printf '%5d       1        1         0  mug\n' $(seq 121 241)
  printf '\nNot tear-free. Offending frames: 121\n'
  printf '  frame 121: tunnels go from 1 to 2 (briefly, between frames 120 and 121)\n'
} | diff - paused

# Each of these makes one other cost stand out, if it's paid again for every paused frame.
cat > scene <<END
solid dented
  add ball radius 1
  carve ball radius 0.6 at 0 -1 0
solid ring
  add ring radius 1 tube 0.45
END

# Going over every pixel.
check 2 120 scene --size 512 --grid 16 --tilt 0

# Going over every voxel.
check 2 300 scene --size 64 --grid 96 --tilt 0

# Drawing a filled form.
check 3 300 scene --size 128 --grid 16 --halfway
grep -q 'filled dented$' paused

# Going over the whole timeline.
printf 'solid ball%d\n  add ball radius 1\n' $(seq 9) > scene
check 9 1000 scene --size 64 --grid 8 --tilt 0
