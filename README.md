# melt: doughnut into coffee mug

Melts one solid into another in shaded PPM frames. It counts each frame's pieces, tunnels and
cavities on a voxel grid, and looks for an alignment that never changes those counts.

    stet build src/main.stet -o tmp/melt
    tmp/melt examples/doughnut-mug-alone.scene tmp/frames --halfway

That scene has just a doughnut and a mug, and `--halfway` finds the shape to go through. It takes
about fifteen seconds, saves frame-0000.ppm to frame-0047.ppm, and prints:

    doughnut into mug: by way of filled mug (1 route tried; 0 changes)
      filled mug is mug without line 11
      doughnut into filled mug: hole on hole (3 alignments tried; 0 changes, against 2 as supplied)
      filled mug into mug: as supplied

    frame  pieces  tunnels  cavities
        0       1        1         0  doughnut
        1       1        1         0
      ...
       24       1        1         0  filled mug
      ...
       47       1        1         0  mug

    Tear-free: all 48 frames have 1 piece, 1 tunnel and 0 cavities.

A morph that tears, such as examples/ball-doughnut.scene, still gets its best attempt, and ends:

    Not tear-free. Offending frames: 30
      frame 30: tunnels go from 0 to 1

**The verdict goes by totals, so one hole may shut just as another opens,** and no frame offends.

A tear between two frames is listed too, under the later one, with the first moment that differs:

      frame 40: tunnels go from 1 to 2 (briefly, between frames 39 and 40)

Each picture has its own frame's counts, in red while they differ from the first frame's, and a
timeline with the offending frames in red. There a supplied solid is a gray dot, and a filled form
is a hollow one. **An earlier run's frame-NNNN.ppm files in the folder are removed.** A folder
that's replaced during a run gets only part of the film.

| Option | Default | |
|-|-|-|
| `--frames N` | 48 | frames in all, from 2 to 10000 |
| `--pause N` | 0 | how many of them each shape stays for after its own, from 0 to 1000 |
| `--halfway` | off | try going by way of the solids with their carves filled in |
| `--grid N` | 64 | voxels along the largest solid's longest side, from 8 to 256 |
| `--tries N` | 100 | the most alignments to try from each shape to the next |
| `--size N` | 512 | each picture's width and height, from 64 to 4096 |
| `--turn DEGREES`, `--tilt DEGREES` | 15, 28 | how far the camera is around to the right, and looks down |

It exits with 0 whether or not the morph tears, 1 for a mistake in the scene or too few frames for
it, 2 for a wrong option or a scene that can't be read, and 3 if the output can't be written.

## Pausing on each shape

With `--pause N`, every shape that the table names stays for N more frames: the first solid, the
last, any between them, and a filled form. Each paused frame has its own number, file, row and dot
on the timeline. `--frames` is still the number in all, so the pauses leave fewer steps for melting,
and it has to be at least N + 1 for each solid. Three solids with `--frames 14 --pause 2` are shown
in frames 0 to 2, 6 to 8 and 11 to 13. A paused frame costs little more than saving its file.

A filled form's pause comes out of its own leg's steps. So a long pause can leave a leg no room for
a filled form. It then goes without, and a `Note:` says so. More `--frames` brings it back.

## Scenes

The first solid is the start, the last is the end, and any between them are halfway shapes.

    solid doughnut
      color e0954a                       # optional
      add ring radius 1 tube 0.4 axis y
    solid bead
      add ball radius 1
      carve cylinder radius 0.4 height 3 at 0.2 0 0 axis 0 1 0.3

`add` and `carve` apply in order. A `ball` needs a `radius`, a `cylinder` a `radius` and a `height`,
and a `ring` the `radius` of its center line and that of its `tube`. A part's center is `at` 0 0 0
unless you say. The `axis` of a ring or a cylinder is `x`, `y`, `z` or three numbers, and z if it's
left out. z is up, x is to the right, and y is away from you.

Thin walls tend to tear when they grow out of nothing, so a doughnut may not melt straight into a
mug. Use `--halfway`, or give it a halfway shape of your own, as examples/doughnut-mug.scene does.

## Finding halfway shapes

With `--halfway`, a solid may have a **filled form**, called `filled NAME`: the solid without the
carves that its counts don't need. Its carves are taken from last to first. One is left out if the
shape then still has the solid's three counts, and its longest side is at most 1.5 times the
solid's. That goes round again until no more go, and if none went, there's no filled form. It has
its solid's color, and the voxel still goes by the supplied solids alone.

A leg is the melt from one supplied solid, A, to the next, B. Its **routes** are tried in order:
1. by way of filled A and filled B
2. by way of filled B
3. by way of filled A
4. straight

A **stretch** is the melt from one shape on a route to the next. Any of the first three routes is
skipped if it lacks a filled form, has more stretches than steps, or has two shapes in a row with
the very same voxels. The stretches share the leg's steps, less the pauses on its filled forms, so
the supplied solids keep their frames. Each is searched, checked and scored just as a leg between
two supplied solids is (see "How it aligns"), with `--tries` to itself. So a leg that tears by every
route can take up to eight searches.

The route whose stretches have the fewest changes in all wins, and the earlier wins a tie. The
trying stops at one that has no more changes than A's and B's own counts force. The report gives the
winner, the scene's lines that its filled forms leave out, and a line for each stretch. A leg whose
first three routes were all skipped has just its usual line.

If a leg skips a route only because it has too few steps, it gets one line after the verdict, which
names the first such route:

    Note: doughnut into mug has too few frames to try going by way of filled mug.

**Filling doesn't help a thin solid whose carve makes its hole, such as a straw.** Its counts need
that carve, so it has no filled form.

## What's too fine to count

**A piece, tunnel or cavity counts only if it's still there when the shape is given a coat of paint
one voxel thick.** So pieces that the coat joins are one, and a hole that it plugs or a hollow that
it fills isn't counted. Nor is anything that the coat alone makes, as when it closes a C into an O.
The rule is the same for every frame and checked moment, for the search and for the notes. The
pictures get no coat.

A voxel is the largest solid's longest side divided by `--grid`. These are the rule's limits:
- A hole, gap or hollow counts if it's at least four voxels wide. A narrower one may be taken as
  closed, depending on how it lies on the grid, and under two voxels it usually is. A gap or hole
  that's too fine to count may show in the pictures, with no note.
- A part counts if it's at least two voxels thick. A thinner wire or speck is counted as the grid
  finds it, and may be broken up or missed: a ring with `tube 0.005` can be 25 pieces and no tunnel.
  A wall is seen down to 1/32 of a voxel, so sharp rims are counted right, unless they taper at only
  a degree or two.
- A solid with no voxel's center inside it is refused. So one that's thinner than a voxel may be
  refused or not, by where it lies.
- A solid is measured, to within a few percent, by what's left after carving. But if a carve cuts
  through a part, and elsewhere clears a corner or an edge of it by less than about 1/2000 of its
  length, that can still count toward the size. The voxels are then larger, and the limits above go
  by those. Let such a carve stick out a little. This ball passes exactly through the rod's top rim,
  so the stub, which is 6 wide, is measured as 10 tall:

      add cylinder radius 3 height 10 at 0 0 -1
      carve ball radius 5

## How it aligns

From each solid to the next, it tries them as supplied, center on center, and hole on hole, turned
in several ways, and then nudges the best so far. The pair glides, turns and grows as it melts, so
that each solid appears just as it was supplied. The attempt in which the fewest pieces, tunnels and
cavities come or go wins, and one that's sure to lose is given up early. The search isn't
exhaustive, so it can miss a tear-free morph.

If a leg's two solids have the same three counts, or a stretch's two shapes do, it's also counted at
**checked moments** between its frames: each step is cut into the fewest equal parts, four at least,
that give the leg 96 parts or more. Its attempts are scored from each moment to the next, frames
included, and a frame offends if it, or a checked moment since the frame before, differs from that
earlier frame. **A tear that falls between two checked moments can still be missed.** A leg whose
solids' counts differ has to tear anyway, and is scored and listed by its frames alone.

The verdict is about the morph's own grid. A `Note:` follows it if a grid twice as fine counts a
supplied solid differently. A hole that's under a voxel wide is usually too fine for that grid too,
and then gets no note.

The search stops at the first alignment whose counts never change, so nudging tends to find one
whose tear is just missed. After "Tear-free", each stretch shown whose kept alignment was nudged
gets a line, in the film's order:

    Note: doughnut into mug had to be nudged, so it may hide a tear that wasn't counted.

**A morph without this note can hide a tear too.** The notes on a finer grid come first, then those
on too few frames, by leg, and then these.

Pictures are drawn from the smooth field, so they can show a hole that's too small for the grid, and
walls down to 1/512 of a pixel thick. But what looks narrower than a pixel, such as a wire or a wall
that's seen edge on, may be broken up or missing.

## What's proved, and what's tested

Two limits apply to all of the proofs:
- They say what a run does if it finishes. That a good scene is read correctly, isn't refused and
  doesn't crash the program is only tested.
- They take the shapes and their counts as given. The parts' geometry, the blend's arithmetic, the
  size of a voxel and the counting itself are only tested. So a "Tear-free" morph can still have a
  tear that's too fine to count, or that falls between two checked moments.

Proved:
- **The frames.** There are as many as you asked for, in order, from the first solid to the last.
  Each supplied solid has a frame, whose number doesn't depend on the routes, and each filled form
  on a kept route has one too. Such a frame shows just that shape, whatever the alignment. Any other
  frame is paused, or blends the shapes before and after it, using the alignment that was kept.
- **The pauses.** Each solid or filled form that's shown stays for exactly `--pause` more frames,
  with the same shape and counts, and no checked moment between them.
- **The counts.** Every frame and checked moment is counted from its own shape, by one rule and with
  one size of voxel. A stretch has checked moments only if its two shapes have the same counts, and
  then it has as many as "How it aligns" says, evenly spaced.
- **The filled forms.** Each has its solid's counts and color, and contains all of it. Making them
  doesn't change the supplied solids or the voxel, and without `--halfway` there are none. Which
  carves are left out, if any, and the limit on size are only tested.
- **The routes.** The kept route has no more changes than any that was tried, or than going straight
  would have. With no filled forms, only the straight route is tried. Each stretch gets its share of
  the steps that the pauses leave, and the usual search, with all of `--tries`. Only tested: which
  routes are tried and in what order, the note on one that has too few steps, how their changes are
  added up, ties, and that going straight is the same with and without `--halfway`.
- **The best attempt.** In each stretch, no alignment that was tried has fewer changes than the kept
  one, even if it was given up early. A change is a piece, tunnel or cavity that comes or goes from
  one frame or checked moment to the next. The first alignment tried is as supplied, and its number
  of changes and the kept one's are both exact. Which others are tried, when the search stops and
  how ties are broken are only tested.
- **The report.** It describes the same frames as the pictures, and is printed after they're all
  saved. It says "Tear-free" exactly when every frame and checked moment has the same three counts.
  Otherwise it lists every offending frame, in order, and no other. It names each stretch's kept
  alignment and, if several were tried, gives its changes against those as supplied. If it says
  "Tear-free", it has a note for each stretch whose kept alignment was nudged. The rest of its
  text is only tested, including the shapes' names, the counts that it prints in the table and the
  verdict, the notes' words and order, and what other notes there are.
- **The pictures.** Every frame is saved under its own number. It's drawn from the shape that was
  counted, through the morph's one camera, and its caption has its own number and counts. A paused
  frame reuses its shape's picture, and gets the same bytes as if it were drawn afresh. The drawing
  itself, the lettering, the timeline and the spelling of the files' names are only tested.
- **Your files.** Before any frame is saved, every frame-NNNN.ppm that was found in the folder is
  removed. Nothing else is removed, and only frames are written. Putting the folder and a frame's
  name together into a path, and recognizing a scene that's named like a frame, are only tested.

Only tested:
- The counts: against homology worked out another way on blocks of noise, and on known solids.
  Those include sharp rims, sharp creases and the smallest features that have to count, at random
  angles, both as supplied and in blends.
- That the grid and the picture hold all of each frame, and that the drawing skips no thin part: on
  hundreds of random morphs, with wires, sheets, carvings and all kinds of alignment.
- That what's carved away, flush or not, leaves the size of a voxel alone, even in up to 40 bites
  that meet end to end, in any order. And that the thinnest wall which a carve leaves is still part
  of the solid.
- That the whole program runs to the end on random scenes with flush carves.
- That the field which is counted and drawn has just the blend's shape, on random morphs too.
- That two runs which save into one folder take turns, and leave only the later one's frames.
- The whole search and each offending frame's line, against a plain version (a simpler, slower one
  in the tests) that counts every checked moment of every alignment, on random morphs.
- The filled forms, the routes and all that the report says of them, against a plain version that
  edits the scene and supplies each shape as a solid, on random morphs, with and without pauses.
- That too few `--frames` are refused before the folder is touched, and the message.
- The report's table and verdict, against a plain version. The saved pictures are read back, and
  compared with the report.

Checked at run time: files other than the scene and the folder are out of the program's reach.

The scripts in test/ run the examples, a doughnut straight into a mug, a straw, the largest sizes
and the longest pause, and time some long pauses. slow/ has one for the most frames, one for
`--halfway` on the largest grid, and one that counts a bowl at every grid from 32 to 256.
