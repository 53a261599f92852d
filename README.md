# melt: doughnut into coffee mug

`melt` makes a film of one solid melting into another. It's for showing a class that a doughnut and
a coffee mug have the same single hole, since one can become the other without tearing or fusing.

You build the solids from balls, rings and cylinders, in a text file called a **scene**. The program
saves each frame of the melt, or **morph**, as a shaded PPM picture, and counts three things in it:

- A **piece** is a lump that's joined to no other. Two balls that don't touch are two pieces.
- A **tunnel** is a hole right through, which you could thread a string through. A doughnut has one,
  and so does a mug, in its handle. The place for the coffee is only a dent, and doesn't count.
- A **cavity** is a hollow that's sealed off from the outside, like the air in a tennis ball.

A morph is **tear-free** if those three counts never change. The program looks for one that is, and
shows its best attempt either way. Before you rely on its verdict, read [Limits](#limits).

## Melt a doughnut into a mug

This scene is examples/doughnut-mug-alone.scene:

    # A doughnut and a coffee mug have the same single hole. Melt them with --halfway.

    solid doughnut
      color e0954a
      add ring radius 1 tube 0.4

    solid mug
      color 4f9fd8
      add cylinder radius 0.8 height 2
      add ring at 1 0 0 radius 0.55 tube 0.14 axis y     # the handle
      carve cylinder at 0 0 0.2 radius 0.66 height 2     # room for the coffee

From the top of the project, build the program, and give it the scene and a folder for the frames:

    stet build src/main.stet -o tmp/melt
    tmp/melt examples/doughnut-mug-alone.scene tmp/frames --halfway

**An earlier run's frame-NNNN.ppm files in that folder are removed.** The run takes about fifteen
seconds, saves frame-0000.ppm to frame-0047.ppm, and prints this report, which is shortened here:

    doughnut into mug: by way of filled mug (1 route tried; 0 changes)
      filled mug is mug without line 11
      doughnut into filled mug: hole on hole (3 alignments tried; 0 changes, against 2 as supplied)
      filled mug into mug: as supplied

    frame  pieces  tunnels  cavities
        0       1        1         0  doughnut
        1       1        1         0
      ...
       24       1        1         0  filled mug
      ...
       47       1        1         0  mug

    Tear-free: all 48 frames have 1 piece, 1 tunnel and 0 cavities.

The report first says how the morph was made. `--halfway` let the doughnut melt into a mug that
hadn't been hollowed yet, and then into the real one. For the first half, the program laid the
doughnut's hole on the handle's, since the counts changed twice with the two left where they were.
Then comes a table of each frame's counts, and last the verdict.

A morph that tears, such as examples/ball-doughnut.scene, ends with a list of its **offending
frames**, which are those where the counts change:

    Not tear-free. Offending frames: 30
      frame 30: tunnels go from 0 to 1

A tear between two frames is listed too, under the later one, with the first moment that differs:

      frame 40: tunnels go from 1 to 2 (briefly, between frames 39 and 40)

Each picture shows its frame's number and counts, and a count is red while it differs from the first
frame's. Below them is a timeline, on which the offending frames are red ticks. A solid from the
scene is a gray dot there, and a shape that `--halfway` made is a hollow one.

## Write a scene

The first solid is the start, the last is the end, and any between them are halfway shapes. Each
begins with the word `solid` and a one-word name, and a `#` starts a comment.

    solid doughnut
      color e0954a                       # optional
      add ring radius 1 tube 0.4 axis y
    solid bead
      add ball radius 1
      carve cylinder radius 0.4 height 3 at 0.2 0 0 axis 0 1 0.3

`add` and `carve` apply in order. A `ball` needs a `radius`, a `cylinder` a `radius` and a `height`,
and a `ring` the `radius` of its center line and that of its `tube`. A part's center is `at` 0 0 0
unless you say. The `axis` of a ring or a cylinder is `x`, `y`, `z` or three numbers, and z if it's
left out. z is up, x is to the right, and y is away from you.

Thin walls tend to tear when they grow out of nothing, so a doughnut may not melt straight into a
mug. Use `--halfway`, or give it a halfway shape of your own, as examples/doughnut-mug.scene does.

## Options

The command is `melt SCENE FOLDER`, with any of these options.

| Option | Default | What it sets |
|-|-|-|
| `--frames N` | 48 | The number of frames in all, from 2 to 10000. |
| `--pause N` | 0 | How many of them each shape stays for after its own, from 0 to 1000. |
| `--halfway` | off | Whether to try going by way of the solids with their carves filled in. |
| `--grid N` | 64 | How many **voxels** lie along the largest solid's longest side, from 8 to 256. Voxels are the small cubes that shapes are cut into for counting. |
| `--tries N` | 100 | The most ways to try of laying each shape on the next. |
| `--size N` | 512 | Each picture's width and height in pixels, from 64 to 4096. |
| `--turn DEGREES` | 15 | How far the camera is around to the right, from -360 to 360. |
| `--tilt DEGREES` | 28 | How far the camera looks down, from -90 to 90. |

The program exits with 0 whether or not the morph tears. It exits with 1 for a mistake in the scene
or too few frames for it, 2 for a wrong option or a scene that can't be read, and 3 if the output
can't be written.

## How it works

### Counting

Every shape is counted on one grid of voxels. A voxel's width is the largest solid's longest side
divided by `--grid`, and a solid is measured, to within a few percent, by what's left after carving.

**A piece, tunnel or cavity counts only if it's still there when the shape is given a coat of paint
one voxel thick.** So pieces that the coat joins are one, and a hole that it plugs or a hollow that
it fills isn't counted. Nor is anything that the coat alone makes, as when it closes a C into an O.
The rule is the same wherever a shape is counted. The pictures get no coat.

### Aligning

A **leg** is the melt from one of the scene's solids to the next, and a **step** goes from one of
its frames to the next. An **alignment** is a way of laying the two solids on each other. The pair
glides, turns and grows as it melts, so that each solid appears just as you supplied it.

For each leg, the program tries the solids as supplied, center on center, and hole on hole, turned
in several ways. Then it **nudges** the best alignment so far, by moving it a little at random. A
**change** is a piece, tunnel or cavity that comes or goes. The attempt with the fewest changes
wins, and one that's sure to lose is given up early.

If a leg's two solids have the same three counts, it's also counted at **checked moments** between
its frames. Each step is cut into the fewest equal parts, four at least, that give the leg 96 parts
or more. Its attempts are scored from each moment to the next, frames included. A frame offends if
it, or a checked moment since the frame before, differs from that earlier frame. A leg whose solids'
counts differ has to tear anyway, and is scored and listed by its frames alone.

### Finding halfway shapes

With `--halfway`, a solid may have a **filled form**, called `filled NAME`, which is the solid
without the carves that its counts don't need. Its carves are taken from last to first. One is left
out if the shape then still has the solid's three counts, and its longest side is at most 1.5 times
the solid's. That goes round again until no more go, and if none went, there's no filled form. A
filled form has its solid's color, and the voxel still goes by the supplied solids alone.

A leg from solid A to solid B then has four **routes**, which are tried in this order:
1. by way of filled A and filled B
2. by way of filled B
3. by way of filled A
4. straight

A **stretch** is the melt from one shape on a route to the next, so a straight leg is one stretch.
Any of the first three routes is skipped if it lacks a filled form, has more stretches than steps,
or has two shapes in a row with the very same voxels. The stretches share the leg's steps, so the
supplied solids keep their frames. Each is searched, checked and scored just as "Aligning" says of a
leg, with `--tries` to itself.

The route whose stretches have the fewest changes in all wins, and the earlier wins a tie. The
trying stops at one that has no more changes than A's and B's own counts force. The report gives the
winner, the scene's lines that its filled forms leave out, and a line for each stretch. A leg whose
first three routes were all skipped has just its usual line.

### Pausing on each shape

With `--pause N`, every shape that the table names stays for N more frames: the first solid, the
last, any between them, and a filled form. Each paused frame has its own number, file, row and dot
on the timeline, and costs little more than saving its file.

`--frames` is still the number in all, so the pauses leave fewer steps for melting. Three solids
with `--frames 14 --pause 2` are shown in frames 0 to 2, 6 to 8 and 11 to 13. A filled form's pause
comes out of its own leg's steps.

### The notes after the verdict

The report may end with three kinds of note, in this order.

1. The verdict is about the morph's own grid. A supplied solid gets a note if a grid twice as fine
   counts it differently:

       Note: on a grid twice as fine, bead has 1 piece, 1 tunnel and 0 cavities. Try a larger --grid.

2. A leg gets one note if it skips a route only because it has too few steps. The note names the
   first such route, and these notes go by the order of the legs:

       Note: doughnut into mug has too few frames to try going by way of filled mug.

3. The search stops at the first alignment whose counts never change, so nudging tends to find one
   whose tear is just missed. After "Tear-free", each stretch shown whose kept alignment was nudged
   gets a note, in the film's order:

       Note: doughnut into mug had to be nudged, so it may hide a tear that wasn't counted.

## Limits

**A morph that's called tear-free can still hide a tear, even if it has no note.**
- The verdict goes by totals, so one hole may shut just as another opens, and no frame offends.
- A tear that falls between two checked moments can be missed.
- A hole, gap or hollow counts if it's at least four voxels wide. A narrower one may be taken as
  closed, depending on how it lies on the grid, and under two voxels it usually is. A hole that's
  under a voxel wide is usually too fine for a grid twice as fine too, and then gets no note.

**Thin and small parts may be counted wrongly.**
- A part counts if it's at least two voxels thick. A thinner wire or speck is counted as the grid
  finds it, and may be broken up or missed: a ring with `tube 0.005` can be 25 pieces and no tunnel.
- A wall is seen down to 1/32 of a voxel, so sharp rims are counted right, unless they taper at only
  a degree or two.
- A solid with no voxel's center inside it is refused. So one that's thinner than a voxel may be
  refused or not, by where it lies.
- A **grazed edge** can make the voxels larger, and the limits above then go by those. If a carve
  cuts through a part, and elsewhere clears a corner or an edge of it by less than about 1/2000 of
  its length, that corner or edge can still count toward the solid's size. Let such a carve stick
  out a little. This ball passes exactly through the rod's top rim, so the stub, which is 6 wide, is
  measured as 10 tall:

      add cylinder radius 3 height 10 at 0 0 -1
      carve ball radius 5

**The program may not find a tear-free morph, though there is one.**
- The search isn't exhaustive.
- Filling doesn't help a thin solid whose carve makes its hole, such as a straw. Its counts need
  that carve, so it has no filled form.
- A long pause can leave a leg no room for a filled form. It then goes without, and a note says so.
  More `--frames` brings it back.

**The pictures may not match the counts.**
- They're drawn from the smooth shape and not from its voxels. So they can show a gap or a hole
  that's too fine to count, with no note.
- They show walls down to 1/512 of a pixel thick. But what looks narrower than a pixel, such as a
  wire or a wall that's seen edge on, may be broken up or missing.

**A run has a few limits of its own.**
- A scene's numbers have to be within a million of 0, and its sizes at least 0.0001.
- `--frames` has to be at least the pause plus one for each solid.
- With `--halfway`, a leg that tears by every route can take up to eight searches.
- A run removes every frame-NNNN.ppm that's already in the folder. So a scene that's there under
  such a name is refused.
- A folder that's replaced during a run gets only part of the film.

## What's proved

Stet's prover checks these for every input. They say what a run does if it finishes, and they take
the shapes and their counts as given. So they don't rule out a tear that's too fine to count, or one
that falls between two checked moments.

- **The frames.** There are as many as you asked for, in order, from the first solid to the last.
  Each supplied solid has a frame, whose number doesn't depend on the routes, and each filled form
  on a kept route has one too. Such a frame shows just that shape, whatever the alignment. Any other
  frame is paused, or blends the shapes before and after it, using the alignment that was kept.
- **The pauses.** Each solid or filled form that's shown stays for exactly `--pause` more frames,
  with the same shape and counts, and no checked moment between them.
- **The counts.** Every frame and checked moment is counted from its own shape, by one rule and with
  one size of voxel. A stretch has checked moments only if its two shapes have the same counts, and
  then it has as many as "Aligning" says, evenly spaced.
- **The filled forms.** Each has its solid's counts and color, and contains all of it. Making them
  doesn't change the supplied solids or the voxel, and without `--halfway` there are none.
- **The routes.** The kept route has no more changes than any that was tried, or than going straight
  would have. With no filled forms, only the straight route is tried. Each stretch gets its share of
  the steps that the pauses leave, and the usual search, with all of `--tries`.
- **The best attempt.** In each stretch, no alignment that was tried has fewer changes than the kept
  one, even if it was given up early. The first alignment tried is as supplied, and its number of
  changes and the kept one's are both exact.
- **The report.** It describes the same frames as the pictures, and is printed after they're all
  saved. It says "Tear-free" exactly when every frame and checked moment has the same three counts.
  Otherwise it lists every offending frame, in order, and no other. It names each stretch's kept
  alignment and, if several were tried, gives its changes against those as supplied. If it says
  "Tear-free", it has a note for each stretch whose kept alignment was nudged.
- **The pictures.** Every frame is saved under its own number. It's drawn from the shape that was
  counted, through the morph's one camera, and its caption has its own number and counts. A paused
  frame reuses its shape's picture, and gets the same bytes as if it were drawn afresh.
- **Your files.** Before any frame is saved, every frame-NNNN.ppm that was found in the folder is
  removed. Nothing else is removed, and only frames are written.

One more rule is checked as the program runs: it can reach no files but the scene and the folder.

## What's only tested

Several of these are compared with a **plain version**, which is a simpler, slower one in the tests.

- **Getting to the end.** The tests check that a good scene is read correctly, isn't refused and
  doesn't crash the program, even on random scenes whose carves are flush with a part's faces. They
  check that too few `--frames` are refused before the folder is touched, and the message.
- **The shapes.** The parts' geometry and the blend's arithmetic are only tested. Random morphs
  check that what's counted and drawn has just the blend's shape.
- **The counting itself.** It's compared with homology, worked out another way, on blocks of noise.
  It's also tried on known solids, both as supplied and in blends, at random angles. Those include
  sharp rims, sharp creases and the smallest features that have to count.
- **The size of a voxel.** The tests check that what's carved away, flush or not, leaves it alone,
  even in up to 40 bites that meet end to end, in any order. They also check that the thinnest wall
  which a carve leaves is still part of the solid.
- **The search.** Which other alignments are tried, when it stops and how ties are broken are only
  tested. On random morphs, the whole search and each offending frame's line are compared with a
  plain version that counts every checked moment of every alignment.
- **Filling and routing.** Which carves are left out, if any, and the limit on a filled form's size
  are only tested. So are which routes are tried and in what order, how their changes are added up,
  ties, the note on one that has too few steps, and that going straight is the same with and without
  `--halfway`. On random morphs, with and without pauses, the forms, the routes and all that the
  report says of them are compared with a plain version that edits the scene and supplies each shape
  as a solid.
- **The rest of the report.** That includes the shapes' names, the counts that it prints in the
  table and the verdict, the notes' words and order, and all notes but those on nudges. The table
  and the verdict are compared with a plain version.
- **The drawing, the lettering and the timeline.** The saved pictures are read back, and compared
  with the report. Hundreds of random morphs, with wires, sheets, carvings and all kinds of
  alignment, check that the grid and the picture hold all of each frame, and that the drawing skips
  no thin part.
- **The folder.** Spelling a frame's name, putting it together with the folder into a path, and
  recognizing a scene that's named like a frame are only tested. So is that two runs which save into
  one folder take turns, and leave only the later one's frames.

## Working on the program

`stet prove` checks the proofs, and `stet test --scripts` runs the tests and the scripts in test/.
NOTES.md has the rules that must always hold.

- src/main.stet is the command. It reads the scene with scene.stet, plans the frames with film.stet,
  saves them with export.stet, and prints what report.stet says of them.
- Most modules have their tests beside them. Those that run the whole command are in src/main.tests
  and src/command/, which has a file for each topic. src/samples.tests has the helpers that many
  tests share.
- The scripts in test/ run the built program on the examples, a doughnut straight into a mug, a
  straw, the largest sizes and the longest pause, and they time some long pauses.
- The scripts in slow/ are run by hand. There's one for the most frames, one for `--halfway` on the
  largest grid, and one that counts a bowl at every grid from 32 to 256.
