# Reviews

## 2027-01-09, of 6248745

Tried, on the built program:
- The examples, and pauses from 0 to 1000 with and without `--halfway`, looking at the pictures.
- 700 random scenes with random options. Their rows, files, paused pictures and offending frames
  agreed. Then about 1600 discs with a flush carve, which found bug 1.
- The largest, smallest and farthest solids, nested shells, linked rings and a ball with 100 dimples.
- Odd text (a byte order mark, CRLF, Latin-1, odd numbers), a piped scene, linked folders and frames,
  a folder named like a frame, a full standard output, two runs at once, and a run that's killed
  while it saves. Nothing of the user's was lost.
- The kept alignments, counted again at 2000 moments by a caller that isn't committed. Those of
  doughnut-mug.scene, kettlebell-bead.scene and README.md's `--halfway` command never tear.

### Bugs
**1. A tilted crescent crashes the program.** Run `melt moon.scene out` on:

    solid moon
      add cylinder radius 2 height 0.3 axis 1 0 1
      carve cylinder radius 3 height 0.3 axis 1 0 1 at -0.9 0 0.9
    solid ball
      add ball radius 0.5

- Right: 48 frames and a report, with 1 piece, 0 tunnels and 0 cavities for the moon. The scene is
  valid, and README.md allows flush carves. With the carve's height at 0.4, which leaves the same
  moon, the run is tear-free.
- Seen: exit 101, no frames and no report, with `stopped: Index at src/holes.stet:64` and
  `The index is out of range.` It also crashes at `--grid 48` (line 62) and 96, but not at 32 or 128.
  Of 600 runs on tilted discs with a carve of the same height, 95 crashed. In all of those the carve
  was wider than the disc, and left only a slim part of it.

**2. A long pause takes minutes, though nothing moves.** On four cores:

    melt examples/doughnut-mug-alone.scene out --frames 2002 --pause 1000 --tries 1

- Right: seconds. The film shows just two shapes, and a paused picture differs from the one before
  only in its number and dot. The two take 0.6 s with `--frames 2`, and copying all 2002 files
  takes 2 s.
- Seen: 249 s. A more usual film, with five-second pauses at 60 frames a second
  (`--halfway --frames 1080 --pause 300`), takes 161 s. The same melt with no pauses
  (`--halfway --frames 180`) takes 37 s. The output is right.

### For the owner to decide
README.md or NOTES.md allows each of these, but they could hurt a user.
1. **The doughnut and mug can be called tear-free when they tear.** Run doughnut-mug-alone.scene
   with `--frames 16`, or with `--halfway --pause 16`. It prints "69 alignments tried; 0 changes" and
   "Tear-free". But that alignment has 2 to 4 tunnels from 1697/2000 to 1711/2000 of the way, between
   two checked moments. `--halfway --pause 20` hides a tear too. With no options, the same scene is
   "Not tear-free". The search stops at the first alignment whose tear isn't seen, so it favors
   these. Should a winner be checked more finely before it's called tear-free?
2. **A long pause drops the filled mug without a word.** That scene with `--halfway --pause 15` shows
   it. With `--pause 16` it's gone, and nothing says why, or that more `--frames` would bring it
   back. The run then gives the verdict above. Should the report say so?
3. **A gap or hole that's plain in the picture can go uncounted, with no `Note:`.** Two balls of
   radius 1 at `-1.02 0 0` and `1.02 0 0` are drawn apart, over the caption "1 PIECE". They fuse into
   one ball of radius 1.3, and that's called tear-free. So is a ball of radius 1 that loses a bore of
   radius 0.015, which can be seen through. Should the notes look closer than twice as fine?
4. **A thin solid is refused or not by where it lies.** Beside a ball of radius 1, the coin
   `add cylinder radius 1 height 0.02` "has no voxels". With `at 0 0 0.01` it melts.
5. **Two messages don't help.** Ten solids with `--pause 1000` are told that `--frames must be at
   least 10010`, which `--frames` refuses. A pause too large for 64 bits "is out of range", and the
   range isn't given.

## 2027-01-09, of 6c37d42

The code is the same as in the review above, so its two bugs are still open. I looked elsewhere.

Tried, on the built program:
- About 2800 runs on random scenes with round numbers, so that faces are often flush or tangent, some
  with foil-thin walls, at grids from 8 to 40. None crashed. 1144 were refused, and in a sample of
  these scenes every refusal was for a solid with no voxels.
- A lecturer's other solids, looking at the pictures: a drilled cube, a sugar bowl, a trefoil knot,
  horn and spindle rings, and a mug made of stacked parts. Views from above, below and level.
- Foils and hairline cracks at `--grid 256`, and solids of many parts. The slowest were a knot of 120
  balls (102 s) and a ball with 300 dimples (92 s), both with `--halfway`.
- Options before and between the paths, an empty FOLDER, paths and neighboring files whose names
  aren't UTF-8, a pipe or a dangling link named like a frame, and a limit on file size. All were fine.
- The measured sizes of 6000 such random solids, read by a caller that isn't committed, against
  sampling by a separate program. None was cut short. Just one was over 12% too large, and it had
  the grazed edge that README.md describes. The bug below came from a scene made by hand.

### Bugs
**1. Carves that meet end to end can hide a wide hole, and the morph is called tear-free.** Here a
rod is cut down to a washer in three bites. Run `melt washer.scene out` on:

    solid washer
      add cylinder radius 1 height 31 at 0 0 15.5
      carve cylinder radius 0.1 height 70
      carve cylinder radius 2 height 10 at 0 0 6
      carve cylinder radius 2 height 10 at 0 0 16
      carve cylinder radius 2 height 10 at 0 0 26
    solid puck
      add cylinder radius 1 height 1 at 0 0 0.5

- Right: "Not tear-free", with `frame 10: tunnels go from 1 to 0`. What's left is 2 wide and 1 tall,
  so a voxel is 1/32, and the hole is 6.4 voxels wide. README.md says that what's carved away, flush
  or not, leaves the size of a voxel alone. This isn't its grazed edge: the two bites meet at z = 11,
  far from the rod's ends, and are twice as wide as the rod. The program gives the right answer for
  the very same solid if lines 4 and 5 are swapped, or if one carve replaces the three.
- Seen: exit 0 and "Tear-free: all 48 frames have 1 piece, 0 tunnels and 0 cavities", with no `Note:`.
  The washer is measured as 11 tall, so the voxels are 5.5 times too large. Three of the six orders
  of the bites do that. With a hole of radius 0.15 or 0.2 it's still "Tear-free", with a `Note:`.
  The pictures are spoiled too: the solids are drawn about a sixth as wide, at the foot of the frame.

### For the owner to decide
1. **A morph that no melting can do is called tear-free if one hole shuts as another opens.** With no
   options, this gives "Tear-free: all 48 frames have 2 pieces, 2 tunnels and 0 cavities":

       solid button-and-puck
         add cylinder radius 1.2 height 0.4 at -1.5 0 0
         add cylinder radius 1.2 height 0.4 at 1.5 0 0
         carve cylinder radius 0.3 height 2 at -2.05 0 0
         carve cylinder radius 0.3 height 2 at -0.95 0 0
       solid two-washers
         add cylinder radius 1.2 height 0.4 at -1.5 0 0
         add cylinder radius 1.2 height 0.4 at 1.5 0 0
         carve cylinder radius 0.3 height 2 at -2.05 0 0
         carve cylinder radius 0.3 height 2 at 1.5 0 0

   The pictures plainly show a hole healing in one disc, and another being punched in the other. With
   `--tilt 70`, frame 22 has three open holes over "2 TUNNELS". As supplied it has 2 changes, and the
   search nudges it until they cancel. It did that for 3 of 14 such pairs, with heights from 0.3 to
   0.6. SPEC.md goes by the totals, so it's allowed, but a class would be shown something false, and
   checking more moments wouldn't rule it out. Should each piece's own counts have to match?
2. **A folder that's replaced during a run gets only part of the film, with exit 0.** I ran
   `mv out old; mkdir out` while doughnut-mug.scene was being saved. `old` got 8 frames and `out` got
   the other 40, and the report was the usual one for 48. Should the run stop, or say so?
3. **At `--grid 256`, a `Note:` still says "Try a larger --grid"**, though that's the largest. See it
   with `add ball radius 1`, `carve ball radius 0.8` and `add ball radius 0.792`.
