# Reviews

## 2027-01-09, of 6248745

Tried, on the built program:
- The examples, and pauses from 0 to 1000 with and without `--halfway`, looking at the pictures.
- 700 random scenes with random options. Their rows, files, paused pictures and offending frames
  agreed. Then about 1600 discs with a flush carve, which found bug 1.
- The largest, smallest and farthest solids, nested shells, linked rings and a ball with 100 dimples.
- Odd text (a byte order mark, CRLF, Latin-1, odd numbers), a piped scene, linked folders and frames,
  a folder named like a frame, a full standard output, two runs at once, and a run that's killed
  while it saves. Nothing of the user's was lost.
- The kept alignments, counted again at 2000 moments by a caller that isn't committed. Those of
  doughnut-mug.scene, kettlebell-bead.scene and README.md's `--halfway` command never tear.

### Bugs
**1. A tilted crescent crashes the program.** Run `melt moon.scene out` on:

    solid moon
      add cylinder radius 2 height 0.3 axis 1 0 1
      carve cylinder radius 3 height 0.3 axis 1 0 1 at -0.9 0 0.9
    solid ball
      add ball radius 0.5

- Right: 48 frames and a report, with 1 piece, 0 tunnels and 0 cavities for the moon. The scene is
  valid, and README.md allows flush carves. With the carve's height at 0.4, which leaves the same
  moon, the run is tear-free.
- Seen: exit 101, no frames and no report, with `stopped: Index at src/holes.stet:64` and
  `The index is out of range.` It also crashes at `--grid 48` (line 62) and 96, but not at 32 or 128.
  Of 600 runs on tilted discs with a carve of the same height, 95 crashed. In all of those the carve
  was wider than the disc, and left only a slim part of it.

**2. A long pause takes minutes, though nothing moves.** On four cores:

    melt examples/doughnut-mug-alone.scene out --frames 2002 --pause 1000 --tries 1

- Right: seconds. The film shows just two shapes, and a paused picture differs from the one before
  only in its number and dot. The two take 0.6 s with `--frames 2`, and copying all 2002 files
  takes 2 s.
- Seen: 249 s. A more usual film, with five-second pauses at 60 frames a second
  (`--halfway --frames 1080 --pause 300`), takes 161 s. The same melt with no pauses
  (`--halfway --frames 180`) takes 37 s. The output is right.

### For the owner to decide
README.md or NOTES.md allows each of these, but they could hurt a user.
1. **The doughnut and mug can be called tear-free when they tear.** Run doughnut-mug-alone.scene
   with `--frames 16`, or with `--halfway --pause 16`. It prints "69 alignments tried; 0 changes" and
   "Tear-free". But that alignment has 2 to 4 tunnels from 1697/2000 to 1711/2000 of the way, between
   two checked moments. `--halfway --pause 20` hides a tear too. With no options, the same scene is
   "Not tear-free". The search stops at the first alignment whose tear isn't seen, so it favors
   these. Should a winner be checked more finely before it's called tear-free?
2. **A long pause drops the filled mug without a word.** That scene with `--halfway --pause 15` shows
   it. With `--pause 16` it's gone, and nothing says why, or that more `--frames` would bring it
   back. The run then gives the verdict above. Should the report say so?
3. **A gap or hole that's plain in the picture can go uncounted, with no `Note:`.** Two balls of
   radius 1 at `-1.02 0 0` and `1.02 0 0` are drawn apart, over the caption "1 PIECE". They fuse into
   one ball of radius 1.3, and that's called tear-free. So is a ball of radius 1 that loses a bore of
   radius 0.015, which can be seen through. Should the notes look closer than twice as fine?
4. **A thin solid is refused or not by where it lies.** Beside a ball of radius 1, the coin
   `add cylinder radius 1 height 0.02` "has no voxels". With `at 0 0 0.01` it melts.
5. **Two messages don't help.** Ten solids with `--pause 1000` are told that `--frames must be at
   least 10010`, which `--frames` refuses. A pause too large for 64 bits "is out of range", and the
   range isn't given.
