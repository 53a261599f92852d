# Notes

## Open questions about the spec
None.

## Rules that must always hold
README.md explains the terms.

1. Every solid that I supplied is shown exactly, sharp rims included, where I put it, whichever
   alignment wins. The first and last frames show the first and last solids, and each halfway shape
   has a frame of its own. Their frames' numbers are the same with and without `--halfway`. A filled
   form has its solid's counts and contains all of it.
2. Pieces, tunnels and cavities are whole numbers measured on the grid, by the same rule for every
   frame, and the edge of the grid never cuts a shape short.
3. A morph is never called tear-free if its counts change at any frame or checked moment, nor
   without a note for each stretch that was nudged. Every offending frame is listed, and no other.
4. I get the best attempt: no alignment or route that was tried changes the counts less, from each
   frame or checked moment to the next. `--halfway` never makes a leg worse than it is without it.
5. The pictures in the folder are those of the morph that was reported, and my other files are left
   alone.
6. Real features count: a hole, gap or hollow that's at least four voxels wide, and a part that's at
   least two voxels thick. That goes by the voxel that the program really uses.
7. What's carved away leaves the size of a voxel alone, however many carves meet end to end, in any
   order. The exception is a grazed edge, which README.md describes. That can make the voxel larger,
   and rule 6 then goes by the larger one.
8. The film has exactly `--frames` frames, and nothing moves during a pause. Every shape that the
   table names stays for `--pause` more frames, straight after its own.
9. A valid scene never crashes the program.

## Other rules that a user would notice
Frames and pictures:
- Legs share equally the frames that the supplied solids' pauses leave, and the earlier legs get any
  left over. A route's stretches share its leg's steps in the same way.
- A blend starts and ends slowly.
- The camera is fitted to the whole morph, and doesn't move. A filled form that's on no winning
  route has no effect on it.
- Where the timeline is so crowded that a filled form's dots overlap, they make one hollow bar.

Counting:
- A voxel is solid if its center is inside. If a wall passes between two neighbors' centers, the
  nearer one is solid too. A voxel is coat if it isn't solid, and the shape is within one voxel of
  its center along x, y or z.
- A voxel is a whole cube, so two that share only a corner touch, and air passes only through faces.
- A frame between two shapes may be empty, and then has 0 pieces.

The search and the routes:
- The search stops early once it has no more changes than its two solids' own counts force. Of
  attempts that change equally, the one with fewer frames unlike both solids wins, and then the
  earlier. The checked moments between frames don't count toward that. An alignment at most doubles
  or halves a solid's size.
- A filled form's longest side, and its solid's, are measured as they are for the size of a voxel,
  so to within a few percent. One that's over 1.5 times as long by only a rounding error is allowed.
- Two shapes have the very same voxels if the same ones are solid, where the shapes were supplied.
  The coat and the color aren't compared.

The report:
- If a frame's own counts differ from those of the frame before, its line gives just that
  difference, whatever happened at the checked moments between them.
- A paused frame never offends, since there's no checked moment before it. A solid gets one `Note:`
  on a finer grid at most, however long it stays.
- The same scene and options always give the same output.

The folder:
- A run that's stopped while it saves leaves some of its own frames, and none from an earlier run.
