# Notes

## Open questions about the spec
None.

## Rules that must always hold
1. The first and last frames show exactly the solids that I supplied, sharp rims included, where I
   put them, whichever alignment wins. Each halfway shape gets a frame of its own too.
2. Pieces, tunnels and cavities are whole numbers measured on the grid, by the same rule for every
   frame, and the edge of the grid never cuts a shape short.
3. A morph is never called tear-free if its counts change at any frame or checked moment. Every
   offending frame is listed, and no other.
4. I get the best attempt: no alignment that was tried changes the counts less, from each frame or
   checked moment to the next.
5. The pictures in the folder are those of the morph that was reported, and my other files are left
   alone.
6. Real features count: a hole, gap or hollow that's at least four voxels wide, and a part that's at
   least two voxels thick. That goes by the voxel that the program really uses, even where a grazed
   edge has made it larger.
7. `--halfway` never makes a leg worse. The kept route has no more changes than any that was tried,
   or than that leg has without the option.
8. A filled form has its solid's counts and contains all of it. Every supplied solid is shown
   exactly, at the frame number that it has without the option.
9. Without `--halfway`, no filled form is made or shown. With it, rules 1 to 6 cover every stretch.
10. The film has exactly `--frames` frames, and nothing moves during a pause. Every shape that the
    table names stays for `--pause` more frames, straight after its own.
11. What's carved away leaves the size of a voxel alone, however many carves meet end to end, in any
    order.
12. A valid scene never crashes the program.
13. A morph with a nudged stretch is never called tear-free without its note.

## Other rules that a user would notice
- A frame offends if its counts differ from those of the frame before it. So a tunnel that is shut
  from frame 10 to frame 14 lists frames 10 and 15. Such a frame's line gives just that difference,
  whatever happened at the checked moments before it.
- Frames are numbered from 0. Legs share equally those that the supplied solids' pauses leave, and
  the earlier legs get any left over. There have to be enough for each solid and its pause. A
  route's stretches share its leg's steps in the same way.
- A filled form's pause comes out of its own leg's steps, so that rule 8 holds. A route that this
  leaves without a step for each stretch is skipped with a `Note:`, and the run isn't refused.
- A paused frame never offends, since there's no checked moment before it. A solid gets one `Note:`
  at most, however long it stays.
- Where the timeline is so crowded that a filled form's dots overlap, they make one hollow bar.
- A blend starts and ends slowly.
- A voxel is solid if its center is inside. If a wall passes between two neighbors' centers, the
  nearer one is solid too. A voxel is coat if it isn't solid, and the shape is within one voxel of
  its center along x, y or z.
- A voxel is a whole cube, so two that share only a corner touch, and air passes only through faces.
- A frame between two shapes may be empty, and then has 0 pieces.
- A scene's numbers are within a million of 0, and its sizes are at least 0.0001, so that voxels can
  be told apart. A solid's name is one word.
- The search stops early once it has no more changes than its two solids' own counts force. Of
  attempts that change equally, the one with fewer frames unlike both solids wins, and then the
  earlier. The checked moments between frames don't count toward that. An alignment at most doubles
  or halves a solid's size.
- A filled form's longest side, and its solid's, are measured as they are for the size of a voxel,
  so to within a few percent. One that's over 1.5 times as long by only a rounding error is allowed.
- Two shapes have the very same voxels if the same ones are solid, where the shapes were supplied.
  The coat and the color aren't compared.
- A stretch between two shapes whose counts differ is scored and listed by its frames alone, as such
  a leg is.
- The same scene and options always give the same output.
- The camera is fitted to the whole morph, and doesn't move. A filled form that's on no winning
  route has no effect on it.
- The report is printed after the pictures are saved. A run that's stopped while it saves leaves
  some of its own frames, and none from an earlier run.
- A run waits to save while another is saving in the same folder, and then replaces its frames.
- A scene that's in the folder under a frame's name is refused, since it would be replaced.
