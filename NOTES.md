# Notes

## Open questions about the spec
- **Which frames offend?** Here, each frame whose counts differ from those of the frame before it.
  So a tunnel that is shut from frame 10 to frame 14 lists frames 10 and 15.
- **Does a tear between two frames count?** Here it doesn't, since the spec measures frames. More
  frames look more closely.
- **When do two voxels touch?** Here, a solid voxel is a whole cube, so two that share only a corner
  are one piece, and air passes only through faces.

## Rules that must always hold
1. The first and last frames show exactly the solids that I supplied, where I put them, whichever
   alignment wins. Each halfway shape gets a frame of its own too.
2. Every frame's pieces, tunnels and cavities are the true whole numbers for its voxels, and the
   edge of the grid never cuts a shape short.
3. A morph is called tear-free only if its counts never change. Otherwise every offending frame is
   listed, and no other.
4. I get the best attempt: no alignment that was tried changes the counts less.
5. The pictures in the folder are those of the morph that was reported, and my other files are left
   alone.
