// A plain version of captioning, for the tests. The program lays a frame's number over a still.
import ./caption
import ./film { Frame }
import ./picture { Picture }

// Paints all of a frame's caption on the picture itself.
pub fn paint(take picture: Picture, frames: [Frame], number: Size) -> Picture {
  counted = caption.add_counts_and_timeline(picture, frames, frames[number].counts)
  caption.add_number(counted, number, frames.size)
}
