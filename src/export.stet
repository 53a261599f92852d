// Turns a film's frames into files. Each shot is drawn once, and saved once for each of its frames.
import parallel
import ./camera { Camera, View }
import ./caption
import ./film { Frame, Shot }
import ./folder
import ./morph { Morph }
import ./picture { Overlay, Side, Still }
import ./render

// Drawing a few shots at a time keeps the cores busy, without holding every picture in memory.
const batch_size = 4

// Whether this file shows a frame's own shape and caption, through the whole morph's one camera.
spec fn is_picture_of(
  ppm: [u8],
  morph: Morph,
  frames: [Frame],
  number: Size,
  view: View,
  side: Side,
) -> Bool {
  frame = frames.get(number) else return false
  camera = Camera.fit(morph, frames, view)
  drawn = render.draw(morph.shape(frame.stage, frame.alignment), camera, side)
  still = Still(caption.add_counts_and_timeline(drawn, frames, frame.counts))
  ppm == caption.add_number(Overlay(still), number, frames.size).to_ppm()
}

spec fn are_saved(count: Int) -> Bool {
  every number in 0..count { folder.save_frame(_, number, _) returned _ }
}

pub fn save_pictures(morph: Morph, frames: [Frame], view: View, side: Side, out: Path) {
  claim before folder.save_frame(_, number, ppm) {
    0 <= number < frames.size and is_picture_of(ppm, morph, frames, number, view, side)
  }

  claim if succeeds {
    every number in 0..frames.size { folder.save_frame(_, number, _) returned _ }
  }

  // An earlier run's frames are cleared away first.
  claim before folder.save_frame(place, _, _) {
    any folder.prepare(cleared) returned _ { cleared == place }
  }

  claim before folder.prepare(_) { not folder.save_frame called }

  camera = Camera.fit(morph, frames, view)
  _lock = folder.prepare(out)  // It's held until the last frame is saved.

  shots = film.shots(frames)
  for first in 0..shots.size by batch_size {
    stills = parallel.filled_by(min(batch_size, shots.size - first), offset => {
      draw_shot(shots[first + offset], morph, frames, camera, side)
    })

    for offset, still in stills {
      invariant are_saved(film.frames_in(shots[..first + offset]))

      save_shot(shots[first + offset], still, frames.size, out)
    }
  }
}

// Returns all that a shot's frames have in common, which is everything but their numbers.
fn draw_shot(shot: Shot, morph: Morph, frames: [Frame], camera: Camera, side: Side) -> Still {
  frame = frames[shot.first]
  drawn = render.draw(morph.shape(frame.stage, frame.alignment), camera, side)
  Still(caption.add_counts_and_timeline(drawn, frames, frame.counts))
}

fn save_shot(shot: Shot, still: Still, frame_count: Size, out: Path) {
  claim if succeeds {
    every number in shot.first..shot.end { folder.save_frame(_, number, _) returned _ }
  }

  for number in shot.first..shot.end {
    ppm = caption.add_number(Overlay(still), number, frame_count).to_ppm()
    folder.save_frame(out, number, ppm)
  }
}
