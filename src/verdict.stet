// Judges a run of frames by its counts.
import ./topology { Counts }

// Returns the frames whose counts differ from those of the frame before, in order.
pub fn offending_frames(frames: [Counts]) -> List<Int> {
  claim every frame in result {
    1 <= frame < frames.size and frames[frame] != frames[frame - 1]
  }

  claim every frame in 1..frames.size {
    if frames[frame] != frames[frame - 1] { result.has(frame) }
  }

  claim every at in 1..result.size { result[at - 1] < result[at] }

  var offending = List<Int>()
  for frame in 1..frames.size {
    if frames[frame] != frames[frame - 1] { offending.push(frame) }
  }

  offending
}

pub type Verdict = tear_free | torn(offending: List<Int>)

pub fn judge(frames: [Counts]) -> Verdict {
  claim if result is :torn(offending) {
    not offending.is_empty() and offending == offending_frames(frames)
  }

  // Any two frames of a tear-free morph agree, however far apart they are.
  claim if result is :tear_free {
    every one in frames {
      every other in frames {
        one.pieces == other.pieces
          and one.tunnels == other.tunnels
          and one.cavities == other.cavities
      }
    }
  }

  offending = offending_frames(frames)
  if offending.is_empty() { :tear_free } else { :torn(offending) }
}
