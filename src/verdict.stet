// Judges a run of frames by their counts, and by those at the checked moments between them.
import ./film { Frame }
import ./topology { Counts }

// Whether the counts ever leave those of the frame before, on the way to this one or at it.
spec fn offends(frame: Frame, before: Frame) -> Bool {
  frame.counts != before.counts or any moment in frame.between { moment != before.counts }
}

// Returns the counts at the first checked moment between two frames that's unlike the earlier one.
pub fn brief_change(frame: Frame, before: Frame) -> Counts? {
  frame.between.first_where(moment => moment != before.counts)
}

// Returns the frames that offend, in order.
pub fn offending_frames(frames: [Frame]) -> List<Int> {
  claim every at in result {
    1 <= at < frames.size and offends(frames[at], frames[at - 1])
  }

  claim every at in 1..frames.size {
    if offends(frames[at], frames[at - 1]) { result.has(at) }
  }

  claim every at in 1..result.size { result[at - 1] < result[at] }

  var offending = List<Int>()
  for at in 1..frames.size {
    (before, frame) = (frames[at - 1], frames[at])
    if frame.counts != before.counts or brief_change(frame, before) is not none {
      offending.push(at)
    }
  }

  offending
}

pub type Verdict = tear_free | torn(offending: List<Int>)

pub fn judge(frames: [Frame]) -> Verdict {
  claim if result is :torn(offending) {
    not offending.is_empty() and offending == offending_frames(frames)
  }

  // Any two frames of a tear-free morph agree, however far apart they are.
  claim if result is :tear_free {
    every one in frames {
      every other in frames {
        one.counts.pieces == other.counts.pieces
          and one.counts.tunnels == other.counts.tunnels
          and one.counts.cavities == other.counts.cavities
      }
    }
  }

  // So does every checked moment.
  claim if result is :tear_free {
    every at in 1..frames.size {
      every moment in frames[at].between { moment == frames[0].counts }
    }
  }

  offending = offending_frames(frames)
  if offending.is_empty() { :tear_free } else { :torn(offending) }
}
