// Shares the frames out among a scene's solids. A leg is the melt from one solid to the next.
// It's made of stretches, each of which is one blend, and it has several if it goes by way of a
// filled form.
//
// The span of a leg or a stretch is how far it is from the first frame of the shape that starts it
// to the first frame of the one that ends it. A stretch's span is a pause, and then its steps.

pub type FrameCount = Int where 2 <= it <= 10_000

// How many more frames a shape stays for, after its own.
pub type Pause = Int where 0 <= it <= 1000

// A shape that a stretch can start or end on: a solid as it was supplied, or its filled form.
pub type Stop = solid(index: Size) | filled(index: Size)

pub data Ends { from: Stop, to: Stop }

// Returns the ends of a stretch that's the whole of its leg.
pub fn straight(leg: Size) -> Ends { Ends { from: :solid(leg), to: :solid(leg + 1) } }

// What a frame shows: a stop, or the point that's `done` / `parts` of the way from one to another.
pub type Stage = stop(Stop) | melting(ends: Ends, done: Size, parts: Size)

// Returns how much of a span one of its parts takes. The earlier parts get any that's left over.
pub fn share(part: Size, parts: Size, span: Size) -> Size {
  require parts > 0
  claim result == start(part + 1, parts, span) - start(part, parts, span)

  span / parts + Int(part < span % parts)
}

// How much of a span comes before a part. For a leg, that's the number of its first frame.
pub spec fn start(part: Int, parts: Int, span: Int) -> Int {
  if parts <= 0 { 0 } else { part * (span / parts) + min(part, span % parts) }
}

// The moments at which a stretch is counted, which are numbered from 0. Each step is cut into
// `cuts` equal parts, so the frames are moments 0, `cuts`, 2 * `cuts` and so on.
pub data Stretch { ends: Ends, steps: Size where it > 0, cuts: Size where it > 0 }

// The moment of the shape that ends the stretch.
pub fn Stretch.last(self) -> Size { @steps * @cuts }

// Returns what there is at a moment between the stretch's two ends.
pub fn Stretch.stage(self, moment: Size) -> Stage {
  // The moments are evenly spaced.
  claim result is :melting(ends, done, parts)
    and ends == @ends
    and parts > 0
    and done * (@steps * @cuts) == moment * parts

  :melting(@ends, moment, @last())
}

// Returns how many parts to cut each step into, in a stretch that's checked between its frames.
pub fn cuts_to_check(steps: Size) -> Size {
  require steps > 0

  // They're the fewest, four at least, that give the stretch 96 parts or more.
  claim result >= 4 and steps * result >= 96
  claim result == 4 or steps * (result - 1) < 96

  max(4, 96.ceil_div(steps))
}
