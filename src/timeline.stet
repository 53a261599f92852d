// Shares the frames out among a scene's solids. A leg is the melt from one solid to the next.

pub type FrameCount = Int where 2 <= it <= 10_000

// What a frame shows: a solid as it was supplied, or a point partway from solid `leg` to the next.
pub type Stage = solid(index: Size) | melting(leg: Size, step: Size, steps: Size)

// Returns how many steps a leg takes. The earlier legs get any that are left over.
pub fn steps_in_leg(leg: Size, legs: Size, frames: FrameCount) -> Size {
  require legs > 0

  (frames - 1) / legs + Int(leg < (frames - 1) % legs)
}

// The number of the frame that shows a supplied solid, which ends one leg and starts the next.
pub spec fn frame_of_solid(index: Int, legs: Int, frames: Int) -> Int {
  if legs <= 0 {
    0
  } else {
    index * ((frames - 1) / legs) + min(index, (frames - 1) % legs)
  }
}

// Whether a leg has all of its steps, in order, from one solid's frame to the next one's.
pub spec fn has_leg(shown: [Stage], leg: Size, legs: Size, frames: FrameCount) -> Bool {
  first = frame_of_solid(leg, legs, frames)
  last = frame_of_solid(leg + 1, legs, frames)
  0 <= first < last < shown.size
    and last - first == steps_in_leg(leg, legs, frames)
    and shown[first] == :solid(leg)
    and shown[last] == :solid(leg + 1)
    and every at in first + 1..last { shown[at] == :melting(leg, at - first, last - first) }
}

// Returns what each frame shows.
pub fn stages(solids: Size, frames: FrameCount) -> List<Stage> {
  require 2 <= solids <= frames
  claim result.size == frames
  claim result[0] == :solid(0) and result[frames - 1] == :solid(solids - 1)
  claim every index in 0..solids { result.has(:solid(index)) }
  claim every leg in 0..solids - 1 { has_leg(result, leg, solids - 1, frames) }

  legs = solids - 1
  var shown: List<Stage> = [:solid(0)]
  for leg in 0..legs {
    invariant shown.size == 1 + frame_of_solid(leg, legs, frames)
    invariant every done in 0..leg { has_leg(shown, done, legs, frames) }

    steps = steps_in_leg(leg, legs, frames)
    for step in 1..steps { shown.push(:melting(leg, step, steps)) }
    shown.push(:solid(leg + 1))
  }

  shown
}

// The moments at which a leg is counted, which are numbered from 0. Each step is cut into `cuts`
// equal parts, so the frames are moments 0, `cuts`, 2 * `cuts` and so on.
pub data Leg { index: Size, steps: Size where it > 0, cuts: Size where it > 0 }

// The moment of the solid that ends the leg.
pub fn Leg.last(self) -> Size { @steps * @cuts }

// Returns what there is at a moment between the leg's two solids.
pub fn Leg.stage(self, moment: Size) -> Stage {
  // The moments are evenly spaced.
  claim result is :melting(leg, step, steps)
    and leg == @index
    and steps > 0
    and step * (@steps * @cuts) == moment * steps

  if moment % @cuts == 0 {
    :melting(@index, moment / @cuts, @steps)
  } else {
    :melting(@index, moment, @last())
  }
}

// Returns how many parts to cut each step into, in a leg that's checked between its frames.
pub fn cuts_to_check(steps: Size) -> Size {
  require steps > 0

  // They're the fewest, four at least, that give the leg 96 parts or more.
  claim result >= 4 and steps * result >= 96
  claim result == 4 or steps * (result - 1) < 96

  max(4, 96.ceil_div(steps))
}

expect stages(2, 2) == [:solid(0), :solid(1)]

expect stages(3, 6)
  == [:solid(0), :melting(0, 1, 3), :melting(0, 2, 3), :solid(1), :melting(1, 1, 2), :solid(2)]
