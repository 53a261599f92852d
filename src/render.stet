// Draws a shape by marching rays through its field, with soft shadows on itself and on a floor.
import parallel
import shading { Rgb }
import ./camera { Camera }
import ./distances { Distances }
import ./geometry { Bounds, Vec, up, vec }
import ./grid
import ./morph { Shape }
import ./picture { Picture, Side, backdrop }

const sunlight: Rgb = shading.rgb(0.85, 0.8, 0.72)
const skylight: Rgb = shading.rgb(0.44, 0.46, 0.52)

// A blend's field can be small far from any surface, so light is worked out from measured
// distances. There are none if the shape has vanished. `pixel` is a pixel's width.
type Studio {
  shape: read Shape,
  bounds: Bounds,
  camera: Camera,
  pixel: F64,
  sun: Vec,
  distances: Distances?,
}

pub fn draw(shape: Shape, camera: Camera, side: Side) -> Picture {
  view = camera.view
  bounds = shape.bounds()
  studio = Studio {
    shape,
    bounds,
    camera,
    pixel: camera.span / F64(side),
    sun: (up * 0.6 + view.up * 0.4 - view.right * 0.45 - view.forward * 0.65).normalize_or_zero(),
    distances: measure_for_light(shape, camera, side),
  }

  rough = parallel.filled_by(side * side, at => studio.sample(side, at, 0.5, 0.5))
  pixels = parallel.filled_by(side * side, at => {
    if not is_on_edge(rough, side, at) { return rough[at] }
    var sum = shading.black
    for k in 0..8 {
      sum += studio.sample(side, at, (F64(k) + 0.5) / 8, (F64(k * 3 % 8) + 0.5) / 8)
    }

    sum / 8
  })

  Picture { side, pixels }
}

// Soft shadows need no finer a grid than this, whatever grid the counts are made on.
fn measure_for_light(shape: Shape, camera: Camera, side: Side) -> Distances? {
  bounds = shape.bounds()
  if bounds.is_empty() { return none }
  spacing = max(geometry.longest_side(bounds) / 80, camera.span / F64(min(side / 2, 160)))
  Distances.measure(bounds.expand(8 * spacing), spacing, point => shape.distance(point))
}

// Only the pixels that differ from a neighbor are worth more rays.
fn is_on_edge(pixels: [Rgb], side: Side, at: Int) -> Bool {
  [at - 1, at + 1, at - side, at + side].any(beside => {
    change = pixels[at] - (pixels.get(beside) else return false)
    change.r.abs() + change.g.abs() + change.b.abs() > 0.08
  })
}

// Returns the color at a place within a pixel.
fn Studio.sample(self, side: Side, at: Int, across: F64, down: F64) -> Rgb {
  (x, y) = ((F64(at % side) + across) / F64(side), (F64(at / side) + down) / F64(side))
  through = @camera.point(x, y)
  if @first_hit(through) is some(point) { return @surface_color(point) }

  // Shadows fade out before they reach the picture's edge.
  fade = shading.smoothstep(0, 0.12, F32(min(min(x, 1 - x), min(y, 1 - y))))
  backdrop.mix(@floor_color(through), fade)
}

// A wall is drawn if it's more than 1/512 of a pixel thick.
const halvings = 8

// Only a change of sign is a hit, so a ray passes through faces that were carved away.
fn Studio.first_hit(self, through: Vec) -> Vec? {
  if @bounds.is_empty() { return none }
  forward = @camera.view.forward
  reach = @bounds.size().length() / 2 + @pixel
  start = through + forward * ((@bounds.center() - through).dot(forward) - reach)

  var outer = start, at_outer = F64.infinity(), depth: F64 = 0
  while depth < 2 * reach {
    here = start + forward * depth
    clearance = @shape.clearance(here)

    // A step is at least half a pixel, so it may have passed right through a thin wall.
    struck = if clearance < 0 {
      some(here)
    } else {
      grid.find_wall(point => @shape.clearance(point), outer, at_outer, here, clearance, halvings)
    }

    if struck is some(inner) {
      return distances.crossing(point => @shape.clearance(point), inner, outer)
    }

    (outer, at_outer) = (here, clearance)
    depth += max(0.9 * clearance, @pixel / 2)
  }

  none
}

fn Studio.surface_color(self, point: Vec) -> Rgb {
  slope = vec(@slope(point, vec(1, 0, 0)), @slope(point, vec(0, 1, 0)), @slope(point, up))
  normal = slope.normalize() else -@camera.view.forward
  facing = max(normal.dot(@sun), 0)
  lit = if facing > 0 { @sunshine(point + normal * (0.02 * @size())) } else { 0 }
  sky = @openness(point, normal) * (0.8 + 0.2 * normal.z)
  halfway = (@sun - @camera.view.forward).normalize_or_zero()
  gloss = 0.4 * lit * max(normal.dot(halfway), 0).powi(70)
  @shape.color() * (sunlight * F32(facing * lit) + skylight * F32(sky)) + sunlight * F32(gloss)
}

fn Studio.slope(self, point: Vec, axis: Vec) -> F64 {
  step = axis * (@pixel / 2)
  @shape.clearance(point + step) - @shape.clearance(point - step)
}

fn Studio.floor_color(self, through: Vec) -> Rgb {
  forward = @camera.view.forward
  if forward.z > -0.01 { return backdrop }  // The floor can't be seen from level or from below.
  point = through + forward * ((@camera.floor - through.z) / forward.z)
  backdrop * F32((0.7 + 0.3 * @sunshine(point)) * (0.55 + 0.45 * @openness(point, up)))
}

// The length that shadows are scaled by.
fn Studio.size(self) -> F64 { 0.6 * @camera.span }

// Returns how much of the sun reaches a point, from 0 to 1. A near miss gives a penumbra.
fn Studio.sunshine(self, point: Vec) -> F64 {
  some(measured) = @distances else return 1
  var light: F64 = 1, travelled = 0.02 * @size()
  while travelled < 2 * @size() and light > 0 {
    distance = measured.signed_at(point + @sun * travelled)
    light = min(light, 0.5 + 4 * distance / travelled)
    travelled += (0.5 * distance).clamp(0.01 * @size(), 0.1 * @size())
  }

  F64(shading.smoothstep(0, 1, F32(light)))
}

// Returns how open to the sky a surface is, from 0 in a deep crease to 1.
fn Studio.openness(self, point: Vec, normal: Vec) -> F64 {
  some(measured) = @distances else return 1
  var open: F64 = 0
  for step in 1..=5 {
    height = 0.04 * @size() * F64(step)
    open += (measured.signed_at(point + normal * height) / height).clamp(0, 1) / 5
  }

  0.25 + 0.75 * open
}
