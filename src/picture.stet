// A Picture is a square of pixels, which is saved as a PPM file.
//
// The frames of a pause differ in only a few pixels. So their picture is encoded just once, as a
// Still, and each frame's own marks go on an Overlay, which patches a copy of the Still's file.
import shading { Rgb }

pub type Side = Int where 64 <= it <= 4096

pub const backdrop: Rgb = shading.srgb(0xf4f1ea)

// The pixels are in rows from the top, in linear light.
pub data Picture { side: Side, pixels: List<Rgb> } where pixels.size == side * side

// What a pen can draw on. `paint` gives a pixel a share of a color, from 0 to 1.
pub trait Canvas {
  width(self) -> Side
  paint(edit self, at: Size, color: Rgb, cover: F32)
}

pub Picture is Canvas {
  fn width(self) -> Side { @side }

  fn paint(edit self, at: Size, color: Rgb, cover: F32) {
    @pixels[at] = @pixels[at].mix(color, cover)
  }
}

fn header(side: Side) -> Text { "P6\n{side} {side}\n255\n" }

fn levels(pixel: Rgb) -> [u8; 3] {
  shown = pixel.to_srgb()
  [to_byte(shown.r), to_byte(shown.g), to_byte(shown.b)]
}

fn to_byte(level: F32) -> u8 { u8((level * 255).round().to_int_clamped(0, 255)) }

// Whether this is a PPM file of just these pixels.
spec fn is_ppm_of(ppm: [u8], side: Side, pixels: [Rgb]) -> Bool {
  start = header(side).size
  ppm.size == start + 3 * pixels.size
    and ppm[..start] == header(side).bytes
    and every at, pixel in pixels { has_levels(ppm, start + 3 * at, pixel) }
}

spec fn has_levels(ppm: [u8], at: Int, pixel: Rgb) -> Bool {
  [red, green, blue] = levels(pixel)
  0 <= at < ppm.size - 2 and ppm[at] == red and ppm[at + 1] == green and ppm[at + 2] == blue
}

pub fn Picture.to_ppm(self) -> List<u8> {
  claim is_ppm_of(result, @side, @pixels)

  var bytes = concat([header(@side)])
  for pixel in @pixels { bytes.extend(levels(pixel)) }
  bytes
}

// A picture and its file, from which files that differ in a few pixels can be made cheaply.
pub type Still { picture: Picture, ppm: List<u8> }
  claim is_ppm_of(@ppm, @picture.side, @picture.pixels)

pub fn Still.new(take picture: Picture) -> Still {
  ppm = picture.to_ppm()
  Still { picture, ppm }
}

// What has been drawn over a still, which is left as it was.
pub type Overlay { under: read Still, painted: Map<Size, Rgb> }

pub fn Overlay.new(under: Still) -> Overlay { Overlay { under, painted: Map() } }

fn Overlay.pixel(self, at: Size) -> Rgb { @painted.get(at) else @under.picture.pixels[at] }

pub Overlay is Canvas {
  fn width(self) -> Side { @under.picture.side }

  fn paint(edit self, at: Size, color: Rgb, cover: F32) {
    @painted[at] = @pixel(at).mix(color, cover)
  }
}

pub fn Overlay.to_ppm(self) -> List<u8> {
  // Though only the painted pixels are worked out again, none is out of date.
  spec all = range_list(0, @under.picture.pixels.size)
  claim is_ppm_of(result, @under.picture.side, all.map(at => @pixel(at)))

  var bytes = @under.ppm
  start = header(@under.picture.side).size
  for at, pixel in @painted {
    invariant bytes.size == @under.ppm.size and bytes[..start] == @under.ppm[..start]
    invariant every done in 0..@under.picture.pixels.size {
      has_levels(
        bytes,
        start + 3 * done,
        if _rest.has(done) { @under.picture.pixels[done] } else { @pixel(done) },
      )
    }

    [red, green, blue] = levels(pixel)
    bytes[start + 3 * at] = red
    bytes[start + 3 * at + 1] = green
    bytes[start + 3 * at + 2] = blue
  }

  bytes
}

test "a PPM file has a header, and then three bytes for each pixel" {
  var pixels = List.filled(64 * 64, shading.gray(7))
  pixels[0] = shading.srgb(0x10e380)
  bytes = Picture { side: 64, pixels }.to_ppm()
  expect bytes == concat(["P6\n64 64\n255\n", [0x10, 0xe3, 0x80], List.filled(3 * 4095, u8(255))])
}
