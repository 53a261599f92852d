// A square of pixels, and its PPM file.
import shading { Rgb }

pub type Side = Int where 64 <= it <= 4096

pub const backdrop: Rgb = shading.srgb(0xf4f1ea)

// The pixels are in rows from the top, in linear light.
pub data Picture { side: Side, pixels: List<Rgb> } where pixels.size == side * side

pub fn Picture.to_ppm(self) -> List<u8> {
  var bytes = concat(["P6\n{@side} {@side}\n255\n"])
  for pixel in @pixels {
    shown = pixel.to_srgb()
    for level in [shown.r, shown.g, shown.b] {
      bytes.push(u8((level * 255).round().to_int_clamped(0, 255)))
    }
  }

  bytes
}

test "a PPM file has a header, and then three bytes for each pixel" {
  var pixels = List.filled(64 * 64, shading.gray(7))
  pixels[0] = shading.srgb(0x10e380)
  bytes = Picture { side: 64, pixels }.to_ppm()
  expect bytes == concat(["P6\n64 64\n255\n", [0x10, 0xe3, 0x80], List.filled(3 * 4095, u8(255))])
}
