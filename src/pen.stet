// Draws smooth lines and lettering on a picture. Lengths are shares of the picture's side.
import shading { Rgb, Vec2, vec2 }
import ./picture { Canvas }

pub data Pen { color: Rgb, width: F32 }

// A line has round ends, so one with no length is a dot.
pub fn Pen.line(self, edit canvas: any Canvas, from: Vec2, to: Vec2) {
  side = canvas.width()
  (start, end, radius) = (from * F32(side), to * F32(side), @width / 2 * F32(side))
  low = start.min(end) - vec2(radius + 1, radius + 1)
  high = start.max(end) + vec2(radius + 1, radius + 1)
  along = end - start
  for y in low.y.to_int_clamped(0, side)..high.y.ceil().to_int_clamped(0, side) {
    for x in low.x.to_int_clamped(0, side)..high.x.ceil().to_int_clamped(0, side) {
      offset = vec2(F32(x), F32(y)) + 0.5 - start
      share = if start == end { 0 } else { shading.saturate(offset.dot(along) / along.dot(along)) }
      cover = shading.saturate(radius + 0.5 - (offset - along * share).length())
      canvas.paint(y * side + x, @color, cover)
    }
  }
}

// A letter is 4 units wide and 6 tall, and the next starts this many units on.
const advance: F32 = 5.8

pub fn text_width(text: Str, height: F32) -> F32 { (F32(text.size - 1) * advance + 4) * height / 6 }

pub fn Pen.write(self, edit canvas: any Canvas, text: Str, top_left: Vec2, height: F32) {
  for index, letter in text.bytes {
    for stroke in strokes(letter).words() {
      points = stroke.bytes.chunks(2).map(pair => {
        top_left
          + vec2(F32(index) * advance + F32(pair[0] - '0'), F32(pair[1] - '0')) * (height / 6)
      })

      for at in 1..points.size { @line(edit canvas, points[at - 1], points[at]) }
    }
  }
}

// Each word is a line through points, and each point is a digit across and a digit down. These are
// only the letters that captions use.
fn strokes(letter: u8) -> Str {
  match letter {
    ' ' => ""
    '0' => "103041453616050110"
    '1' => "112026 1636"
    '2' => "0110304142050646"
    '3' => "01103041423323 334445361605"
    '4' => "36300444"
    '5' => "400002324345361605"
    '6' => "30100105163645443303"
    '7' => "004016"
    '8' => "13020110304142331304051636454433"
    '9' => "16364541301001021343"
    'A' => "062046 1434"
    'C' => "4130100105163645"
    'E' => "40000646 0333"
    'F' => "400006 0333"
    'I' => "1030 2026 1636"
    'L' => "000646"
    'M' => "0600234046"
    'N' => "06004640"
    'P' => "06003041423303"
    'R' => "06003041423303 2346"
    'S' => "413010010213334445361605"
    'T' => "0040 2026"
    'U' => "000516364540"
    'V' => "002640"
    'Y' => "002340 2326"
    else => panic("captions have no other letters")
  }
}
