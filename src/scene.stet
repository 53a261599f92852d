// Reads a scene file, which lists the solids to pass through. README.md describes the format.
import shading { Rgb }
import ./geometry { Vec, origin, up, vec }
import ./solids { Action, Form, Part, Solid }

// The start, then any halfway shapes, and then the end.
pub type Solids = List<Solid> where it.size >= 2

pub data Mistake { line: Int?, message: Text }

// Within these, F64 can tell a grid's neighboring voxels apart wherever a solid is.
const largest_number: F64 = 1_000_000
const smallest_size: F64 = 0.0001

// Solids with no color of their own take these in turn.
const palette: List<u32> = [0xe39a4f, 0x4f9fd8, 0x7dbb6a, 0xc573b8]

pub fn parse(text: Str) -> Solids {
  var found = List<Solid>()
  for index, line in text.lines() {
    var words = Words { items: line.cut('#').0.words().list(), line: index + 1 }
    if not words.is_done() { read_line(edit words, edit found) }
  }

  if found.size < 2 {
    fail Mistake { line: none, message: "a scene needs at least two solids, a start and an end" }
  }

  found
}

fn read_line(edit words: Words, edit found: List<Solid>) {
  keyword = words.next("a keyword")
  if keyword == "solid" {
    color = shading.srgb(palette[found.size % palette.size])
    found.push(Solid { name: words.next("the solid's name"), color, parts: [] })
  } else {
    action = Action.from_name(keyword)
    if action is none and keyword != "color" { fail words.unexpected("solid, color, add or carve") }
    if found.is_empty() {
      fail words.mistake("begin with a line such as: solid doughnut")
    }

    edit solid = found[found.size - 1]
    if action is some(chosen) {
      solid.parts.push(read_part(edit words, chosen))
    } else {
      solid.color = read_color(edit words)
    }
  }

  if not words.is_done() {
    _ = words.next("more")
    fail words.unexpected("the end of the line")
  }
}

table PartKind | settings: List<Text> {
  ball         | ["at", "radius"]
  ring         | ["at", "axis", "radius", "tube"]
  cylinder     | ["at", "axis", "radius", "height"]
}

fn read_part(edit words: Words, action: Action) -> Part {
  kinds = "ball, ring or cylinder"
  kind = PartKind.from_name(words.next(kinds)) else fail words.unexpected(kinds)

  var center = origin, axis = up, sizes = Map<Text, F64>(), seen = Set<Text>()
  while not words.is_done() {
    setting = words.next("a setting")
    if not kind.settings.has(setting) {
      fail words.unexpected("a {kind.name}'s setting ({kind.settings.join(", ")})")
    }

    if seen.has(setting) { fail words.mistake("{setting} is given twice") }
    seen.add(setting)
    match setting {
      "at" => center = read_point(edit words)
      "axis" => axis = read_axis(edit words)
      else => sizes[setting] = read_size(edit words)
    }
  }

  radius = sizes.get("radius") else fail words.mistake("a {kind.name} needs a radius")
  form: Form = match kind {
    :ball => :ball(radius)
    :ring => :ring(radius, sizes.get("tube") else fail words.mistake("a ring needs a tube"))
    :cylinder => {
      :cylinder(radius, sizes.get("height") else fail words.mistake("a cylinder needs a height"))
    }
  }

  Part { action, form, center, axis, line: words.line }
}

fn read_number(edit words: Words) -> F64 {
  number = words.next("a number").to_float() else fail words.unexpected("a number")
  if not (number.abs() <= largest_number) {
    fail words.unexpected("a number from -{largest_number} to {largest_number}")
  }

  number
}

fn read_size(edit words: Words) -> F64 {
  size = read_number(edit words)
  if size < smallest_size { fail words.unexpected("a size of at least {smallest_size}") }
  size
}

fn read_point(edit words: Words) -> Vec {
  x = read_number(edit words)
  y = read_number(edit words)
  vec(x, y, read_number(edit words))
}

fn read_axis(edit words: Words) -> Vec {
  if words.skip("x") { return vec(1, 0, 0) }
  if words.skip("y") { return vec(0, 1, 0) }
  if words.skip("z") { return up }

  // It's scaled first, since tiny numbers lose their digits when they're squared.
  axis = read_point(edit words)
  largest = axis.max_abs_component()
  if largest == 0 { fail words.mistake("the axis has no direction") }
  axis.map(x => x / largest).normalize() else panic("one component is 1 or -1")
}

fn read_color(edit words: Words) -> Rgb {
  wanted = "six hex digits with no #, such as e39a4f"
  digits = words.next(wanted)
  if digits.size != 6 { fail words.unexpected(wanted) }
  shading.srgb(u32(digits.parse_digits(16) else fail words.unexpected(wanted)))
}

// The words of one line, and how many have been read.
type Words { items: List<Str>, line: Int, taken: Size = 0 }

fn Words.is_done(self) -> Bool { @taken >= @items.size }

fn Words.next(edit self, wanted: Str) -> Text {
  if @is_done() { fail @mistake("expected {wanted}, but the line ended") }
  @taken += 1
  @items[@taken - 1]
}

// Reads the next word only if it's `word`.
fn Words.skip(edit self, word: Str) -> Bool {
  if @is_done() or @items[@taken] != word { return false }
  @taken += 1
  true
}

fn Words.mistake(self, message: Str) -> Mistake { Mistake { line: @line, message } }

// Blames the word that was read last.
fn Words.unexpected(self, wanted: Str) -> Mistake {
  @mistake("expected {wanted}, but found \"{@items[@taken - 1]}\"")
}
