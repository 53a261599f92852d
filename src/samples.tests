// Solids that several modules' tests share.
import ./scene
import ./solids { Solid }

pub const doughnut = "add ring radius 1 tube 0.45 axis y"
pub const ball = "add ball radius 1"

// `parts` has a semicolon between each two.
pub fn scene_text(parts: [Str]) -> Text {
  var text = ""
  for index, lines in parts { text.add("solid s{index}\n{lines.replace(";", "\n")}\n") }
  text
}

pub fn solid(parts: Str) -> Solid { scene.parse(scene_text([parts, ball]))[0] }
