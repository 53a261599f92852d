// The scenes that this folder's tests share, in the shorthand of src/samples.tests.
import ../samples { ball }

// These are the parts of a solid.
pub const bowl = "add ball radius 1; carve ball radius 0.9 at 0 0 0.3"
pub const lump = "add cylinder radius 0.8 height 2; add ring at 1 0 0 radius 0.55 tube 0.14 axis y"

// Each of these is one solid, with its name.
pub const plain_doughnut = "solid doughnut; add ring radius 1 tube 0.4"
pub const thin_mug = "solid mug; {lump}; carve cylinder at 0 0 0.2 radius 0.66 height 2"

pub const round_teacup = "solid teacup; {ball}; add ring at 1 0 -0.15 radius 0.42 tube 0.1 axis y; "
  + "carve ball radius 0.85 at 0 0 0.3"

// These are whole scenes.
pub const ball_and_can = "solid ball; {ball}; solid can; add cylinder radius 0.8 height 2.2"
pub const three_solids = "{ball_and_can}; solid pea; add ball radius 0.6"
pub const ball_and_doughnut = "solid ball; {ball}; solid doughnut; add ring radius 1.15 tube 0.45"

pub const balls_apart =
  "solid left; add ball radius 1 at -3 0 0; solid right; add ball radius 1 at 3 0 0"

pub const crossed_rings =
  "solid flat; add ring radius 1 tube 0.4; solid upright; add ring radius 1 tube 0.4 axis y"
