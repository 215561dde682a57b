// The colors of the fruit itself. Its veins, fibers and stripes are drawn in the plan, so they
// bend with the mold. Its grain is drawn in real space, since cells are the same size everywhere.
import ../fruit/mold { Flesh }
import ../fruit/plan { LobePlace, in_lobe, rind_level }
import ../fruit/vector { Vector }
import ./color { Color, hex, noise, ramp }

data Variety { deep: Color, bright: Color, vein: Color, hollow: Color }

const red = Variety {
  deep: hex(0xd91f3d),
  bright: hex(0xfa5059),
  vein: hex(0xffb3a0),
  hollow: hex(0x700c2b),
}

const yellow = Variety {
  deep: hex(0xf0ab17),
  bright: hex(0xffd748),
  vein: hex(0xfff5bd),
  hollow: hex(0xa85f0c),
}

const orange = Variety {
  deep: hex(0xf06a1f),
  bright: hex(0xff9b45),
  vein: hex(0xffddad),
  hollow: hex(0x9c3210),
}

const pith = hex(0xf4f3cf)

table variety(flesh: Flesh) -> Variety {
  :red    => red
  :yellow => yellow
  :orange => orange
}

// The flesh without its grain, for the parts of the page that take the melon's color.
pub fn plain_flesh_color(flesh: Flesh) -> Color {
  variety(flesh).deep.mix(variety(flesh).bright, 0.7)
}

pub fn flesh_color(flesh: Flesh, place: Vector, point: Vector) -> Color {
  colors = variety(flesh)
  level = place.length()
  grain = noise(point, 0.85)
  fibers = noise(place, 24.0 / (level + 0.12))
  colors.deep
    .mix(colors.bright, 0.42 * level + 0.3 * fibers + 0.38 * grain)
    .mix(colors.vein, veins(in_lobe(place)) * (0.2 + 0.45 * fibers) + 0.3 * ramp(grain, 0.74, 1.0))
    .mix(pith, ramp(level + 0.03 * fibers, 0.8, rind_level + 0.01))
}

// Pale veins run between the lobes, and loop round each one through its rows of seeds.
fn veins(place: LobePlace) -> F64 {
  girth = max(1.0 - place.along * place.along / 0.66, 0.0).sqrt()
  from_loop = Vector(place.out - 0.36 * girth, place.side, 0.0).length() - 0.315 * girth
  from_seam = 0.866 * place.out - 0.5 * place.side.abs()
  distance = min(from_loop.abs(), from_seam + 0.02 * place.out)
  girth * (0.6 * ramp(distance, 0.02, 0.0) + 0.4 * ramp(distance, 0.08, 0.0))
}

// The flesh is darker where it's wet, round a seed.
pub fn juice_color(flesh: Flesh) -> Color { variety(flesh).hollow }

pub fn chamber_color(flesh: Flesh, place: Vector, point: Vector) -> Color {
  colors = variety(flesh)
  level = in_lobe(place).chamber_level()

  // The floor of a chamber is lighter than its roof.
  lit = ramp(in_lobe(place.plus(Vector(0.015, -0.03, 0.0))).chamber_level(), 0.4, 1.5)
  colors.hollow
    .mix(colors.deep, 0.6 * lit + 0.2 * noise(point, 0.6))
    .mix(colors.vein, 0.75 * ramp(level, 0.9, 1.0))
}

pub fn rind_color(place: Vector, point: Vector) -> Color {
  level = place.length()
  pith
    .mix(hex(0x9ccb62), ramp(level + 0.025 * noise(point, 0.9), rind_level + 0.02, 1.0))
    .mix(skin_color(place), ramp(level, 0.962, 0.982))
}

// Ragged stripes run from the stem to the blossom end.
pub fn skin_color(place: Vector) -> Color {
  ragged = 2.0 * noise(place, 7.0) + 1.3 * noise(place, 22.0)
  stripe = (13.0 * place.y.atan2(place.x) + ragged).sin()
  hex(0x5fa245).mix(hex(0x9bcb68), noise(place, 45.0)).mix(hex(0x1c5a2e), ramp(stripe, -0.35, 0.2))
}
