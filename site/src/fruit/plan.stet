// The plan that every fruit shares, drawn in a ball of radius 1. The stem is on the z axis, and
// three lobes stand round it, each with a hollow chamber.
import ./vector { Vector }

// The flesh ends at this level, and the rind goes from there to 1.
pub const rind_level = 0.88

pub const lobes = [Vector(0.0, -1.0, 0.0), Vector(0.866, 0.5, 0.0), Vector(-0.866, 0.5, 0.0)]

// How far a chamber's middle is from the axis, and how far it reaches out, sideways and along.
const chamber_middle = 0.25
const chamber_size = Vector(0.18, 0.076, 0.52)

pub type Layer = air | rind | flesh | chamber(Size)

pub fn layer_at(place: Vector) -> Layer {
  level = place.length()
  if level > 1.0 { return :air }
  if level > rind_level { return :rind }
  inside = in_lobe(place)
  if inside.chamber_level() < 1.0 { :chamber(inside.lobe) } else { :flesh }
}

// A place as its own lobe sees it: `out` from the stem's axis, to one `side`, and `along` the axis.
pub data LobePlace { lobe: Size, out: F64, side: F64, along: F64 }

pub fn in_lobe(place: Vector) -> LobePlace {
  upper = if place.x > 0.0 { 1 } else { 2 }
  lobe = if place.dot(lobes[upper]) > place.dot(lobes[0]) { upper } else { 0 }
  LobePlace { lobe, out: place.dot(lobes[lobe]), side: lobes[lobe].cross(place).z, along: place.z }
}

// This is 0 in the middle of the lobe's chamber, and 1 on its wall. The chamber is like an almond
// that points at the fruit's heart.
pub fn LobePlace.chamber_level(self) -> F64 {
  out = (@out - chamber_middle) / chamber_size.x
  width = 0.87 * chamber_size.y * (1.0 + 0.55 * out.clamp(-1.0, 1.0))
  Vector(out, @side / width, @along / chamber_size.z).length()
}

// The distance to a box round the lobe's chamber.
pub fn LobePlace.chamber_clearance(self) -> F64 {
  past = Vector((@out - chamber_middle).abs(), @side.abs(), @along.abs()).minus(chamber_size)
  Vector(max(past.x, 0.0), max(past.y, 0.0), max(past.z, 0.0)).length()
}

// No chamber is nearer than this. From the side a chamber is an ellipse, which the corners of its
// box reach well past.
pub fn LobePlace.chamber_gap(self) -> F64 {
  oval = Vector((@out - chamber_middle) / chamber_size.x, 0.0, @along / chamber_size.z).length()
  max(@chamber_clearance(), (oval - 1.0) * chamber_size.x)
}

expect layer_at(Vector {}) == :flesh
expect layer_at(Vector(0.0, -0.25, 0.0)) == :chamber(0)
expect layer_at(Vector(0.2, 0.12, 0.3)) == :chamber(1)
expect layer_at(Vector(-0.2, 0.12, -0.3)) == :chamber(2)
expect layer_at(Vector(0.0, 0.25, 0.0)) == :flesh
expect layer_at(Vector(0.0, 0.0, 0.9)) == :rind
expect layer_at(Vector(0.8, 0.8, 0.0)) == :air
