// The picture of one slice.
import ../fruit/ball { Spot }
import ../fruit/finder { Finder }
import ../fruit/melon { Contact, Melon }
import ../fruit/mold { Flesh, reach }
import ../knife { Plane }
import ./inside { color_at, color_with }

// A picture is a square with this many pixels to a side, which is 2 * reach wide in the fruit.
pub type Side = Int where 1 <= it <= 4096

// How far a pixel's center is from the middle of the picture, to the right and up.
pub fn position_of(pixel: Size, side: Side) -> (F64, F64) {
  scale = 2.0 * reach / F64(side)
  ((F64(pixel % side) + 0.5) * scale - reach, reach - (F64(pixel / side) + 0.5) * scale)
}

pub fn spot_under(plane: Plane, side: Side, pixel: Size) -> Spot {
  (x, y) = position_of(pixel, side)
  plane.spot_at(x, y)
}

pub fn picture(melon: Melon, flesh: Flesh, plane: Plane, side: Side) -> List<u32> {
  claim result.size == side * side
  claim every i in 0..result.size {
    result[i] == color_at(melon, flesh, spot_under(plane, side, i)).pixel()
  }

  var pockets = Finder(melon.seeds.pockets), beads = Finder(melon.beads())
  var pixels = List<u32>()
  for pixel in 0..side * side {
    spot = spot_under(plane, side, pixel)
    contact = Contact { pocket: pockets.nearest(spot), bead: beads.nearest(spot) }

    // Where the finders have been makes no difference to what they find.
    prove contact == melon.contact(spot)
    pixels.push(color_with(melon, flesh, spot, contact).pixel())
  }

  pixels
}

// Any two slices agree wherever they cross, whatever sizes they're drawn at.
pub proof fn slices_agree(
  melon: Melon,
  flesh: Flesh,
  a: Plane,
  a_side: Side,
  i: Size,
  b: Plane,
  b_side: Side,
  j: Size,
) {
  require i < a_side * a_side, j < b_side * b_side
  require spot_under(a, a_side, i) == spot_under(b, b_side, j)
  claim if picture(melon, flesh, a, a_side) returns first {
    if picture(melon, flesh, b, b_side) returns second { first[i] == second[j] }
  }
}
