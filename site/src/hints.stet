// Cuts that show the way, for a visitor who has lost the tunnel.
import ./fruit/melon { Melon }
import ./fruit/vector { Vector }
import ./knife { Knife }
import ./pins { stretch_count }

// A cut that lays a stretch open along its length, with the pivot in the middle of that stretch.
pub fn cut_along(melon: Melon, stretch: Size, held: Knife) -> Knife {
  (start, middle, end) = (
    waypoint(melon, 2 * stretch),
    waypoint(melon, 2 * stretch + 1),
    waypoint(melon, 2 * stretch + 2),
  )
  normal = middle.minus(start).cross(end.minus(middle))

  // A stretch that's dead straight lies in no one plane.
  if normal.length() < 1e-6 { return Knife { ..held, pivot: middle } }

  // Of the cut's two sides, this looks at the one that takes less turning.
  side = if normal.dot(held.plane().normal) < 0.0 { -1.0 } else { 1.0 }
  Knife.facing(middle, normal.unit().times(side))
}

// The grub always lies curled square to the stem's axis.
pub fn cut_through_grub(melon: Melon) -> Knife {
  Knife { pivot: waypoint(melon, 2 * stretch_count) }
}

fn waypoint(melon: Melon, half_stretches: Int) -> Vector {
  beads = melon.beads()
  beads[(beads.size - 1) * half_stretches / (2 * stretch_count)].center.point()
}
