// Whether the whole of a ball is in the layers where it belongs. Probing its wall can't tell, since
// the rind may bulge in between two probes. So this covers the ball with smaller ones, each of
// which is known to be clear. estimates.stet has the quicker ways, and compares them with these.
import ./ball { Ball, Spot, radius_within }
import ./block { Block }
import ./form { Form, least_scale }
import ./plan { Layer, in_lobe, layer_at, rind_level }

// How far out something may reach.
pub table Zone | highest_level: F64 {
  under_rind   | rind_level
  under_skin   | 1.0
  open_to_air  | 1.2
}

pub table allows(zone: Zone, layer: Layer) -> Bool {
  _                           | :flesh => true
  :under_skin or :open_to_air | :rind  => true
  :open_to_air                | :air   => true
  _                           | _      => false
}

pub fn layer_of(form: Form, spot: Spot) -> Layer { layer_at(form.to_plan(spot.point())) }

// A ball round the spot that's all in the zone. It's none if the spot may itself be outside.
fn room_around(form: Form, zone: Zone, spot: Spot) -> Ball? {
  claim if result is some(room) { room.center == spot }

  if form.ripeness != 1.0 { return none }
  place = form.to_plan(spot.point())
  gap = min(zone.highest_level - place.length(), in_lobe(place).chamber_gap())
  if gap > 0.0 {
    Ball { center: spot, radius: radius_within(gap * least_scale(form.mold)) }
  } else {
    none
  }
}

// This is the one thing that the proofs about layers suppose. It rests on least_scale, and is only
// tested.
pub spec fn rooms_are_clear(form: Form) -> Bool {
  every zone: Zone {
    every spot: Spot {
      if room_around(form, zone, spot) is some(room) { is_all_in(form, zone, room) }
    }
  }
}

pub spec fn is_all_in(form: Form, zone: Zone, ball: Ball) -> Bool {
  every spot: Spot {
    if ball.holds(spot) { allows(zone, layer_of(form, spot)) }
  }
}

pub fn fits(form: Form, zone: Zone, ball: Ball) -> Bool {
  claim if result and rooms_are_clear(form) { is_all_in(form, zone, ball) }

  // Most balls are far from any wall.
  room = room_around(form, zone, ball.center) else return false
  room.radius >= ball.radius or part_fits(form, zone, ball, Block.around(ball), 0)
}

// A ball that barely fits takes a long time to check. This says no to those, and so is always
// quick.
pub fn fits_easily(form: Form, ball: Ball) -> Bool {
  claim if result and rooms_are_clear(form) { is_all_in(form, :under_rind, ball) }

  part_fits(form, :under_rind, ball, Block.around(ball), 30)
}

// Checks the part of the ball that's in the block, and gives up on one that's narrower than
// `finest`.
fn part_fits(form: Form, zone: Zone, ball: Ball, block: Block, finest: Int) -> Bool {
  claim if result and rooms_are_clear(form) {
    every spot: Spot {
      if ball.holds(spot) and block.holds(spot) { allows(zone, layer_of(form, spot)) }
    }
  }

  if block.misses(ball) { return true }
  middle = block.middle()
  match room_around(form, zone, middle) {
    some(room) => if block.is_inside(room) { return true }
    none => if ball.holds(middle) { return false }
  }

  if block.width() < finest { return false }

  // A block of one spot never gets this far.
  (first, second) = block.halves()
  part_fits(form, zone, ball, first, finest) and part_fits(form, zone, ball, second, finest)
}
