// What makes a tunnel a tunnel. digging.stet proposes routes, and only one that passes the checks
// here can become a Tunnel.
import ./ball { Ball, Spot, apart_balls_share_nothing }
import ./form { Form }
import ./room { Zone, fits, layer_of, rooms_are_clear }

// The first beads cross the rind, so they can't be all in the flesh. Each is deeper than the last,
// and only the very first of them, which are the mouth, may break the skin.
pub const entry_beads = 16
pub const mouth_beads = 6

// The den's radius is at least this, which is 10 mm, and no other bead's is.
const smallest_den = 1000

// A tunnel is a string of overlapping balls, called beads. The last is the grub's den. It keeps
// the form and the seed pockets that it was dug among, since its rules are about those.
pub type Tunnel {
  pub readonly form: Form,
  pub readonly pockets: List<Ball>,
  pub readonly beads: List<Ball>,
}
  claim is_sound(@form, @pockets, @beads)

spec fn is_sound(form: Form, pockets: [Ball], beads: [Ball]) -> Bool {
  beads.size > entry_beads
    and is_outside(form, beads[0].center)
    and (every i in 1..beads.size { beads[i].holds(beads[i - 1].center) })
    and (every i in 1..entry_beads { is_deeper(form, beads[i], beads[i - 1]) })
    and (every i in 0..beads.size { is_den(beads[i]) == (i == beads.size - 1) })
    and (every i in 0..beads.size { fits(form, zone_of(i), beads[i]) })
    and every i in 0..beads.size {
      every pocket in pockets { beads[i].is_apart(pocket) }
    }
}

pub fn Tunnel.checked(form: Form, pockets: [Ball], beads: [Ball]) -> Tunnel? {
  claim (result is not none) == is_sound(form, pockets, beads)
  claim if result is some(tunnel) { tunnel.pockets == pockets and tunnel.beads == beads }
  claim if result is some(tunnel) { identical(tunnel.form, form) }

  if beads.size <= entry_beads or not is_outside(form, beads[0].center) { return none }
  for i, bead in beads {
    if i > 0 and not bead.holds(beads[i - 1].center) { return none }
    if 0 < i < entry_beads and not is_deeper(form, bead, beads[i - 1]) { return none }
    if is_den(bead) != (i == beads.size - 1) { return none }
    if not fits(form, zone_of(i), bead) { return none }
    if not pockets.all(pocket => bead.is_apart(pocket)) { return none }
  }

  Tunnel { form, pockets, beads }
}

fn zone_of(bead: Size) -> Zone {
  if bead < mouth_beads { return :open_to_air }
  if bead < entry_beads { :under_skin } else { :under_rind }
}

fn is_outside(form: Form, spot: Spot) -> Bool { layer_of(form, spot) == :air }

fn is_deeper(form: Form, bead: Ball, before: Ball) -> Bool {
  form.level(bead.center.point()) < form.level(before.center.point())
}

fn is_den(bead: Ball) -> Bool { bead.radius >= smallest_den }

pub proof fn never_cuts_a_seed(tunnel: Tunnel, bead: Size, seed: Size, spot: Spot) {
  require bead < tunnel.beads.size, seed < tunnel.pockets.size
  claim not (tunnel.beads[bead].holds(spot) and tunnel.pockets[seed].holds(spot))

  apart_balls_share_nothing(tunnel.beads[bead], tunnel.pockets[seed], spot)
}

// The grub never broke into a chamber or back out through the skin, and once it was past the rind
// it ate only flesh.
pub proof fn goes_through_flesh(tunnel: Tunnel, bead: Size, spot: Spot) {
  require rooms_are_clear(tunnel.form)
  require bead < tunnel.beads.size, tunnel.beads[bead].holds(spot)
  claim layer_of(tunnel.form, spot) is not :chamber(_)
  claim if bead >= mouth_beads { layer_of(tunnel.form, spot) != :air }
  claim if bead >= entry_beads { layer_of(tunnel.form, spot) == :flesh }
}
