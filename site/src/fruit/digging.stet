// How the grub chooses its way. It bores in through the rind, and then eats along one random arc
// after another, backing up when it's cornered.
import math { tau }
import random { Rng }
import ./ball { Ball }
import ./estimates { leeway, seems_clear_of_chambers, seems_under_rind }
import ./form { Form }
import ./habit { habit_of }
import ./room { fits, fits_easily }
import ./tunnel { Tunnel, entry_beads }
import ./vector { Vector }

const bead_spacing = 2.0
const fewest_beads = 144
const most_beads = 200
const bead_radius = 4.5
const den_radius = 11.0
const most_trimmed = 50  // A den may lose this many hundredths of a millimeter to make it fit.
const arc_beads = 8
const patience = 30  // After trying this many arcs, the grub backs up a little.
const most_arcs = 600
const most_starts = 1000

// The tunnel keeps this far from its own earlier turns, so that it never forks or has a shortcut.
const wall_thickness = 4.0

data Bite { ball: Ball, heading: Vector }
type Dig { form: Form, pockets: [Ball], bites: List<Bite> = [] }

pub fn dig(form: Form, pockets: [Ball], edit rng: Rng) -> Tunnel? {
  claim if result is some(dug) { dug.pockets == pockets and identical(dug.form, form) }

  for _ in 0..most_starts {
    beads = propose(form, pockets, edit rng) else continue
    if Tunnel.checked(form, pockets, beads) is some(dug) { return dug }
  }

  none
}

fn propose(form: Form, pockets: [Ball], edit rng: Rng) -> List<Ball>? {
  var attempt = Dig { form, pockets }
  if not attempt.bore_in(edit rng) { return none }
  for arc in 1..=most_arcs {
    attempt.try_arc(edit rng)
    if attempt.bites.size >= fewest_beads and attempt.try_den(edit rng) {
      attempt.trim_den()
      return attempt.bites.map(bite => bite.ball)
    }

    if attempt.bites.size >= most_beads { attempt.back_up(4) }
    if arc % patience == 0 {
      if attempt.bites.size == entry_beads { return none }
      attempt.back_up(rng.below(3))
    }
  }

  none
}

// The mouth is always on the rim, where the visitor's first cut will show it.
fn Dig.bore_in(edit self, edit rng: Rng) -> Bool {
  skin = @form.to_plan(@form.rim(tau * rng.float()))
  mouth = @form.from_plan(skin.times(1.01))
  heading = @form.from_plan(skin.times(0.7)).plus(Vector { z: -6.0 }).minus(mouth).unit()
  @bites.push(Bite { ball: Ball.around(mouth, bead_radius), heading })
  curve = random_direction(edit rng).times(0.04)
  for _ in 1..entry_beads {
    if not @bite(curve, bead_radius, bead_spacing) { return false }
  }

  true
}

fn Dig.try_arc(edit self, edit rng: Rng) {
  start = @bites.size
  agility = habit_of(@form.mold).agility
  curve = random_direction(edit rng).times(0.05 + agility * rng.float())
  for _ in 0..arc_beads {
    if not @bite(curve, bead_radius, bead_spacing) { return @bites.truncate(start) }
  }
}

fn Dig.try_den(edit self, edit rng: Rng) -> Bool {
  // The first cut mustn't give the den away.
  if @bites[@bites.size - 1].ball.center.point().z.abs() < 2.0 * den_radius { return false }
  @bite(random_direction(edit rng).times(0.7), den_radius, 0.8 * den_radius)
}

// A den is so wide that the rind can bulge in between its probes. Digging it somewhere else would
// move the grub away from saved pins, so it's made a little smaller.
fn Dig.trim_den(edit self) {
  edit den = @bites[@bites.size - 1].ball
  for _ in 0..most_trimmed {
    if fits(@form, :under_rind, den) { return }
    den.radius -= 1
  }
}

fn Dig.back_up(edit self, arcs: Int) {
  @bites.truncate(max(entry_beads, @bites.size - arcs * arc_beads))
}

// Veers by `curve` and eats one more ball. Returns false if something is in the way.
fn Dig.bite(edit self, curve: Vector, radius: F64, distance: F64) -> Bool {
  last = @bites[@bites.size - 1]
  heading = last.heading.plus(curve).unit()
  next = Ball.around(last.ball.center.point().plus(heading.times(distance)), radius)
  if not @has_room(next) { return false }
  @bites.push(Bite { ball: next, heading })
  true
}

fn Dig.has_room(self, next: Ball) -> Bool {
  with_wall = Ball.around(next.center.point(), next.radius_mm() + wall_thickness)

  // The latest beads are bound to be close, so only the ones before them count.
  earlier = @bites[..max(0, @bites.size - arc_beads)]
  @pockets.all(pocket => next.is_apart(pocket))
    and earlier.all(bite => with_wall.is_apart(bite.ball))
    and @keeps_to_flesh(next)
}

fn Dig.keeps_to_flesh(self, next: Ball) -> Bool {
  is_entering = @bites.size < entry_beads
  match habit_of(@form.mold).steering {
    :probes => is_clear_by_probes(@form, next, is_entering)
    :leeway => is_clear_by_leeway(@form, next, is_entering)
  }
}

fn is_clear_by_probes(form: Form, next: Ball, is_entering: Bool) -> Bool {
  seems_clear_of_chambers(form, next) and (is_entering or seems_under_rind(form, next))
}

fn is_clear_by_leeway(form: Form, next: Ball, is_entering: Bool) -> Bool {
  (to_chamber, to_rind) = leeway(form, next.center.point())
  room = if is_entering { to_chamber } else { min(to_chamber, to_rind) }
  if room <= next.radius_mm() + 1.0 { return false }

  // Trimming is slow, so a den has to fit as it is.
  next.radius_mm() < den_radius or fits_easily(form, next)
}

fn random_direction(edit rng: Rng) -> Vector {
  Vector(rng.float() - 0.5, rng.float() - 0.5, rng.float() - 0.5).unit()
}
