// The first seven molds have only 693 melons, so a rule that holds in each of them always holds
// there. Mine's can only be sampled. Growing takes most of the time, and so each melon is grown
// once for all of these rules.
import random
import ./fruit/ball { Ball, Spot }
import ./fruit/finder { Finder }
import ./fruit/form { Form }
import ./fruit/melon { Contact, Melon, last_number }
import ./fruit/mold { Mold }
import ./fruit/plan { in_lobe, layer_at }
import ./fruit/samples { hard_shapes, random_shape }
import ./fruit/vector { Vector }
import ./hints
import ./knife { Knife }
import ./paint/inside { color_at }
import ./pins { Find, aim, find_at }

test "every melon of each mold as it comes has all its seeds, and a tunnel that can be followed" {
  set_time_limit(10m)
  mold = each(Mold.all)
  for number in 1..=last_number { check_rules(Melon.ripe(mold, number), number) }
}

test "so does Mine, in the shapes that are hardest to grow" {
  set_time_limit(5m)
  shape = each(hard_shapes)
  for number in 1..=last_number by 7 { check_rules(Melon.ripe(:mine, number, shape), number) }
}

test "so does Mine, in shapes that are drawn at random" {
  set_time_limit(5m)
  var rng = random.new(1)
  for number in 1..=last_number {
    check_rules(Melon.ripe(:mine, number, shape: random_shape(edit rng)), number)
  }
}

fn check_rules(grown: Melon, number: Int) {
  expect grown.seeds.all.size == 105 and 144 < grown.beads().size <= 201
  expect (number, met_on_a_walk(grown)) == (number, ["air", "tunnel", "den"])
  expect (number, stray_beads(grown)) == (number, [])
  expect (number, runs_into_itself(grown.beads())) == (number, false)
  expect (number, pinned_by_hints(grown)) == (number, whole_trail)

  // The tunnel winds, so its ends are much nearer each other than it is long.
  path = grown.beads().map(bead => bead.center.point())
  expect (number, path[0].distance(path[path.size - 1]) < 220.0) == (number, true)

  // The first cut shows the tunnel's mouth, and never the den.
  expect path[1].z.abs() < 2.0 and path[path.size - 1].z.abs() > 11.0

  // A click on the ring that marks the mouth pins the first stretch, and the grub is at home.
  expect (number, find_at(grown, Vector { ..path[2], z: 0.0 })) == (number, some(:stretch(0)))
  belly = color_at(grown, :red, Spot.near(path[path.size - 1].plus(Vector { y: -4.8 })))
  expect (number, belly.red > 200.0 and belly.green > 170.0) == (number, true)
}

const whole_trail = List.filled_by(8, i => Find.stretch(i)) + [Find.grub]

fn met_on_a_walk(grown: Melon) -> List<Text> {
  path = grown.beads().map(bead => bead.center.point())
  var pockets = Finder(grown.seeds.pockets), beads = Finder(grown.beads())
  var met = List<Text>()
  for step in 0..(path.size - 1) * 10 {
    (from, to) = (path[step / 10], path[step / 10 + 1])
    spot = Spot.near(from.plus(to.minus(from).times(F64(step % 10) / 10.0)))
    contact = Contact { pocket: pockets.nearest(spot), bead: beads.nearest(spot) }
    name = match grown.tissue_with(spot, contact) {
      :air => "air"
      :tunnel(_) => "tunnel"
      :den => "den"
      else => "blocked"
    }

    if met.is_empty() or met[met.size - 1] != name { met.push(name) }
  }

  met
}

// The beads whose wall is in a layer where it shouldn't be. This shares nothing with room.stet, so
// it doesn't rest on what the proofs suppose.
fn stray_beads(grown: Melon) -> List<Size> {
  var strays = List<Size>()
  for i, bead in grown.beads() {
    outermost = peak(bead, point => grown.form.level(point))
    by_chamber = peak(bead, point => -in_lobe(grown.form.to_plan(point)).chamber_level())
    is_stray = [outermost, by_chamber].any(point => match layer_at(grown.form.to_plan(point)) {
      :air => i >= 6
      :rind => i >= 16
      :flesh => false
      :chamber(_) => true
    })

    if is_stray { strays.push(i) }
  }

  strays
}

// Climbs over a ball's wall to where `height` is greatest.
fn peak(ball: Ball, height: fn(Vector) -> F64) -> Vector {
  var point = ball.center.point()
  for _ in 0..4 {
    here = height(point)
    uphill = Vector {
      x: height(point.plus(Vector { x: 0.01 })) - here,
      y: height(point.plus(Vector { y: 0.01 })) - here,
      z: height(point.plus(Vector { z: 0.01 })) - here,
    }

    point = ball.center.point().plus(uphill.unit().times(ball.radius_mm()))
  }

  point
}

test "a climb finds where Star no. 76's den cut into the rind before it was trimmed" {
  star = Form { mold: :star }
  top = peak(Ball.around(Vector(55.64, -15.46, 43.84), 11.0), point => star.level(point))
  expect layer_at(star.to_plan(top)) == :rind
}

fn runs_into_itself(beads: [Ball]) -> Bool {
  for later in 10..beads.size {
    if not beads[..later - 9].all(earlier => earlier.is_apart(beads[later])) { return true }
  }

  false
}

// What a visitor finds who takes each hint in turn, and pins what's under the crosshair.
fn pinned_by_hints(grown: Melon) -> List<Find> {
  var cuts = List<Knife>()
  for stretch in 0..8 {
    cuts.push(hints.cut_along(grown, stretch, cuts.last() else Knife {}))
  }

  cuts.push(hints.cut_through_grub(grown))
  cuts.filter_map(cut => aim(grown, cut)?.find)
}
