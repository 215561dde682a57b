import random
import ../fruit/samples { forms, random_offset, random_way }

const mouth_color = hex(0x3a2410)

fn seen_at(point: Vector, melon: Melon, knife: Knife) -> Color {
  camera = camera_for(knife.plane())
  color_along(
    Ray { camera, middle: point.across(camera.normal) },
    melon,
    melon.form.mold.flesh(),
    knife.plane(),
  )
}

test "in every mold, and at any angle, all of the cut face has the slice's colors" {
  form = each(forms)
  grown = Melon.ripe(form.mold, 1, shape: form.shape)
  var rng = random.new(1)
  for level in [0.3, 0.6, 0.9, 0.99, 0.999] {
    for _ in 0..400 {
      way = random_way(edit rng)
      spot = Spot.near(grown.form.from_plan(way.times(level)))
      cut = Knife { pivot: spot.point(), turn: 360.0 * rng.float(), tilt: 360.0 * rng.float() }
      expect seen_at(spot.point(), grown, cut) == color_at(grown, grown.form.mold.flesh(), spot)
    }
  }
}

test "the camera is always in front of the cut, and never sees less of it than it would from home" (
  turn: i16,
  tilt: i16,
) {
  cut = Knife { turn: F64(turn), tilt: F64(tilt) }.plane()
  from_home = home.normal.dot(cut.normal)
  expect camera_for(cut).normal.dot(cut.normal) > from_home.abs() - 1e-9
  if from_home > 0.0 { expect camera_for(cut) == home }
}

test "at any angle, all that's solid beside the cut face is skin, or the hole in it" {
  form = each(forms)
  grown = Melon.ripe(form.mold, 1, shape: form.shape)
  var rng = random.new(1)
  for _ in 0..2000 {
    // The first of these is edge on.
    (turn, tilt) = if rng.below(10) == 0 {
      (126.0, 0.0)
    } else {
      (360.0 * rng.float(), 360.0 * rng.float())
    }

    cut = Knife { turn, tilt }.pushed_to(160.0 * rng.float() - 80.0)
    (plane, sight) = (cut.plane(), camera_for(cut.plane()).normal)
    point = random_offset(edit rng).times(50.0)
    on_blade = point.minus(sight.times(plane.locate(point).z / sight.dot(plane.normal)))
    if grown.form.level(on_blade) <= 1.0 { continue }
    seen = seen_at(point, grown, cut)
    expect seen.opacity < 1.0 or seen.green > seen.red or seen == mouth_color
  }
}

test "no flesh shows when the knife misses the fruit" {
  cut = Knife { turn: each(0.0, 180.0) }.pushed_to(-100.0)
  seen = seen_at(Vector {}, Melon.ripe(:box, 1), cut)
  expect seen.opacity == 1.0 and seen.green > seen.red
}

test "only the glass is left when the knife has gone right through" {
  seen = seen_at(Vector {}, Melon.ripe(:box, 1), Knife {}.pushed_to(92.0))
  expect 0.0 < seen.opacity < 0.5
}

// Where a line of sight first meets what the knife has left of the fruit, found in tiny steps.
fn first_fruit(point: Vector, form: Form, cut: Plane) -> Vector? {
  sight = camera_for(cut).normal
  for step in -2720..=2720 {
    here = point.across(sight).minus(sight.times(0.05 * F64(step)))
    if cut.locate(here).z <= 0.0 and form.level(here) <= 1.0 { return here }
  }

  none
}

// Whether the tunnel is within a tenth of a millimeter.
fn is_at_tunnel(melon: Melon, point: Vector) -> Bool {
  melon.beads().any(bead => bead.center.point().distance(point) <= bead.radius_mm() + 0.1)
}

test "Crescent's buried tunnel doesn't show through its skin" {
  (number, turn, tilt, push) = each((51, -41.0, -142.0, -123.0), (13, 149.0, -51.0, -66.0))
  (grown, cut) = (Melon.ripe(:crescent, number), Knife { turn, tilt }.pushed_to(push).plane())
  for i, pixel in picture(grown, :yellow, cut, 112) {
    if pixel != mouth_color.pixel() { continue }
    (x, y) = position_of(i, 112)
    expect first_fruit(camera_for(cut).point_at(x, y), grown.form, cut) is some(skin)
      and is_at_tunnel(grown, skin)
  }
}

test "in every mold and at any cut, the skin is dark only where the tunnel really breaks it" {
  set_time_limit(2m)
  form = each(forms)
  grown = Melon.ripe(form.mold, 1, shape: form.shape)
  var rng = random.new(1), mouths = 0
  for _ in 0..20_000 {
    cut = Knife { turn: 360.0 * rng.float(), tilt: 360.0 * rng.float() }.pushed_to(
      -136.0 * rng.float()
    )

    // Half of these look at the first beads, which are nearest to the skin.
    bead = grown.beads()[rng.below([20, grown.beads().size][rng.below(2)])]
    point = bead.center.point().plus(random_offset(edit rng).times(2.0))
    if seen_at(point, grown, cut) != mouth_color { continue }
    expect first_fruit(point, form, cut.plane()) is some(skin) and is_at_tunnel(grown, skin)
    mouths += 1
  }

  expect mouths > 100
}

test "in every mold, a line of sight stops right at the skin, and passes through none of the fruit" {
  set_time_limit(2m)
  form = Form { ..each(forms), ripeness: each(0.6, 1.0) }
  var rng = random.new(1)
  for _ in 0..1500 {
    camera = Knife { turn: 360.0 * rng.float(), tilt: 360.0 * rng.float() }.plane()
    ray = Ray { camera, middle: camera.point_at(50.0 * rng.normal(), 50.0 * rng.normal()) }
    hit = ray.first_hit(form, -reach, reach)
    is_fruit = List.filled_by(273, mm => form.level(ray.at(F64(mm) - reach)) <= 1.0)
    if hit is some(distance) {
      expect form.level(ray.at(distance)) <= 1.0 < form.level(ray.at(distance - 0.05))
    }

    // It may graze the fruit for less than a millimeter.
    for mm in 1..is_fruit.size {
      if is_fruit[mm - 1] and is_fruit[mm] {
        expect hit is some(distance) and distance <= F64(mm) - reach
      }
    }
  }
}
