import random
import ./mold { reach }
import ./samples { cog, forms, hard_shapes, random_way, shape_of }
import ./shape { Handle, spoke }

fn directions() -> List<Vector> {
  var rng = random.new(1)
  List.filled_by(3000, _ => random_way(edit rng))
}

fn share_of_mold(form: Form, direction: Vector) -> F64 {
  form.mold.gauge(form.shape, form.mold.straighten(form.shape, form.from_plan(direction)))
}

test "bending neither tears nor folds the plan: each place comes back to itself" {
  form = Form { ..each(forms), ripeness: each(0.0, 0.5, 1.0) }
  for i, direction in directions() {
    place = direction.times(F64(i % 11) / 10.0)
    expect form.to_plan(form.from_plan(place)).distance(place) < 1e-9
  }
}

test "a fruit only ever swells, never passes the wall, and ends by filling its mold" {
  ripe = each(forms)
  for direction in directions() {
    var before = 0.0
    for step in 0..=10 {
      share = share_of_mold(Form { ..ripe, ripeness: F64(step) / 10.0 }, direction)
      expect before < share <= 1.0
      before = share
    }

    expect before > 0.99
  }
}

test "every fruit is within reach" {
  form = each(forms)
  var farthest = 0.0
  for direction in directions() { farthest = max(farthest, form.from_plan(direction).length()) }
  expect farthest < reach
}

test "a melon from the box has flat sides" {
  form = Form { mold: :box }
  for y in [-40.0, 0.0, 40.0] {
    expect form.level(Vector(88.5, y, 20.0)) < 1.0 < form.level(Vector(89.5, y, 20.0))
  }
}

test "no mold squeezes the plan past its least scale" {
  form = each(forms)
  ways = directions()
  for i, direction in ways {
    for j, level in [0.001, 0.4, 0.8, 1.0, 1.2] {
      place = direction.times(level)
      point = form.from_plan(place)
      for k in 0..20 {
        moved = point.plus(ways[(100 * i + 20 * j + k) % ways.size].times(0.01))
        expect form.to_plan(moved).distance(place) * least_scale(form.mold) < 0.95 * 0.01
      }
    }
  }
}

// How far the plan moves for a millimeter in the worst direction, found by repeated stretching.
fn squeeze_at(form: Form, point: Vector) -> F64 {
  (here, axes) = (form.to_plan(point), [Vector { x: 1.0 }, Vector { y: 1.0 }, Vector { z: 1.0 }])
  moves = axes.map(axis => form.to_plan(point.plus(axis.times(1e-4))).minus(here).times(1e4))
  var way = Vector(0.5, 0.7, 0.3).unit(), moved = Vector {}
  for _ in 0..12 {
    moved = moves[0].times(way.x).plus(moves[1].times(way.y)).plus(moves[2].times(way.z))
    way = Vector(moves[0].dot(moved), moves[1].dot(moved), moves[2].dot(moved)).unit()
  }

  moved.length()
}

// A stretch of wall depends on four handles, and the squeeze is worst far out, at the most twist.
test "none of the walls that Mine can have squeezes the plan past its least scale" {
  set_time_limit(3m)
  var rng = random.new(1)
  for wall in 0..9 * 9 * 9 * 9 {
    pattern = List.filled_by(
      4,
      at => Handle.of(80 + 5 * (wall / Int(9).pow(at) % 9)) else panic("no handle"),
    )
    form = Form {
      mold: :mine,
      shape: shape_of(pattern, twist: if wall % 2 == 0 { 90 } else { -90 }),
    }

    for _ in 0..20 {
      way = Vector { ..spoke(1.0 + rng.float()), z: 0.7 * rng.normal() }.unit()
      expect squeeze_at(form, form.from_plan(way.times(1.2))) * least_scale(:mine) < 0.95
    }
  }
}

test "in the first cut, Mine's skin is within 1 mm of its wall, and so of each handle" (
  shape: Shape,
) {
  form = Form { mold: :mine, shape }
  for step in 0..60 {
    hour = F64(step) / 5.0
    wall = if step % 5 == 0 { F64(shape.handles[step / 5]) } else { shape.radius(hour) }
    expect form.level(spoke(hour).times(wall - 1.0)) < 1.0 < form.level(spoke(hour).times(wall))
  }
}

test "Mine is 160 mm from front to back, and its edges are rounded as the box's are" {
  (form, side) = (Form { mold: :mine, shape: each(hard_shapes) }, each(-1.0, 1.0))
  expect form.level(Vector { z: 79.9 * side }) < 1.0 < form.level(Vector { z: 80.1 * side })

  // An edge is cut back to 91.7% of the way out.
  for (share, is_inside) in [(0.91, true), (0.92, false)] {
    edge = cog.twisted(Vector(0.0, 80.0, 80.0 * side).times(share), 1.0)
    expect (Form { mold: :mine, shape: cog }.level(edge) < 1.0) == is_inside
    expect (Form { mold: :box }.level(Vector(0.0, 89.0, 89.0).times(share)) < 1.0) == is_inside
  }
}
