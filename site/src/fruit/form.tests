import random
import ./mold { reach }

fn directions() -> List<Vector> {
  var rng = random.new(1)
  List.filled_by(3000, _ => Vector(rng.normal(), rng.normal(), rng.normal()).unit())
}

fn share_of_mold(form: Form, direction: Vector) -> F64 {
  form.mold.gauge(form.mold.straighten(form.from_plan(direction)))
}

test "bending neither tears nor folds the plan: each place comes back to itself" {
  form = Form { mold: each(Mold.all), ripeness: each(0.0, 0.5, 1.0) }
  for i, direction in directions() {
    place = direction.times(F64(i % 11) / 10.0)
    expect form.to_plan(form.from_plan(place)).distance(place) < 1e-9
  }
}

test "a fruit only ever swells, never passes the wall, and ends by filling its mold" {
  shape = each(Mold.all)
  for direction in directions() {
    var before = 0.0
    for step in 0..=10 {
      share = share_of_mold(Form { mold: shape, ripeness: F64(step) / 10.0 }, direction)
      expect before < share <= 1.0
      before = share
    }

    expect before > 0.99
  }
}

test "every fruit is within reach" {
  form = Form { mold: each(Mold.all) }
  var farthest = 0.0
  for direction in directions() { farthest = max(farthest, form.from_plan(direction).length()) }
  expect farthest < reach
}

test "a melon from the box has flat sides" {
  form = Form { mold: :box }
  for y in [-40.0, 0.0, 40.0] {
    expect form.level(Vector(88.5, y, 20.0)) < 1.0 < form.level(Vector(89.5, y, 20.0))
  }
}

test "no mold squeezes the plan past its least scale" {
  form = Form { mold: each(Mold.all) }
  ways = directions()
  for i, direction in ways {
    for j, level in [0.001, 0.4, 0.8, 1.0, 1.2] {
      place = direction.times(level)
      point = form.from_plan(place)
      for k in 0..20 {
        moved = point.plus(ways[(100 * i + 20 * j + k) % ways.size].times(0.01))
        expect form.to_plan(moved).distance(place) * least_scale(form.mold) < 0.95 * 0.01
      }
    }
  }
}
