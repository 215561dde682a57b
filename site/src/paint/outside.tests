import random
import ../fruit/mold { Mold }

fn seen_at(point: Vector, melon: Melon, knife: Knife) -> Color {
  color_along(Ray { middle: point.across(camera.normal) }, melon, knife.plane())
}

test "the cut face has the slice's own colors" {
  grown = Melon.ripe(:box, 1)
  cut = Knife { turn: 20.0, tilt: -10.0 }.pushed_to(15.0)
  point = cut.plane().point_at(each(-60.0, 0.0, 45.0), each(-30.0, 70.0))
  expect seen_at(point, grown, cut) == color_at(grown, Spot.near(point))
}

test "the cut face goes right out to the skin" {
  (grown, edge) = (Melon.ripe(:box, 1), Vector { x: 88.8 })
  expect seen_at(edge, grown, Knife {}) == color_at(grown, Spot.near(edge))
}

test "in every mold, all of a cut that faces the viewer has the slice's colors" {
  grown = Melon.ripe(each(Mold.all), 1)
  var rng = random.new(1)
  for level in [0.3, 0.6, 0.9, 0.99, 0.999] {
    for _ in 0..400 {
      way = Vector(rng.normal(), rng.normal(), rng.normal()).unit()
      spot = Spot.near(grown.form.from_plan(way.times(level)))
      cut = Knife { pivot: spot.point(), turn: 360.0 * rng.float(), tilt: 360.0 * rng.float() }
      if cut.plane().normal.dot(camera.normal) > 0.0 {
        expect seen_at(spot.point(), grown, cut) == color_at(grown, spot)
      }
    }
  }
}

test "no flesh shows when the knife misses the fruit, or when the cut faces away" {
  cut = each(Knife {}.pushed_to(-100.0), Knife { turn: 180.0 })
  seen = seen_at(Vector {}, Melon.ripe(:box, 1), cut)
  expect seen.opacity == 1.0 and seen.green > seen.red
}

test "only the glass is left when the knife has gone right through" {
  seen = seen_at(Vector {}, Melon.ripe(:box, 1), Knife {}.pushed_to(92.0))
  expect 0.0 < seen.opacity < 0.5
}
