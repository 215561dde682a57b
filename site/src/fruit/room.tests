import random
import ./estimates { seems_under_rind }
import ./samples { forms, random_offset, random_way }
import ./vector { Vector }

test "the room round a spot is clear right out to its wall" {
  (form, zone) = (each(forms), each(Zone.all))
  var rng = random.new(1)
  ways = List.filled_by(1500, _ => random_way(edit rng))
  for way in ways {
    center = Spot.near(form.from_plan(way.times(1.3 * rng.float())))
    room = room_around(form, zone, center) else continue
    for _ in 0..30 {
      wall = center.point().plus(ways[rng.below(ways.size)].times(room.radius_mm()))
      expect allows(zone, layer_at(form.to_plan(wall)))
    }
  }
}

fn zones_that_fit(y: F64) -> List<Zone> {
  Zone.all.filter(zone => fits(Form { mold: :box }, zone, Ball.around(Vector { y }, 5.0)))
}

// The box's flesh ends 78.3 mm from its middle, its skin at 89 mm, and its lowest chamber at 38.3.
test zones_that_fit {
  73.2  => [:under_rind, :under_skin, :open_to_air]
  73.4  => [:under_skin, :open_to_air]
  83.9  => [:under_skin, :open_to_air]
  84.1  => [:open_to_air]
  -43.4 => [:under_rind, :under_skin, :open_to_air]
  -43.2 => []
}

test "a ball fits easily with a millimeter to spare, but not with a fiftieth" {
  (y, is_easy) = each((72.2, true), (73.3, false), (73.4, false))
  expect fits_easily(Form { mold: :box }, Ball.around(Vector { y }, 5.0)) == is_easy
  expect zones_that_fit(y).has(:under_rind) == (y < 73.4)
}

test "a ball doesn't fit if the rind bulges into it between the probes" {
  (star, den) = (Form { mold: :star }, Ball.around(Vector(55.64, -15.46, 43.84), 11.0))
  bulge = Spot.near(Vector(65.66, -19.89, 44.57))
  expect den.holds(bulge) and layer_of(star, bulge) == :rind
  expect seems_under_rind(star, den) and not fits(star, :under_rind, den)
}

test "a ball doesn't fit if it swallows a chamber, though its wall and its center are flesh" {
  expect not fits(Form { mold: :globe }, :under_rind, Ball.around(Vector {}, 80.0))
}

test "no place is nearer to a chamber than its gap says" {
  var rng = random.new(1)
  places = List.filled_by(20_000, _ => random_offset(edit rng).times(0.3))
  hollow = places.filter(place => layer_at(place) is :chamber(_))
  expect hollow.size > 1000
  for place in places[..2000] {
    gap = in_lobe(place).chamber_gap()
    expect hollow.all(other => other.distance(place) >= gap)
  }
}
