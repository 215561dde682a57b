import ./melon { last_number }
import ./mold { Mold }
import ./plan
import ./room { fits, layer_of }
import ./samples { random_shape, random_way }

fn sown_in(mold: Mold, number: Int) -> Seeds {
  var rng = random.new(number)
  Seeds.sown(Form { mold }, edit rng)
}

test "every row has its seven seeds, and each is centered in the flesh" {
  mold = each(Mold.all)
  seeds = sown_in(mold, each(1..=10))
  for row in 0..row_count { expect seeds.all.count(seed => seed.row == row) == 7 }
  for pocket in seeds.pockets {
    expect plan.layer_at(Form { mold }.to_plan(pocket.center.point())) == :flesh
  }
}

test "a row is flat in the globe, and the twist bends it" {
  // The third row lies in the plane x = 0 of the plan, and the fourth seed is in its middle.
  flat = sown_in(:globe, 1).pockets[14..21].map(pocket => pocket.center.point().x)
  bent = sown_in(:twist, 1).pockets[14..21].map(pocket => pocket.center.point().x)
  expect flat.all(x => x.abs() < 3.0)
  expect bent[0] < -15.0 and bent[3].abs() < 3.0 and bent[6] > 15.0
}

test "a seed that would touch another doesn't grow" {
  var seeds = Seeds {}
  seed = Seed { row: 0, outward: Vector { x: 1.0 }, flat_side: Vector { z: 1.0 } }
  for x in [0.0, 10.0, 10.01] { seeds.add_if_room(seed, Ball.around(Vector { x }, 5.0)) }
  expect seeds.pockets.map(pocket => pocket.center.x) == [0, 1001]
}

test "a seed's coat is inside its pocket, so none of it is clipped" {
  seeds = sown_in(each(Mold.all), 1)
  var rng = random.new(1)
  for id, pocket in seeds.pockets {
    for _ in 0..30 {
      edge = random_way(edit rng).times(pocket.radius_mm())
      expect seeds.level(id, Spot.near(pocket.center.point().plus(edge))) > 1.0
    }
  }
}

// A pocket may reach into the rind though its seed doesn't, so these balls hug the seed more
// closely. Each has how far outward and sideways it is, and its radius, as shares of the pocket's.
const husk_shape = [
  (-0.5, 0.0, 0.41), (-0.08, 0.0, 0.56), (0.25, -0.1, 0.485), (0.25, 0.1, 0.485),
  (0.44, -0.08, 0.46), (0.44, 0.08, 0.46),
]

fn husk(seeds: Seeds, id: Size) -> List<Ball> {
  (seed, pocket) = (seeds.all[id], seeds.pockets[id])
  husk_shape.map(((out, side, radius)) => {
    offset = seed.outward.times(out).plus(seed.outward.cross(seed.flat_side).times(side))
    size = pocket.radius_mm()
    Ball.around(pocket.center.point().plus(offset.times(size)), radius * size)
  })
}

// The seed's last spot on a random line out from its center.
fn spot_on_coat(seeds: Seeds, id: Size, edit rng: Rng) -> Spot {
  pocket = seeds.pockets[id]
  var inside = pocket.center.point()
  var step = random_way(edit rng).times(pocket.radius_mm())
  for _ in 0..10 {
    step = step.times(0.5)
    if seeds.level(id, Spot.near(inside.plus(step))) <= 1.0 { inside = inside.plus(step) }
  }

  Spot.near(inside)
}

test "a seed is all inside its husk" {
  seeds = sown_in(each(Mold.all), 1)
  var rng = random.new(1)
  for id in 0..seeds.all.size {
    balls = husk(seeds, id)
    for _ in 0..200 {
      spot = spot_on_coat(seeds, id, edit rng)
      expect balls.any(part => part.holds(spot))
    }
  }
}

test "the whole of every seed is in the flesh, in every ripe melon" {
  set_time_limit(5m)
  mold = each(Mold.all)
  for number in 1..=last_number {
    seeds = sown_in(mold, number)
    for id in 0..seeds.all.size {
      strays = husk(seeds, id).filter(part => not fits(Form { mold }, :under_rind, part))
      expect (number, id, strays) == (number, id, [])
    }
  }
}

test "the seeds stay in the flesh while the fruit swells" {
  set_time_limit(2m)
  mold = each(Mold.all)
  for number in 1..=last_number {
    form = Form { mold, ripeness: F64(number - 1) / F64(last_number) }
    var rng = random.new(number)
    seeds = Seeds.sown(form, edit rng)
    expect seeds.all.size == 105
    for id in 0..seeds.all.size {
      for _ in 0..10 {
        expect layer_of(form, spot_on_coat(seeds, id, edit rng)) == :flesh
      }
    }
  }
}

test "in any shape of Mine, swelling or ripe, all 105 seeds are in the flesh and easy to see" {
  set_time_limit(3m)
  var rng = random.new(each(0..40))
  form = Form { mold: :mine, shape: random_shape(edit rng), ripeness: each(rng.float(), 1.0) }
  seeds = Seeds.sown(form, edit rng)
  expect seeds.all.size == 105
  for id, pocket in seeds.pockets {
    expect form.ripeness < 1.0 or pocket.radius_mm() > 4.0
    for _ in 0..20 {
      expect layer_of(form, spot_on_coat(seeds, id, edit rng)) == :flesh
    }
  }
}
