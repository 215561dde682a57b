import ./mold { Mold }
import ./plan

fn sown_in(mold: Mold, number: Int) -> Seeds {
  var rng = random.new(number)
  Seeds.sown(Form { mold }, edit rng)
}

test "every row has its seven seeds, and each is centered in the flesh" {
  shape = each(Mold.all)
  seeds = sown_in(shape, each(1..=10))
  for row in 0..row_count { expect seeds.all.count(seed => seed.row == row) == 7 }
  for pocket in seeds.pockets {
    expect plan.layer_at(Form { mold: shape }.to_plan(pocket.center.point())) == :flesh
  }
}

test "a row is flat in the globe, and the twist bends it" {
  // The third row lies in the plane x = 0 of the plan, and the fourth seed is in its middle.
  flat = sown_in(:globe, 1).pockets[14..21].map(pocket => pocket.center.point().x)
  bent = sown_in(:twist, 1).pockets[14..21].map(pocket => pocket.center.point().x)
  expect flat.all(x => x.abs() < 3.0)
  expect bent[0] < -15.0 and bent[3].abs() < 3.0 and bent[6] > 15.0
}

test "a seed that would touch another doesn't grow" {
  var seeds = Seeds {}
  seed = Seed { row: 0, outward: Vector { x: 1.0 }, flat_side: Vector { z: 1.0 } }
  for x in [0.0, 10.0, 10.01] { seeds.add_if_room(seed, Ball.around(Vector { x }, 5.0)) }
  expect seeds.pockets.map(pocket => pocket.center.x) == [0, 1001]
}

test "a seed's coat is inside its pocket, so none of it is clipped" {
  seeds = sown_in(each(Mold.all), 1)
  var rng = random.new(1)
  for id, pocket in seeds.pockets {
    for _ in 0..30 {
      edge = Vector(rng.normal(), rng.normal(), rng.normal()).unit().times(pocket.radius_mm())
      expect seeds.level(id, Spot.near(pocket.center.point().plus(edge))) > 1.0
    }
  }
}
