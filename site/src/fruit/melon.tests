import ./vector { Vector }

test "every melon that the page can grow has all its seeds, and a tunnel" {
  set_time_limit(5m)
  shape = each(Mold.all)
  for number in 1..=last_number {
    grown = Melon.ripe(shape, number)
    expect grown.seeds.all.size == 105 and grown.beads().size > 144
  }
}

test "a walk down the tunnel goes from the air to the den, and meets nothing else" {
  grown = Melon.ripe(each(Mold.all), 1)
  path = grown.beads().map(bead => bead.center.point())
  var met = List<Text>()
  for step in 0..=(path.size - 1) * 10 - 1 {
    (from, to) = (path[step / 10], path[step / 10 + 1])
    name = match grown.tissue_at(
      Spot.near(from.plus(to.minus(from).times(F64(step % 10) / 10.0)))
    ) {
      :air => "air"
      :tunnel(_) => "tunnel"
      :den => "den"
      else => "blocked"
    }

    if met.is_empty() or met[met.size - 1] != name { met.push(name) }
  }

  expect met == ["air", "tunnel", "den"]
}

test "the box has a chamber, flesh, rind and air, from the middle down" {
  grown = Melon.unripe(Form { mold: :box }, 1)
  found = [-22.0, -45.0, -85.0, -90.0].map(y => grown.tissue_at(Spot.near(Vector { y })))
  expect found == [:chamber(0), :flesh, :rind, :air]
}

test "a number always gives the same melon, and another number a different one" {
  expect Melon.ripe(:star, 7).beads() == Melon.ripe(:star, 7).beads()
  expect Melon.ripe(:star, 7).beads() != Melon.ripe(:star, 8).beads()
}

test "the first cut shows the tunnel's mouth, and never the den" {
  beads = Melon.ripe(each(Mold.all), each(1..=5)).beads().map(bead => bead.center.point())
  expect beads[1].z.abs() < 2.0 and beads[beads.size - 1].z.abs() > 11.0
}

test "the den of Star no. 76, which once cut into the rind, is smaller but hasn't moved" {
  grown = Melon.ripe(:star, 76)
  expect grown.tissue_at(Spot.near(Vector(65.66, -19.89, 44.57))) == :rind
  expect grown.beads().last() == Ball.around(Vector(55.64, -15.46, 43.84), 10.68)
  expect grown.beads().size == 145
}
