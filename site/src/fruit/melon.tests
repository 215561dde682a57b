import ./vector { Vector }

test "the box has a chamber, flesh, rind and air, from the middle down" {
  grown = Melon.unripe(Form { mold: :box }, 1)
  found = [-22.0, -45.0, -85.0, -90.0].map(y => grown.tissue_at(Spot.near(Vector { y })))
  expect found == [:chamber(0), :flesh, :rind, :air]
}

test "a number always gives the same melon, and another number a different one" {
  expect Melon.ripe(:star, 7).beads() == Melon.ripe(:star, 7).beads()
  expect Melon.ripe(:star, 7).beads() != Melon.ripe(:star, 8).beads()
}

test "the den of Star no. 76, which once cut into the rind, is smaller but hasn't moved" {
  grown = Melon.ripe(:star, 76)
  expect grown.tissue_at(Spot.near(Vector(65.66, -19.89, 44.57))) == :rind
  expect grown.beads().last() == Ball.around(Vector(55.64, -15.46, 43.84), 10.68)
  expect grown.beads().size == 145
}
