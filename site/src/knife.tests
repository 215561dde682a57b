import ./knife_moves { Move, moved }

test "a pushed knife cuts farther from the viewer" {
  expect Knife {}.pushed_to(30.0).plane().point_at(1.0, 2.0) == Vector(1.0, 2.0, -30.0)
  from_the_side = Knife { turn: 90.0 }.pushed_to(30.0).plane()
  expect from_the_side.spot_at(1.0, 2.0) == Spot { x: -3000, y: 200, z: -100 }
  from_above = Knife { tilt: 90.0 }.pushed_to(30.0).plane()
  expect from_above.spot_at(1.0, 2.0) == Spot { x: 100, y: -3000, z: -200 }
}

test "the pivot stays in the slice at any angle" (turn: i16, tilt: i16) {
  pivot = Vector(40.0, -70.0, 25.0)
  plane = Knife { pivot }.angled(F64(turn), F64(tilt)).plane()
  seen = plane.locate(pivot)
  expect plane.point_at(seen.x, seen.y).distance(pivot) < 1e-9
}

test "no run of moves loses the knife or its pivot" (moves: List<Move>) {
  var held = Knife {}
  for move in moves {
    held = moved(held, move)
    expect held.depth().abs() < reach + 1e-6
    expect held.plane().locate(held.pivot).length() < reach + 1e-6
    expect held.turn.abs() <= 180.0 and held.tilt.abs() <= 180.0
  }
}

test "a knife can face any way" (x: i8, y: i8, z: i8) {
  normal = Vector(F64(x), F64(y) + 0.5, F64(z)).unit()
  expect Knife.facing(Vector {}, normal).plane().normal.distance(normal) < 1e-6
}

expect Knife { turn: 170.0 }.toward(Knife { turn: -150.0 }, 0.5).turn == -170.0
