import ./vector { Vector }

const box = Form { mold: :box }

fn beads_along(path: [Vector]) -> List<Ball> {
  List.filled_by(path.size, i => Ball.around(path[i], if i == path.size - 1 { 10.0 } else { 5.0 }))
}

// A shaft that goes straight down from `top`, which is just outside the box if it's 90.
fn shaft(count: Int, top: F64 = 90.0) -> List<Ball> {
  beads_along(List.filled_by(count, i => Vector { y: top - 2.0 * F64(i) }))
}

test "a shaft from the skin into the flesh is a tunnel" {
  expect Tunnel.checked(box, [], shaft(25)) is not none
}

test "a tunnel has to open to the air" {
  expect Tunnel.checked(box, [], shaft(25, top: 80.0)) is none
  expect Tunnel.checked(box, [], []) is none
}

test "a tunnel can't have a gap" {
  var beads = shaft(25)
  beads.remove_range(10, 12)
  expect Tunnel.checked(box, [], beads) is none
}

test "a tunnel may pass a seed, but not graze it" {
  expect Tunnel.checked(box, [Ball.around(Vector(11.01, 60.0, 0.0), 6.0)], shaft(25)) is not none
  expect Tunnel.checked(box, [Ball.around(Vector(11.0, 60.0, 0.0), 6.0)], shaft(25)) is none
}

test "a tunnel can't break into a chamber" { expect Tunnel.checked(box, [], shaft(55)) is none }

// Tries a shaft that goes up and down. Each leg is a number of steps, and how far each one rises.
fn is_tunnel(legs: [(Int, F64)]) -> Bool {
  var path: List<Vector> = [Vector { y: 90.0 }]
  for (steps, rise) in legs {
    for _ in 0..steps { path.push(Vector { y: path[path.size - 1].y + rise }) }
  }

  Tunnel.checked(box, [], beads_along(path)) is not none
}

test "past its entry, a tunnel can't touch the rind" {
  // The rind begins at a height of 78.3.
  expect is_tunnel([(20, -2.0), (10, 2.32), (10, -2.0)])
  expect not is_tunnel([(20, -2.0), (10, 2.34), (10, -2.0)])
}

test "a tunnel has to be under the skin after 6 beads, and through the rind after 16" {
  expect is_tunnel([(6, -1.1), (20, -2.0)]) and not is_tunnel([(6, -0.9), (20, -2.0)])
  expect is_tunnel([(16, -1.06), (10, -2.0)]) and not is_tunnel([(16, -1.03), (10, -2.0)])
}

test "the entry can't come back out through the skin, or even turn toward it" {
  expect not is_tunnel([(2, -4.0), (2, 4.0), (12, -4.0)])
  expect not is_tunnel([(4, -4.0), (4, 4.0), (12, -4.0)])
  expect not is_tunnel([(14, -2.0), (1, 0.1), (10, -2.0)])
  expect is_tunnel([(15, -2.0), (1, 0.1), (10, -2.0)])
}

test "a tunnel has one den, at its end" {
  var beads = shaft(25)
  (at, radius) = each((24, 999), (20, 1000))
  beads[at].radius = radius
  expect Tunnel.checked(box, [], beads) is none
}
