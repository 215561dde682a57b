import ./vector { Vector }

const box = Form { mold: :box }

// A shaft that goes straight down from `top`, which is just outside the box if it's 90.
fn shaft(count: Int, top: F64 = 90.0) -> List<Ball> {
  List.filled_by(count, i => Ball.around(Vector { y: top - 2.0 * F64(i) }, 5.0))
}

test "a shaft from the skin into the flesh is a tunnel" {
  expect Tunnel.checked(box, [], shaft(25)) is not none
}

test "a tunnel has to open to the air" {
  expect Tunnel.checked(box, [], shaft(25, top: 80.0)) is none
  expect Tunnel.checked(box, [], []) is none
}

test "a tunnel can't have a gap" {
  var beads = shaft(25)
  beads.remove_range(10, 12)
  expect Tunnel.checked(box, [], beads) is none
}

test "a tunnel may pass a seed, but not graze it" {
  expect Tunnel.checked(box, [Ball.around(Vector(11.01, 60.0, 0.0), 6.0)], shaft(25)) is not none
  expect Tunnel.checked(box, [Ball.around(Vector(11.0, 60.0, 0.0), 6.0)], shaft(25)) is none
}

test "a tunnel can't break into a chamber" { expect Tunnel.checked(box, [], shaft(55)) is none }

test "past its entry, a tunnel can't touch the rind" {
  // This bead is 20.3 mm under the rind.
  var beads = shaft(25)
  beads[entry_beads].radius = 2020
  expect Tunnel.checked(box, [], beads) is not none
  beads[entry_beads].radius = 2040
  expect Tunnel.checked(box, [], beads) is none
}
