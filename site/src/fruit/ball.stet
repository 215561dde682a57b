// Exact geometry. Seeds and tunnels are made of balls on a fine grid of whole numbers, so that
// "these two never touch" can be proved, with no rounding to allow for.
import ./vector { Vector }

const steps_per_mm = 100.0
pub const limit = 100_000

pub type Coordinate = Int where -limit <= it <= limit
pub type Radius = Int where 0 <= it <= limit

pub data Spot { x: Coordinate = 0, y: Coordinate = 0, z: Coordinate = 0 }
pub data Ball { center: Spot, radius: Radius }

pub fn Spot.near(point: Vector) -> Spot {
  Spot { x: to_steps(point.x), y: to_steps(point.y), z: to_steps(point.z) }
}

fn to_steps(mm: F64) -> Coordinate {
  (mm * steps_per_mm + 0.5).floor().to_int_clamped(-limit, limit)
}

pub fn Spot.point(self) -> Vector { Vector(F64(@x), F64(@y), F64(@z)).times(1.0 / steps_per_mm) }

pub fn Spot.squared_distance(self, other: Spot) -> Int {
  (x, y, z) = (@x - other.x, @y - other.y, @z - other.z)
  x * x + y * y + z * z
}

pub fn Ball.around(point: Vector, mm: F64) -> Ball {
  Ball { center: Spot.near(point), radius: to_steps(mm).abs() }
}

// This rounds down, where Ball.around rounds to the nearest step.
pub fn radius_within(mm: F64) -> Radius { (mm * steps_per_mm).floor().to_int_clamped(0, limit) }

pub fn Ball.radius_mm(self) -> F64 { F64(@radius) / steps_per_mm }

pub fn Ball.holds(self, spot: Spot) -> Bool { @center.squared_distance(spot) <= @radius * @radius }

pub fn Ball.is_apart(self, other: Ball) -> Bool {
  @center.squared_distance(other.center) > (@radius + other.radius) * (@radius + other.radius)
}

pub proof fn apart_balls_share_nothing(a: Ball, b: Ball, spot: Spot) {
  claim not (a.is_apart(b) and a.holds(spot) and b.holds(spot))

  if a.holds(spot) and b.holds(spot) {
    (from, to) = (a.center, b.center)
    triangle(
      from.x - spot.x,
      from.y - spot.y,
      from.z - spot.z,
      spot.x - to.x,
      spot.y - to.y,
      spot.z - to.z,
      a.radius,
      b.radius,
    )
  }
}

// The triangle inequality, for (a, b, c) no longer than r, and (x, y, z) no longer than s.
proof fn triangle(a: Int, b: Int, c: Int, x: Int, y: Int, z: Int, r: Int, s: Int) {
  require r >= 0, a * a + b * b + c * c <= r * r
  require s >= 0, x * x + y * y + z * z <= s * s
  claim (a + x) * (a + x) + (b + y) * (b + y) + (c + z) * (c + z) <= (r + s) * (r + s)

  (first, second) = (a * a + b * b + c * c, x * x + y * y + z * z)
  dot = a * x + b * y + c * z
  (i, j, k) = (b * z - c * y, c * x - a * z, a * y - b * x)

  // This is Lagrange's identity, in which (i, j, k) is the cross product.
  prove first * second == dot * dot + i * i + j * j + k * k
  root_of_product(dot, first, second, r, s)
}

proof fn root_of_product(root: Int, first: Int, second: Int, r: Int, s: Int) {
  require r >= 0, 0 <= first <= r * r
  require s >= 0, 0 <= second <= s * s
  require root * root <= first * second
  claim root <= r * s

  prove first * second <= (r * r) * (s * s)
}

test "balls that only touch aren't apart" {
  ball = Ball.around(Vector {}, 2.0)
  expect not ball.is_apart(Ball.around(Vector(3.0, 4.0, 0.0), 3.0))
  expect ball.is_apart(Ball.around(Vector(3.0, 4.0, 0.0), 2.99))
  expect ball.holds(Spot { z: -200 }) and not ball.holds(Spot { z: -201 })
}
