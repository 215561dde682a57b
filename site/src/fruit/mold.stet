// The molds. Each is a straight shape whose whole wall can be seen from its middle, and which may
// then be twisted or curved. Only Mine goes by the `shape` that's passed in.
import ./shape { Shape, half_depth, hour_of }
import ./vector { Vector }

// Every mold fits in a ball of this radius.
pub const reach = 136.0

pub table Mold | label: Str {
  box          | "Box"
  heart        | "Heart"
  star         | "Star"
  pyramid      | "Pyramid"
  twist        | "Twist"
  crescent     | "Crescent"
  globe        | "Globe"
  mine         | "Mine"
}

pub table Flesh | label: Str {
  red           | "Red"
  yellow        | "Yellow"
  orange        | "Orange"
}

// Mine's is only red until the visitor chooses another.
pub table Mold.flesh(self) -> Flesh {
  :star or :crescent => :yellow
  :pyramid           => :orange
  else               => :red
}

// How far out a point of the straight shape is: 0 in the middle, and 1 at the wall. Twice as far
// in the same direction always gives twice as much.
pub fn Mold.gauge(self, shape: Shape, point: Vector) -> F64 {
  Vector { x, y, z } = point
  match self {
    :box => eighth_root(eighth(x) + eighth(y) + eighth(z)) / 89.0
    :heart => heart_gauge(point)
    :star => star_gauge(point)
    :pyramid => pyramid_gauge(point)
    :twist => eighth_root(eighth(x / 79.0) + eighth(y / 104.0) + eighth(z / 79.0))
    :crescent => Vector(x / 116.0, y / 64.0, z / 98.0).length()
    :globe => point.length() / 112.0
    :mine => soft_max((x * x + y * y).sqrt() / shape.radius(hour_of(point)), z / half_depth)
  }
}

// Carries a point of the straight shape to its place in the real mold.
pub fn Mold.bend(self, shape: Shape, point: Vector) -> Vector { @bend_by(shape, point, 1.0) }

pub fn Mold.straighten(self, shape: Shape, point: Vector) -> Vector { @bend_by(shape, point, -1.0) }

fn Mold.bend_by(self, shape: Shape, point: Vector, amount: F64) -> Vector {
  Vector { x, y, z } = point
  match self {
    :twist => {
      angle = amount * y / 95.0
      (cos, sin) = (angle.cos(), angle.sin())
      Vector(x * cos - z * sin, y, x * sin + z * cos)
    }
    :crescent => Vector(x, y + amount * (x * x / 150.0 - 42.0), z)
    :mine => shape.twisted(point, amount)
    else => point
  }
}

// A heart is a ball whose two sides have been slid upward.
fn heart_gauge(point: Vector) -> F64 {
  Vector { x, y, z } = point
  lift = 0.52 * (x * x + 0.012 * (y * y + z * z)).sqrt()
  Vector(x / 104.0, (y - lift) / 90.0, z / 86.0).length()
}

fn star_gauge(point: Vector) -> F64 {
  Vector { x, y, z } = point
  radius = (x * x + y * y).sqrt()
  cos = y / max(radius, 1e-9)

  // This is the cosine of five times the angle from the top.
  wave = cos * (5.0 + cos * cos * (16.0 * cos * cos - 20.0))
  soft_max(radius * (1.0 - 0.23 * wave) / 96.0, z / 74.0)
}

fn pyramid_gauge(point: Vector) -> F64 {
  Vector { x, y, z } = point
  slopes = [x, -x, z, -z].sum(out => eighth(max(0.9 * out + 0.43 * y, 0.0)))
  eighth_root(slopes + eighth(max(-1.3 * y, 0.0))) / 68.0
}

// A little more than the larger of two sizes, which rounds off the corner where they meet.
pub fn soft_max(a: F64, b: F64) -> F64 { eighth_root(eighth(a) + eighth(b)) }

fn eighth(x: F64) -> F64 {
  fourth = (x * x) * (x * x)
  fourth * fourth
}

fn eighth_root(x: F64) -> F64 { x.sqrt().sqrt().sqrt() }
