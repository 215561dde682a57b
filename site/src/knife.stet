// The cutting plane. It passes through its pivot, and tilts about that point, so whatever is at
// the pivot stays in the slice.
import ./fruit/ball { Ball, Spot }
import ./fruit/mold { reach }
import ./fruit/vector { Vector }

// The angles are in degrees. With both at 0 the knife cuts across the stem's axis.
pub data Knife { pivot: Vector = Vector {}, turn: F64 = 0.0, tilt: F64 = 0.0 }

// Every move of the knife keeps this, so only a damaged save can break it.
pub fn Knife.is_sound(self) -> Bool {
  Vector { x, y, z } = @pivot
  x.is_finite()
    and y.is_finite()
    and z.is_finite()
    and @turn.abs() <= 180.0
    and @tilt.abs() <= 180.0
}

// A knife's own axes. `origin` is its nearest point to the middle of the mold, and `normal`
// points at whoever is looking at the slice.
pub data Plane { origin: Vector, right: Vector, up: Vector, normal: Vector }

pub fn Knife.plane(self) -> Plane {
  (turn, tilt) = (@turn.to_radians(), @tilt.to_radians())
  normal = Vector(turn.sin() * tilt.cos(), tilt.sin(), turn.cos() * tilt.cos())
  right = Vector(turn.cos(), 0.0, -turn.sin())
  Plane { origin: normal.times(@pivot.dot(normal)), right, up: normal.cross(right), normal }
}

pub fn Plane.point_at(self, x: F64, y: F64) -> Vector {
  @origin.plus(@right.times(x)).plus(@up.times(y))
}

pub fn Plane.spot_at(self, x: F64, y: F64) -> Spot { Spot.near(@point_at(x, y)) }

// Where a point is seen in the slice, with z for how far in front of the slice it is.
pub fn Plane.locate(self, point: Vector) -> Vector {
  offset = point.minus(@origin)
  Vector(offset.dot(@right), offset.dot(@up), offset.dot(@normal))
}

pub data Circle { center: Vector, radius: F64 }

// Where the plane cuts a ball, if it does.
pub fn Plane.section_of(self, ball: Ball) -> Circle? {
  at = @locate(ball.center.point())
  squared = ball.radius_mm() * ball.radius_mm() - at.z * at.z
  if squared > 0.0 {
    Circle { center: @point_at(at.x, at.y), radius: squared.sqrt() }
  } else {
    none
  }
}

// Sliding the pivot rounds the plane a little differently, by far less than the fruit's grid.
pub fn Knife.cuts_like(self, other: Knife) -> Bool {
  (a, b) = (@plane(), other.plane())
  a.origin.distance(b.origin) + a.right.distance(b.right) + a.up.distance(b.up) < 1e-8
}

// How far the knife has been pushed past the middle of the mold.
pub fn Knife.depth(self) -> F64 { -@pivot.dot(@plane().normal) }

pub fn Knife.pushed_to(self, depth: F64) -> Knife {
  travel = @depth() - depth.clamp(-reach, reach)
  Knife { ..self, pivot: @pivot.plus(@plane().normal.times(travel)) }
}

pub fn Knife.angled(self, turn: F64, tilt: F64) -> Knife {
  swung = Knife { pivot: @pivot, turn: wrapped(turn), tilt: wrapped(tilt) }

  // A pivot far out in the air could otherwise swing out of the picture.
  swung.pushed_to(swung.depth()).pivot_moved(0.0, 0.0)
}

// Slides the pivot across the slice, which leaves the slice as it is.
pub fn Knife.pivot_moved(self, right: F64, up: F64) -> Knife {
  plane = @plane()
  wanted = plane.locate(@pivot).plus(Vector(right, up, 0.0))
  kept = wanted.times(reach / max(wanted.length(), reach))
  Knife { ..self, pivot: plane.point_at(kept.x, kept.y) }
}

pub fn Knife.facing(pivot: Vector, normal: Vector) -> Knife {
  tilt = normal.y.clamp(-1.0, 1.0).asin().to_degrees()
  Knife { pivot, turn: normal.x.atan2(normal.z).to_degrees(), tilt }
}

// The knife when it's `share` of the way to `goal`, going the short way round.
pub fn Knife.toward(self, goal: Knife, share: F64) -> Knife {
  Knife {
    pivot: @pivot.plus(goal.pivot.minus(@pivot).times(share)),
    turn: wrapped(@turn + wrapped(goal.turn - @turn) * share),
    tilt: wrapped(@tilt + wrapped(goal.tilt - @tilt) * share),
  }
}

fn wrapped(degrees: F64) -> F64 {
  if degrees.abs() <= 180.0 { degrees } else { (degrees + 180.0).floor_mod(360.0) - 180.0 }
}
