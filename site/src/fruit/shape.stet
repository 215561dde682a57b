// The shape that the visitor gives her own mold: an outline through twelve handles, and a twist.
import math { tau }
import ./vector { Vector }

pub const hours = 12
pub const nearest_handle = 80
pub const farthest_handle = 120
pub const handle_step = 5
pub const most_twist = 90
pub const twist_step = 15

// The mold reaches this far in front of the first cut, and as far behind it.
pub const half_depth = 80.0

pub type Handle = Int where nearest_handle <= it <= farthest_handle and it % handle_step == 0
pub type Twist = Int where -most_twist <= it <= most_twist and it % twist_step == 0

// The handles go clockwise from 12 o'clock, and each is a distance from the middle. This is saved,
// and no field may have a mold's name, which is all that salvage.stet knows an entry by.
pub data Shape { handles: [Handle; hours], twist_degrees: Twist }

pub const starting_shape = Shape { handles: [100; hours], twist_degrees: 0 }

// The step that's nearest to a distance, within the limits.
pub fn handle_near(mm: F64) -> Handle {
  (least, most) = (nearest_handle / handle_step, farthest_handle / handle_step)
  handle_step * (mm / F64(handle_step)).round().to_int_clamped(least, most)
}

// The way from the middle to a time on the clock, which needn't be a whole hour.
pub fn spoke(hour: F64) -> Vector {
  angle = hour * tau / F64(hours)
  Vector(angle.sin(), angle.cos(), 0.0)
}

pub fn hour_of(point: Vector) -> F64 { point.x.atan2(point.y) * F64(hours) / tau }

// How far the wall is from the middle, at an hour from -12 to 12. From one handle to the next it's
// a cubic curve.
pub fn Shape.radius(self, hour: F64) -> F64 {
  whole = hour.floor().to_int_clamped(-hours, hours)
  (from, to, share) = (@handle(whole), @handle(whole + 1), hour - hour.floor())
  (rise, rest) = (to - from, 1.0 - share)
  (start, end) = (slope(from - @handle(whole - 1), rise), slope(rise, @handle(whole + 2) - to))
  from + share * share * (3.0 - 2.0 * share) * rise + share * rest * (rest * start - share * end)
}

fn Shape.handle(self, hour: Int) -> F64 { F64(@handles[hour.floor_mod(hours)]) }

// The wall's slope at a handle, from its rise in the hours before and after. This is never twice as
// steep as either, and it's level at a peak or a dip, so the curve can't overshoot a handle.
fn slope(before: F64, after: F64) -> F64 {
  if before * after > 0.0 { 2.0 * before * after / (before + after) } else { 0.0 }
}

// Turns a point about the stem's axis as the twist does at its depth. An `amount` of -1 undoes it.
pub fn Shape.twisted(self, point: Vector, amount: F64) -> Vector {
  Vector { x, y, z } = point
  angle = amount * F64(@twist_degrees).to_radians() * z / (2.0 * half_depth)
  (cos, sin) = (angle.cos(), angle.sin())
  Vector(x * cos - y * sin, x * sin + y * cos, z)
}
