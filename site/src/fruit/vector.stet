// Points and directions in space. Lengths are millimeters, and y points up.

pub data Vector { x: F64 = 0.0, y: F64 = 0.0, z: F64 = 0.0 }

pub fn Vector.new(x: F64, y: F64, z: F64) -> Vector { Vector { x, y, z } }

pub fn Vector.plus(self, other: Vector) -> Vector {
  Vector(@x + other.x, @y + other.y, @z + other.z)
}

pub fn Vector.minus(self, other: Vector) -> Vector {
  Vector(@x - other.x, @y - other.y, @z - other.z)
}

pub fn Vector.times(self, factor: F64) -> Vector { Vector(@x * factor, @y * factor, @z * factor) }

pub fn Vector.dot(self, other: Vector) -> F64 { @x * other.x + @y * other.y + @z * other.z }

pub fn Vector.cross(self, other: Vector) -> Vector {
  Vector(@y * other.z - @z * other.y, @z * other.x - @x * other.z, @x * other.y - @y * other.x)
}

pub fn Vector.length(self) -> F64 { @dot(self).sqrt() }

pub fn Vector.distance(self, other: Vector) -> F64 { @minus(other).length() }

pub fn Vector.unit(self) -> Vector { @times(1.0 / @length()) }

// What's left of this vector without its part along `axis`, which must be of length 1.
pub fn Vector.across(self, axis: Vector) -> Vector { @minus(axis.times(@dot(axis))) }

expect Vector(1.0, 0.0, 0.0).cross(Vector(0.0, 1.0, 0.0)) == Vector(0.0, 0.0, 1.0)
expect Vector(1.0, 1.0, 1.0).distance(Vector(3.0, 4.0, 7.0)) == 7.0
expect Vector(2.0, 3.0, 4.0).across(Vector(0.0, 1.0, 0.0)) == Vector(2.0, 0.0, 4.0)
