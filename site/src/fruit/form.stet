// How a fruit swells into its mold.
//
// Every fruit has the same plan, which is drawn in a ball of radius 1. A Form carries each point
// of the plan to its place in the mold and back, so whatever is in the plan bends to fit.
import ./mold { Mold, reach, soft_max }
import ./shape { Shape, starting_shape }
import ./vector { Vector }

// Ripeness goes from 0, for a small round fruit, to 1, for one that fills its mold.
pub data Form { mold: Mold, shape: Shape = starting_shape, ripeness: F64 = 1.0 }

// The radius that the fruit would have if no wall held it back.
pub fn Form.free_radius(self) -> F64 { 26.0 + @ripeness * (90.0 + 110.0 * @ripeness * @ripeness) }

// How far out a point is: 0 at the fruit's heart, and 1 on its skin.
pub fn Form.level(self, point: Vector) -> F64 { @gauge(@mold.straighten(@shape, point)) }

pub fn Form.to_plan(self, point: Vector) -> Vector {
  straight = @mold.straighten(@shape, point)
  straight.times(@gauge(straight) / max(straight.length(), 1e-9))
}

pub fn Form.from_plan(self, place: Vector) -> Vector {
  @mold.bend(@shape, place.times(place.length() / max(@gauge(place), 1e-12)))
}

// However a mold squeezes its ripe fruit, a length of 1 in the plan is at least this many
// millimeters long, out to a level of 1.2. Each figure is a tenth under the least that was
// measured, which for Mine is in any shape.
pub table least_scale(mold: Mold) -> F64 {
  :box      => 70.0
  :heart    => 60.0
  :star     => 49.0
  :pyramid  => 40.0
  :twist    => 41.0
  :crescent => 34.0
  :globe    => 100.0
  :mine     => 32.0
}

// Where the skin crosses the plane z = 0, at `angle` radians round the fruit's heart.
pub fn Form.rim(self, angle: F64) -> Vector {
  var inside = @from_plan(Vector {})
  var outside = inside.plus(Vector(angle.cos(), angle.sin(), 0.0).times(2.0 * reach))
  for _ in 0..20 {
    halfway = inside.plus(outside).times(0.5)
    if @level(halfway) > 1.0 { outside = halfway } else { inside = halfway }
  }

  outside
}

// The skin is at the free radius or at the wall, whichever comes first.
fn Form.gauge(self, straight: Vector) -> F64 {
  soft_max(@mold.gauge(@shape, straight), straight.length() / @free_radius())
}
