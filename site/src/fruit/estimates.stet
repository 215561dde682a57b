// Quick estimates of whether there's room for a ball. They steer the grub and size Mine's seeds,
// but they can be wrong. So use these to propose a ball, and room.stet to decide on it:
//
// - `leeway` is the quickest, and looks only at the ball's center. It steers Mine's grub.
// - `seems_under_rind` and `seems_clear_of_chambers` probe all round the ball. They steer the other
//   grubs, and the first is all that Mine's seeds go by until the fruit is ripe.
// - `room.fits_easily` is sure of a yes, and quick, since it says no to a tight fit. It's for a
//   ball that could as well be smaller or elsewhere, as Mine's seeds and den can.
// - `room.fits` is sure of a yes too, and takes as long as a tight fit needs. It has the last word
//   on every tunnel.
import ./ball { Ball }
import ./form { Form }
import ./plan { in_lobe, rind_level }
import ./vector { Vector }

// A chamber's edge is thin enough to slip between two probes. So it has to be farther from the
// ball's center than any probe is.
pub fn seems_clear_of_chambers(form: Form, ball: Ball) -> Bool {
  center = form.to_plan(ball.center.point())
  clearance = in_lobe(center).chamber_clearance()
  probes.all(direction => probe(form, ball, direction).distance(center) < clearance)
}

pub fn seems_under_rind(form: Form, ball: Ball) -> Bool {
  probes.all(direction => probe(form, ball, direction).length() < rind_level)
}

// About how many millimeters a point is from a chamber, and from the rind, going by how fast each
// comes nearer there. That steers nearly as well as probes do, for a tenth of the work.
pub fn leeway(form: Form, point: Vector) -> (F64, F64) {
  places = [Vector {}, Vector { x: 1.0 }, Vector { y: 1.0 }, Vector { z: 1.0 }].map(
    step => form.to_plan(point.plus(step))
  )
  (
    steps_to_zero(places.map(place => in_lobe(place).chamber_gap())),
    steps_to_zero(places.map(place => rind_level - place.length())),
  )
}

// `gaps` has a gap at a point, and then at a step from there along each axis.
fn steps_to_zero(gaps: [F64]) -> F64 {
  gaps[0] / max(Vector(gaps[1] - gaps[0], gaps[2] - gaps[0], gaps[3] - gaps[0]).length(), 1e-9)
}

// The place in the plan of a point that's a millimeter beyond the ball.
fn probe(form: Form, ball: Ball, direction: Vector) -> Vector {
  form.to_plan(ball.center.point().plus(direction.times(ball.radius_mm() + 1.0)))
}

// These are the middle, and the ways to a cube's faces, edges and corners.
const probes = List.filled_by(27, i => {
  corner = Vector(F64(i % 3 - 1), F64(i / 3 % 3 - 1), F64(i / 9 - 1))
  corner.times(1.0 / max(corner.length(), 1.0))
})

expect seems_under_rind(Form { mold: :box }, Ball.around(Vector(0.0, 70.0, 0.0), 5.0))
expect not seems_under_rind(Form { mold: :box }, Ball.around(Vector(0.0, 75.0, 0.0), 5.0))
expect seems_clear_of_chambers(Form { mold: :box }, Ball.around(Vector(0.0, -46.0, 0.0), 5.0))
expect not seems_clear_of_chambers(Form { mold: :box }, Ball.around(Vector(0.0, -42.0, 0.0), 5.0))

test "in the globe, the rind begins 98.5 mm from the middle, and a chamber ends at 48.1" {
  (to_chamber, to_rind) = leeway(Form { mold: :globe }, Vector { y: -60.0 })
  expect (to_chamber - 11.9).abs() < 0.1 and (to_rind - 38.5).abs() < 0.1
}
