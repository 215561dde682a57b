// The melon from outside, in its glass mold, with everything in front of the knife cut away. The
// only part of the inside that shows is the slice.
import ../fruit/ball { Spot }
import ../fruit/form { Form, least_scale }
import ../fruit/melon { Melon }
import ../fruit/mold { Flesh, Mold, reach }
import ../fruit/vector { Vector }
import ../knife { Knife, Plane }
import ./color { Color, clear, hex, ramp }
import ./flesh { skin_color }
import ./inside { color_at }
import ./slice { Side, position_of }

const home = Knife { turn: 36.0, tilt: 22.0 }.plane()

// The light goes round with the camera, so these are in the camera's own axes.
const light = home.locate(Vector(0.1, 0.7, 0.7).unit())
const glint = light.plus(Vector { z: 1.0 }).unit()

// The camera stays at home while the cut faces it. As the cut turns away, the camera swings round
// to its front, and so sees the face as the slice shows it, and never its mirror image.
pub fn camera_for(cut: Plane) -> Plane {
  facing = home.normal.dot(cut.normal)
  if facing >= 0.0 { return home }

  // With 2 this would be home's reflection in the blade. With 3 the face opens out sooner.
  Knife.facing(Vector {}, home.normal.minus(cut.normal.times(3.0 * facing)).unit()).plane()
}

// A line of sight. Distances along it are measured from where it passes the middle of the mold.
data Ray { camera: Plane, middle: Vector }

fn Ray.at(self, distance: F64) -> Vector { @middle.minus(@camera.normal.times(distance)) }

pub fn picture(melon: Melon, flesh: Flesh, plane: Plane, side: Side) -> List<u32> {
  claim result.size == side * side

  camera = camera_for(plane)
  List.filled_by(side * side, pixel => {
    (x, y) = position_of(pixel, side)
    color_along(Ray { camera, middle: camera.point_at(x, y) }, melon, flesh, plane).pixel()
  })
}

fn color_along(ray: Ray, melon: Melon, flesh: Flesh, plane: Plane) -> Color {
  if ray.middle.length() >= reach { return clear }
  far = (reach * reach - ray.middle.dot(ray.middle)).sqrt()

  // The tiny number keeps this from being zero when the blade is seen edge on.
  facing = ray.camera.normal.dot(plane.normal) + 1e-12
  to_blade = plane.locate(ray.middle).z / facing
  on_blade = ray.at(to_blade)
  if melon.form.level(on_blade) <= 1.0 { return color_at(melon, flesh, Spot.near(on_blade)) }

  blade = blade_color(on_blade)
  wall = Form { ..melon.form, ripeness: 1.0 }
  to_wall = ray.first_hit(wall, -far, far) else return blade
  to_fruit = ray.first_hit(melon.form, max(to_wall, to_blade), far)
    else return glass_color(ray.camera.locate(normal_at(wall, ray.at(to_wall)))).over(blade)

  lit_skin(melon, ray.at(to_fruit), ray.camera)
}

const shortest_stride = 0.7

// A pace is a stride's millimeters for each unit of level that's left before the skin.
const usual_pace = 50.0

// Crescent is bent so far that the usual strides could clear one of its horns.
table fastest_pace(mold: Mold) -> F64 {
  :crescent => least_scale(:crescent)
  else      => usual_pace
}

// Steps along the ray, in strides that shorten as it nears the skin.
fn Ray.first_hit(self, form: Form, from: F64, to: F64) -> F64? {
  pace = min(form.free_radius(), fastest_pace(form.mold))
  var last = from, distance = from
  while distance <= to {
    gap = form.level(@at(distance)) - 1.0
    if gap <= 0.0 { return @skin_between(form, last, distance) }
    last = distance
    distance += max(gap * pace, shortest_stride)
  }

  none
}

// A stride can end deep in the fruit, where nothing may be seen. This goes back to the skin.
fn Ray.skin_between(self, form: Form, in_air: F64, in_fruit: F64) -> F64 {
  var near = in_air, far = in_fruit
  while far - near > 0.05 {
    halfway = (near + far) / 2.0
    if form.level(@at(halfway)) > 1.0 { near = halfway } else { far = halfway }
  }

  far
}

fn normal_at(form: Form, point: Vector) -> Vector {
  here = form.level(point)
  Vector {
    x: form.level(point.plus(Vector { x: 0.1 })) - here,
    y: form.level(point.plus(Vector { y: 0.1 })) - here,
    z: form.level(point.plus(Vector { z: 0.1 })) - here,
  }.unit()
}

fn lit_skin(melon: Melon, point: Vector, camera: Plane) -> Color {
  spot = Spot.near(point)
  if melon.beads().any(bead => bead.holds(spot)) { return hex(0x3a2410) }
  normal = camera.locate(normal_at(melon.form, point))
  skin_color(melon.form.to_plan(point).unit())
    .mix(hex(0x06170f), 0.7 * ramp(normal.dot(light), 0.9, -0.5))
    .mix(hex(0xf6ffe6), 0.35 * ramp(normal.dot(glint), 0.95, 1.0))
}

// Glass shows most where it's seen edge on.
fn glass_color(normal: Vector) -> Color {
  edge = ramp(normal.z, 0.6, -0.1)
  clear.mix(hex(0xd6f5e6), 0.05 + 0.3 * edge + 0.2 * ramp(normal.dot(glint), 0.9, 1.0))
}

fn blade_color(point: Vector) -> Color {
  from_rim = (reach - 2.0) - point.length()
  sheet = if from_rim > 0.0 { 0.09 } else { 0.0 }
  clear.mix(hex(0xf6f1d8), sheet + 0.6 * ramp(from_rim.abs(), 2.0, 0.0))
}
