// What the views share to draw in SVG. A place is in the fruit's millimeters, with y pointing up,
// and these turn it over for the screen.
import colors
import ../fruit/form { Form }
import ../fruit/mold { Flesh, reach }
import ../fruit/shape { Shape, hours, spoke }
import ../fruit/vector { Vector }
import ../paint/flesh { plain_flesh_color }

// This frames all that's within the knife's reach, as the pictures do.
pub const whole_reach = "{-reach} {-reach} {2.0 * reach} {2.0 * reach}"

// Where the pointer is, in an element that has that frame.
pub fn place_under(event: PointerEvent) -> Vector {
  Vector {
    x: (2.0 * event.x / event.width - 1.0) * reach,
    y: (1.0 - 2.0 * event.y / event.height) * reach,
  }
}

pub fn translation(to: Vector) -> Text { "translate({to.x.to_fixed(1)} {(-to.y).to_fixed(1)})" }

pub fn points(path: [Vector], decimals: Int = 1) -> Text {
  path.map(at => "{at.x.to_fixed(decimals)},{(-at.y).to_fixed(decimals)}").join(" ")
}

// The points of a fruit's skin in the first cut.
pub fn outline(form: Form) -> Text {
  points(List.filled_by(180, i => form.rim(F64(2 * i).to_radians())), decimals: 0)
}

// Mine's wall in the first cut.
pub fn wall_of(shape: Shape) -> List<Vector> {
  List.filled_by(10 * hours, i => spoke(F64(i) / 10.0).times(shape.radius(F64(i) / 10.0)))
}

pub fn handle_place(shape: Shape, hour: Size) -> Vector {
  spoke(F64(hour)).times(F64(shape.handles[hour]))
}

// The style sheet gives this to whatever takes the color of the flesh.
pub fn melon_color(flesh: Flesh) -> colors.Color {
  (red, green, blue) = plain_flesh_color(flesh).channels()
  colors.rgb(u8(red), u8(green), u8(blue))
}
