// The color of each spot in a melon. It depends on the spot alone, and never on the cut that
// reveals it, so even the shadows and highlights are part of the fruit.
import ../fruit/ball { Ball, Spot }
import ../fruit/melon { Contact, Melon }
import ../fruit/mold { Flesh }
import ../fruit/vector { Vector }
import ./color { Color, clear, hex, noise, ramp }
import ./flesh { chamber_color, flesh_color, juice_color, rind_color }

pub fn color_at(melon: Melon, flesh: Flesh, spot: Spot) -> Color {
  color_with(melon, flesh, spot, melon.contact(spot))
}

pub fn color_with(melon: Melon, flesh: Flesh, spot: Spot, contact: Contact) -> Color {
  point = spot.point()
  match melon.tissue_with(spot, contact) {
    :air => clear
    :rind => rind_color(melon.form.to_plan(point), point)
    :chamber(_) => chamber_color(flesh, melon.form.to_plan(point), point)
    :seed(id) => seed_color(melon.seeds.level(id, spot), offset_in(melon.seeds.pockets[id], point))
    :tunnel(_) | :den => burrow_color(melon.beads(), contact.bead else panic("no bead"), point)
    :flesh => {
      wetness = contact.pocket.map(id => wetness_near(melon, id, spot)) else 0.0
      flesh_color(flesh, melon.form.to_plan(point), point).mix(juice_color(flesh), wetness)
    }
  }
}

// Where a point is in a ball, as if that had a radius of 1.
fn offset_in(ball: Ball, point: Vector) -> Vector {
  point.minus(ball.center.point()).times(1.0 / max(ball.radius_mm(), 0.01))
}

fn wetness_near(melon: Melon, id: Size, spot: Spot) -> F64 {
  from_center = offset_in(melon.seeds.pockets[id], spot.point()).length()
  0.45 * ramp(melon.seeds.level(id, spot), 1.7, 0.9) * ramp(from_center, 1.0, 0.8)
}

fn seed_color(level: F64, offset: Vector) -> Color {
  gleam = ramp(offset.distance(Vector(-0.14, 0.18, 0.0)), 0.24, 0.02)
  hex(0x4a2a22).mix(hex(0x150c0e), ramp(level, 0.2, 0.85)).mix(hex(0xe6cdbd), 0.6 * gleam)
}

// A burrow is lined with tan crumbs, so that it isn't mistaken for a seed.
fn burrow_color(beads: [Ball], nearest: Size, point: Vector) -> Color {
  in_den = offset_in(beads[beads.size - 1], point)
  level = min(offset_in(beads[nearest], point).length(), in_den.length())
  crumbs = noise(point, 1.1)
  hollow = hex(0x2e1c0b)
    .mix(hex(0x5e3b16), ramp(level + 0.3 * crumbs, 0.3, 0.9))
    .mix(hex(0xc4934a), ramp(level + 0.25 * crumbs, 0.8, 0.98))
    .mix(hex(0x4f2a10), ramp(level, 0.88, 1.0))
  if in_den.length() < 1.0 { grub_color(in_den) else hollow } else { hollow }
}

// The grub lies curled in its den, in segments that shrink toward its tail.
const grub_segments = List.filled_by(10, i => {
  angle = 2.6 + 0.52 * F64(i)
  (Vector(angle.cos(), angle.sin(), 0.0).times(0.44), 0.31 - 0.0016 * F64(i * i))
})

fn grub_color(offset: Vector) -> Color? {
  for i, (center, radius) in grub_segments {
    level = offset.distance(center) / radius
    if level > 1.0 { continue }
    if i > 0 {
      return hex(0xfffbe8).mix(hex(0xcdb183), ramp(level, 0.6, 1.05))
    }

    is_eye = Vector(offset.x - center.x - 0.05, offset.y - center.y - 0.08, offset.z / 3.0).length()
      < 0.075
    return if is_eye {
      hex(0x1a0f08)
    } else {
      hex(0xf7b34d).mix(hex(0xb8621c), ramp(level, 0.5, 1.05))
    }
  }

  none
}
