// The melons, shapes and random choices that several files' tests share.
import random { Rng }
import ./form { Form }
import ./melon { Melon }
import ./mold { Mold }
import ./shape { Handle, Shape, Twist }
import ./vector { Vector }

// This is the melon that a new visitor gets. Its first cut shows the fourth seed of each row.
pub const first_melon = Melon.ripe(:box, 1)

// The pattern of handles repeats round the clock.
pub fn shape_of(pattern: [Handle], twist: Twist = 0) -> Shape {
  var shape = Shape { handles: [100; 12], twist_degrees: twist }
  for hour in 0..12 { shape.handles[hour] = pattern[hour % pattern.size] }
  shape
}

// Mine has too many shapes to try them all. These are a cat's head, and the hardest to grow.
pub const cat = shape_of([80, 120, 100, 100, 100, 100, 100, 100, 100, 100, 100, 120])
pub const beak = shape_of([80, 80, 80, 120, 80, 80, 80, 80, 80, 80, 80, 80], twist: 90)
pub const smallest = shape_of([80])
pub const largest = shape_of([120], twist: 90)
pub const cog = shape_of([80, 120], twist: -90)
pub const notched = shape_of([80, 120, 120, 120, 120, 120, 120, 120, 120, 120, 120, 120])
pub const hard_shapes = [cat, beak, smallest, largest, cog, notched]

// Every mold as it comes, and then Mine in each of those shapes.
pub const forms =
  Mold.all.map(mold => Form { mold }) + hard_shapes.map(shape => Form { mold: :mine, shape })

// Most of these are steep or cramped.
pub fn random_shape(edit rng: Rng) -> Shape {
  kind = rng.below(4)
  pattern = List.filled_by(12, _ => {
    steps = [rng.below(9), rng.below(3), 8 * rng.below(2), 8 * (rng.below(5) / 4)][kind]
    Handle.of(80 + 5 * steps) else panic("no handle")
  })

  degrees = [15 * rng.below(13) - 90, 180 * rng.below(2) - 90][rng.below(2)]
  shape_of(pattern, twist: Twist.of(degrees) else panic("no twist"))
}

// This is as likely to point one way as any other, and is seldom longer than 3.
pub fn random_offset(edit rng: Rng) -> Vector { Vector(rng.normal(), rng.normal(), rng.normal()) }

pub fn random_way(edit rng: Rng) -> Vector { random_offset(edit rng).unit() }
