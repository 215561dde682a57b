// The seeds, which stand in rows from the stem to the blossom end. The rows bend with the fruit,
// but a seed is hard, so it only turns, or stays small where its row is squeezed.
import random { Rng }
import ./ball { Ball, Spot, apart_balls_share_nothing }
import ./estimates { seems_under_rind }
import ./form { Form }
import ./habit { habit_of }
import ./room { fits_easily }
import ./vector { Vector }

pub const row_count = 15
const seeds_each_way = 3
pub const seed_count = row_count * (2 * seeds_each_way + 1)
const largest_pocket = 8.5
const shrinking_step = 25  // This is in hundredths of a millimeter.

// The five rows of a lobe, as degrees from its middle and a distance from the axis in the plan.
const lobe_rows = [(-43.0, 0.44), (-25.0, 0.62), (0.0, 0.67), (25.0, 0.62), (43.0, 0.44)]

// A seed is a flattened teardrop. `outward` leads from its tip to its blunt end.
pub data Seed { row: Int, outward: Vector, flat_side: Vector }

// Each seed lies in its own pocket, and a seed's id is its position in both lists.
pub type Seeds { pub readonly all: List<Seed> = [], pub readonly pockets: List<Ball> = [] }
  claim @all.size == @pockets.size
  claim every later in 0..@pockets.size {
    every earlier in 0..later { @pockets[earlier].is_apart(@pockets[later]) }
  }

pub proof fn no_spot_is_in_two_seeds(seeds: Seeds, earlier: Size, later: Size, spot: Spot) {
  require earlier < later < seeds.pockets.size
  claim not (seeds.pockets[earlier].holds(spot) and seeds.pockets[later].holds(spot))

  apart_balls_share_nothing(seeds.pockets[earlier], seeds.pockets[later], spot)
}

pub fn Seeds.empty() -> Seeds { Seeds {} }

pub fn Seeds.sown(form: Form, edit rng: Rng) -> Seeds {
  var placed = List<(Seed, Vector)>()
  for row in 0..row_count {
    spacing = 0.17 + 0.035 * rng.float()
    for position in -seeds_each_way..=seeds_each_way {
      placed.push(place_seed(form, row, F64(position) * spacing, edit rng))
    }
  }

  fits_seeds = habit_of(form.mold).fits_seeds
  var seeds = Seeds {}
  for id, (seed, center) in placed {
    var radius = largest_pocket
    for other_id, (_, other) in placed {
      if other_id != id { radius = min(radius, 0.45 * center.distance(other)) }
    }

    pocket = Ball.around(center, radius)
    seeds.add_if_room(seed, if fits_seeds { shrunk_to_fit(form, pocket) } else { pocket })
  }

  seeds
}

// Only the probes work on a swelling fruit.
fn shrunk_to_fit(form: Form, take pocket: Ball) -> Ball {
  while pocket.radius > shrinking_step {
    if seems_under_rind(form, pocket) and (form.ripeness < 1.0 or fits_easily(form, pocket)) {
      break
    }

    pocket.radius -= shrinking_step
  }

  pocket
}

fn Seeds.add_if_room(edit self, seed: Seed, pocket: Ball) {
  if not @pockets.all(other => other.is_apart(pocket)) { return }
  @all.push(seed)
  @pockets.push(pocket)
}

fn place_seed(form: Form, row: Int, along: F64, edit rng: Rng) -> (Seed, Vector) {
  stray = Vector(rng.float() - 0.5, rng.float() - 0.5, 0.3 * (rng.float() - 0.5)).times(0.04)
  center = form.from_plan(place_in_row(row, along).plus(stray))
  onward = form.from_plan(place_in_row(row, along + 0.05).plus(stray)).minus(center)
  outward = center.minus(form.from_plan(stray.times(8.0))).unit()
  (Seed { row, outward, flat_side: onward.across(outward).unit() }, center)
}

// A row curves in toward the axis at both ends of the fruit.
fn place_in_row(row: Int, along: F64) -> Vector {
  (degrees, widest) = lobe_rows[row % lobe_rows.size]
  angle = (degrees + 120.0 * F64(row / lobe_rows.size) - 90.0).to_radians()
  radius = widest * (1.0 - along * along / 0.66).sqrt()
  Vector(radius * angle.cos(), radius * angle.sin(), along)
}

// This is 0 in the middle of the seed, and 1 on its coat.
pub fn Seeds.level(self, id: Size, spot: Spot) -> F64 {
  (seed, pocket) = (@all[id], @pockets[id])
  offset = spot.point().minus(pocket.center.point()).times(1.0 / max(pocket.radius_mm(), 0.01))
  length = offset.dot(seed.outward) / 0.88
  taper = 1.0 + 0.36 * length.clamp(-1.0, 1.0)
  width = offset.dot(seed.outward.cross(seed.flat_side)) / (0.52 * taper)
  Vector(length, width, offset.dot(seed.flat_side) / (0.42 * taper)).length()
}
