// A save holds a melon's mold, shape and number, and the places of its pins. So those have to mean
// the same for good. If a test here fails, the change would move things out from under saved pins.
import codec
import random
import sha256 { sha256 }
import ./fruit/melon { Melon, last_number }
import ./fruit/mold { Mold }
import ./fruit/samples { hard_shapes, random_shape }
import ./fruit/vector { Vector }
import ./pins { Find, find_at }

// This has a heading, and then a row for each number and a column for each mold.
const recorded: Str = embed "fingerprints.txt"
const recorded_shapes: Str = embed "shape_fingerprints.txt"

fn digest(bytes: [u8]) -> Text { codec.hex(sha256(bytes)[..4]) }

fn fingerprint(melon: Melon) -> Text {
  var bytes = List<u8>()
  for ball in melon.seeds.pockets + melon.beads() {
    for steps in [ball.center.x, ball.center.y, ball.center.z, ball.radius] {
      bytes.put_le32(u32.wrap(steps))
    }
  }

  for seed in melon.seeds.all {
    for way in [seed.outward, seed.flat_side] {
      for part in [way.x, way.y, way.z] { bytes.put_le64(part.bits()) }
    }
  }

  digest(bytes)
}

test "every mold and number grows the seeds and the tunnel that it always has" {
  set_time_limit(5m)
  mold = each(Mold.all)
  rows = recorded.lines().map(line => line.words().list())
  column = rows[0].find(mold.name) else panic("this mold has no column")
  expect rows.size == 1 + last_number
  for number in 1..=last_number {
    expect (number, fingerprint(Melon.ripe(mold, number))) == (number, rows[number][column])
  }
}

// Mine's column is for its starting shape. These stand for the others.
fn fingerprints_of_shapes() -> List<Text> {
  var rng = random.new(1)
  shapes = hard_shapes + List.filled_by(54, _ => random_shape(edit rng))
  var prints = List<Text>()
  for i, shape in shapes {
    prints.push(fingerprint(Melon.ripe(:mine, 1 + i * 7 % 99, shape)))
  }

  prints
}

test "a shape and a number grow the seeds and the tunnel that they always have" {
  set_time_limit(3m)
  expect fingerprints_of_shapes() == recorded_shapes.words().list().map(print => Text(print))
}

fn code_of(find: Find?) -> Int {
  match find {
    none => 0
    some(:grub) => 1
    some(:chamber(lobe)) => 10 + lobe
    some(:stretch(stretch)) => 20 + stretch
    some(:seed(id)) => 100 + id
  }
}

// What pins find all through a mold's first melon, and closely round its seeds and its tunnel.
// That covers what all the mold's melons share: the shapes of things, and how they're numbered.
fn fingerprint_of_finds(mold: Mold) -> Text {
  grown = Melon.ripe(mold, 1)
  var points = lattice(Vector {}, 12, 6.0)
  for ball in grown.seeds.pockets + grown.beads() {
    points.append(lattice(ball.center.point(), 2, 0.4 * ball.radius_mm()))
  }

  digest(points.map(point => u8(code_of(find_at(grown, point)))))
}

fn lattice(middle: Vector, each_way: Int, spacing: F64) -> List<Vector> {
  side = 2 * each_way + 1
  List.filled_by(side * side * side, i => {
    (x, y, z) = (i % side - each_way, i / side % side - each_way, i / (side * side) - each_way)
    middle.plus(Vector(F64(x), F64(y), F64(z)).times(spacing))
  })
}

table recorded_finds(mold: Mold) -> Str {
  :box      => "4d89fdbf"
  :heart    => "473ed350"
  :star     => "2364364c"
  :pyramid  => "870d5e6a"
  :twist    => "0747e49a"
  :crescent => "2556b70c"
  :globe    => "31fb416a"
  :mine     => "499f61ec"
}

test "a pin finds what a pin in that place always has" {
  set_time_limit(2m)
  mold = each(Mold.all)
  expect fingerprint_of_finds(mold) == recorded_finds(mold)
}
