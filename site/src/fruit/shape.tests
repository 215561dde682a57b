// Between two handles, the wall depends on just those and their two neighbors. So these shapes have
// every stretch of wall that there can be, from `hour` to the next.
fn every_wall(hour: Int) -> List<Shape> {
  List.filled_by(9 * 9 * 9 * 9, i => {
    var shape = starting_shape
    for at in 0..4 {
      shape.handles[(hour + 11 + at) % 12] = 80 + 5 * (i / Int(9).pow(at) % 9)
    }

    shape
  })
}

test "every wall goes from one handle to the next, and is never nearer or farther than those" {
  hour = each(0, 5, 11)
  for shape in every_wall(hour) {
    (from, to) = (F64(shape.handles[hour]), F64(shape.handles[(hour + 1) % 12]))
    expect shape.radius(F64(hour)) == from
    expect (shape.radius(F64(hour) + 1.0 - 1e-9) - to).abs() < 1e-6
    for step in 1..20 {
      expect min(from, to) <= shape.radius(F64(hour) + F64(step) / 20.0) <= max(from, to)
    }
  }
}

test "no wall has a corner at a handle" {
  hour = each(0, 6)
  for shape in every_wall(hour) {
    [before, here, after] = [-1e-5, 0.0, 1e-5].map(
      off => shape.radius(hour_of(spoke(F64(hour) + off)))
    ) else panic("three radii")
    expect ((after - here) - (here - before)).abs() < 1e-7
  }
}

expect spoke(0.0) == Vector { y: 1.0 } and spoke(3.0).distance(Vector { x: 1.0 }) < 1e-12
expect hour_of(Vector { x: -5.0 }) == -3.0

test "a twist of 90° turns 3 o'clock to half past 4 at the back, and half past 1 at the front" {
  shape = Shape { ..starting_shape, twist_degrees: 90 }
  (z, hour) = each((-80.0, 4.5), (-40.0, 3.75), (0.0, 3.0), (80.0, 1.5))
  turned = shape.twisted(Vector(100.0, 0.0, z), 1.0)
  expect turned.distance(Vector { ..spoke(hour).times(100.0), z }) < 1e-9
}

test "a handle and a twist keep to their limits and steps" {
  expect List.filled_by(600, i => i).filter(mm => Handle.of(mm) is not none)
    == [80, 85, 90, 95, 100, 105, 110, 115, 120]
  expect List.filled_by(600, i => i - 300).filter(degrees => Twist.of(degrees) is not none)
    == [-90, -75, -60, -45, -30, -15, 0, 15, 30, 45, 60, 75, 90]
}

// A line of sight meets a blade that's edge on at no point, and so at no hour.
expect starting_shape.radius(F64(-1).sqrt()).is_nan()

test handle_near {
  135.0  => 120
  102.6  => 105
  102.4  => 100
  82.0   => 80
  -110.0 => 80
}
