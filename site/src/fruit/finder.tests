import random
import ./vector { Vector }

test "a finder that has wandered about agrees with a search of every ball" {
  var rng = random.new(each(0..5))
  balls = List.filled_by(60, _ => {
    Ball.around(Vector(rng.normal(), rng.normal(), 0.0).times(25.0), 3.0 + 9.0 * rng.float())
  })

  var finder = Finder(balls)
  for step in 0..3600 {
    spot = Spot.near(Vector(F64(step % 60 - 30), F64(step / 60 - 30), 1.0).times(2.0))
    holding = List.filled_by(balls.size, i => i).filter(i => balls[i].holds(spot))
    expect finder.nearest(spot) == holding.min_by(i => balls[i].center.squared_distance(spot))
  }
}

expect nearest([], Spot {}) is none
