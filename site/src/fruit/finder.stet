// Finds which of many balls a spot is in.
import ./ball { Ball, Spot, apart_balls_share_nothing }

const region_radius = 1600

// Of the balls that hold the spot, the one whose center is nearest. The first of them wins a tie.
pub fn nearest(balls: [Ball], spot: Spot) -> Size? {
  claim is_nearest(balls, spot, result)

  var finder = Finder(balls)
  finder.nearest(spot)
}

pub spec fn is_nearest(balls: [Ball], spot: Spot, found: Size?) -> Bool {
  best = found else return every other in 0..balls.size { not balls[other].holds(spot) }
  best < balls.size and balls[best].holds(spot) and every other in 0..balls.size {
    if balls[other].holds(spot) { is_no_farther(balls, spot, best, other) }
  }
}

spec fn is_no_farther(balls: [Ball], spot: Spot, best: Int, other: Int) -> Bool {
  near = balls[best].center.squared_distance(spot)
  far = balls[other].center.squared_distance(spot)
  near < far or (near == far and best <= other)
}

// A picture asks about a million spots, each close to the last. So a Finder remembers which balls
// reach into the region that it was last asked about. What it remembers never changes an answer.
pub type Finder { pub readonly balls: [Ball], region: Ball, nearby: List<Size> }
  claim lists_all_near(@balls, @region, @nearby)

spec fn lists_all_near(balls: [Ball], region: Ball, nearby: [Size]) -> Bool {
  (every index in nearby { index < balls.size })
    and every index in 0..balls.size { balls[index].is_apart(region) or nearby.has(index) }
}

pub fn Finder.new(balls: [Ball]) -> Finder {
  region = Ball { center: Spot {}, radius: 0 }
  Finder { balls, region, nearby: reaching_into(balls, region) }
}

pub fn Finder.nearest(edit self, spot: Spot) -> Size? {
  claim is_nearest(@balls, spot, result)
  claim identical(@balls, old @balls)

  if not @region.holds(spot) {
    @region = Ball { center: spot, radius: region_radius }
    @nearby = reaching_into(@balls, @region)
  }

  prove every index in 0..@balls.size {
    if @balls[index].holds(spot) { @nearby.has(index) }
  } by {
    apart_balls_share_nothing(@balls[index], @region, spot)
  }

  nearest_among(@balls, @nearby, spot)
}

fn reaching_into(balls: [Ball], region: Ball) -> List<Size> {
  claim lists_all_near(balls, region, result)

  var nearby = List<Size>()
  for index, candidate in balls {
    if not candidate.is_apart(region) { nearby.push(index) }
  }

  nearby
}

fn nearest_among(balls: [Ball], nearby: [Size], spot: Spot) -> Size? {
  proved require every index in nearby { index < balls.size }
  proved require every index in 0..balls.size {
    if balls[index].holds(spot) { nearby.has(index) }
  }

  claim is_nearest(balls, spot, result)

  var found: Size? = none, least = 0
  for at, index in nearby {
    invariant if found is some(best) {
      best < balls.size
        and balls[best].holds(spot)
        and least == balls[best].center.squared_distance(spot)
    }

    invariant every other in nearby[..at] {
      if balls[other].holds(spot) {
        found is some(best) and is_no_farther(balls, spot, best, other)
      }
    }

    if not balls[index].holds(spot) { continue }
    distance = balls[index].center.squared_distance(spot)
    if found is some(best) and (least, best) < (distance, index) { continue }
    found = index
    least = distance
  }

  found
}
