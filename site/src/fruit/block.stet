// A box of spots, which can be halved until it's small enough to say something about all of them.
import ./ball { Ball, Coordinate, Spot, limit }

// Both ends are in the span.
data Span { low: Coordinate, high: Coordinate } where low <= high

pub type Block { x: Span, y: Span, z: Span }

pub spec fn Block.holds(self, spot: Spot) -> Bool {
  @x.low <= spot.x <= @x.high and @y.low <= spot.y <= @y.high and @z.low <= spot.z <= @z.high
}

pub fn Block.around(ball: Ball) -> Block {
  claim every spot: Spot {
    if ball.holds(spot) { result.holds(spot) }
  }

  Ball { center, radius } = ball
  Block {
    x: Span.around(center.x, radius),
    y: Span.around(center.y, radius),
    z: Span.around(center.z, radius),
  }
}

pub fn Block.middle(self) -> Spot { Spot { x: @x.middle(), y: @y.middle(), z: @z.middle() } }

pub fn Block.width(self) -> Int { max(@x.width(), max(@y.width(), @z.width())) }

pub fn Block.misses(self, ball: Ball) -> Bool {
  claim if result {
    every spot: Spot { not (@holds(spot) and ball.holds(spot)) }
  }

  Spot { x, y, z } = ball.center
  not ball.holds(Spot { x: @x.nearest(x), y: @y.nearest(y), z: @z.nearest(z) })
}

pub fn Block.is_inside(self, ball: Ball) -> Bool {
  claim if result {
    every spot: Spot {
      if @holds(spot) { ball.holds(spot) }
    }
  }

  Spot { x, y, z } = ball.center
  ball.holds(Spot { x: @x.farthest(x), y: @y.farthest(y), z: @z.farthest(z) })
}

// Cuts across the longest side.
pub fn Block.halves(self) -> (Block, Block) {
  claim every spot: Spot {
    @holds(spot) == (result.0.holds(spot) or result.1.holds(spot))
  }

  if @x.width() >= max(@y.width(), @z.width()) {
    (Block { ..self, x: @x.lower_half() }, Block { ..self, x: @x.upper_half() })
  } else if @y.width() >= @z.width() {
    (Block { ..self, y: @y.lower_half() }, Block { ..self, y: @y.upper_half() })
  } else {
    (Block { ..self, z: @z.lower_half() }, Block { ..self, z: @z.upper_half() })
  }
}

fn Span.around(center: Coordinate, radius: Int) -> Span {
  Span { low: max(center - radius, -limit), high: min(center + radius, limit) }
}

fn Span.width(self) -> Int { @high - @low }

fn Span.middle(self) -> Coordinate { @low + @width() / 2 }

fn Span.lower_half(self) -> Span { Span { low: @low, high: @middle() } }

fn Span.upper_half(self) -> Span { Span { low: @middle() + 1, high: @high } }

fn Span.nearest(self, to: Coordinate) -> Coordinate { to.clamp(@low, @high) }

fn Span.farthest(self, from: Coordinate) -> Coordinate {
  if from - @low > @high - from { @low } else { @high }
}
