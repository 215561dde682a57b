// What's kept between visits. Each mold has a plot, with its own melon and its own pins.
//
// Another tab may have changed a plot since this one showed it. So each change is told what the
// visitor had `seen`.
import json { Json }
import ./fruit/melon { Number, last_number }
import ./fruit/mold { Flesh, Mold }
import ./fruit/shape { Shape, starting_shape }
import ./knife { Knife }

// What the visitor has made of Mine.
pub data Design { shape: Shape, flesh: Flesh }

pub const starting_design = Design { shape: starting_shape, flesh: :red }

// Only Mine's plot has a design.
pub data Plot { number: Number = 1, pinned: List<Knife> = [], design: Design? = none }
Plot is Json

pub fn Plot.fresh(mold: Mold) -> Plot {
  claim result.number == 1 and result.pinned.is_empty()
  claim if mold == :mine { result.design == starting_design }

  if mold == :mine { Plot { design: starting_design } } else { Plot {} }
}

pub fn Plot.shape(self) -> Shape {
  claim if @design is some(design) { result == design.shape }

  @design?.shape else starting_shape
}

pub fn Plot.next_number(self) -> Number { @number % last_number + 1 }

pub fn Plot.has_melon_of(self, other: Plot) -> Bool {
  @number == other.number and @shape() == other.shape()
}

// What the visitor would lose by a link, and so has to agree to.
pub data Cost { pins: Bool, shape: Bool }

pub fn Plot.cost_of(self, wanted: Plot) -> Cost {
  Cost {
    pins: not @has_melon_of(wanted) and not @pinned.is_empty(),
    shape: @shape() != wanted.shape() and @shape() != starting_shape,
  }
}

// `lost` has the molds that a damaged save has cost, until the visitor dismisses the news.
// `changed_at` has the dates of the entries, for crossing.stet.
pub data Plots {
  last_chosen: Mold = :box,
  by_mold: Map<Text, Plot> = Map(),
  lost: List<Mold> = [],
  changed_at: Map<Text, Moment>? = none,
}

Plots is Json

// The page can go back to each of these pins, and tell that it's the one that she saw.
pub spec fn has_usable_pins(plot: Plot) -> Bool {
  every cut in plot.pinned {
    (every mm in [cut.pivot.x, cut.pivot.y, cut.pivot.z] { mm.is_finite() })
      and -180.0 <= cut.turn <= 180.0
      and -180.0 <= cut.tilt <= 180.0
  }
}

// An older version of the page, in another tab, writes Mine's pins back without their shape. They
// mustn't pass for pins in the starting shape, so such an entry is damaged too.
pub fn Plot.is_sound(self, mold: Mold) -> Bool {
  @pinned.all(cut => cut.is_sound()) and (mold != :mine or @design is not none)
}

pub fn read_save(text: Str) -> Plots? {
  claim if result is some(plots) { plots.plot(:mine).design is not none }
  claim if result is some(plots) {
    every mold: Mold { has_usable_pins(plots.plot(mold)) }
  }

  plots = try json.try_decode<Plots>(text)
  if Mold.all.all(mold => plots.plot(mold).is_sound(mold)) { plots } else { none }
}

pub fn Plots.plot(self, mold: Mold) -> Plot { @by_mold.get(mold.name) else Plot.fresh(mold) }

pub fn Plots.design(self) -> Design { @plot(:mine).design else panic("Mine has no design") }

spec fn changes_only(mold: Mold, before: Plots, after: Plots) -> Bool {
  after.lost == before.lost and every other: Mold {
    other == mold or identical(after.plot(other), before.plot(other))
  }
}

spec fn differs_only_in_pins(before: Plot, after: Plot) -> Bool {
  after.number == before.number and after.design == before.design
}

pub fn Plots.add_pin(edit self, mold: Mold, seen: Plot, cut: Knife) {
  claim changes_only(mold, old self, self) and differs_only_in_pins(old @plot(mold), @plot(mold))
  claim if seen.number == @plot(mold).number and seen.shape() == @plot(mold).shape() {
    identical(@plot(mold).pinned, old @plot(mold).pinned + [cut])
  } else {
    identical(self, old self)
  }

  if not @plot(mold).has_melon_of(seen) { return }
  @by_mold.get_or_insert(mold.name, Plot.fresh(mold)).pinned.push(cut)
}

pub fn Plots.remove_pin(edit self, mold: Mold, seen: Plot, cut: Knife) {
  claim changes_only(mold, old self, self) and differs_only_in_pins(old @plot(mold), @plot(mold))
  claim if seen.number == @plot(mold).number and seen.shape() == @plot(mold).shape() {
    is_without_last(cut, (old @plot(mold)).pinned, @plot(mold).pinned)
  } else {
    identical(self, old self)
  }

  if not @plot(mold).has_melon_of(seen) { return }
  at = @plot(mold).pinned.find_last_where(other => other == cut) else return
  _ = @by_mold.get_or_insert(mold.name, Plot.fresh(mold)).pinned.remove(at)
}

// The last pin that had this cut has gone, and no other has.
spec fn is_without_last(cut: Knife, before: [Knife], after: [Knife]) -> Bool {
  if not before.has(cut) { return identical(after, before) }
  any at in 0..before.size {
    before[at] == cut
      and not before[at + 1..].has(cut)
      and identical(after, before[..at] + before[at + 1..])
  }
}

// This is for "New melon".
pub fn Plots.grow_next(edit self, mold: Mold, seen: Plot) {
  claim changes_only(mold, old self, self) and @plot(mold).design == old @plot(mold).design

  // No pin is carried over into the new melon, and nothing goes that the visitor hadn't seen.
  claim if seen == old @plot(mold) {
    @plot(mold).number != seen.number and @plot(mold).pinned.is_empty()
  } else {
    identical(self, old self)
  }

  if @plot(mold) != seen { return }
  @by_mold[mold.name] = Plot { ..seen, number: seen.next_number(), pinned: [] }
}

// Gives Mine what she drew at the workbench.
pub fn Plots.grow_drawn(edit self, seen: Plot, design: Design) {
  spec was = old @plot(:mine)
  claim changes_only(:mine, old self, self)
  claim if was.shape() == design.shape {
    identical(@plot(:mine), Plot { ..was, design })
  } else if seen == was {
    identical(@plot(:mine), Plot { number: 1, pinned: [], design })
  } else {
    identical(self, old self)
  }

  // No pin is carried into another shape, and none goes that the visitor hadn't seen.
  claim @plot(:mine).shape() == was.shape() or @plot(:mine).pinned.is_empty()
  claim identical(@plot(:mine).pinned, was.pinned) or seen.pinned == was.pinned

  if @plot(:mine).shape() == design.shape {
    @by_mold.get_or_insert(Mold.mine.name, Plot.fresh(:mine)).design = design
  } else if @plot(:mine) == seen {
    @by_mold[Mold.mine.name] = Plot { design }
  }
}

// Gives a mold a link's melon, which is the one that `wanted` has, in its color.
pub fn Plots.grow_linked(edit self, mold: Mold, seen: Plot, wanted: Plot) {
  spec was = old @plot(mold)
  claim changes_only(mold, old self, self)
  claim if was.number == wanted.number and was.shape() == wanted.shape() {
    identical(@plot(mold), Plot { ..wanted, pinned: was.pinned })
  } else if seen == was {
    identical(@plot(mold), Plot { ..wanted, pinned: [] })
  } else {
    identical(self, old self)
  }

  // No pin is carried into another melon, and none goes that the visitor hadn't seen.
  claim @plot(mold).pinned.is_empty()
    or (@plot(mold).number == was.number and @plot(mold).shape() == was.shape())
  claim identical(@plot(mold).pinned, was.pinned) or seen.pinned == was.pinned

  // Whatever goes, of her pins or a shape that she drew, is in the cost that she was shown. And if
  // nothing has changed since, all that's in that cost does go.
  spec cost = seen.cost_of(wanted)
  claim if has_lost_pins(was, @plot(mold)) { cost.pins }
  claim if has_lost_shape(was, @plot(mold)) { cost.shape and seen.shape() == was.shape() }
  claim if seen == was {
    cost.pins == has_lost_pins(was, @plot(mold)) and cost.shape == has_lost_shape(was, @plot(mold))
  }

  if @plot(mold).has_melon_of(wanted) {
    @by_mold.get_or_insert(mold.name, Plot.fresh(mold)).design = wanted.design
  } else if @plot(mold) == seen {
    @by_mold[mold.name] = Plot { ..wanted, pinned: [] }
  }
}

spec fn has_lost_pins(before: Plot, after: Plot) -> Bool { after.pinned.size < before.pinned.size }

spec fn has_lost_shape(before: Plot, after: Plot) -> Bool {
  after.shape() != before.shape() and before.shape() != starting_shape
}

pub fn Plots.dismiss_loss(edit self, seen: [Mold]) {
  claim identical(self, Plots { ..old self, lost: @lost })
  claim every mold: Mold {
    @lost.has(mold) == ((old @lost).has(mold) and not seen.has(mold))
  }

  @lost.retain(mold => not seen.has(mold))
}

test "the last melon is followed by the first" {
  var plots = Plots {}
  for number in 1..last_number { plots.grow_next(:star, Plot { number }) }
  expect plots.plot(:star).number == 99 and plots.plot(:box).number == 1
  plots.grow_next(:star, Plot { number: 99 })
  expect plots.plot(:star).number == 1
}

// A pin that slid into its target is close to the edge, so rounding could take it out again.
test "a pin's place is saved exactly" (turn: i16, tilt: i16, right: i8, up: i8) {
  var plots = Plots {}
  cut = Knife {}.angled(F64(turn), F64(tilt)).pivot_moved(F64(right), F64(up))
  plots.add_pin(:star, Plot {}, cut)
  expect json.decode<Plots>(json.encode(plots)) == plots
}
