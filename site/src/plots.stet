// What's kept between visits. Each mold has a plot, with its own melon and its own pins.
//
// Another tab may have changed a plot since this one showed it. So each change is told what the
// visitor had `seen`.
import json { Json }
import ./fruit/melon { Number, last_number }
import ./fruit/mold { Mold }
import ./knife { Knife }

pub data Plot { number: Number = 1, pinned: List<Knife> = [] }
Plot is Json

// `lost` has the molds that a damaged save has cost, until the visitor dismisses the news.
pub data Plots { last_chosen: Mold = :box, by_mold: Map<Text, Plot> = Map(), lost: List<Mold> = [] }
Plots is Json

pub fn Plots.plot(self, mold: Mold) -> Plot { @by_mold.get(mold.name) else Plot {} }

spec fn changes_only(mold: Mold, before: Plots, after: Plots) -> Bool {
  after.lost == before.lost and every other: Mold {
    other == mold or identical(after.plot(other), before.plot(other))
  }
}

pub fn Plots.add_pin(edit self, mold: Mold, seen: Plot, cut: Knife) {
  claim changes_only(mold, old self, self) and @plot(mold).number == old @plot(mold).number
  claim if seen.number == @plot(mold).number {
    identical(@plot(mold).pinned, old @plot(mold).pinned + [cut])
  } else {
    identical(self, old self)
  }

  if @plot(mold).number != seen.number { return }
  @by_mold.get_or_insert(mold.name, Plot {}).pinned.push(cut)
}

pub fn Plots.remove_pin(edit self, mold: Mold, seen: Plot, cut: Knife) {
  claim changes_only(mold, old self, self) and @plot(mold).number == old @plot(mold).number
  claim if seen.number == @plot(mold).number {
    is_without_last(cut, (old @plot(mold)).pinned, @plot(mold).pinned)
  } else {
    identical(self, old self)
  }

  if @plot(mold).number != seen.number { return }
  at = @plot(mold).pinned.find_last_where(other => other == cut) else return
  _ = @by_mold.get_or_insert(mold.name, Plot {}).pinned.remove(at)
}

// The last pin that had this cut has gone, and no other has.
spec fn is_without_last(cut: Knife, before: [Knife], after: [Knife]) -> Bool {
  if not before.has(cut) { return identical(after, before) }
  any at in 0..before.size {
    before[at] == cut
      and not before[at + 1..].has(cut)
      and identical(after, before[..at] + before[at + 1..])
  }
}

pub fn Plots.replant(edit self, mold: Mold, seen: Plot) {
  claim changes_only(mold, old self, self)

  // No pin is carried over into the new melon, and nothing goes that the visitor hadn't seen.
  claim if seen == old @plot(mold) {
    @plot(mold).number != seen.number and @plot(mold).pinned.is_empty()
  } else {
    identical(self, old self)
  }

  if @plot(mold) != seen { return }
  @by_mold[mold.name] = Plot { number: seen.number % last_number + 1 }
}

pub fn Plots.dismiss_loss(edit self, seen: [Mold]) {
  claim identical(self, Plots { ..old self, lost: @lost })
  claim every mold: Mold {
    @lost.has(mold) == ((old @lost).has(mold) and not seen.has(mold))
  }

  @lost.retain(mold => not seen.has(mold))
}

test "the last melon is followed by the first" {
  var plots = Plots {}
  for number in 1..last_number { plots.replant(:star, Plot { number }) }
  expect plots.plot(:star).number == 99 and plots.plot(:box).number == 1
  plots.replant(:star, Plot { number: 99 })
  expect plots.plot(:star).number == 1
}

// A pin that slid into its target is close to the edge, so rounding could take it out again.
test "a pin's place is saved exactly" (turn: i16, tilt: i16, right: i8, up: i8) {
  var plots = Plots {}
  cut = Knife {}.angled(F64(turn), F64(tilt)).pivot_moved(F64(right), F64(up))
  plots.add_pin(:star, Plot {}, cut)
  expect json.decode<Plots>(json.encode(plots)) == plots
}
