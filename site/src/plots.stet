// What's kept between visits. Each mold has a plot, with its own melon and its own pins.
import json { Json }
import ./fruit/melon { Number, last_number }
import ./fruit/mold { Mold }
import ./knife { Knife }

pub data Plot { number: Number = 1, pinned: List<Knife> = [] }

pub data Plots { last_chosen: Mold = :box, by_mold: Map<Text, Plot> = Map() }
Plots is Json

pub fn Plots.plot(self, mold: Mold) -> Plot { @by_mold.get(mold.name) else Plot {} }

spec fn changes_only(mold: Mold, before: Plots, after: Plots) -> Bool {
  every other: Mold {
    other == mold or identical(after.plot(other), before.plot(other))
  }
}

pub fn Plots.add_pin(edit self, mold: Mold, cut: Knife) {
  claim changes_only(mold, old self, self) and @plot(mold).number == old @plot(mold).number
  claim identical(@plot(mold).pinned, old @plot(mold).pinned + [cut])

  @by_mold.get_or_insert(mold.name, Plot {}).pinned.push(cut)
}

pub fn Plots.remove_pin(edit self, mold: Mold, cut: Knife) {
  claim changes_only(mold, old self, self) and @plot(mold).number == old @plot(mold).number
  claim identical(@plot(mold).pinned, (old @plot(mold)).pinned.filter(other => other != cut))

  @by_mold.get_or_insert(mold.name, Plot {}).pinned.retain(other => other != cut)
}

pub fn Plots.replant(edit self, mold: Mold) {
  claim changes_only(mold, old self, self) and @plot(mold).number != old @plot(mold).number

  // No pin is carried over into a melon that it wasn't put in.
  claim @plot(mold).pinned.is_empty()

  @by_mold[mold.name] = Plot { number: @plot(mold).number % last_number + 1 }
}

test "the last melon is followed by the first" {
  var plots = Plots {}
  for _ in 1..last_number { plots.replant(:star) }
  expect plots.plot(:star).number == 99 and plots.plot(:box).number == 1
  plots.replant(:star)
  expect plots.plot(:star).number == 1
}

// A pin that slid into its target is close to the edge, so rounding could take it out again.
test "a pin's place is saved exactly" (turn: i16, tilt: i16, right: i8, up: i8) {
  var plots = Plots {}
  plots.add_pin(:star, Knife {}.angled(F64(turn), F64(tilt)).pivot_moved(F64(right), F64(up)))
  expect json.decode<Plots>(json.encode(plots)) == plots
}
