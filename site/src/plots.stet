// What's kept between visits. Each mold has a plot, with its own melon and its own pins.
import json { Json }
import ./fruit/melon { Number, last_number }
import ./fruit/mold { Mold }
import ./knife { Knife }

pub data Plot { number: Number = 1, pinned: List<Knife> = [] }

pub data Plots { last_chosen: Mold = :box, by_mold: Map<Text, Plot> = Map() }
Plots is Json

pub fn Plots.plot(self, mold: Mold) -> Plot { @by_mold.get(mold.name) else Plot {} }

pub fn Plots.add_pin(edit self, mold: Mold, cut: Knife) {
  @by_mold.get_or_insert(mold.name, Plot {}).pinned.push(cut)
}

pub fn Plots.remove_pin(edit self, mold: Mold, cut: Knife) {
  @by_mold.get_or_insert(mold.name, Plot {}).pinned.retain(other => other != cut)
}

pub fn Plots.replant(edit self, mold: Mold) {
  @by_mold[mold.name] = Plot { number: @plot(mold).number % last_number + 1 }
}

test "the last melon is followed by the first" {
  var plots = Plots {}
  for _ in 1..last_number { plots.replant(:star) }
  expect plots.plot(:star).number == 99 and plots.plot(:box).number == 1
  plots.replant(:star)
  expect plots.plot(:star).number == 1
}
