// Saves for the page's tests to start from.
import json
import ./fruit/melon { Number }
import ./fruit/mold { Flesh, Mold }
import ./fruit/shape { Shape }
import ./fruit/vector { Vector }
import ./knife { Knife }
import ./plots { Design, Plot, Plots }

// This has no dates, so the page can't write it back unchanged.
pub fn save_of(entries: [(Mold, Plot)], last_chosen: Mold = :box) -> Text {
  by_mold = Map.of(entries, ((mold, plot)) => (Text(mold.name), plot))
  json.encode(Plots { last_chosen, by_mold })
}

// A melon of one of the first seven molds, with a pin in chamber 1.
pub fn pinned_plot(number: Number) -> Plot {
  Plot { number, pinned: [Knife { pivot: Vector { y: -22.0 } }] }
}

// A save with only Mine in it. Its pin, if it has one, is in chamber 1.
pub fn mine_saved(
  number: Number,
  shape: Shape,
  flesh: Flesh = :red,
  is_pinned: Bool = false,
  last_chosen: Mold = :box,
) -> Text {
  var plot = Plot { number, design: Design { shape, flesh } }
  if is_pinned { plot.pinned.push(Knife { pivot: Vector { y: -25.0 } }) }
  save_of([(:mine, plot)], last_chosen)
}

// The rest are as older versions of the page wrote them, and so have to stay literal text.

pub const first_version_save = `{"last_chosen":"star","by_mold":{"star":{"number":76,"pinned":[`
  + `{"pivot":{"x":55.64,"y":-15.46,"z":43.84},"turn":20,"tilt":-5},`
  + `{"pivot":{"x":57.61,"y":-35.7,"z":-53.58},"turn":20,"tilt":-5},`
  + `{"pivot":{"x":37.25,"y":-9.47,"z":34.83},"turn":20,"tilt":-5}]}}}`

// The first version that had Mine saved this yellow cat.
pub const first_mine_save = `{"last_chosen":"mine","by_mold":{`
  + `"box":{"number":2,"pinned":[{"pivot":{"y":-22}}]},`
  + `"mine":{"number":3,"pinned":[{"pivot":{"y":-25}}],"design":{"shape":{`
  + `"handles":[80,120,100,100,100,100,100,100,100,100,100,120],"twist_degrees":0},`
  + `"flesh":"yellow"}}}}`

// A page from before Mine writes that entry back without its design.
pub const shapeless_mine_save = `{"last_chosen":"mine","by_mold":{`
  + `"box":{"number":2,"pinned":[{"pivot":{"y":-22}}]},`
  + `"mine":{"number":3,"pinned":[{"pivot":{"y":-25}}]}}}`
