import ./fruit/samples { cat }
import ./fruit/vector { Vector }
import ./knife_moves { Move, moved }

type Tab = Int where 0 <= it <= 2
type Early = Int where 1 <= it <= 3

type Step =
  | hear
  | pin
  | pull
  | grow_next
  | grow_drawn(is_cat: Bool, is_twisted: Bool, flesh: Flesh)
  | grow_linked(number: Early, is_cat: Bool, flesh: Flesh)

// Each pin's angles record the melon that its tab was showing.
fn pin_in(plot: Plot) -> Knife {
  Knife { turn: F64(plot.shape().handles[0] + plot.shape().twist_degrees), tilt: F64(plot.number) }
}

test "whatever tabs do that haven't heard from each other, a pin stays with its own melon" (
  steps: List<(Tab, Step)>,
) {
  var plots = Plots {}, shown = [Plot.fresh(:mine); 3]
  for (tab, step) in steps {
    seen = copy shown[tab]
    match step {
      :hear => {}
      :pin => plots.add_pin(:mine, seen, pin_in(seen))
      :pull => plots.remove_pin(:mine, seen, pin_in(seen))
      :grow_next => plots.grow_next(:mine, seen)
      :grow_drawn(is_cat, is_twisted, flesh) => {
        outline = if is_cat { cat } else { starting_shape }
        shape = Shape { ..outline, twist_degrees: if is_twisted { 15 } else { 0 } }
        plots.grow_drawn(seen, Design { shape, flesh })
      }
      :grow_linked(number, is_cat, flesh) => {
        shape = if is_cat { cat } else { starting_shape }
        plots.grow_linked(:mine, seen, Plot { number, design: Design { shape, flesh } })
      }
    }

    shown[tab] = plots.plot(:mine)
    expect shown[tab].pinned.all(cut => cut == pin_in(shown[tab]))
    expect read_save(json.encode(plots)) == plots
  }
}

type Travel = by_hand(Move) | glide(i8, i8, i8, share: u8)

// A hint faces the knife along a normal, which may be straight back or straight up.
test "a pin reads back from wherever the knife can be moved" (travels: List<Travel>) {
  var held = Knife {}, plots = Plots {}
  for travel in travels + [:glide(0, 0, -1, 255), :glide(0, 1, 0, 128)] {
    held = match travel {
      :by_hand(move) => moved(held, move)
      :glide(0, 0, 0, _) => Knife {}
      :glide(x, y, z, share) => {
        goal = Knife.facing(held.pivot, Vector(F64(x), F64(y), F64(z)).unit())
        if share == 255 { goal } else { held.toward(goal, F64(share) / 255.0) }
      }
    }

    plots.add_pin(:star, Plot {}, held)
  }

  expect read_save(json.encode(plots)) == plots
}
