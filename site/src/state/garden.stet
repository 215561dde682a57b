// The melon that's on the table.
import storage
import ../fruit/form { Form }
import ../fruit/melon { Recipe }
import ../fruit/mold { Mold }
import ../knife { Knife }
import ../plots { Plot, Plots }
import ./hand
import ./motion { animate }

live saved = storage.slot("plots", Plots {})

// Each tab has its own choice of mold.
pub var chosen: Mold = @saved.value.last_chosen
var ripeness = 0.0

pub live plot = @saved.value.plot(@chosen)
pub live ripe_recipe = Recipe { form: Form { mold: @chosen }, number: @plot.number }
pub live fruit = @ripe_recipe.grow()

// This is the melon as it looks now, which may still be swelling.
pub live recipe = Recipe { ..@ripe_recipe, form: Form { mold: @chosen, ripeness: @ripeness } }
pub live is_ripe = @ripeness >= 1.0

pub fn choose(mold: Mold) {
  @chosen = mold
  @saved.change(it => it.last_chosen = mold)
}

pub fn add_pin(cut: Knife) {
  (shape, seen) = (@chosen, @plot)
  @saved.change(it => it.add_pin(shape, seen, cut))
}

pub fn remove_pin(cut: Knife) {
  (shape, seen) = (@chosen, @plot)
  @saved.change(it => it.remove_pin(shape, seen, cut))
}

pub fn replant(seen: Plot) {
  shape = @chosen
  @saved.change(it => it.replant(shape, seen))
}

task swell {
  restart on @ripe_recipe

  @ripeness = 0.0
  hand.hold(Knife {})
  await animate(2800ms, share => @ripeness = share)
}
