// The melon that's on the table.
import ../fruit/form { Form }
import ../fruit/melon { Recipe }
import ../fruit/mold { Mold }
import ../knife { Knife }
import ../plots { Plot }
import ./hand
import ./motion { animate }

pub var chosen = Mold.box
pub var plot = Plot {}
var ripeness = 0.0

pub live ripe_recipe = Recipe { form: Form { mold: @chosen }, number: @plot.number }
pub live fruit = @ripe_recipe.grow()

// This is the melon as it looks now, which may still be swelling.
pub live recipe = Recipe { ..@ripe_recipe, form: Form { mold: @chosen, ripeness: @ripeness } }
pub live is_ripe = @ripeness >= 1.0

pub fn choose(mold: Mold) {
  if mold != @chosen { @plot = Plot {} }
  @chosen = mold
}

pub fn add_pin(cut: Knife) { @plot.pinned.push(cut) }

pub fn remove_last_pin() { _ = @plot.pinned.pop() }

task swell {
  restart on @chosen

  @ripeness = 0.0
  hand.hold(Knife {})
  await animate(2800ms, share => @ripeness = share)
}
