// The melon that's on the table.
import ../fruit/form { Form }
import ../fruit/melon { Melon, Number, Recipe }
import ../fruit/mold { Mold }
import ../fruit/shape { Shape }
import ../knife { Knife }
import ./hand
import ./motion { animate }
import ./save

// Each tab has its own choice of mold.
pub var chosen: Mold = save.plots.last_chosen
var ripeness = 0.0
var may_swell = true

pub live plot = save.plots.plot(@chosen)
pub live design = save.plots.design()
pub live flesh = if @chosen == :mine { @design.flesh } else { @chosen.flesh() }

pub live ripe_recipe = Recipe {
  form: Form { mold: @chosen, shape: @plot.shape() },
  number: @plot.number,
}

live grown = try_growing(@ripe_recipe)
pub live fruit = @grown else Melon.bare(@ripe_recipe.form)
pub live is_barren = @grown is none

// This is the melon as it looks now, which may still be swelling.
pub live recipe = Recipe { ..@ripe_recipe, form: Form { ..@ripe_recipe.form, ripeness: @ripeness } }
pub live is_ripe = @ripeness >= 1.0 and not @is_barren

fn try_growing(wanted: Recipe) -> Melon? {
  some(wanted.grow()) catch _ { none }
}

// The page asks this before it gives up Mine's melon for another.
pub fn can_grow(shape: Shape, number: Number) -> Bool {
  try_growing(Recipe { form: Form { mold: :mine, shape }, number }) is not none
}

pub fn choose(mold: Mold) {
  @chosen = mold
  save.change(it => it.last_chosen = mold)
}

pub fn add_pin(cut: Knife) {
  (mold, seen) = (@chosen, @plot)
  save.change(it => it.add_pin(mold, seen, cut))
}

pub fn remove_pin(cut: Knife) {
  (mold, seen) = (@chosen, @plot)
  save.change(it => it.remove_pin(mold, seen, cut))
}

task swell {
  run while @may_swell
  restart on @ripe_recipe

  @ripeness = 0.0
  hand.hold(Knife {})
  await animate(2800ms, share => @ripeness = share)
}

// A melon that was still swelling starts again after the wait.
pub fn without_swelling(wait: fn()) {
  @may_swell = @ripeness >= 1.0
  await wait()
  @may_swell = true
}
