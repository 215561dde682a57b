// The melon that's on the table.
import ../fruit/form { Form }
import ../fruit/melon { Recipe }
import ../fruit/mold { Mold }
import ../knife { Knife }
import ./hand
import ./motion { animate }

pub var chosen = Mold.box
var ripeness = 0.0

pub live recipe = Recipe { form: Form { mold: @chosen, ripeness: @ripeness }, number: 1 }
pub live is_ripe = @ripeness >= 1.0

pub fn choose(mold: Mold) { @chosen = mold }

task swell {
  restart on @chosen

  @ripeness = 0.0
  hand.hold(Knife {})
  await animate(2800ms, share => @ripeness = share)
}
