// The melon that's on the table.
import ../fruit/form { Form }
import ../fruit/melon { Recipe }
import ../fruit/mold { Mold }

pub var chosen = Mold.box
pub live recipe = Recipe { form: Form { mold: @chosen }, number: 1 }

pub fn choose(mold: Mold) { @chosen = mold }
