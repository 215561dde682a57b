// The shelf of molds.
import icons { Icon }
import ../fruit/form { Form }
import ../fruit/mold { Mold }
import ../state/garden
import ../state/hunt
import ../state/replacing
import ./drawing { outline }
import ./workbench { Workbench }

pub view Molds() {
  var is_shaping = false

  <div class="molds" role="group" aria-label="Mold">
    for mold in Mold.all { <MoldButton mold={mold}/> }
    <button class="chore" on.click={@is_shaping = true}>
      <Icon name={icons.spline}/>"Shape my mold"
    </button>
    <button class="chore" on.click={await grow_next()}>
      <Icon name={icons.sprout}/>"New melon"
    </button>
  </div>
  if @is_shaping { <Workbench on.close={@is_shaping = false}/> }
}

// A mold's icon is the real outline of its first slice.
view MoldButton(mold: Mold) {
  live form = if mold == :mine { Form { mold, shape: garden.design.shape } } else { Form { mold } }

  <button aria-pressed={mold == garden.chosen} on.click={garden.choose(mold)}>
    <svg viewBox="-135 -140 270 270" aria-hidden="true"><polygon points={outline(@form)}/></svg>
    {mold.label}
  </button>
}

fn grow_next() {
  if (await replacing.grant(:next_melon(garden.plot))) == :barren { hunt.report_barren() }
}
