// The shelf of molds.
import icons { Icon }
import widgets/dialog
import ../fruit/form { Form }
import ../fruit/mold { Mold }
import ../state/garden
import ../state/hunt
import ./workbench { Workbench }

pub view Molds() {
  var is_shaping = false

  <div class="molds" role="group" aria-label="Mold">
    for mold in Mold.all { <MoldButton mold={mold}/> }
    <button class="chore" on.click={@is_shaping = true}>
      <Icon name={icons.spline}/>"Shape my mold"
    </button>
    <button class="chore" on.click={await replant()}>
      <Icon name={icons.sprout}/>"New melon"
    </button>
  </div>
  if @is_shaping { <Workbench on.close={@is_shaping = false}/> }
}

view MoldButton(mold: Mold) {
  live form = if mold == :mine { Form { mold, shape: garden.design.shape } } else { Form { mold } }

  <button aria-pressed={mold == garden.chosen} on.click={garden.choose(mold)}>
    <svg viewBox="-135 -140 270 270" aria-hidden="true"><polygon points={outline(@form)}/></svg>
    {mold.label}
  </button>
}

// This asks again if another tab has changed the pins meanwhile, and stops if it has grown
// another melon.
fn replant() {
  unwanted = copy garden.plot
  if garden.chosen == :mine and not garden.can_grow(unwanted.shape(), unwanted.next_number()) {
    return hunt.report_barren()
  }

  while garden.plot.has_melon_of(unwanted) {
    seen = copy garden.plot
    if not (seen.pinned.is_empty() or await is_sure()) { return }
    garden.replant(seen)
  }
}

fn is_sure() -> Bool {
  await dialog.confirm(
    "Grow a new melon in this mold?",
    detail: "It will have a new tunnel. This melon and its pins will be gone.",
    accept: "Grow it",
    decline: "Keep this one",
  )
}

// A mold's icon is the real outline of its first slice.
pub fn outline(form: Form) -> Text {
  corners = List.filled_by(180, i => {
    point = form.rim(F64(2 * i).to_radians())
    "{point.x.to_fixed(0)},{(-point.y).to_fixed(0)}"
  })

  corners.join(" ")
}
