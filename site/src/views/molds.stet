// The shelf of molds.
import ../fruit/form { Form }
import ../fruit/mold { Mold }
import ../fruit/vector { Vector }
import ../state/garden

pub view Molds() {
  <div class="molds" role="group" aria-label="Mold">
    for shape in Mold.all {
      <button aria-pressed={shape == garden.chosen} on.click={garden.choose(shape)}>
        <svg viewBox="-135 -140 270 270" aria-hidden="true"><polygon points={outline(shape)}/></svg>
        {shape.label}
      </button>
    }
  </div>
}

// A mold's icon is the real outline of its fruit, round the equator.
fn outline(mold: Mold) -> Text {
  corners = List.filled_by(72, i => {
    angle = F64(5 * i).to_radians()
    point = Form { mold }.from_plan(Vector(angle.cos(), angle.sin(), 0.0))
    "{point.x.to_fixed(0)},{(-point.y).to_fixed(0)}"
  })

  corners.join(" ")
}
