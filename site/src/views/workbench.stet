// Where the visitor shapes Mine. Nothing is kept of her draft until she grows it.
import widgets/dialog { AlertDialog }
import ../fruit/mold { Flesh }
import ../fruit/shape { Shape, half_depth, hours, most_twist, twist_step }
import ../fruit/vector { Vector }
import ../knife { Knife }
import ../paint/outside { camera_for }
import ../state/garden
import ../state/replacing
import ../words
import ./dial { Dial }
import ./drawing { handle_place, melon_color, points, wall_of }

pub view Workbench(on.close) {
  var draft = garden.design
  var barren_shape: Shape? = none

  fn finish() {
    design = copy @draft
    match await replacing.grant(:drawn(design)) {
      :settled => await on.close()
      :declined => {}
      :barren => @barren_shape = design.shape
    }
  }

  // A stray click outside an AlertDialog doesn't throw the draft away.
  <AlertDialog class="workbench" aria-label="Shape my mold" on.close={on.close()}>
    <header>
      <h2>"Shape my mold"</h2>
      <p>"Drag a handle along its spoke, or reach it by Tab and use the arrow keys."</p>
      if @barren_shape == @draft.shape {
        <div class="alert warning" role="alert">{words.barren_shape}</div>
      }
    </header>
    <Dial shape={edit @draft.shape}/>
    <div class="twist">
      <Preview shape={@draft.shape}/>
      <label>
        <span>"Twist " <span class="degrees">"{@draft.shape.twist_degrees}°"</span></span>
        <input
          type="range"
          aria-label="Twist of the mold"
          min={-most_twist}
          max={most_twist}
          step={twist_step}
          value={edit @draft.shape.twist_degrees}
        />
      </label>
    </div>
    <fieldset>
      <legend>"Flesh"</legend>
      for choice in Flesh.all {
        <label style.--melon="{melon_color(choice)}">
          <input
            type="radio"
            name="flesh"
            checked={@draft.flesh == choice}
            on.change={@draft.flesh = choice}
          />
          {choice.label}
        </label>
      }
    </fieldset>
    <footer>
      <button type="button" on.click={on.close()}>"Cancel"</button>
      <button type="button" class="primary" on.click={await finish()}>"Grow it"</button>
    </footer>
  </AlertDialog>
}

const layer_mm = 8
const front = half_depth.to_int_clamped()
const back = -front

// The mold from outside, as a stack of outlines from back to front. A rib runs through each handle,
// so that the twist shows even in a round mold.
view Preview(shape: Shape) {
  wall = wall_of(shape)

  <svg class="preview" viewBox="-150 -150 300 300" role="img" aria-label="The mold and its twist">
    for z in back..=front by layer_mm {
      if z > back {
        for hour in 0..hours {
          <polyline
            points={points(
              [z - layer_mm, z].map(depth => seen_at(shape, handle_place(shape, hour), depth))
            )}
          />
        }
      }
      <polygon points={points(wall.map(point => seen_at(shape, point, z)))}/>
    }
  </svg>
}

const camera = camera_for(Knife {}.plane())

fn seen_at(shape: Shape, point: Vector, z: Int) -> Vector {
  camera.locate(shape.twisted(Vector { ..point, z: F64(z) }, 1.0))
}
