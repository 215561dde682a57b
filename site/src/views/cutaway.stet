// The small view from outside, which shows where the knife and all the pins are.
import ../knife { Plane }
import ../paint/outside { camera_for }
import ../state/garden
import ../state/hunt
import ./marks { Overlay, Thread, move_to }
import ../state/hand
import ./grip { Grip }
import ./picture { Picture }

pub view Cutaway() {
  live camera = camera_for(hand.cut.plane())

  <Grip class="cutaway">
    if not garden.is_barren {
      <Picture
        scene={:outside}
        recipe={garden.recipe}
        flesh={garden.flesh}
        knife={hand.cut}
        label="The cut melon in its mold"
      />
    }
    if garden.is_ripe {
      <Overlay scene={:outside} plane={@camera}>
        if hunt.is_over { <Route camera={@camera}/> }
        <Thread plane={@camera}/>
        for i, pin in hunt.placed key i {
          <circle
            class="dot"
            class.on-trail={pin.find is :stretch(_) | :grub}
            transform={move_to(@camera.locate(pin.cut.pivot))}
            r="3"
          />
        }
      </Overlay>
    }
  </Grip>
}

// The tunnel's true course is the reward for having followed it.
view Route(camera: Plane) {
  points = garden.fruit.beads().map(bead => {
    seen = camera.locate(bead.center.point())
    "{seen.x.to_fixed(1)},{(-seen.y).to_fixed(1)}"
  })

  <polyline class="route" points={points.join(" ")} pathLength="1"/>
}
