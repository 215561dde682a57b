// The small view from outside, which shows where the knife and all the pins are.
import ../knife { Plane }
import ../paint/outside { camera_for }
import ../state/garden
import ../state/hand
import ../state/hunt
import ./drawing { points, translation }
import ./grip { Grip }
import ./marks { Overlay, Thread }
import ./picture { Picture }

pub view Cutaway() {
  live camera = camera_for(hand.cut.plane())

  <Grip class="cutaway">
    <Picture scene={:outside} label="The cut melon in its mold"/>
    if garden.is_ripe {
      <Overlay scene={:outside} plane={@camera}>
        if hunt.is_over { <Route camera={@camera}/> }
        <Thread plane={@camera}/>
        for i, pin in hunt.placed key i {
          <circle
            class="dot"
            class.on-trail={pin.find is :stretch(_) | :grub}
            transform={translation(@camera.locate(pin.cut.pivot))}
            r="3"
          />
        }
      </Overlay>
    }
  </Grip>
}

// The tunnel's true course is the reward for having followed it.
view Route(camera: Plane) {
  path = garden.fruit.beads().map(bead => camera.locate(bead.center.point()))

  <polyline class="route" points={points(path)} pathLength="1"/>
}
