// What's drawn over the slice. Its units are the fruit's millimeters, but with y pointing down.
import ../engine { Scene }
import ../fruit/ball { Ball }
import ../fruit/mold { reach }
import ../fruit/vector { Vector }
import ../knife { Plane }
import ../pins { Pin }
import ../state/garden
import ../state/hand
import ../state/hunt
import ./drawing { outline, translation, whole_reach }

// A mark is in the slice if it's within this many millimeters of it.
const slice_thickness = 2.5
const far_pin_reach = 40.0

// Where a pin's head is, from its point.
const pin_head = Vector(3.4, 7.0, 0.0)
const head_radius = 2.5

pub view Marks() {
  live plane = hand.held.plane()

  <Overlay scene={:slice} plane={@plane}>
    if garden.is_ripe {
      <Thread plane={@plane}/>
      for i, find in hunt.tally.finds key i {
        if find is :seed(id) {
          <Halo pocket={garden.fruit.seeds.pockets[id]} plane={@plane}/>
        }
      }
      for i, pin in hunt.placed key i {
        <PinHead pin={pin} plane={@plane}/>
      }
      if not hunt.tally.finds.has(:stretch(0)) {
        <Mouth at={@plane.locate(garden.fruit.beads()[2].center.point())}/>
      }
      <Crosshair plane={@plane}/>
    } else if hand.is_at_first_cut {
      <polygon class="wall" points={outline(garden.ripe_recipe.form)}/>
    }
  </Overlay>
}

// Nothing is drawn over the open den. It wears a ring instead, as a pinned seed does.
pub view Overlay(scene: Scene, plane: Plane, children: view()) {
  <svg class="marks" viewBox={whole_reach} aria-hidden="true">
    <clipPath id="clearing-{Int(scene)}">
      <path clip-rule="evenodd" d={all_but_the_den(plane)}/>
    </clipPath>
    <g clip-path="url(#clearing-{Int(scene)})">children()</g>
    if hunt.open_den is some(den) {
      <circle
        class="den-ring"
        transform={translation(plane.locate(den.center))}
        r={den.radius.to_fixed(1)}
      />
    }
  </svg>
}

fn all_but_the_den(plane: Plane) -> Text {
  everything = circle_path(Vector {}, 2.0 * reach)
  den = hunt.open_den else return everything
  everything + circle_path(plane.locate(den.center), den.radius)
}

fn circle_path(at: Vector, radius: F64) -> Text {
  half_turn = "a{radius} {radius} 0 0 0"
  "M{at.x - radius} {-at.y}{half_turn} {2.0 * radius} 0{half_turn} {-2.0 * radius} 0z"
}

// Inside the open den, the crosshair spreads its arms until they're outside.
view Crosshair(plane: Plane) {
  pivot = hand.held.pivot
  gap = if hunt.open_den is some(den) and pivot.distance(den.center) < den.radius {
    3.0 + den.radius + pivot.distance(den.center)
  } else {
    3.0
  }

  <path
    class="pivot"
    transform={translation(plane.locate(pivot))}
    d="M{-gap} 0h-3M{gap} 0h3M0 {-gap}v-3M0 {gap}v3"
  />
}

// No one color shows on flesh, rind and tunnel alike, so a bright thread lies on a dark one.
pub view Thread(plane: Plane) {
  for is_casing in [true, false] {
    for i, (from, to) in hunt.thread key i {
      (start, end) = (plane.locate(from), plane.locate(to))
      <line
        class={if is_casing { "casing" } else { "thread" }}
        x1={start.x}
        y1={-start.y}
        x2={end.x}
        y2={-end.y}
      />
    }
  }
}

// A pin that the knife has left is a dot, which shrinks with distance. The farthest dots fade out,
// or a hundred seeds would crowd the slice, but those on the trail stay with their thread.
view PinHead(pin: Pin, plane: Plane) {
  (at, degrees) = stance(pin, plane)
  is_on_trail = pin.find is :stretch(_) | :grub
  nearness = max(1.0 - at.z.abs() / far_pin_reach, 0.0)

  <g class.on-trail={is_on_trail} transform={translation(at)}>
    if at.z.abs() <= slice_thickness {
      <g class="pin" transform="rotate({degrees})">
        <path d="M0 0L{pin_head.x} {-pin_head.y}"/>
        <circle cx={pin_head.x} cy={-pin_head.y} r={head_radius}/>
        <circle class="shine" cx="2.7" cy="-7.8" r="0.7"/>
      </g>
    } else {
      opacity = if is_on_trail { 1.0 } else { min(4.0 * nearness, 1.0) }
      <circle class="far-pin" r={(1.5 + 0.7 * nearness).to_fixed(2)} opacity={opacity.to_fixed(2)}/>
    }
  </g>
}

// Where a pin is drawn, and how far it's turned. The grub's stands on the rim of the open den, and
// any other whose head would be over the den leans the other way.
fn stance(pin: Pin, plane: Plane) -> (Vector, Int) {
  at = plane.locate(pin.cut.pivot)
  den = hunt.open_den else return (at, 0)
  middle = plane.locate(den.center)
  if pin.find == :grub { return (middle.plus(pin_head.unit().times(den.radius)), 0) }
  (at, if at.plus(pin_head).distance(middle) < den.radius + head_radius { 180 } else { 0 })
}

// A seed that has been pinned wears a ring in every slice that passes through its pocket.
view Halo(pocket: Ball, plane: Plane) {
  ring = plane.section_of(pocket) else return

  <circle
    class="halo"
    transform={translation(plane.locate(ring.center))}
    r={ring.radius.to_fixed(1)}
  />
}

view Mouth(at: Vector) {
  if at.z.abs() > 2.0 * slice_thickness { return }
  <circle class="mouth" transform={translation(at)} r="9"/>
  <text
    x={at.x.clamp(-90.0, 90.0)}
    y={if at.y > 0.0 { max(-at.y - 13.0, -reach) } else { 16.0 - at.y }}
  >
    "The grub went in here"
  </text>
}
