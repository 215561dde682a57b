// What's drawn over the slice. Its units are the fruit's millimeters, but with y pointing down.
import ../fruit/ball { Ball }
import ../fruit/mold { reach }
import ../fruit/vector { Vector }
import ../knife { Plane }
import ../pins { Find }
import ../state/garden
import ../state/hand
import ../state/hunt
import ./molds { outline }

// A mark is in the slice if it's within this many millimeters of it.
const slice_thickness = 2.5
const far_pin_reach = 40.0

pub view Marks() {
  live plane = hand.held.plane()

  <Overlay>
    if garden.is_ripe {
      <Thread plane={@plane}/>
      for i, find in hunt.tally.finds key i {
        if find is :seed(id) {
          <Halo pocket={garden.fruit.seeds.pockets[id]} plane={@plane}/>
        }
      }
      for i, pin in hunt.placed key i {
        <PinHead find={pin.find} at={@plane.locate(pin.cut.pivot)}/>
      }
      if not hunt.tally.finds.has(:stretch(0)) {
        <Mouth at={@plane.locate(garden.fruit.beads()[2].center.point())}/>
      }
      <path
        class="pivot"
        transform={move_to(@plane.locate(hand.held.pivot))}
        d="M-6 0h3M6 0h-3M0 -6v3M0 6v-3"
      />
    } else if hand.is_at_first_cut {
      <polygon class="wall" points={outline(garden.chosen)}/>
    }
  </Overlay>
}

pub view Overlay(children: view()) {
  <svg class="marks" viewBox="{-reach} {-reach} {2.0 * reach} {2.0 * reach}" aria-hidden="true">
    children()
  </svg>
}

// No one color shows on flesh, rind and tunnel alike, so a bright thread lies on a dark one.
pub view Thread(plane: Plane) {
  for is_casing in [true, false] {
    for i, (from, to) in hunt.thread key i {
      (start, end) = (plane.locate(from), plane.locate(to))
      <line
        class={if is_casing { "casing" } else { "thread" }}
        x1={start.x}
        y1={-start.y}
        x2={end.x}
        y2={-end.y}
      />
    }
  }
}

// A pin that the knife has left is a dot, which shrinks with distance. The farthest dots fade out,
// or a hundred seeds would crowd the slice, but those on the trail stay with their thread.
view PinHead(find: Find, at: Vector) {
  is_on_trail = find is :stretch(_) | :grub
  nearness = max(1.0 - at.z.abs() / far_pin_reach, 0.0)

  <g class.on-trail={is_on_trail} transform={move_to(at)}>
    if at.z.abs() <= slice_thickness {
      <g class="pin">
        <path d="M0 0L3.4 -7"/>
        <circle cx="3.4" cy="-7" r="2.5"/>
        <circle class="shine" cx="2.7" cy="-7.8" r="0.7"/>
      </g>
    } else {
      opacity = if is_on_trail { 1.0 } else { min(4.0 * nearness, 1.0) }
      <circle class="far-pin" r={(1.5 + 0.7 * nearness).to_fixed(2)} opacity={opacity.to_fixed(2)}/>
    }
  </g>
}

// A seed that has been pinned wears a ring in every slice that passes through its pocket.
view Halo(pocket: Ball, plane: Plane) {
  at = plane.locate(pocket.center.point())
  squared = pocket.radius_mm() * pocket.radius_mm() - at.z * at.z

  if squared > 0.0 {
    <circle class="halo" transform={move_to(at)} r={squared.sqrt().to_fixed(1)}/>
  }
}

view Mouth(at: Vector) {
  if at.z.abs() > 2.0 * slice_thickness { return }
  <circle class="mouth" transform={move_to(at)} r="9"/>
  <text
    x={at.x.clamp(-90.0, 90.0)}
    y={if at.y > 0.0 { max(-at.y - 13.0, -reach) } else { 16.0 - at.y }}
  >
    "The grub went in here"
  </text>
}

pub fn move_to(at: Vector) -> Text { "translate({at.x.to_fixed(1)} {(-at.y).to_fixed(1)})" }
