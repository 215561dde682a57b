// What's drawn over the slice. Its units are the fruit's millimeters, but with y pointing down.
import ../fruit/mold { reach }
import ../state/garden
import ../state/hand
import ./molds { outline }

pub view Marks() {
  live pivot = hand.held.plane().locate(hand.held.pivot)

  <svg class="marks" viewBox="{-reach} {-reach} {2.0 * reach} {2.0 * reach}" aria-hidden="true">
    if garden.is_ripe {
      <g class="pivot" transform="translate({@pivot.x.to_fixed(1)} {(-@pivot.y).to_fixed(1)})">
        <path d="M-6 0h3M6 0h-3M0 -6v3M0 6v-3"/>
      </g>
    } else if hand.is_at_first_cut {
      <polygon class="wall" points={outline(garden.chosen)}/>
    }
  </svg>
}
