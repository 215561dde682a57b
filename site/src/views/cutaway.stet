// The small view from outside, which shows where the knife is.
import ../state/garden
import ../state/hand
import ./grip { Grip }
import ./picture { Picture }

pub view Cutaway() {
  <Grip class="cutaway">
    <Picture
      scene={:outside}
      recipe={garden.recipe}
      knife={hand.held}
      label="The cut melon in its mold"
    />
  </Grip>
}
