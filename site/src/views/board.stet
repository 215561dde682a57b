// The cutting board, where the slice is shown.
import ../state/garden
import ../state/hand
import ./picture { Picture }

pub view Board() {
  <div class="board">
    <Picture
      id="slice"
      recipe={garden.recipe}
      knife={hand.held}
      rough={380}
      sharp={1400}
      label="The slice"
    />
  </div>
}
