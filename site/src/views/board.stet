// The cutting board, where the slice is shown.
import ../state/garden
import ../state/hand
import ./marks { Marks }
import ./picture { Picture }

pub view Board() {
  <div class="board">
    <Picture scene={:slice} recipe={garden.recipe} knife={hand.held} label="The slice"/>
    <Marks/>
  </div>
}
