// The cutting board, where the slice is shown.
import ../state/garden
import ../state/hand
import ../state/hunt
import ../words
import ./grip { Grip }
import ./links { CopyLink }
import ./marks { Marks }
import ./picture { Picture }

pub view Board() {
  <div class="caption">
    <h2 class="specimen">"{garden.chosen.label} melon no. {garden.plot.number}"</h2>
    <CopyLink/>
  </div>
  <Grip class="board" on.tap={hunt.pin_at(value.x, value.y)}>
    <Picture scene={:slice} label="The slice"/>
    <Marks/>
  </Grip>
  <p class="remark" role="status">
    if garden.is_barren {
      {words.barren}
    } else if garden.is_ripe {
      {hunt.remark}
    } else {
      {words.swelling}
    }
  </p>
}
