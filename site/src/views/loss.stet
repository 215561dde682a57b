// The news that a damaged save has cost some molds their hunt.
import ../state/garden
import ../words

pub view Loss() {
  if garden.lost.is_empty() { return }
  <div class="loss alert warning" role="alert">
    <p>{words.on_losing(garden.lost)}</p>
    <button on.click={garden.dismiss_loss()}>"Dismiss"</button>
  </div>
}
