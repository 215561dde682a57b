// The news that a damaged save has cost some molds their hunt.
import ../state/save
import ../words

pub view Loss() {
  if save.plots.lost.is_empty() { return }
  <div class="loss alert warning" role="alert">
    <p>{words.on_losing(save.plots.lost)}</p>
    <button on.click={save.dismiss_loss()}>"Dismiss"</button>
  </div>
}
