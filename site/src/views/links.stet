// Sending a melon to a friend by a link.
import browser
import icons { Icon }
import widgets/dialog { Dialog }
import widgets/toasts
import ../link { Link, is_link }
import ../state/garden
import ../state/replacing
import ../words

// A test can't make the browser's clipboard refuse, so it stands in for this instead.
pub port Copier {
  write(text: Str) within 10m -> copied | refused
}

pub data BrowserCopier {}

pub BrowserCopier is Copier {
  fn write(self, text: Str) -> Copier.write {
    if await Clipboard.write(text) { :copied } else { :refused }
  }
}

pub view CopyLink() {
  var uncopied: Text? = none

  fn copy_link() {
    address = "{plain_address()}?{Link.to(garden.chosen, garden.plot).query()}"
    if (await Copier.write(address)) is :copied {
      toasts.show(words.link_copied, kind: :success)
    } else {
      @uncopied = address
    }
  }

  <button class="small" on.click={await copy_link()}><Icon name={icons.link}/>"Copy link"</button>
  if @uncopied is some(address) {
    <Dialog class="uncopied" aria-label="Link to this melon" on.close={@uncopied = none}>
      <h2>"Link to this melon"</h2>
      <label>
        {words.link_not_copied}
        <textarea readonly value={address} on.mount={element.select()}></textarea>
      </label>
      <button type="button" on.click={@uncopied = none}>"Close"</button>
    </Dialog>
  }
}

task follow_address {
  query = window.location.search.strip_prefix("?") else return
  if not is_link(query) { return }
  await follow(query)
  window.history.replace_state(none, "", plain_address())
}

fn follow(query: Str) {
  link = Link.read(query) else return warn(words.bad_link)
  if (await replacing.grant(:linked(link))) == :barren { warn(words.barren_link) }
}

// This stays until it's dismissed, since a link is often opened in a tab that's behind another.
fn warn(text: Str) { toasts.show(text, kind: :warning, duration: 0s) }

fn plain_address() -> Text { window.location.origin + window.location.pathname }
