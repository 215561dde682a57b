// The keyboard, which can do all that the pointer does.
import icons { Icon }
import widgets/dialog { Dialog }
import widgets/shortcuts { Command }
import ../knife { Knife }
import ../state/garden
import ../state/hand
import ../state/hunt

table Action | keys: Str | label: Str                       | repeats: Bool {
  push       | "e"       | "Push the knife in"              | true
  pull       | "q"       | "Draw it back"                   | true
  turn_left  | "a"       | "Turn it left"                   | true
  turn_right | "d"       | "Turn it right"                  | true
  tilt_up    | "w"       | "Tilt it up"                     | true
  tilt_down  | "s"       | "Tilt it down"                   | true
  aim_left   | "j"       | "Move the crosshair left"        | true
  aim_right  | "l"       | "Move the crosshair right"       | true
  aim_up     | "i"       | "Move the crosshair up"          | true
  aim_down   | "k"       | "Move the crosshair down"        | true
  pin        | "p"       | "Pin what's under the crosshair" | false
  unpin      | "u"       | "Pull out the last pin"          | false
  hint       | "h"       | "Show me the way"                | false
}

const step_mm = 2.0
const step_degrees = 3.0

const commands = Action.all.map(id => Command { id, label: id.label, keys: id.keys })

pub fn press(event: KeyEvent) {
  if garden.is_ripe and action_of(event) is some(chosen) { perform(chosen) }
}

fn action_of(event: KeyEvent) -> Action? {
  // No shortcut is a sequence, so a listener has nothing to remember.
  var listener = shortcuts.Listener()
  chosen = try listener.press(KeyEvent { ..event, key: letter_of(event) }, commands)
  if chosen.repeats or not event.repeat { chosen } else { none }
}

// A key that types no letter from A to Z goes by its place, which has a name such as "KeyE".
fn letter_of(event: KeyEvent) -> Text {
  if event.key.size == 1 and event.key[0] is 'a'..='z' | 'A'..='Z' { return event.key }
  event.code.strip_prefix("Key")?.lower_ascii() else event.key
}

fn perform(chosen: Action) {
  match chosen {
    :push => hand.push_by(step_mm)
    :pull => hand.push_by(-step_mm)
    :turn_left => hand.angle_by(-step_degrees, 0.0)
    :turn_right => hand.angle_by(step_degrees, 0.0)
    :tilt_up => hand.angle_by(0.0, step_degrees)
    :tilt_down => hand.angle_by(0.0, -step_degrees)
    :aim_left => hand.pivot_by(-step_mm, 0.0)
    :aim_right => hand.pivot_by(step_mm, 0.0)
    :aim_up => hand.pivot_by(0.0, step_mm)
    :aim_down => hand.pivot_by(0.0, -step_mm)
    :pin => hunt.pin_at_pivot()
    :unpin => hunt.pull_last_pin()
    :hint => hunt.show_the_way()
  }
}

pub view KeysButton() {
  var is_open = false

  <button on.click={@is_open = true}><Icon name={icons.keyboard}/>"Keys"</button>
  if @is_open {
    <Dialog aria-label="Keyboard shortcuts" on.close={@is_open = false}>
      <h2>"Keyboard shortcuts"</h2>
      <shortcuts.Sheet commands={commands}/>
      <p>
        "A key that types a letter from A to Z goes by that letter. "
        "Any other goes by its place on a US keyboard. "
        "Ctrl, Alt and Meta leave a key to the browser."
      </p>
      <button type="button" on.click={@is_open = false}>"Close"</button>
    </Dialog>
  }
}
