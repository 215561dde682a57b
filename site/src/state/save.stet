// The save that the browser keeps, and that its tabs share.
import browser
import storage
import ../crossing { date_changes, is_outdated, uncrossed }
import ../fruit/mold { Mold }
import ../plots { Plots, read_save }
import ../salvage { salvage }

const save_key = "plots"

live slot = storage.slot(save_key, Plots {}, from_text: read_save)
live other_tabs = storage.watch(save_key, on.outside_change: hear())

// What's left of a damaged text, for as long as the slot can't read it.
var salvaged = salvage_stored()

// This is the save that the page goes by.
pub live plots = @salvaged else @slot.value

// What `plots` was when this tab last saved or heard. A save that has crossed is mended from this.
var last_seen = @plots

pub fn change(make_change: pure fn(edit Plots)) {
  read_again()

  // The slot copies a damaged text to "plots.unread" before it writes over it.
  if @salvaged.take() is some(rest) { @slot.set(rest) }
  (seen, now) = (@last_seen, Clock.now())
  @slot.change(it => {
    before = uncrossed(it, seen, now)
    it = before
    make_change(edit it)
    date_changes(edit it, before, now)
  })

  @last_seen = @plots
}

pub fn dismiss_loss() {
  seen = @plots.lost
  change(it => it.dismiss_loss(seen))
}

// Takes in another tab's save, and puts back whatever that has undone by crossing. A salvaged save
// has no dates, so this never writes over a damaged text.
fn hear() {
  read_again()
  (seen, now) = (@last_seen, Clock.now())
  if Mold.all.any(mold => is_outdated(@plots, seen, mold, now)) {
    @slot.change(it => it = uncrossed(copy it, seen, now))
  }

  @last_seen = @plots
}

fn read_again() {
  @slot.read_again()
  @salvaged = salvage_stored()
}

fn salvage_stored() -> Plots? {
  // After a failed save the text stays damaged, but the slot has what was salvaged, and more.
  if not @slot.is_unreadable or @slot.has_failed { return none }
  salvage(try Storage.get(:local, save_key))
}

const short_turn = 5ms
const enough_short_turns = 3
const most_turns = 50  // On a slow enough device, no turn is ever short.

// A tab hears what others have saved only between its own tasks, and opening the page or growing a
// melon is a long one. So this gives way until enough turns in a row have been short.
pub fn catch_up() {
  var short_turns = 0
  for _ in 0..most_turns {
    start = Clock.monotonic()

    // This is just to give way. A timer could take a second, in a tab that's behind another.
    _ = await Files.read_text(File([""], "turn"))
    short_turns = if Clock.monotonic() - start < short_turn { short_turns + 1 } else { 0 }
    if short_turns == enough_short_turns { break }
  }
}
