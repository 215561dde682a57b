// The melon that's on the table.
import browser
import storage
import ../crossing { date_changes, is_outdated, uncrossed }
import ../fruit/form { Form }
import ../fruit/melon { Melon, Number, Recipe }
import ../fruit/mold { Mold }
import ../fruit/shape { Shape }
import ../knife { Knife }
import ../plots { Design, Plot, Plots, read_save }
import ../salvage { salvage }
import ./hand
import ./motion { animate }

const save_key = "plots"

live saved = storage.slot(save_key, Plots {}, from_text: read_save)

// While the slot can't read its text, the page goes by what could be salvaged from that.
var salvaged = salvage_stored()
live other_tabs = storage.watch(save_key, on.outside_change: hear())
live kept = @salvaged else @saved.value
pub live lost = @kept.lost

// The save as this tab last saw it.
var known = @kept

// Each tab has its own choice of mold.
pub var chosen: Mold = @kept.last_chosen
var ripeness = 0.0
var is_swell_held = false

pub live plot = @kept.plot(@chosen)
pub live mine = @kept.plot(:mine)
pub live design = @kept.design()
pub live flesh = if @chosen == :mine { @design.flesh } else { @chosen.flesh() }

pub live ripe_recipe = Recipe {
  form: Form { mold: @chosen, shape: @plot.shape() },
  number: @plot.number,
}

live grown = try_growing(@ripe_recipe)
pub live fruit = @grown else Melon.bare(@ripe_recipe.form)
pub live is_barren = @grown is none

// This is the melon as it looks now, which may still be swelling.
pub live recipe = Recipe { ..@ripe_recipe, form: Form { ..@ripe_recipe.form, ripeness: @ripeness } }
pub live is_ripe = @ripeness >= 1.0 and not @is_barren

pub fn plot_of(mold: Mold) -> Plot { @kept.plot(mold) }

fn try_growing(wanted: Recipe) -> Melon? {
  some(wanted.grow()) catch _ { none }
}

// The page asks this before it gives up Mine's melon for another.
pub fn can_grow(shape: Shape, number: Number) -> Bool {
  try_growing(Recipe { form: Form { mold: :mine, shape }, number }) is not none
}

pub fn choose(mold: Mold) {
  @chosen = mold
  change(it => it.last_chosen = mold)
}

pub fn add_pin(cut: Knife) {
  (mold, seen) = (@chosen, @plot)
  change(it => it.add_pin(mold, seen, cut))
}

pub fn remove_pin(cut: Knife) {
  (mold, seen) = (@chosen, @plot)
  change(it => it.remove_pin(mold, seen, cut))
}

pub fn replant(seen: Plot) {
  mold = @chosen
  change(it => it.replant(mold, seen))
}

pub fn redesign(seen: Plot, wanted: Design) { change(it => it.redesign(seen, wanted)) }

// A link is followed as its page opens, while the visitor may still be at work in another tab.
pub fn plant(mold: Mold, seen: Plot, wanted: Plot) {
  await catch_up()
  change(it => it.plant(mold, seen, wanted))
}

pub fn dismiss_loss() {
  seen = @lost
  change(it => it.dismiss_loss(seen))
}

fn change(make_change: pure fn(edit Plots)) {
  read_again()

  // The slot copies a damaged text to "plots.unread" before it writes over it.
  if @salvaged.take() is some(mended) { @saved.set(mended) }
  (last_seen, now) = (@known, Clock.now())
  @saved.change(it => {
    before = uncrossed(it, last_seen, now)
    it = before
    make_change(edit it)
    date_changes(edit it, before, now)
  })

  @known = @kept
}

fn hear() {
  read_again()
  now = Clock.now()

  // Any change puts back what a crossing save has undone.
  if Mold.all.any(mold => is_outdated(@kept, @known, mold, now)) {
    change(_ => {})
  }

  @known = @kept
}

// A tab hears what others have saved only between its own tasks, and opening the page or growing a
// melon is a long one. So this gives way until three turns in a row have been short.
fn catch_up() {
  // A swelling melon's frames would leave no turn short.
  @is_swell_held = @ripeness < 1.0

  // On a slow enough device, no turn is ever short.
  var short_turns = 0
  for _ in 0..50 {
    start = Clock.monotonic()

    // This is just to give way. A timer could take a second, in a tab that's behind another.
    _ = await Files.read_text(File([""], "turn"))
    short_turns = if Clock.monotonic() - start < 5ms { short_turns + 1 } else { 0 }
    if short_turns == 3 { break }
  }

  @is_swell_held = false
}

fn read_again() {
  @saved.read_again()
  @salvaged = salvage_stored()
}

fn salvage_stored() -> Plots? {
  // After a failed save the text stays damaged, but the slot has what was salvaged, and more.
  if not @saved.is_unreadable or @saved.has_failed { return none }
  salvage(try Storage.get(:local, save_key))
}

task swell {
  run while not @is_swell_held
  restart on @ripe_recipe

  @ripeness = 0.0
  hand.hold(Knife {})
  await animate(2800ms, share => @ripeness = share)
}
