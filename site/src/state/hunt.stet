// What the visitor has found in the melon that's on the table.
import ../hints
import ../pins { Find, Tally, aim }
import ../words
import ./garden
import ./hand

pub live placed = pins.restore(garden.fruit, garden.plot.pinned)
pub live tally = Tally.of_pins(@placed)
pub live is_over = @tally.is_hunt_over()
pub live thread = pins.thread(garden.fruit, @placed)

// Once the hunt is over, the marks keep clear of the den wherever the knife lays it open.
pub live open_den = if @is_over and garden.is_ripe and garden.fruit.beads().last() is some(den) {
  hand.cut.plane().section_of(den)
} else {
  none
}

pub var remark: Text = words.welcome

task greet {
  restart on garden.ripe_recipe

  @remark = words.welcome
}

pub fn report_barren() { @remark = words.barren_next }

pub fn pin_at(right: F64, up: F64) {
  if not garden.is_ripe { return }
  hand.pivot_at(right, up)
  pin_at_pivot()
}

pub fn pin_at_pivot() {
  pin = aim(garden.fruit, hand.held) else {
    @remark = words.nothing_there
    return
  }

  hand.hold(pin.cut)
  @remark = words.on_pinning(pin.find, @tally)
  if @placed.last() is some(last) and pin.repeats(last) { return }

  was_over = @is_over
  garden.add_pin(pin.cut)
  if @is_over and not was_over {
    @remark = words.trail_complete
    hand.glide_to(hints.cut_through_grub(garden.fruit))
  }
}

pub fn show_the_way() {
  next = @tally.next_on_trail() else return
  @remark = words.on_hinting(next)
  hand.glide_to(match next {
    :stretch(stretch) => hints.cut_along(garden.fruit, stretch, hand.held)
    else => hints.cut_through_grub(garden.fruit)
  })
}

pub fn pull_last_pin() {
  last = @placed.last() else return
  @remark = words.on_pulling(last.find)
  garden.remove_pin(last.cut)
}

// Goes back to the cut in which something was last pinned.
pub fn revisit(find: Find) {
  pin = @placed.last_where(pin => pin.find == find) else return
  @remark = words.on_revisiting(find)
  hand.glide_to(pin.cut)
}
