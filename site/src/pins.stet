// Pins, and what they add up to. A pin belongs to a thing in the fruit, and not to a slice, so
// any number of pins in one thing make one find.
import ./fruit/ball { Spot }
import ./fruit/melon { Melon }
import ./fruit/vector { Vector }
import ./knife { Knife }

// The tunnel is followed in this many stretches of equal length.
pub const stretch_count = 8

// A pin that misses by up to this many millimeters slides into what it was meant for.
const forgiveness = 3

pub type Find = seed(Size) | chamber(Size) | stretch(Size) | grub

// A pin stands at the pivot of the cut in which it was placed.
pub data Pin { cut: Knife, find: Find }

// Whether a point is in the thing that a find names.
spec fn is_in(melon: Melon, point: Vector, find: Find) -> Bool {
  tissue = melon.tissue_at(Spot.near(point))
  match find {
    :seed(id) => tissue == :seed(id)
    :chamber(lobe) => tissue == :chamber(lobe)
    :stretch(stretch) =>
      tissue is :tunnel(bead) and bead * stretch_count / melon.beads().size == stretch
    :grub => tissue == :den
  }
}

pub fn find_at(melon: Melon, point: Vector) -> Find? {
  claim every find: Find { (result == some(find)) == is_in(melon, point, find) }
  claim if result is some(:stretch(stretch)) { stretch < stretch_count }
  claim if result is some(:seed(id)) { id < melon.seeds.pockets.size }
  claim if result is some(:chamber(lobe)) { lobe < 3 }

  match melon.tissue_at(Spot.near(point)) {
    :seed(id) => :seed(id)
    :chamber(lobe) => :chamber(lobe)
    :tunnel(bead) => :stretch(stretch_of(melon, bead))
    :den => :grub
    :air | :rind | :flesh => none
  }
}

fn stretch_of(melon: Melon, bead: Size) -> Size { bead * stretch_count / melon.beads().size }

fn pin_of(melon: Melon, cut: Knife) -> Pin? { Pin { cut, find: try find_at(melon, cut.pivot) } }

// A pin is saved as its cut alone, and the melon says what it's in.
pub fn restore(melon: Melon, cuts: [Knife]) -> List<Pin> {
  claim every pin in result { is_in(melon, pin.cut.pivot, pin.find) }
  claim identical(
    result.map(pin => pin.cut),
    cuts.filter(cut => find_at(melon, cut.pivot) is not none),
  )
  claim every find: Find {
    result.any(pin => pin.find == find) == is_pinned(melon, cuts, find)
  }

  cuts.filter_map(cut => pin_of(melon, cut))
}

spec fn is_pinned(melon: Melon, cuts: [Knife], find: Find) -> Bool {
  any cut in cuts { is_in(melon, cut.pivot, find) }
}

// The pin for whatever is at the knife's pivot, or just beside it in the slice.
pub fn aim(melon: Melon, knife: Knife) -> Pin? {
  claim if result is some(pin) { is_in(melon, pin.cut.pivot, pin.find) }
  claim if result is some(pin) { identical(pin.cut, Knife { ..knife, pivot: pin.cut.pivot }) }

  // A direct hit is never refused, and never slides into something else.
  claim every find: Find {
    if is_in(melon, knife.pivot, find) { identical(result, some(Pin { cut: knife, find })) }
  }

  if pin_of(melon, knife) is some(pin) { return pin }
  for miss in 1..=forgiveness {
    for degrees in 0..360 by 30 {
      angle = F64(degrees).to_radians()
      cut = knife.pivot_moved(F64(miss) * angle.cos(), F64(miss) * angle.sin())
      if pin_of(melon, cut) is some(pin) { return pin }
    }
  }

  none
}

// Whether this is just the pin before it over again, as from a double click.
pub fn Pin.repeats(self, before: Pin) -> Bool {
  @find == before.find
    and (@cut.turn, @cut.tilt) == (before.cut.turn, before.cut.tilt)
    and @cut.pivot.distance(before.cut.pivot) < 2.0
}

// The things that have been found, each of them once.
pub type Tally { pub readonly finds: List<Find> = [] }
  claim every later in 0..@finds.size {
    every earlier in 0..later { @finds[earlier] != @finds[later] }
  }

pub fn Tally.of_pins(pins: [Pin]) -> Tally {
  claim every find: Find { result.finds.has(find) == pins.any(pin => pin.find == find) }

  var tally = Tally {}
  for pin in pins { tally.add(pin.find) }
  tally
}

fn Tally.add(edit self, find: Find) {
  spec is_new_seed = find is :seed(_) and not old @finds.has(find)
  claim @seeds() == old @seeds() + (if is_new_seed { 1 } else { 0 })

  if not @finds.has(find) { @finds.push(find) }
}

pub fn Tally.seeds(self) -> Int { @finds.count(find => find is :seed(_)) }

// However many saved cuts have their pins in one seed, and at whatever angles, it counts as one.
pub proof fn a_seed_counts_once(melon: Melon, cuts: [Knife], id: Size) {
  require cuts.size > 0, every cut in cuts { is_in(melon, cut.pivot, :seed(id)) }
  claim if restore(melon, cuts) returns placed {
    if Tally.of_pins(placed) returns tally { tally.seeds() == 1 }
  }

  if restore(melon, cuts) returns placed and Tally.of_pins(placed) returns tally {
    prove every i in 0..tally.finds.size { tally.finds[i] == :seed(id) }
  }
}

pub fn Tally.chambers(self) -> Int { @finds.count(find => find is :chamber(_)) }

pub fn Tally.stretches(self) -> Int { @finds.count(find => find is :stretch(_)) }

// The first thing on the way from the rind to the grub that has no pin, or none if the hunt is
// over.
pub fn Tally.next_on_trail(self) -> Find? {
  claim match result {
    some(:stretch(next)) => next < stretch_count and @has_stretches_before(next)
    some(:grub) => @has_stretches_before(stretch_count)
    some(_) => false
    none => @has_stretches_before(stretch_count) and @finds.has(:grub)
  }

  claim if result is some(next) { not @finds.has(next) }

  for stretch in 0..stretch_count {
    if not @finds.has(:stretch(stretch)) { return :stretch(stretch) }
  }

  if @finds.has(:grub) { none } else { :grub }
}

spec fn Tally.has_stretches_before(self, end: Size) -> Bool {
  every stretch: Size {
    if stretch < end { @finds.has(:stretch(stretch)) }
  }
}

pub fn Tally.is_hunt_over(self) -> Bool { @next_on_trail() is none }

// The hunt is over just when the den and each of the eight stretches hold a saved pin.
pub proof fn the_hunt_ends_with_the_trail(melon: Melon, cuts: [Knife]) {
  claim if restore(melon, cuts) returns placed {
    if Tally.of_pins(placed) returns tally {
      tally.is_hunt_over()
        == (is_pinned(melon, cuts, :grub) and every stretch: Size {
          if stretch < 8 { is_pinned(melon, cuts, :stretch(stretch)) }
        })
    }
  }
}

// The thread that joins the pins in the tunnel, in the order that the grub passed them. It breaks
// wherever a stretch has no pin, so it only shows what the visitor has found.
pub fn thread(melon: Melon, pins: [Pin]) -> List<(Vector, Vector)> {
  stops =
    pins.filter_map(pin => (try beads_before(melon, pin), pin.cut.pivot)).sorted_by(stop => stop.0)

  var lengths = List<(Vector, Vector)>()
  for i in 1..stops.size {
    (from, to) = (stops[i - 1], stops[i])
    if stretch_of(melon, to.0) - stretch_of(melon, from.0) <= 1 { lengths.push((from.1, to.1)) }
  }

  lengths
}

// The grub comes after every bead, as if it were a stretch of its own.
fn beads_before(melon: Melon, pin: Pin) -> Size? {
  if pin.find == :grub { melon.beads().size } else { melon.contact(Spot.near(pin.cut.pivot)).bead }
}
