// Pins, and what they add up to. A pin belongs to a thing in the fruit, and not to a slice, so
// any number of pins in one thing make one find.
import ./fruit/ball { Spot }
import ./fruit/melon { Melon }
import ./fruit/vector { Vector }
import ./knife { Knife }

// The tunnel is followed in this many stretches of equal length.
pub const stretch_count = 8

// A pin that misses by up to this many millimeters slides into what it was meant for.
const forgiveness = 3

pub type Find = seed(Size) | chamber(Size) | stretch(Size) | grub

// A pin stands at the pivot of the cut in which it was placed.
pub data Pin { cut: Knife, find: Find }

pub fn find_at(melon: Melon, point: Vector) -> Find? {
  claim every id: Size {
    (result == some(:seed(id))) == (melon.tissue_at(Spot.near(point)) == :seed(id))
  }

  match melon.tissue_at(Spot.near(point)) {
    :seed(id) => :seed(id)
    :chamber(lobe) => :chamber(lobe)
    :tunnel(bead) => :stretch(stretch_of(melon, bead))
    :den => :grub
    :air | :rind | :flesh => none
  }
}

fn stretch_of(melon: Melon, bead: Size) -> Size { bead * stretch_count / melon.beads().size }

// The pin for whatever is at the knife's pivot, or just beside it in the slice.
pub fn aim(melon: Melon, knife: Knife) -> Pin? {
  for miss in 0..=forgiveness {
    for degrees in 0..360 by 30 {
      angle = F64(degrees).to_radians()
      cut = knife.pivot_moved(F64(miss) * angle.cos(), F64(miss) * angle.sin())
      if find_at(melon, cut.pivot) is some(find) { return Pin { cut, find } }
    }
  }

  none
}

pub fn Pin.crowds(self, other: Pin) -> Bool {
  @find == other.find and @cut.pivot.distance(other.cut.pivot) < 2.0
}

// The things that have been found, each of them once.
pub type Tally { pub readonly finds: List<Find> = [] }
  claim every later in 0..@finds.size {
    every earlier in 0..later { @finds[earlier] != @finds[later] }
  }

pub fn Tally.of_pins(pins: [Pin]) -> Tally {
  claim every find: Find { result.finds.has(find) == pins.any(pin => pin.find == find) }

  var tally = Tally {}
  for pin in pins { tally.add(pin.find) }
  tally
}

fn Tally.add(edit self, find: Find) {
  spec is_new_seed = find is :seed(_) and not old @finds.has(find)
  claim @seeds() == old @seeds() + (if is_new_seed { 1 } else { 0 })

  if not @finds.has(find) { @finds.push(find) }
}

pub fn Tally.seeds(self) -> Int { @finds.count(find => find is :seed(_)) }

pub fn Tally.chambers(self) -> Int { @finds.count(find => find is :chamber(_)) }

pub fn Tally.stretches(self) -> Int { @finds.count(find => find is :stretch(_)) }

// The first thing on the way from the rind to the grub that has no pin, or none if the hunt is
// over.
pub fn Tally.next_on_trail(self) -> Find? {
  for stretch in 0..stretch_count {
    if not @finds.has(:stretch(stretch)) { return :stretch(stretch) }
  }

  if @finds.has(:grub) { none } else { :grub }
}

// The thread that joins the pins in the tunnel, in the order that the grub passed them. It breaks
// wherever a stretch has no pin, so it only shows what the visitor has found.
pub fn thread(melon: Melon, pins: [Pin]) -> List<(Vector, Vector)> {
  stops =
    pins.filter_map(pin => (try beads_before(melon, pin), pin.cut.pivot)).sorted_by(stop => stop.0)

  var lengths = List<(Vector, Vector)>()
  for i in 1..stops.size {
    (from, to) = (stops[i - 1], stops[i])
    if stretch_of(melon, to.0) - stretch_of(melon, from.0) <= 1 { lengths.push((from.1, to.1)) }
  }

  lengths
}

// The grub comes after every bead, as if it were a stretch of its own.
fn beads_before(melon: Melon, pin: Pin) -> Size? {
  if pin.find == :grub { melon.beads().size } else { melon.contact(Spot.near(pin.cut.pivot)).bead }
}
