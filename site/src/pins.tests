import ./fruit/mold { Mold }
import ./fruit/samples { first_melon }

fn tally_of(finds: [Find]) -> Tally {
  Tally.of_pins(finds.map(find => Pin { cut: Knife {}, find }))
}

test "every seed, pinned at three places from three angles, counts once" {
  grown = Melon.ripe(each(Mold.all), 3)
  var placed = List<Pin>()
  for id, pocket in grown.seeds.pockets {
    for (turn, tilt) in [(0.0, 0.0), (80.0, 10.0), (-130.0, 65.0)] {
      cut = Knife { pivot: pocket.center.point(), turn, tilt }.pivot_moved(1.0, -0.5)
      placed.push(aim(grown, cut) else panic("missed"))
    }

    expect Tally.of_pins(placed).seeds() == id + 1
  }
}

test "a near miss slides in without leaving the slice, and a wide one finds nothing" {
  // The lowest chamber of the box ends 38.3 mm below the middle.
  pin = aim(first_melon, Knife { pivot: Vector { y: -41.0 } }) else panic("missed")
  expect pin.find == :chamber(0) and pin.cut.pivot.distance(Vector { y: -38.0 }) < 1e-9
  expect aim(first_melon, Knife { pivot: Vector { y: -42.0 } }) is none
}

test "at any angle, a pin slides at most 3 mm, and stays in the slice" (
  turn: i16,
  tilt: i16,
  id: u8,
) {
  center = first_melon.seeds.pockets[Int(id) % 105].center.point()
  for mm in 0..12 {
    held = Knife { pivot: center }.angled(F64(turn), F64(tilt)).pivot_moved(F64(mm), 0.0)
    pin = aim(first_melon, held) else {
      expect mm > 4
      continue
    }

    expect pin.cut.pivot.distance(held.pivot) < 3.0 + 1e-9
    expect held.plane().locate(pin.cut.pivot).z.abs() < 1e-9
  }
}

test "the stretches come in order, from the rind to the grub" {
  grown = Melon.ripe(each(Mold.all), 1)
  passed = tally_of(grown.beads().filter_map(bead => find_at(grown, bead.center.point())))
  expect passed.finds == List.filled_by(8, i => Find.stretch(i)) + [Find.grub]
}

test "stumbling on the grub doesn't end the hunt while the trail has a gap" {
  trail = List.filled_by(8, i => Find.stretch(i))
  expect tally_of([]).next_on_trail() == some(:stretch(0))
  expect tally_of([:grub, :stretch(2), :stretch(0)]).next_on_trail() == some(:stretch(1))
  expect tally_of(trail).next_on_trail() == some(:grub)
  expect tally_of(trail + [Find.grub]).next_on_trail() is none
}

test "each kind of find has its own count" {
  tally = tally_of([:seed(1), :chamber(1), :stretch(1), :seed(2), :seed(1), :stretch(4), :seed(0)])
  expect (tally.seeds(), tally.chambers(), tally.stretches()) == (3, 1, 2)
}

test "the thread joins pins in the tunnel's order, and breaks at a stretch that has none" {
  path = first_melon.beads().map(bead => bead.center.point())
  pivots = [path[30], path[110], first_melon.seeds.pockets[0].center.point(), path[5], path[12]]
  placed = pivots.filter_map(pivot => aim(first_melon, Knife { pivot }))
  expect thread(first_melon, placed) == [(path[5], path[12]), (path[12], path[30])]
  expect thread(first_melon, []).is_empty()
}

test "the thread doesn't jump to the grub over a last stretch that has no pin" {
  path = first_melon.beads().map(bead => bead.center.point())
  pivots = [path[path.size - 25], path[path.size - 1]]
  placed = pivots.filter_map(pivot => aim(first_melon, Knife { pivot }))
  expect placed.map(pin => pin.find) == [:stretch(6), :grub]
    and thread(first_melon, placed).is_empty()
}
