import ./fruit/mold { Mold }
import ./pins { find_at }

test "each hint puts the pivot in its stretch, and shows both of its ends" {
  grown = Melon.ripe(each(Mold.all), each(1..=4))
  var held = Knife {}
  for stretch in 0..stretch_count {
    held = cut_along(grown, stretch, held)
    expect find_at(grown, held.pivot) == some(:stretch(stretch))
    for end in [2 * stretch, 2 * stretch + 2] {
      expect held.plane().locate(waypoint(grown, end)).z.abs() < 1e-6
    }
  }

  expect find_at(grown, cut_through_grub(grown).pivot) == some(:grub)
}
