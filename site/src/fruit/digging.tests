import ./mold { Mold }
import ./plan { layer_at }
import ./seeds { Seeds }

fn dug_in(mold: Mold, number: Int) -> Tunnel {
  var rng = random.new(number)
  sown = Seeds.sown(Form { mold }, edit rng)
  dig(Form { mold }, sown.pockets, edit rng) else panic("the grub found no way")
}

test "the tunnel's whole wall is flesh, and not only the points that the grub tried" {
  dug = dug_in(each(Mold.all), each(1..=6))
  var rng = random.new(1)
  for i, bead in dug.beads {
    for _ in 0..100 {
      wall = bead.center.point().plus(random_direction(edit rng).times(bead.radius_mm()))
      layer = layer_at(dug.form.to_plan(wall))
      expect layer is not :chamber(_)
      expect i < entry_beads or layer == :flesh
    }
  }
}

test "the tunnel winds, and never runs into itself" {
  beads = dug_in(each(Mold.all), each(1..=6)).beads
  expect fewest_beads < beads.size <= most_beads + 1
  expect beads[0].center.point().distance(beads[beads.size - 1].center.point()) < 220.0
  for later in 10..beads.size {
    expect beads[..later - 9].all(earlier => earlier.is_apart(beads[later]))
  }
}
