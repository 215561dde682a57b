import ../fruit/mold { Mold }
import ../fruit/plan { lobes }

// The claims about pictures end at color_at, and would all hold if it painted the tunnel as flesh.
test "whatever can be pinned is darker than any flesh, and only the air is clear" {
  (grown, flesh) = (Melon.ripe(each(Mold.all), 1), each(Flesh.all))
  var darkest_flesh = 255.0
  for i in 0..60 * 60 {
    spot = Spot.near(Vector(F64(i % 60 - 30), F64(i / 60 - 30), 0.0).times(4.5))
    (tissue, seen) = (grown.tissue_at(spot), color_at(grown, flesh, spot))
    expect seen.opacity == (if tissue == :air { 0.0 } else { 1.0 })
    if tissue == :flesh { darkest_flesh = min(darkest_flesh, seen.red) }
  }

  chambers = lobes.map(lobe => Spot.near(grown.form.from_plan(lobe.times(0.25))))
  for spot in chambers + (grown.seeds.pockets + grown.beads()[2..]).map(ball => ball.center) {
    seen = color_at(grown, flesh, spot)
    expect seen.opacity == 1.0 and seen.red < darkest_flesh
  }
}
