import test_tabs { BrowserTab, css }
import ../fruit/melon { Melon }
import ../helpers { click_point, click_slice, open_ripe }

with test_tabs

const first = Melon.ripe(:box, 1)

fn thread_end(tab: BrowserTab, name: Str) -> F64? {
  (try tab.attribute(css(".board .thread"), name)).to_float()?.round()
}

test "a pin is drawn where it was put, from the front, from behind and from outside" {
  set_time_limit(2m)
  tab = open_ripe()
  click_slice(tab, 22.0, 13.0)
  expect tab.attribute(css("g:has(> .pin)"), "transform") == "translate(22.0 -13.0)"
  tab.type("Turn", "180")
  expect tab.attribute(css("g:has(> .pin)"), "transform") == "translate(-22.0 -13.0)"

  // It's 22 cos 36° to the right, and 13 cos 22° - 22 sin 36° sin 22° up.
  expect tab.attribute(css(".dot"), "transform") == "translate(17.8 -7.2)"
}

test "the thread runs from the pin that's nearer the rind to the deeper one" {
  set_time_limit(2m)
  (outer, inner) = (first.beads()[2].center.point(), first.beads()[6].center.point())
  tab = open_ripe()
  for point in [inner, outer] { click_slice(tab, point.x.round(), point.y.round()) }
  for (name, wanted) in [("x1", outer.x), ("y1", -outer.y), ("x2", inner.x), ("y2", -inner.y)] {
    expect thread_end(tab, name) == wanted.round()
  }
}

test "a pinned seed gets its own ring, and lights its own token" {
  set_time_limit(2m)
  seed = first.seeds.pockets[24].center.point()
  tab = open_ripe()
  click_slice(tab, seed.x + 1.0, seed.y)
  expect tab.attribute(css(".halo"), "transform") == move_to(seed)
  expect tab.attribute(css(".seed-tray .found:nth-child(25)"), "aria-label") == "Go back to seed 25"
}
