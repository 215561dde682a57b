import test_tabs { css, wait }
import ./fruit/mold { Mold }
import ./helpers { click_point, color_seen, open_ripe, ripen, said }

with test_tabs

// The scripts in site/test compare every melon in JavaScript and Wasm. This shows that the page
// asks them both for the same one.
test "the picture and the pins have the grub in the same place" {
  set_time_limit(2m)
  (mold, number) = each((Mold.twist, 1), (Mold.crescent, 2), (Mold.pyramid, 3))
  beads = Melon.ripe(mold, number).beads().map(bead => bead.center.point())
  den = beads[beads.size - 1]
  tab = open_ripe()
  tab.click(mold.label)
  for _ in 1..number { tab.click("New melon") }
  ripen()
  tab.type("Push", (-den.z).to_fixed(0))
  wait(1s)
  expect color_seen(tab, den.x, den.y) == "dark" and color_seen(tab, den.x, den.y - 4.8) == "pale"
  click_point(tab, den)
  expect said(tab).starts_with("That's the grub!") and tab.is_visible("Next: stretch 1")
}

test "the view from outside catches up with a move that was made during its pause" {
  set_time_limit(2m)
  tab = open_ripe()
  middle = tab.bounding_box(css("#outside")).width / 2.0
  tab.type("Push", "10")
  expect tab.color_at(css("#outside"), middle, middle).a == 255
  tab.type("Push", "120")
  wait(100ms)
  expect tab.color_at(css("#outside"), middle, middle).a < 128
}
