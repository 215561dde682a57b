import test_tabs { css, wait }
import ./helpers { click_point, color_seen, open_ripe, ripen, said }

with test_tabs

// The picture's melon is grown in Wasm, and the pins' melon in JavaScript. A single rounding that
// differed would send the grub another way.
test "the picture and the pins have the grub in the same place" {
  set_time_limit(2m)
  beads = Melon.ripe(:twist, 1).beads().map(bead => bead.center.point())
  den = beads[beads.size - 1]
  tab = open_ripe()
  tab.click("Twist")
  ripen()
  tab.type("Push", (-den.z).to_fixed(0))
  wait(1s)
  expect color_seen(tab, den.x, den.y) == "dark" and color_seen(tab, den.x, den.y - 4.8) == "pale"
  click_point(tab, den)
  expect said(tab).starts_with("That's the grub!") and tab.is_visible("Next: stretch 1")
}

test "the view from outside catches up with a move that was made during its pause" {
  set_time_limit(2m)
  tab = open_ripe()
  middle = tab.bounding_box(css("#outside")).width / 2.0
  tab.type("Push", "10")
  expect tab.color_at(css("#outside"), middle, middle).a == 255
  tab.type("Push", "120")
  wait(100ms)
  expect tab.color_at(css("#outside"), middle, middle).a < 128
}
