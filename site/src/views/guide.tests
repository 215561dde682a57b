import test_tabs { BrowserTab, css, open_tab, wait }
import ../fruit/samples { first_melon }
import ../helpers { click_point, click_slice, counts, open_ripe, readings, ripen, said }

with test_tabs

fn click_pivot(tab: BrowserTab) {
  (frame, pivot) = (tab.bounding_box(css(".board")), tab.bounding_box(css(".pivot")))
  scale = 272.0 / frame.width
  right = (pivot.x + pivot.width / 2.0 - frame.x) * scale - 136.0
  click_slice(tab, right, 136.0 - (pivot.y + pivot.height / 2.0 - frame.y) * scale)
}

test "the hints lead from the rind to the grub" {
  set_time_limit(5m)
  tab = open_ripe()
  click_point(tab, first_melon.seeds.pockets[3].center.point())
  for stretch in 1..=9 {
    expect tab.is_visible(if stretch <= 8 { "Next: stretch {stretch}" } else { "Next: the grub" })
    expect counts(tab)[0] == "{stretch - 1} of 8" and tab.count(css(".route")) == 0
    tab.click("Show me the way")
    wait(1500ms)
    click_pivot(tab)
  }

  // The beads are 2 mm apart, and the den is 8.8 mm past the last of the others.
  cm = ((first_melon.beads().size - 2) * 20 + 88 + 50) / 100
  expect tab.is_visible("You followed {cm} cm of tunnel, and have 104 seeds left to find.")
  expect said(tab) == "That's the whole trail, from the rind to the grub."
  expect tab.count(css(".cutaway .thread")) == 8 and tab.count(css(".route")) == 1

  tab.click("Pull out the last pin")
  expect tab.is_visible("Next: the grub") and tab.count(css(".route")) == 0
}

// This is the example in README.md.
test "H and P alone finish the hunt in Star no. 12" {
  set_time_limit(5m)
  tab = open_tab("/?mold=star&no=12")
  tab.set_frame_rate(4)
  ripen()
  tab.press("h")
  expect said(tab) == "Look for stretch 1 under the crosshair, and pin it."
  wait(1500ms)
  tab.press("p")
  expect said(tab) == "Pinned stretch 1 of 8. Tilt about the pin to see where the tunnel goes."
  for _ in 0..8 {
    tab.press("h")
    wait(1500ms)
    tab.press("p")
  }

  wait(1500ms)
  expect tab.is_visible("You tracked down the grub!")
  expect tab.is_visible("You followed 33 cm of tunnel, and have 105 seeds left to find.")
  expect readings(tab) == ["-38 mm", "0°", "0°"]
}
