import test_tabs { BrowserTab, css, wait }
import ../fruit/samples { first_melon }
import ../helpers { click_point, click_slice, counts, open_ripe, said }

with test_tabs

fn click_pivot(tab: BrowserTab) {
  (frame, pivot) = (tab.bounding_box(css(".board")), tab.bounding_box(css(".pivot")))
  scale = 272.0 / frame.width
  right = (pivot.x + pivot.width / 2.0 - frame.x) * scale - 136.0
  click_slice(tab, right, 136.0 - (pivot.y + pivot.height / 2.0 - frame.y) * scale)
}

test "the hints lead from the rind to the grub" {
  set_time_limit(5m)
  tab = open_ripe()
  click_point(tab, first_melon.seeds.pockets[3].center.point())
  for stretch in 1..=9 {
    expect tab.is_visible(if stretch <= 8 { "Next: stretch {stretch}" } else { "Next: the grub" })
    expect counts(tab)[0] == "{stretch - 1} of 8" and tab.count(css(".route")) == 0
    tab.click("Show me the way")
    wait(1500ms)
    click_pivot(tab)
  }

  // The beads are 2 mm apart, and the den is 8.8 mm past the last of the others.
  cm = ((first_melon.beads().size - 2) * 20 + 88 + 50) / 100
  expect tab.is_visible("You followed {cm} cm of tunnel, and have 104 seeds left to find.")
  expect said(tab) == "That's the whole trail, from the rind to the grub."
  expect tab.count(css(".cutaway .thread")) == 8 and tab.count(css(".route")) == 1

  tab.click("Pull out the last pin")
  expect tab.is_visible("Next: the grub") and tab.count(css(".route")) == 0
}
