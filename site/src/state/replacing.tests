import test_tabs { css, wait }
import ../helpers { click_slice, counts, open_ripe, ripen, save_unheard }
import ../sample_saves { pinned_plot }

with test_tabs

test "growing a new melon asks first, if there are pins to lose" {
  set_time_limit(2m)
  tab = open_ripe()
  tab.click("New melon")
  ripen()
  click_slice(tab, 0.0, -22.0)
  tab.click("New melon")
  tab.click("Keep this one")
  expect tab.texts(css(".specimen")) == ["Box melon no. 2"] and counts(tab)[1] == "1 of 3"
  tab.click("New melon")
  tab.click("Grow it")
  expect tab.texts(css(".specimen")) == ["Box melon no. 3"] and counts(tab)[1] == "0 of 3"
}

test "growing a new melon asks first about pins that this tab hadn't heard of" {
  set_time_limit(2m)
  tab = open_ripe()
  save_unheard(tab, pinned_plot(1))
  tab.click("New melon")
  expect tab.texts(css(".specimen")) == ["Box melon no. 1"] and counts(tab)[1] == "1 of 3"
  tab.click("Grow it")
  expect tab.texts(css(".specimen")) == ["Box melon no. 2"] and counts(tab)[1] == "0 of 3"
}

test "agreeing to replace one melon doesn't replace the next, which another tab has grown" {
  set_time_limit(2m)
  (one, other) = (open_ripe(), open_ripe())
  click_slice(one, 0.0, -22.0)
  for tab in [one, other] { tab.click("New melon") }
  other.click("Grow it")
  ripen()
  click_slice(other, 22.0, 13.0)
  one.click("Grow it")
  wait(1s)
  for tab in [one, other] {
    expect tab.texts(css(".specimen")) == ["Box melon no. 2"] and counts(tab)[1] == "1 of 3"
    expect not tab.is_visible("Grow it")
  }
}
