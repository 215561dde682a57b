import test_tabs { css, wait }
import ../helpers { click_slice, color_seen, counts, open_ripe, ripen }

with test_tabs

test "each mold keeps its own pins, even after a reload" {
  set_time_limit(2m)
  tab = open_ripe()
  click_slice(tab, 0.0, -22.0)
  tab.click("Globe")
  tab.reload()
  ripen()
  expect tab.texts(css(".specimen")) == ["Globe melon no. 1"] and counts(tab)[1] == "0 of 3"
  expect color_seen(tab, 0.0, 110.0) == "green"
  tab.click("Box")
  expect counts(tab)[1] == "1 of 3"
}

test "growing a new melon asks first, if there are pins to lose" {
  set_time_limit(2m)
  tab = open_ripe()
  tab.click("New melon")
  ripen()
  click_slice(tab, 0.0, -22.0)
  tab.click("New melon")
  tab.click("Keep this one")
  expect tab.texts(css(".specimen")) == ["Box melon no. 2"] and counts(tab)[1] == "1 of 3"
  tab.click("New melon")
  tab.click("Grow it")
  expect tab.texts(css(".specimen")) == ["Box melon no. 3"] and counts(tab)[1] == "0 of 3"
}

test "two tabs share their pins, and a chamber that both have pinned counts once" {
  set_time_limit(2m)
  (one, other) = (open_ripe(), open_ripe())
  click_slice(one, 0.0, -22.0)
  click_slice(other, 0.0, -30.0)
  click_slice(other, 22.0, 13.0)
  wait(1s)
  expect counts(one)[1] == "2 of 3" and counts(other)[1] == "2 of 3"
  expect one.count(css(".board .pin")) == 3
}

test "the page works on when what's saved can't be read" {
  set_time_limit(2m)
  tab = open_ripe()
  tab.store(:local, "plots", `{"by_mold":{"box":{"number":1000}}}`)
  click_slice(tab, 0.0, -22.0)
  expect tab.texts(css(".specimen")) == ["Box melon no. 1"] and counts(tab)[1] == "1 of 3"
}
