import test_tabs { css, wait }
import ../helpers {
  click_slice, color_seen, counts, loss_told, melon_shown, open_ripe, open_saved, ripen, said,
}
import ../sample_saves { first_mine_save }

with test_tabs

test "each mold keeps its own pins, even after a reload" {
  set_time_limit(2m)
  tab = open_ripe()
  click_slice(tab, 0.0, -22.0)
  tab.click("Globe")
  tab.reload()
  ripen()
  expect tab.texts(css(".specimen")) == ["Globe melon no. 1"] and counts(tab)[1] == "0 of 3"
  expect color_seen(tab, 0.0, 110.0) == "green"
  tab.click("Box")
  expect counts(tab)[1] == "1 of 3"
}

test "with no save, Mine is red, 200 mm across and 160 mm deep" {
  set_time_limit(2m)
  tab = open_saved(none)
  tab.click("Mine")
  expect melon_shown(tab) == "Mine melon no. 1, 0 of 3"
  expect counts(tab) == ["0 of 8", "0 of 3", "0 of 105"] and color_seen(tab, 0.0, 45.0) == "red"
  expect color_seen(tab, 97.0, 0.0) != "clear" and color_seen(tab, 103.0, 0.0) == "clear"
  click_slice(tab, 0.0, -25.0)
  expect said(tab) == "Pinned chamber 1."
  tab.type("Push", "77")
  wait(1s)
  expect color_seen(tab, 0.0, 0.0) != "clear"
  tab.type("Push", "83")
  wait(1s)
  for right in [0.0, 30.0, 60.0, 90.0] { expect color_seen(tab, right, 0.0) == "clear" }
}

test "Mine comes back in its saved shape and color, which a new melon keeps" {
  set_time_limit(2m)
  tab = open_saved(first_mine_save)
  expect melon_shown(tab) == "Mine melon no. 3, 1 of 3" and loss_told(tab) == ""
  tab.click("New melon")
  tab.click("Grow it")
  expect melon_shown(tab) == "Mine melon no. 4, 0 of 3" and color_seen(tab, 0.0, 45.0) == "yellow"
  expect color_seen(tab, 58.0, 101.0) != "clear" and color_seen(tab, 0.0, 83.0) == "clear"
}
