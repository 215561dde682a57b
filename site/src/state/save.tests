import test_tabs { css, wait }
import ../helpers { click_slice, counts, open_ripe, readings, ripen }
import ../sample_saves { first_version_save }

with test_tabs

test "a save from the first version still has its finds" {
  set_time_limit(2m)
  tab = open_ripe()
  tab.store(:local, "plots", first_version_save)
  tab.reload()
  ripen()
  expect tab.texts(css(".specimen")) == ["Star melon no. 76"] and tab.count(css(".found")) == 3
  for name in ["the grub", "stretch 3", "seed 41"] { expect tab.is_enabled("Go back to {name}") }
  tab.click("Go back to seed 41")
  wait(2s)
  expect readings(tab) == ["-46 mm", "20°", "-5°"]
}

test "pins and new melons still work when nothing can be saved, and the page says so" {
  set_time_limit(2m)
  tab = open_ripe()
  tab.set_storage_full(true)
  tab.click("New melon")
  ripen()
  click_slice(tab, 0.0, -22.0)
  expect counts(tab)[1] == "1 of 3" and tab.has_text(css("body"), "couldn't be saved")
  tab.click("New melon")
  tab.click("Grow it")
  expect tab.texts(css(".specimen")) == ["Box melon no. 3"] and counts(tab)[1] == "0 of 3"
}
