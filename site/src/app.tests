import test_tabs { css, open_tab, wait }

with test_tabs

test "the sliders move the knife" {
  tab = open_tab("/")
  tab.type("Turn", "30")
  tab.type("Tilt", "-45")
  tab.type("Push", "20")
  expect tab.texts(css(".reading")) == ["20 mm", "30°", "-45°"]
}
