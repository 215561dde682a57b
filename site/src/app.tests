import test_tabs { css, open_blank_tab, open_tab, wait }
import ./helpers { color_seen, open_ripe, open_saved, readings, ripen }

with test_tabs

test "a small round melon swells until it fills the corners of the box" {
  set_time_limit(2m)
  tab = open_tab("/")
  tab.set_frame_rate(4)
  expect color_seen(tab, 0.0, 45.0) == "clear" and tab.count(css(".wall")) == 1

  // After a second it's a ball with a radius of 63 mm.
  wait(1s)
  expect color_seen(tab, 0.0, 45.0) == "red" and color_seen(tab, 62.0, -62.0) == "clear"
  ripen()
  expect color_seen(tab, 62.0, -62.0) == "red" and tab.count(css(".wall")) == 0
  expect color_seen(tab, 0.0, 87.0) == "green" and color_seen(tab, 0.0, 91.0) == "clear"
}

test "another mold grows another fruit, and puts the knife back" {
  set_time_limit(2m)
  tab = open_ripe()
  tab.type("Turn", "30")
  tab.click("Heart")
  wait(1s)
  tab.click("Star")
  ripen()
  expect readings(tab) == ["0 mm", "0°", "0°"]
  expect color_seen(tab, 0.0, 93.0) == "yellow" and color_seen(tab, 0.0, -93.0) == "clear"
}

test "a visitor who asks for less motion gets a ripe melon at once" {
  set_time_limit(2m)
  tab = open_blank_tab()
  tab.set_reduced_motion(true)
  tab.visit("/")
  expect color_seen(tab, 0.0, 87.0) == "green"
}

test "the sliders move the knife" {
  set_time_limit(2m)
  tab = open_ripe()
  tab.type("Turn", "30")
  tab.type("Tilt", "-45")
  tab.type("Push", "20")
  expect readings(tab) == ["20 mm", "30°", "-45°"]
}

test "the picture follows the knife, both at once and when it has sharpened" {
  set_time_limit(2m)
  tab = open_ripe()
  tab.type("Turn", "45")
  expect color_seen(tab, 113.0, 0.0) == "green" and color_seen(tab, 0.0, 113.0) == "clear"
  tab.type("Turn", "0")
  tab.type("Push", "87")
  wait(1s)

  pixels = (1.4 * tab.bounding_box(css("#slice")).width.round()).floor()
  expect tab.attribute(css("#slice"), "width") == pixels.to_fixed(0)
  expect color_seen(tab, 0.0, 0.0) == "green" and color_seen(tab, 85.0, 0.0) == "clear"
}

test "on a phone, the slice and the sliders are on the first screen" {
  set_time_limit(2m)
  tab = open_ripe()
  tab.resize(390, 844)
  sliders = tab.bounding_box(css(".sliders"))
  expect sliders.y + sliders.height <= 844.0 and not tab.overflows_horizontally(css("html"))
}

test "the seed tray and the chosen mold's icon are given the melon's own color" {
  set_time_limit(2m)
  tab = open_saved(none)
  for (label, color) in [("Star", "#fac939ff"), ("Pyramid", "#fa8c39ff"), ("Box", "#f04150ff")] {
    tab.click(label)
    expect tab.attribute(css("main"), "style") == "--melon: {color};"
  }
}
