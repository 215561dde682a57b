import test_tabs { BrowserTab, css, wait }
import ../helpers {
  click_slice, color_seen, copy_link, counts, melon_shown, open_ripe, open_saved, readings, ripen,
  save_unheard,
}
import ../sample_saves { pinned_plot }

with test_tabs

test "growing a new melon asks first, if there are pins to lose" {
  set_time_limit(2m)
  tab = open_ripe()
  tab.click("New melon")
  ripen()
  click_slice(tab, 0.0, -22.0)
  tab.click("New melon")
  tab.click("Keep this one")
  expect tab.texts(css(".specimen")) == ["Box melon no. 2"] and counts(tab)[1] == "1 of 3"
  tab.click("New melon")
  tab.click("Grow it")
  expect tab.texts(css(".specimen")) == ["Box melon no. 3"] and counts(tab)[1] == "0 of 3"
}

test "growing a new melon asks first about pins that this tab hadn't heard of" {
  set_time_limit(2m)
  tab = open_ripe()
  save_unheard(tab, pinned_plot(1))
  tab.click("New melon")
  expect tab.texts(css(".specimen")) == ["Box melon no. 1"] and counts(tab)[1] == "1 of 3"
  tab.click("Grow it")
  expect tab.texts(css(".specimen")) == ["Box melon no. 2"] and counts(tab)[1] == "0 of 3"
}

test "agreeing to replace one melon doesn't replace the next, which another tab has grown" {
  set_time_limit(2m)
  (one, other) = (open_ripe(), open_ripe())
  click_slice(one, 0.0, -22.0)
  for tab in [one, other] { tab.click("New melon") }
  other.click("Grow it")
  ripen()
  click_slice(other, 22.0, 13.0)
  one.click("Grow it")
  wait(1s)
  for tab in [one, other] {
    expect tab.texts(css(".specimen")) == ["Box melon no. 2"] and counts(tab)[1] == "1 of 3"
    expect not tab.is_visible("Grow it")
  }
}

const orange_save = `{"last_chosen":"mine","by_mold":{"mine":{"number":99,`
  + `"pinned":[{"pivot":{"y":-25}}],"design":{"shape":{`
  + `"handles":[90,90,90,90,90,90,90,90,90,90,90,90],"twist_degrees":30},"flesh":"orange"}}}}`

// The title and the detail of the question that's open.
fn question_asked(tab: BrowserTab) -> List<Text> {
  tab.texts(css("dialog:has(.confirm-buttons) :is(h2, p)"))
}

test "New melon asks in its own words, and Mine's no. 1 follows no. 99 in the same design" {
  set_time_limit(2m)
  tab = open_saved(orange_save)
  tab.click("New melon")
  expect question_asked(tab) == [
    "Grow a new melon in this mold?",
    "It will have a new tunnel. This melon and its pins will be gone.",
  ]
  tab.click("Grow it")
  expect melon_shown(tab) == "Mine melon no. 1, 0 of 3" and tab.count(css(".dot")) == 0
  expect copy_link(tab)
    == "/?mold=mine&no=1&handles=90,90,90,90,90,90,90,90,90,90,90,90&twist=30&flesh=orange"
}

test "the workbench asks about her pins and not her shape, and a no leaves her draft" {
  set_time_limit(2m)
  tab = open_saved(orange_save)
  tab.click("Shape my mold")
  tab.type("Twist of the mold", "45")
  tab.click("Grow it")
  expect question_asked(tab) == [
    "Grow a new melon in this shape?",
    "The melon that's in Mine now will be gone, and so will its pins.",
  ]
  tab.click("Keep this one")
  expect tab.value("Twist of the mold") == "45" and tab.stored(:local, "plots") == orange_save
  tab.click("Cancel")
  expect melon_shown(tab) == "Mine melon no. 99, 1 of 3"
}

test "a new color asks nothing, and from another mold it brings Mine back at the first cut" {
  set_time_limit(2m)
  tab = open_saved(orange_save)
  tab.click("Box")
  tab.type("Push", "10")
  tab.click("Shape my mold")
  tab.click("Yellow")
  tab.click("Grow it")
  expect tab.count(css("dialog")) == 0 and melon_shown(tab) == "Mine melon no. 99, 1 of 3"
  expect color_seen(tab, 0.0, 45.0) == "yellow" and readings(tab) == ["0 mm", "0°", "0°"]
}
