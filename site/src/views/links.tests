import test_tabs { BrowserTab, css, open_blank_tab, open_tab }
import ../helpers { click_slice, counts, open_saved, readings }

with test_tabs

const cat_link =
  "/?mold=mine&no=2&handles=80,120,100,100,100,100,100,100,100,100,100,120&twist=-30&flesh=yellow"

const cat_saved = `{"last_chosen":"mine","by_mold":{"mine":{"number":2,`
  + `"pinned":[{"pivot":{"y":-25}}],"design":{"shape":{`
  + `"handles":[80,120,100,100,100,100,100,100,100,100,100,120],"twist_degrees":-30},`
  + `"flesh":"yellow"}}}}`

// What "Copy link" copies, from the path on.
fn copy_link(tab: BrowserTab) -> Text {
  tab.set_clipboard("")
  tab.click("Copy link")
  path_of(tab.copied() else "")
}

fn path_of(address: Str) -> Text {
  after_scheme = address.cut_text("://").1 else panic("{address} isn't a whole address")
  "/{after_scheme.cut('/').1 else panic("{address} has no path")}"
}

test "a link names the melon, and not its pins or its cut" {
  set_time_limit(2m)
  tab = open_saved(none)
  tab.click("Star")
  for _ in 0..11 { tab.click("New melon") }
  expect copy_link(tab) == "/?mold=star&no=12" and tab.is_visible("Link copied.")
  click_slice(tab, 0.0, -22.0)
  tab.type("Push", "30")
  expect counts(tab)[1] == "1 of 3" and readings(tab)[0] == "30 mm"
  expect copy_link(tab) == "/?mold=star&no=12"
}

test "Mine's link has its shape and color, and no other mold's does" {
  set_time_limit(2m)
  tab = open_saved(cat_saved)
  expect copy_link(tab) == cat_link
  tab.click("Box")
  expect copy_link(tab) == "/?mold=box&no=1"
}

test "a link is copied while the melon swells, without what else was in the address" {
  set_time_limit(2m)
  tab = open_tab("/?ref=chat#top")
  expect copy_link(tab) == "/?mold=box&no=1" and tab.is_visible("Link copied.")
}

type Refusing {}

Refusing is Copier {
  fn write(self, _text: Str) -> Copier.write { :refused }
}

test "if the browser refuses to copy, the link is shown instead" with Copier = Refusing {} {
  set_time_limit(2m)
  tab = open_saved(none)
  tab.click("Copy link")
  field = css(".uncopied textarea")
  expect path_of(tab.value(field)) == "/?mold=box&no=1" and tab.is_focused(field)
  expect not tab.is_visible("Link copied.")
  tab.click("Close")
  expect tab.count(field) == 0
}

test "on a phone, Copy link takes a tap or the keys, and leaves the slice and Push in sight" {
  set_time_limit(2m)
  tab = open_blank_tab()
  tab.add_touch_screen()
  tab.resize(390, 800)
  tab.store(:local, "plots", `{"last_chosen":"crescent","by_mold":{"crescent":{"number":88}}}`)
  tab.visit("/")
  if each(true, false) {
    tab.tap("Copy link")
  } else {
    tab.focus("New melon")
    tab.press("tab")
    expect tab.is_focused("Copy link")
    tab.press("enter")
  }

  expect path_of(tab.copied() else "") == "/?mold=crescent&no=88"
  expect not tab.overflows_horizontally(css("html"))
  for target in [css("#slice"), "Push"] {
    box = tab.bounding_box(target)
    expect box.y >= 0.0 and box.y + box.height <= 800.0
    expect not box.overlaps(tab.bounding_box(css(".toast")))
  }
}
