import json
import test_tabs { BrowserTab, TestColor, css, open_blank_tab, open_tab, wait }
import ../fruit/samples { cat, shape_of }
import ../fruit/shape { Shape, starting_shape }
import ../helpers {
  click_slice, color_seen, copy_link, counts, melon_shown, open_saved, path_of, plots_in, readings,
  ripen, said,
}
import ../plots { Plots }
import ../sample_saves { mine_saved, pinned_plot, save_of }

with test_tabs

const cat_link =
  "/?mold=mine&no=2&handles=80,120,100,100,100,100,100,100,100,100,100,120&twist=-30&flesh=yellow"

// This has the melon that cat_link names, with a pin in it.
const cat_saved =
  mine_saved(2, Shape { ..cat, twist_degrees: -30 }, :yellow, is_pinned: true, last_chosen: :mine)

test "a link names the melon, and not its pins or its cut" {
  set_time_limit(2m)
  tab = open_saved(none)
  tab.click("Star")
  for _ in 0..11 { tab.click("New melon") }
  expect copy_link(tab) == "/?mold=star&no=12" and tab.is_visible("Link copied.")
  click_slice(tab, 0.0, -22.0)
  tab.type("Push", "30")
  expect counts(tab)[1] == "1 of 3" and readings(tab)[0] == "30 mm"
  expect copy_link(tab) == "/?mold=star&no=12"
}

test "Mine's link has its shape and color, and no other mold's does" {
  set_time_limit(2m)
  tab = open_saved(cat_saved)
  expect copy_link(tab) == cat_link
  tab.click("Box")
  expect copy_link(tab) == "/?mold=box&no=1"
}

test "a link is copied while the melon swells, without what else was in the address" {
  set_time_limit(2m)
  tab = open_tab("/?ref=chat#top")
  expect copy_link(tab) == "/?mold=box&no=1" and tab.is_visible("Link copied.")
}

type Refusing {}

Refusing is Copier {
  fn write(self, _text: Str) -> Copier.write { :refused }
}

test "if the browser refuses to copy, the link is shown instead" with Copier = Refusing {} {
  set_time_limit(2m)
  tab = open_saved(none)
  tab.click("Copy link")
  field = css(".uncopied textarea")
  expect path_of(tab.value(field)) == "/?mold=box&no=1" and tab.is_focused(field)
  expect not tab.is_visible("Link copied.")
  tab.click("Close")
  expect tab.count(field) == 0
}

test "on a phone, Copy link takes a tap or the keys, and leaves the slice and Push in sight" {
  set_time_limit(2m)
  tab = open_blank_tab()
  tab.add_touch_screen()
  tab.resize(390, 800)
  tab.store(:local, "plots", `{"last_chosen":"crescent","by_mold":{"crescent":{"number":88}}}`)
  tab.visit("/")
  if each(true, false) {
    tab.tap("Copy link")
  } else {
    tab.focus("New melon")
    tab.press("tab")
    expect tab.is_focused("Copy link")
    tab.press("enter")
  }

  expect path_of(tab.copied() else "") == "/?mold=crescent&no=88"
  expect not tab.overflows_horizontally(css("html"))
  for target in [css("#slice"), "Push"] {
    box = tab.bounding_box(target)
    expect box.y >= 0.0 and box.y + box.height <= 800.0
    expect not box.overlaps(tab.bounding_box(css(".toast")))
  }
}

const star_link = "/?mold=star&no=12"
const bad_link = "That link doesn't name a melon."

const star_pinned = save_of([(:star, pinned_plot(5))], last_chosen: :heart)

fn is_mouth_near(tab: BrowserTab, right: F64, up: F64) -> Bool {
  transform = tab.attribute(css(".mouth"), "transform") else panic("there's no mouth")
  [x, y] = transform[10..transform.size - 1].words().list().filter_map(word => word.to_float())
    else panic("can't read {transform}")
  (x - right).hypot(y + up) <= 1.0
}

test "a link's melon swells in, and is then its mold's melon like any other" {
  set_time_limit(2m)
  tab = open_tab(star_link)
  tab.set_frame_rate(4)
  expect melon_shown(tab) == "Star melon no. 12, 0 of 3" and tab.address() == "/"
  expect said(tab) == "The melon is swelling into its mold…"
  ripen()
  expect counts(tab) == ["0 of 8", "0 of 3", "0 of 105"] and readings(tab) == ["0 mm", "0°", "0°"]
  expect is_mouth_near(tab, 73.7, -48.5)
  tab.click("Box")
  expect melon_shown(tab) == "Box melon no. 1, 0 of 3"
  tab.click("Star")
  expect melon_shown(tab) == "Star melon no. 12, 0 of 3"
  tab.click("New melon")
  tab.reload()
  expect melon_shown(tab) == "Star melon no. 13, 0 of 3"
}

test "Mine takes a link's shape and color, and gives the same link back" {
  set_time_limit(2m)
  tab = open_saved(none, at: cat_link)
  for _ in 0..2 {
    expect melon_shown(tab) == "Mine melon no. 2, 0 of 3" and color_seen(tab, 0.0, 45.0) == "yellow"
    expect color_seen(tab, 0.0, 77.0) != "clear" and color_seen(tab, 58.0, 101.0) != "clear"
    expect color_seen(tab, 0.0, 83.0) == "clear" and is_mouth_near(tab, 83.0, -50.2)
    expect copy_link(tab) == cat_link
    tab.reload()
  }

  tab.click("Shape my mold")
  handles =
    List.filled_by(12, hour => tab.attribute(css("#handle-{hour}"), "aria-valuenow") else "")
  expect handles.join(",") == "80,120,100,100,100,100,100,100,100,100,100,120"
  expect tab.texts(css(".degrees")) == ["-30°"] and tab.is_checked("Yellow")
}

fn sample_slice(tab: BrowserTab) -> List<TestColor> {
  tab.type("Turn", "35")
  tab.type("Push", "20")
  wait(1s)
  List.filled_by(49, i => tab.color_at(css("#slice"), F64(80 + i % 7 * 80), F64(80 + i / 7 * 80)))
}

test "a friend with a Mine of his own sees the very slice that she does" {
  set_time_limit(3m)
  hers = open_saved(cat_saved.replace("[80,120,100,", "[115,85,95,"))
  his = open_tab(cat_link.replace("yellow", "orange"), browser: "friend")
  his.set_frame_rate(4)
  his.visit(copy_link(hers))
  his.click("Grow it")
  ripen()
  expect sample_slice(his) == sample_slice(hers)
}

test "parts that the mold has no use for are ignored" {
  set_time_limit(2m)
  tab = open_saved(none, at: "/?ref=chat&no=99&twist=7&mold=globe#top")
  expect melon_shown(tab) == "Globe melon no. 99, 0 of 3" and tab.address() == "/"
  tab.click("New melon")
  expect melon_shown(tab) == "Globe melon no. 1, 0 of 3"
}

test "an address without a mold is an ordinary visit" {
  set_time_limit(2m)
  address = each("/?ref=chat", "/?no=5")
  tab = open_saved(none, at: address)
  expect melon_shown(tab) == "Box melon no. 1, 0 of 3" and tab.count(css(".toast")) == 0
  expect tab.address() == address and tab.stored(:local, "plots") is none
}

test "a link that doesn't name a melon says so, and changes nothing that's saved" {
  set_time_limit(2m)
  save = `{"last_chosen":"heart", "by_mold":{"heart":{"number":3}}}`
  address = each(
    "/?mold=star",
    "/?mold=star&no=0",
    "/?mold=star&no=100",
    "/?mold=star&no=2.5",
    "/?mold=cube&no=1",
    "/?mold=mine&no=2",
    cat_link.replace("=80,", "=83,"),
    cat_link.replace("=80,", "="),
    cat_link.replace("-30", "100"),
    cat_link.replace("yellow", "blue"),
  )

  tab = open_saved(save, at: address)
  wait(1m)
  expect melon_shown(tab) == "Heart melon no. 3, 0 of 3" and tab.is_visible(bad_link)
  expect tab.stored(:local, "plots") == save and tab.address() == "/"
}

test "a bad link leaves even a damaged save alone, and a good one keeps what's left of it" {
  set_time_limit(2m)
  save = `{"by_mold":{"box":{"number":2,"pinned":[{"pivot":{"y":-22}}]},"heart":{"number":0}}}`
  tab = open_saved(save, at: "/?mold=star")
  expect tab.is_visible(bad_link) and tab.stored_keys(:local) == ["plots"]
  expect tab.stored(:local, "plots") == save
  tab.visit(star_link)
  expect melon_shown(tab) == "Star melon no. 12, 0 of 3" and not tab.is_visible(bad_link)
  expect tab.has_text(css(".loss"), "Heart has") and tab.stored(:local, "plots.unread") == save
  tab.click("Box")
  expect melon_shown(tab) == "Box melon no. 2, 1 of 3"
}

test "a link asks before it costs pins, and declining or Escape changes nothing" {
  set_time_limit(2m)
  (save, address, before, after) = each(
    (star_pinned, star_link, "Heart melon no. 1, 0 of 3", "Star melon no. 12, 0 of 3"),
    (
      cat_saved,
      cat_link.replace("-30", "0"),
      "Mine melon no. 2, 1 of 3",
      "Mine melon no. 2, 0 of 3",
    ),
  )

  tab = open_saved(save, at: address)
  for is_by_key in [false, true] {
    expect tab.has_text(css("dialog"), "Grow {after.cut(',').0} from this link?")
    if is_by_key { tab.press("escape") } else { tab.click("Keep this one") }
    expect melon_shown(tab) == before and tab.address() == "/"
    expect tab.stored(:local, "plots") == save
    tab.visit(address)
  }

  tab.click("Grow it")
  expect melon_shown(tab) == after and tab.count(css(".dot")) == 0 and tab.address() == "/"
  expect copy_link(tab) == address
}

test "a link to the melon that a mold already has keeps its pins, even in another color" {
  set_time_limit(2m)
  (save, address, shown) = each(
    (star_pinned, "/?mold=star&no=5", "Star melon no. 5, 1 of 3"),
    (cat_saved, cat_link.replace("yellow", "red"), "Mine melon no. 2, 1 of 3"),
  )

  tab = open_saved(save, at: address)
  expect melon_shown(tab) == shown and copy_link(tab) == address
}

test "a link asks again about a pin that another tab made meanwhile, and both then show its melon" {
  set_time_limit(2m)
  other = open_saved(star_pinned)
  other.click("Star")
  tab = open_saved(other.stored(:local, "plots"), at: star_link)
  click_slice(other, 22.0, 13.0)
  tab.click("Grow it")
  expect melon_shown(other) == "Star melon no. 5, 2 of 3"
  tab.click("Grow it")
  wait(1s)
  for one in [tab, other] { expect melon_shown(one) == "Star melon no. 12, 0 of 3" }
}

test "a link opens even when nothing can be saved" {
  set_time_limit(2m)
  tab = open_saved(none)
  tab.set_storage_full(true)
  tab.visit(cat_link)
  expect copy_link(tab) == cat_link and tab.has_text(css("body"), "couldn't be saved")
}

const spiky = shape_of([120, 80], twist: 90)

const spiky_link =
  "/?mold=mine&no=7&handles=120,80,120,80,120,80,120,80,120,80,120,80&twist=90&flesh=red"

const her_shape = shape_of([90, 120, 100, 100, 95, 90, 90, 90, 95, 100, 100, 120])
const shape_goes = "Your shape for Mine will be gone, and so will the melon that grew in it."
const both_go = "Your shape for Mine will be gone, and so will its melon and its pins."
const pins_go = "The melon that's in Mine now will be gone, and so will its pins."

test "a link asks before it costs a shape that she drew, and names just what would go" {
  set_time_limit(3m)
  (save, warning) = each(
    (mine_saved(3, her_shape), shape_goes),
    (mine_saved(1, Shape { ..starting_shape, twist_degrees: 15 }), shape_goes),
    (mine_saved(3, her_shape, is_pinned: true), both_go),
    (mine_saved(5, starting_shape, is_pinned: true), pins_go),
    (mine_saved(2, spiky, is_pinned: true), pins_go),
  )

  tab = open_saved(save, at: spiky_link)
  for is_by_key in [false, true] {
    expect tab.texts(css("dialog p")) == [warning]
    if is_by_key { tab.press("escape") } else { tab.click("Keep this one") }
    expect tab.stored(:local, "plots") == save and tab.address() == "/"
    tab.visit(spiky_link)
  }

  tab.click("Grow it")
  expect tab.count(css("dialog")) == 0 and copy_link(tab) == spiky_link
}

test "a link doesn't ask about the starting shape, or about a number or a color alone" {
  set_time_limit(2m)
  save = each(mine_saved(5, starting_shape, :yellow), mine_saved(2, spiky, :orange))
  tab = open_saved(save, at: spiky_link)
  expect tab.count(css("dialog")) == 0 and copy_link(tab) == spiky_link
}

test "a link asks again about a shape that another tab drew while its question was open" {
  set_time_limit(2m)
  tab = open_saved(
    each(mine_saved(3, her_shape), mine_saved(3, starting_shape, is_pinned: true)),
    at: spiky_link,
  )
  reshaped = mine_saved(1, Shape { ..her_shape, twist_degrees: 30 })
  tab.store(:local, "plots", reshaped, is_heard: each(true, false))
  tab.click("Grow it")
  expect tab.texts(css("dialog p")) == [shape_goes]
  tab.click("Keep this one")
  expect plots_in(tab).by_mold == json.decode<Plots>(reshaped).by_mold
}
