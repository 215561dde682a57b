// What the page does with a damaged save.
import json
import random
import test_tabs { css, wait }
import ../fruit/melon { Number }
import ../fruit/mold { Mold }
import ../fruit/samples { cat }
import ../fruit/vector { Vector }
import ../helpers {
  click_slice, color_seen, counts, loss_told, melon_shown, open_ripe, open_saved, plots_in,
  readings, said,
}
import ../knife { Knife }
import ../plots { Plot }
import ../sample_saves { first_mine_save, pinned_plot, save_of, shapeless_mine_save }

with test_tabs

const star_damaged = json.fill(
  `{"last_chosen": "box", "by_mold": {"box": ?, "star": {"number": 1000}}}`,
  pinned_plot(2),
)

const choice_damaged = json.fill(`{"last_chosen": "banana", "by_mold": {"box": ?}}`, pinned_plot(2))
const star_lost = "Part of your saved hunt couldn't be read, so Star has started afresh."
const all_lost = "Your saved hunt couldn't be read, so every mold has started afresh."

test "the page works on when what's saved can't be read" {
  set_time_limit(2m)
  tab = open_ripe()
  tab.store(:local, "plots", `{"by_mold":{"box":{"number":1000}}}`)
  click_slice(tab, 0.0, -22.0)
  expect tab.texts(css(".specimen")) == ["Box melon no. 1"] and counts(tab)[1] == "1 of 3"
}

test "a damaged Star costs Box nothing, and the page says so until it's dismissed" {
  set_time_limit(2m)
  tab = open_saved(star_damaged)
  expect melon_shown(tab) == "Box melon no. 2, 1 of 3" and loss_told(tab) == star_lost
  click_slice(tab, 22.0, 13.0)
  expect said(tab) == "Pinned chamber 2." and loss_told(tab) == star_lost
  if each(false, true) { tab.reload() }
  expect loss_told(tab) == star_lost

  tab.click("Dismiss")
  expect loss_told(tab) == ""
  tab.reload()
  expect melon_shown(tab) == "Box melon no. 2, 2 of 3" and loss_told(tab) == ""
  tab.click("Star")
  expect melon_shown(tab) == "Star melon no. 1, 0 of 3" and tab.count(css(".dot")) == 0
  expect tab.stored(:local, "plots.unread") == star_damaged
}

test "a bad choice of mold loses nothing, and a save with nothing to read loses every mold" {
  set_time_limit(2m)
  (save, shown, told) = each(
    (some(choice_damaged), "2, 1 of 3", ""),
    (some(`{"by_mold":{"bo`), "1, 0 of 3", all_lost),
    (some(`{"last_chosen":"banana"}`), "1, 0 of 3", ""),
    (none, "1, 0 of 3", ""),
  )

  tab = open_saved(save)
  expect melon_shown(tab) == "Box melon no. {shown}" and loss_told(tab) == told
  click_slice(tab, 22.0, 13.0)
  expect tab.stored(:local, "plots.unread") == save
}

// Each of these spoils an entry. After the first four, the save is no longer JSON at all.
const spoilings = [
  (`"number":`, `"number":100`),
  (`"turn":`, `"turn":"a","was":`),
  (`"pinned":`, `"pinned":7,"globe":{},"was":`),
  (`"pinned":`, `"number":1,"pinned":`),
  (`"pinned"`, `"pinned`),
  (`]}`, ""),
  (`[`, `}}`),
  (`{"number"`, `"number"`),
]

// This ends with its pins, so that each of those spoilings finds its place in it.
fn entry_of(mold: Mold, number: Number, turn: F64) -> Text {
  if mold != :mine {
    return json.fill(`{"number": ?, "pinned": [{"turn": ?}]}`, number, turn)
  }

  json.fill(
    `{"number": ?, "design": {"shape": {"handles": ?, "twist_degrees": 0}, "flesh": "yellow"}, "pinned": [{"turn": ?}]}`,
    number,
    cat.handles,
    turn,
  )
}

test "whichever entries are damaged, and however, just those molds are lost, and each is named" {
  set_time_limit(5m)
  var rng = random.new(each(0..12)), entries = List<Text>(), wanted = List<Plot>()
  kinds = each(4, spoilings.size)
  for mold in Mold.all {
    (number, turn) = (2 + rng.below(98), rng.float())
    (from, to) = spoilings[kinds - 1 - rng.below(4)]
    is_damaged = rng.below(3) == 0
    entry = entry_of(mold, number, turn)
    whole = Plot { ..json.decode<Plot>(entry), number, pinned: [Knife { turn }] }
    entries.push("\"{mold.name}\":{if is_damaged { entry.replace(from, to) } else { entry }}")
    wanted.push(if is_damaged { Plot.fresh(mold) } else { whole })
  }

  // No encoder would write these entries, so they're joined by hand.
  save = `{"last_chosen":"twist","by_mold":{` + entries.join(",") + `}}`
  tab = open_saved(save)
  expect melon_shown(tab).starts_with("Twist melon no. {wanted[Int(Mold.twist)].number},")
  tab.click("Twist")
  written = plots_in(tab)
  expect Mold.all.map(mold => written.plot(mold)) == wanted
  expect Mold.all.map(mold => loss_told(tab).contains(mold.label))
    == wanted.map(kept => kept.number == 1)
  if wanted.any(kept => kept.number == 1) { expect tab.stored(:local, "plots.unread") == save }
}

test "dismissing a loss first of all keeps the damaged text, and a later loss is told afresh" {
  set_time_limit(2m)
  tab = open_saved("")
  tab.click("Dismiss")
  tab.reload()
  expect loss_told(tab) == "" and tab.stored(:local, "plots.unread") == ""

  tab.store(:local, "plots", "[")
  expect loss_told(tab) == all_lost
  tab.store(:local, "plots", star_damaged)
  expect melon_shown(tab) == "Box melon no. 2, 1 of 3" and loss_told(tab) == star_lost
  tab.click("Dismiss")
  expect loss_told(tab) == "" and tab.stored(:local, "plots.unread.2") == star_damaged
  expect tab.stored(:local, "plots.unread") == ""
}

test "a tab that hadn't heard of the damage keeps the other molds too, and tells of the loss" {
  set_time_limit(2m)
  (save, told) = each((star_damaged, star_lost), (choice_damaged, ""))
  tab = open_saved(save_of([(:box, pinned_plot(2))]))
  tab.store(:local, "plots", save, is_heard: false)
  click_slice(tab, 22.0, 13.0)
  expect melon_shown(tab) == "Box melon no. 2, 2 of 3" and loss_told(tab) == told
  expect tab.stored(:local, "plots.unread") == save
}

test "two tabs that opened the same damaged save keep both their pins, and dismiss it once" {
  set_time_limit(2m)
  (one, other) = (open_saved(star_damaged), open_ripe())
  click_slice(one, 22.0, 13.0)
  click_slice(other, -22.0, 13.0)
  expect loss_told(one) == star_lost
  other.click("Dismiss")
  wait(1s)
  for tab in [one, other] {
    expect melon_shown(tab) == "Box melon no. 2, 3 of 3" and loss_told(tab) == ""
  }

  expect one.stored(:local, "plots.unread") == star_damaged
}

test "a damaged save isn't written over when there's no room for its copy" {
  set_time_limit(2m)

  // The mended save would be shorter than this, so there would be room for that.
  save = star_damaged + " ".repeat(500)
  tab = open_saved(save)
  tab.set_storage_full(true)
  click_slice(tab, 22.0, 13.0)
  tab.click(css(".loss button"))
  click_slice(tab, -22.0, 13.0)
  expect melon_shown(tab) == "Box melon no. 2, 3 of 3" and loss_told(tab) == ""
  expect tab.stored(:local, "plots") == save

  tab.set_storage_full(false)
  tab.click("Pull out the last pin")
  tab.reload()
  expect melon_shown(tab) == "Box melon no. 2, 2 of 3"
    and tab.stored(:local, "plots.unread") == save
}

test "a shape that's damaged, or that an older tab has dropped, costs Mine alone" {
  set_time_limit(2m)
  save = each(
    first_mine_save.replace("[80,", "[500,"),
    first_mine_save.replace("[80,", "[83,"),
    first_mine_save.replace("[80,", "["),
    first_mine_save.replace(`degrees":0`, `degrees":100`),
    shapeless_mine_save,
  )

  tab = open_saved(save)
  expect loss_told(tab) == "Part of your saved hunt couldn't be read, so Mine has started afresh."
  expect melon_shown(tab) == "Mine melon no. 1, 0 of 3" and color_seen(tab, 0.0, 45.0) == "red"
  expect color_seen(tab, 58.0, 101.0) == "clear" and color_seen(tab, 0.0, 97.0) != "clear"
  tab.click("Box")
  expect melon_shown(tab) == "Box melon no. 2, 1 of 3"
}

test "a pin with a bad number costs its mold's entry, and no other" {
  set_time_limit(2m)
  pivot = Vector { y: -22.0 }
  pin = each(
    Knife { pivot, turn: F64.nan() },
    Knife { pivot, turn: 1e300 },
    Knife { pivot, tilt: 180.5 },
    Knife { pivot: Vector { y: F64.nan() } },
  )

  star = Plot { pinned: [Knife { pivot, turn: -180.0, tilt: 180.0 }] }
  save = save_of([(:box, Plot { number: 2, pinned: [pin] }), (:star, star)])
  tab = open_saved(save)
  expect melon_shown(tab) == "Box melon no. 1, 0 of 3" and tab.count(css(".dot")) == 0
  expect loss_told(tab) == "Part of your saved hunt couldn't be read, so Box has started afresh."
  tab.click("New melon")
  expect melon_shown(tab) == "Box melon no. 2, 0 of 3" and tab.count(css("dialog")) == 0
  expect tab.stored(:local, "plots.unread") == save
  tab.click("Star")
  expect melon_shown(tab) == "Star melon no. 1, 1 of 3"
  tab.click("Go back to chamber 1")
  expect readings(tab) == ["0 mm", "-180°", "180°"]
}

test "a damaged date loses nothing, though the damaged text is kept" {
  set_time_limit(2m)
  save =
    `{"by_mold":{"box":{"number":2,"pinned":[{"pivot":{"y":-22}}]}},"changed_at":{"box":"banana"}}`
  tab = open_saved(save)
  expect melon_shown(tab) == "Box melon no. 2, 1 of 3" and loss_told(tab) == ""
  click_slice(tab, 22.0, 13.0)
  tab.reload()
  expect melon_shown(tab) == "Box melon no. 2, 2 of 3" and loss_told(tab) == ""
  expect tab.stored(:local, "plots.unread") == save
}

test "a link replaces a damaged entry without asking, and every loss is still told" {
  set_time_limit(2m)
  save = `{"by_mold":{"star":7,"heart":{"number":3},"box":{"number":0}}}`
  tab = open_saved(save, at: "/?mold=star&no=12")
  expect melon_shown(tab) == "Star melon no. 12, 0 of 3" and tab.count(css("dialog")) == 0
  expect loss_told(tab)
    == "Part of your saved hunt couldn't be read, so Box and Star have started afresh."
  tab.click("Heart")
  expect melon_shown(tab) == "Heart melon no. 3, 0 of 3"
}
