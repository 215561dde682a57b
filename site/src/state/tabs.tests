// What tabs that share a save make of each other's changes, heard, unheard or crossed.
import test_tabs { BrowserTab, css, wait }
import ../fruit/mold { Mold }
import ../helpers {
  click_slice, color_seen, counts, melon_shown, open_ripe, open_saved, plots_in, readings, ripen,
  save_unheard,
}
import ../sample_saves { first_mine_save, pinned_plot, save_of }

with test_tabs

test "two tabs share their pins, and a chamber that both have pinned counts once" {
  set_time_limit(2m)
  (one, other) = (open_ripe(), open_ripe())
  click_slice(one, 0.0, -22.0)
  click_slice(other, 0.0, -30.0)
  click_slice(other, 22.0, 13.0)
  wait(1s)
  expect counts(one)[1] == "2 of 3" and counts(other)[1] == "2 of 3"
  expect one.count(css(".board .pin")) == 3
}

test "a tab that still shows the old melon neither pins the new one nor pulls its pins" {
  set_time_limit(2m)
  tab = open_ripe()
  save_unheard(tab, pinned_plot(1))
  tab.reload()
  ripen()
  save_unheard(tab, pinned_plot(2))
  if each(true, false) { click_slice(tab, 22.0, 13.0) } else { tab.click("Pull out the last pin") }
  expect tab.texts(css(".specimen")) == ["Box melon no. 2"] and counts(tab)[1] == "1 of 3"
}

test "a tab that hasn't heard of Mine's new shape doesn't pin it, pull its pins or replace it" {
  set_time_limit(2m)
  tab = open_saved(first_mine_save.replace("[80,", "[85,"))
  tab.store(:local, "plots", first_mine_save, is_heard: false)
  match each(0..3) {
    0 => click_slice(tab, 22.0, 13.0)
    1 => tab.click("Pull out the last pin")
    else => for label in ["New melon", "Grow it"] { tab.click(label) }
  }

  expect melon_shown(tab) == "Mine melon no. 3, 1 of 3" and not tab.is_visible("Grow it")
  expect tab.count(css(".dot")) == 1 and color_seen(tab, 0.0, 83.0) == "clear"
}

type Deed = link | new_melon | pin | pull | reshape | choose

// Each of these but the last changes one mold's entry: Mine's for `reshape`, and else `mold`'s.
fn carry_out(deed: Deed, tab: BrowserTab, mold: Mold) {
  tab.click(mold.label)
  match deed {
    :link => {
      tab.visit("/?mold={mold.name}&no=12")
      tab.click("Grow it")
    }
    :new_melon => for label in ["New melon", "Grow it"] { tab.click(label) }
    :pin => click_slice(tab, 22.0, 13.0)
    :pull => tab.click("Pull out the last pin")
    :reshape => {
      tab.click("Shape my mold")
      tab.type("Twist of the mold", "15")
      tab.click("Grow it")
    }
    :choose => {}
  }
}

// The busy tab is in a browser of its own, so that it saves without having heard from the other.
test "whatever a tab has just done outlasts the save of a tab that was too busy to hear of it" {
  set_time_limit(5m)
  (deed, busy_deed) = each(
    (Deed.link, Deed.link),
    (Deed.link, Deed.choose),
    (Deed.pin, Deed.link),
    (Deed.pull, Deed.new_melon),
    (Deed.new_melon, Deed.reshape),
    (Deed.reshape, Deed.pull),
  )

  save = save_of([(:box, pinned_plot(2)), (:globe, pinned_plot(2))])
  (tab, busy) = (open_saved(save), open_saved(save, browser: "busy"))
  carry_out(deed, tab, :box)
  carry_out(busy_deed, busy, :globe)
  tab.type("Push", "10")
  (own, other, shown) = (plots_in(tab), plots_in(busy), melon_shown(tab))
  changed = if deed == :reshape { Mold.mine } else { Mold.box }
  expect own.plot(changed) != other.plot(changed)

  tab.store(:local, "plots", busy.stored(:local, "plots"))
  expect melon_shown(tab) == shown and readings(tab)[0] == "10 mm"
  for mold in Mold.all {
    expect plots_in(tab).plot(mold) == (if mold == changed { own } else { other }).plot(mold)
  }
}

test "a tab that has heard of a change may undo it at once" {
  set_time_limit(2m)
  (one, other) = (open_saved(`{"by_mold":{"box":{"number":2}}}`), open_ripe())
  click_slice(one, 22.0, 13.0)
  other.click("Pull out the last pin")
  expect melon_shown(one) == "Box melon no. 2, 0 of 3"
  one.click("New melon")
  other.visit("/?mold=box&no=2")
  wait(1s)
  for tab in [one, other] { expect melon_shown(tab) == "Box melon no. 2, 0 of 3" }
}
