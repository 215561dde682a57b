import test_tabs { BrowserTab, css, wait }
import ../fruit/samples { beak, cat, cog, largest, notched, smallest }
import ../helpers {
  click_slice, color_seen, counts, follow_hints, melon_shown, open_saved, readings, said,
}

with test_tabs

const face = css(".dial")
const twist = "Twist of the mold"
const grow_it = css(".workbench .primary")
const accept = css(".confirm-buttons button", text: "Grow it")
const round = [100; 12]

fn handles(tab: BrowserTab) -> List<Int> {
  List.filled_by(12, hour => tab.attribute(css("#handle-{hour}"), "aria-valuenow")?.to_int() else 0)
}

fn reading(tab: BrowserTab) -> Text { tab.texts(css(".dial text")).join(", ") }

fn drag(tab: BrowserTab, hour: Int, from: Int, to: Int) {
  angle = F64(30 * hour).to_radians()
  tab.point_at(face, F64(from) * angle.sin(), -F64(from) * angle.cos())
  tab.pointer_down()
  tab.point_at(face, F64(to) * angle.sin(), -F64(to) * angle.cos())
  tab.pointer_up()
}

// Opens the workbench, and makes the draft this shape.
fn draw(tab: BrowserTab, shape: Shape) {
  tab.click("Shape my mold")
  for hour, mm in handles(tab) {
    if mm != shape.handles[hour] { drag(tab, hour, mm, shape.handles[hour]) }
  }

  tab.type(twist, "{shape.twist_degrees}")
}

fn has_fruit(tab: BrowserTab, places: [(F64, F64)]) -> List<Bool> {
  wait(1s)
  places.map(((right, up)) => color_seen(tab, right, up) != "clear")
}

test "a cat is drawn by drags and arrow keys, grows yellow, and is still there after a reload" {
  set_time_limit(3m)
  tab = open_saved(none)
  tab.click("Shape my mold")
  expect handles(tab) == round and tab.value(twist) == "0" and tab.is_checked("Red")
  drag(tab, 1, 100, 135)
  expect reading(tab) == "1 o'clock, 120 mm"
  drag(tab, 0, 100, 82)
  expect reading(tab) == "12 o'clock, 80 mm"
  for _ in 0..11 { tab.press("tab") }
  for name in "down up right up left up up up up".words() { tab.press(name) }
  expect reading(tab) == "11 o'clock, 120 mm"
  expect (tab.attribute(css(".outline"), "points") else "").contains(" -60.0,-103.9 ")
  tab.click("Yellow")
  tab.click(grow_it)
  click_slice(tab, 0.0, -25.0)
  for _ in 0..2 {
    expect has_fruit(tab, [(0.0, 77.0), (58.0, 101.0), (-58.0, 101.0)]) == [true; 3]
    expect has_fruit(tab, [(0.0, 83.0), (62.0, 107.0), (-62.0, 107.0)]) == [false; 3]
    icon = tab.attribute(css(`[aria-pressed="true"] polygon`), "points") else ""
    for corner in [" 60,-104 ", " 0,-80 ", " -60,-104 "] { expect icon.contains(corner) }
    expect tab.attribute(css("main"), "style") == "--melon: #fac939ff;"
    expect melon_shown(tab) == "Mine melon no. 1, 1 of 3" and color_seen(tab, 0.0, 45.0) == "yellow"
    tab.reload()
  }
}

test "a positive twist turns the outline clockwise as the knife is pushed in" {
  set_time_limit(3m)
  tab = open_saved(none)
  draw(tab, beak)
  tab.click(grow_it)
  expect has_fruit(tab, [(117.0, 0.0)]) == [true]
  for (push, is_low) in [("40", true), ("-40", false)] {
    tab.type("Push", push)
    expect has_fruit(tab, [(102.0, -42.0), (102.0, 42.0)]) == [is_low, not is_low]
  }
}

test "a new shape asks before it costs pins, and declining or Escape loses nothing" {
  set_time_limit(3m)
  tab = open_saved(none)
  tab.click("Shape my mold")
  drag(tab, 6, 100, 120)
  tab.click(grow_it)
  click_slice(tab, 0.0, -45.0)
  expect said(tab) == "Pinned chamber 1."

  tab.click("Shape my mold")
  drag(tab, 6, 120, 80)
  tab.click(grow_it)
  if each(true, false) { tab.click("Keep this one") } else { tab.press("escape") }
  tab.press("u")
  expect reading(tab) == "6 o'clock, 80 mm"
  tab.press("escape")
  expect tab.count(face) == 0 and counts(tab)[1] == "1 of 3"

  tab.click("Shape my mold")
  expect handles(tab)[6] == 120
  drag(tab, 6, 120, 80)
  tab.click(grow_it)
  tab.click(accept)
  expect tab.count(face) == 0 and counts(tab)[1] == "0 of 3"
  click_slice(tab, 0.0, -45.0)
  expect counts(tab)[1] == "0 of 3"
}

test "a color keeps the melon and the knife, and a shape that comes back brings its first melon" {
  set_time_limit(3m)
  tab = open_saved(none)
  draw(tab, cat)
  tab.click(grow_it)
  mouth = tab.attribute(css(".mouth"), "transform")
  tab.click("New melon")
  expect tab.attribute(css(".mouth"), "transform") != mouth
  click_slice(tab, 0.0, -25.0)
  tab.type("Push", "4")
  wait(1s)
  for (label, color) in [("Yellow", "yellow"), ("Orange", "orange"), ("Orange", "orange")] {
    tab.click("Shape my mold")
    tab.click(label)
    tab.click(grow_it)
    wait(1s)
    expect melon_shown(tab) == "Mine melon no. 2, 1 of 3" and readings(tab)[0] == "4 mm"
    green = tab.color_at(css("#slice"), 318.0, 200.0).g
    expect color == if green > 175 { "yellow" } else if green > 110 { "orange" } else { "red" }
  }

  draw(tab, Shape { ..cat, twist_degrees: 15 })
  tab.click(grow_it)
  tab.click(accept)
  draw(tab, cat)
  tab.click(grow_it)
  expect melon_shown(tab) == "Mine melon no. 1, 0 of 3" and tab.count(css(".dot")) == 0
  expect tab.attribute(css(".mouth"), "transform") == mouth
}

test "in the extreme shapes, the tray has 105 seeds and nine hints end the hunt" {
  set_time_limit(3m)
  tab = open_saved(none)
  draw(tab, each(smallest, largest, cog, notched))
  tab.click(grow_it)
  expect tab.count(css(".seed-tray .token")) == 105
  follow_hints(tab, 9)
  expect tab.is_visible("You tracked down the grub!")
}

test "a pin from a tab that hasn't heard of the cat doesn't land in it" {
  set_time_limit(3m)
  one = open_saved(none)
  one.click("Mine")
  before = one.stored(:local, "plots")
  draw(one, cat)
  one.click(grow_it)
  after = one.stored(:local, "plots")

  // This puts both tabs back, and then has the first one's save arrive unheard. The save is cleared
  // first, or the first tab would take the earlier one for a crossing, and mend it.
  one.store(:local, "plots", none)
  other = open_saved(before)
  expect has_fruit(other, [(58.0, 101.0)]) == [false]
  other.store(:local, "plots", after, is_heard: false)
  click_slice(other, 0.0, -25.0)
  one.reload()
  for tab in [one, other] {
    expect has_fruit(tab, [(58.0, 101.0)]) == [true]
    expect melon_shown(tab) == "Mine melon no. 1, 0 of 3"
  }
}

test "two tabs share a shape, and one asks again about a pin that the other made meanwhile" {
  set_time_limit(3m)
  (one, other) = (open_saved(none), open_saved(none))
  other.click("Mine")
  click_slice(other, 0.0, -25.0)
  draw(one, cat)
  one.click(grow_it)
  click_slice(other, 22.0, 13.0)
  one.click(accept)
  expect counts(other)[1] == "2 of 3"
  one.click(accept)
  for tab in [one, other] {
    expect has_fruit(tab, [(58.0, 101.0)]) == [true]
    expect melon_shown(tab) == "Mine melon no. 1, 0 of 3"
  }
}

test "Cancel changes nothing, and nor do the knife's keys, wherever the focus is" {
  set_time_limit(3m)
  tab = open_saved(none)
  draw(tab, beak)
  tab.click("Orange")
  for target in [css(".preview"), css(".workbench h2")] {
    for name in ["e", "d", "h"] { tab.press(name) }
    tab.point_at(target, 2.0, 2.0)
    tab.pointer_down()
    tab.pointer_up()
  }

  for name in ["e", "d", "h"] { tab.press(name) }
  expect handles(tab)[3] == 120
  tab.click("Cancel")
  expect readings(tab) == ["0 mm", "0°", "0°"] and tab.stored(:local, "plots") is none
  tab.press("e")
  expect readings(tab)[0] == "2 mm" and melon_shown(tab) == "Box melon no. 1, 0 of 3"
  tab.click("Shape my mold")
  expect handles(tab) == round and tab.value(twist) == "0" and tab.is_checked("Red")
}

test "the keys alone can twist it, color it and grow it" {
  set_time_limit(3m)
  tab = open_saved(none)
  tab.press_in("Shape my mold", "enter")
  straight = tab.attribute(css(".preview polygon:last-child"), "points")
  for _ in 0..12 { tab.press("tab") }
  for name in "left left tab right right".words() { tab.press(name) }
  expect tab.texts(css(".degrees")) == ["-30°"] and tab.is_checked("Orange")
  expect tab.attribute(css(".preview polygon:last-child"), "points") != straight
  for name in "tab tab enter".words() { tab.press(name) }
  expect (tab.stored(:local, "plots") else "").contains(`"twist_degrees":-30},"flesh":"orange"`)
}

test "on a phone it all fits, a tap only chooses a handle, and a second finger doesn't move it" {
  set_time_limit(3m)
  tab = open_saved(none)
  tab.resize(390, 700)
  tab.tap("Shape my mold")
  button = tab.bounding_box(grow_it)
  expect button.x + button.width < 390.0 and button.y + button.height < 700.0
  tab.finger_down(face, -112.0, 6.0)
  tab.finger_move(face, -113.0, 6.0)
  expect reading(tab) == "9 o'clock, 100 mm"
  tab.finger_down(face, 0.0, 0.0, finger: 2)
  tab.finger_move(face, 10.0, 0.0, finger: 2)
  tab.finger_up(finger: 2)
  expect handles(tab) == round
  tab.finger_move(face, -98.0, 40.0)
  tab.finger_up()
  expect reading(tab) == "9 o'clock, 85 mm"
}
