import random
import test_tabs { css, open_tab, wait }
import ../fruit/samples { first_melon }
import ../helpers {
  click_point, click_slice, color_seen, counts, loss_told, open_ripe, open_saved, readings, ripen,
  said,
}

with test_tabs

test "a seed that's pinned from the front and from the side counts once" {
  set_time_limit(2m)
  seed = first_melon.seeds.pockets[17].center.point()
  tab = open_ripe()
  expect color_seen(tab, seed.x, seed.y - 2.0) == "dark"
  click_slice(tab, seed.x, seed.y - 2.0)
  expect said(tab) == "Pinned seed 18."

  tab.type("Turn", "90")
  expect color_seen(tab, -seed.z, seed.y + 4.0) == "dark"
  click_slice(tab, -seed.z, seed.y + 4.0)
  expect said(tab) == "That's seed 18 again. It still counts as one."
  expect counts(tab) == ["0 of 8", "0 of 3", "1 of 105"]
  expect tab.count(css(".board .pin")) == 2 and tab.count(css(".halo")) == 1
}

test "a double click leaves one pin, and flesh, rind and air take none" {
  set_time_limit(2m)
  tab = open_ripe()
  for up in [-22.0, -22.0, 45.0, 85.0, 110.0] { click_slice(tab, 0.0, up) }
  expect said(tab).starts_with("There's nothing to pin")
  expect tab.count(css(".board .pin")) == 1 and counts(tab) == ["0 of 8", "1 of 3", "0 of 105"]
}

test "a pin stays in the fruit when the knife moves on" {
  set_time_limit(2m)
  tab = open_ripe()
  click_point(tab, first_melon.seeds.pockets[3].center.point())
  tab.type("Push", "20")
  expect tab.count(css(".board .pin, .halo")) == 0 and tab.count(css(".far-pin")) == 1
  tab.type("Push", "0")
  expect tab.count(css(".board .pin, .halo")) == 2
}

test "a find lasts until its last pin is pulled" {
  set_time_limit(2m)
  tab = open_ripe()
  click_slice(tab, 0.0, -20.0)
  click_slice(tab, 0.0, -30.0)
  tab.click("Pull out the last pin")
  expect counts(tab)[1] == "1 of 3"
  tab.click("Pull out the last pin")
  expect counts(tab)[1] == "0 of 3" and tab.is_disabled("Pull out the last pin")
}

test "a pin from a new angle is the last pin, even where there's one already" {
  set_time_limit(2m)
  tab = open_ripe()
  click_point(tab, first_melon.seeds.pockets[17].center.point())
  click_slice(tab, 0.0, -22.0)
  tab.click("Go back to seed 18")
  wait(2s)
  tab.type("Turn", "60")
  tab.press("p")
  tab.click("Pull out the last pin")
  expect said(tab) == "Pulled a pin out of seed 18."
  expect counts(tab) == ["0 of 8", "1 of 3", "1 of 105"]
}

// Where the first cut shows each chamber. From behind, it shows their mirror images.
const chambers = [(0.0, -22.0), (22.0, 13.0), (-22.0, 13.0)]

data Pinning { lobe: Int, turn: Int }
type Step = click | turn_round | pin_again | pull

test "in any run of steps, pins come out one at a time, in the reverse of their order" {
  set_time_limit(5m)
  tab = open_ripe()
  var rng = random.new(each(1, 2)), stack = List<Pinning>(), turn = 0
  for _ in 0..30 {
    lobe = rng.below(3)
    var is_pinned = false
    match Step.all[rng.below(Step.all.size)] {
      :click => {
        (right, up) = chambers[lobe]
        click_slice(tab, if turn == 0 { right } else { -right }, up)
        is_pinned = true
      }
      :turn_round => {
        turn = 180 - turn
        tab.type("Turn", "{turn}")
      }
      :pin_again => {
        turn = stack.last_where(pin => pin.lobe == lobe)?.turn else continue
        tab.click("Go back to chamber {lobe + 1}")
        wait(1500ms)
        tab.press("p")
        is_pinned = true
      }
      :pull => {
        pulled = stack.pop() else continue
        tab.press("u")
        expect said(tab) == "Pulled a pin out of chamber {pulled.lobe + 1}."
      }
    }

    // Only doing the very same thing twice running, as a double click does, adds no pin.
    if is_pinned and stack.last() != Pinning { lobe, turn } { stack.push(Pinning { lobe, turn }) }
    expect tab.count(css(".dot")) == stack.size and readings(tab)[1] == "{turn}°"
    expect counts(tab)[1] == "{Set.of(stack.map(pin => pin.lobe)).size} of 3"
  }
}

test "the mouth is pointed out until it's pinned" {
  set_time_limit(2m)
  tab = open_ripe()
  expect tab.count(css(".mouth")) == 1
  click_point(tab, first_melon.beads()[2].center.point())
  expect tab.count(css(".mouth")) == 0 and counts(tab)[0] == "1 of 8"
}

test "a melon that's still swelling takes no pins" {
  set_time_limit(2m)
  tab = open_tab("/")
  tab.set_frame_rate(4)
  click_slice(tab, 0.0, -22.0)
  ripen()
  expect counts(tab) == ["0 of 8", "0 of 3", "0 of 105"]
}

test "a find's token takes the knife back, unless the visitor takes hold of it first" {
  set_time_limit(2m)
  tab = open_ripe()
  tab.type("Turn", "20")
  click_slice(tab, 0.0, -22.0)
  expect tab.count(css(".found")) == 1
  tab.type("Tilt", "70")
  tab.type("Push", "50")
  tab.click("Go back to chamber 1")
  wait(2s)
  expect readings(tab) == ["0 mm", "20°", "0°"]

  tab.click("Go back to chamber 1")
  wait(500ms)
  tab.type("Push", "50")
  wait(2s)
  expect readings(tab) == ["50 mm", "20°", "0°"]
}

test "a saved pin that's in plain flesh is left out, and is no damage" {
  set_time_limit(2m)
  tab = open_saved(
    `{"by_mold":{"box":{"pinned":[{"pivot":{"y":-22},"turn":20},{"pivot":{"y":45}}]}}}`
  )
  expect tab.count(css(".board .pin")) == 1 and tab.count(css(".dot")) == 1 and loss_told(tab) == ""
  tab.click("Go back to chamber 1")
  expect readings(tab)[1] == "20°" and said(tab) == "This is where you pinned chamber 1."
  tab.click("Pull out the last pin")
  expect said(tab) == "Pulled a pin out of chamber 1." and tab.is_disabled("Pull out the last pin")
}
