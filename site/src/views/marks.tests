import json
import test_tabs { BoundingBox, BrowserTab, css, wait }
import ../fruit/samples { first_melon }
import ../helpers {
  click_point, click_slice, color_seen, follow_hints, open_ripe, open_saved, readings,
}
import ../knife { Knife }
import ../paint/outside { camera_for }
import ../plots { Plot, Plots }

with test_tabs

fn thread_end(tab: BrowserTab, name: Str) -> F64? {
  (try tab.attribute(css(".board .thread"), name)).to_float()?.round()
}

test "a pin is drawn where it was put, from the front, from behind and from outside" {
  set_time_limit(2m)
  tab = open_ripe()
  click_slice(tab, 22.0, 13.0)
  expect tab.attribute(css("g:has(> .pin)"), "transform") == "translate(22.0 -13.0)"

  // It's 22 cos 36° to the right, and 13 cos 22° - 22 sin 36° sin 22° up.
  expect tab.attribute(css(".dot"), "transform") == "translate(17.8 -7.2)"
  tab.type("Turn", "180")
  expect tab.attribute(css("g:has(> .pin)"), "transform") == "translate(-22.0 -13.0)"

  // The camera has gone round behind, so its angles are now 160.0° and 13.2°.
  expect tab.attribute(css(".dot"), "transform") == "translate(-20.7 -10.9)"
}

test "a cut that faces away shows its flesh from outside, with the pin's dot on the tunnel" {
  set_time_limit(2m)
  tab = open_saved(none)
  follow_hints(tab, 4)
  expect readings(tab) == ["70 mm", "-41°", "-67°"]
  (frame, dot) = (tab.bounding_box(css("#outside")), tab.bounding_boxes(css(".dot"))[3])
  (x, y) = (dot.x + dot.width / 2.0 - frame.x, dot.y + dot.height / 2.0 - frame.y)
  (under, beside) =
    (tab.color_at(css("#outside"), x, y), tab.color_at(css("#outside"), x - 12.0, y - 15.0))
  expect under.a == 255 and under.g < under.r < 110
  expect beside.r > 200 and beside.g < 150
}

test "the thread runs from the pin that's nearer the rind to the deeper one" {
  set_time_limit(2m)
  (outer, inner) = (first_melon.beads()[2].center.point(), first_melon.beads()[6].center.point())
  tab = open_ripe()
  for point in [inner, outer] { click_slice(tab, point.x.round(), point.y.round()) }
  for (name, wanted) in [("x1", outer.x), ("y1", -outer.y), ("x2", inner.x), ("y2", -inner.y)] {
    expect thread_end(tab, name) == wanted.round()
  }
}

test "a pinned seed gets its own ring, and lights its own token" {
  set_time_limit(2m)
  seed = first_melon.seeds.pockets[24].center.point()
  tab = open_ripe()
  click_slice(tab, seed.x + 1.0, seed.y)
  expect tab.attribute(css(".halo"), "transform") == translation(seed)
  expect tab.attribute(css(".seed-tray .found:nth-child(25)"), "aria-label") == "Go back to seed 25"
}

test "on yellow flesh the thread has its dark casing, and none of its pins fades" {
  set_time_limit(2m)
  tab = open_saved(`{"last_chosen":"star"}`)
  follow_hints(tab, 6)
  tab.click("First cut")
  expect tab.count(css(".board .casing")) == 5 and tab.count(css(".board .casing ~ .thread")) == 5
  expect tab.count(css(".board .pin")) == 1 and tab.count(css(`.far-pin[opacity="1.00"]`)) == 5
}

test "a pin that's off the trail is clear up to 30 mm away, and gone at 40" {
  set_time_limit(2m)
  tab = open_saved(none)
  click_slice(tab, 0.0, -22.0)
  for (push, opacity) in [("3", "1.00"), ("-30", "1.00"), ("35", "0.50"), ("40", "0.00")] {
    tab.type("Push", push)
    expect tab.attribute(css(".far-pin"), "opacity") == opacity
  }
}

// Whether a box on the screen keeps out of the circle that fits in `ring`, give or take its line.
fn is_outside(mark: BoundingBox, ring: BoundingBox) -> Bool {
  (x, y) = (ring.x + ring.width / 2.0, ring.y + ring.height / 2.0)
  nearest = Vector(x.clamp(mark.x, mark.x + mark.width), y.clamp(mark.y, mark.y + mark.height), 0.0)
  nearest.distance(Vector(x, y, 0.0)) > 0.42 * ring.width
}

test "when the hunt ends, the marks leave the grub in plain view, and its pin is on the den's rim" {
  set_time_limit(3m)
  tab = open_saved(none)
  if each(false, true) { tab.resize(390, 800) }
  follow_hints(tab, 8)
  tab.click("Show me the way")
  expect tab.count(css(".den-ring")) == 0

  // She may pin the middle of the den, as the hint suggests, or the grub's own body.
  for name in each("p", "k k p").words() { tab.press(name) }
  wait(1s)
  expect readings(tab) == ["66 mm", "0°", "0°"]
  den = first_melon.beads()[first_melon.beads().size - 1].center.point()
  expect color_seen(tab, den.x, den.y - 4.8) == "pale"
  expect tab.attribute(css(".board .den-ring"), "transform") == translation(den)
  ring = tab.bounding_box(css(".board .den-ring"))
  pin = tab.bounding_box(css(".board .pin"))
  expect pin.overlaps(ring) and is_outside(pin, ring)
  expect tab.attribute(css(".pivot"), "d") == "M-14 0h-3M14 0h3M0 -14v-3M0 14v3"

  // In both pictures, every other mark is clipped to a shape that has the den for a hole.
  for (picture, plane) in [
    (".board", Knife {}.plane()),
    (".cutaway", camera_for(Knife {}.plane())),
  ] {
    clip = tab.attribute(css("{picture} clipPath path"), "d") else ""
    hole = clip.cut_last('M').1
        ?.replace("a", " ")
        .words()
        .list()
        .filter_map(word => word.to_float())
      else []
    expect Vector(hole[0] + 11.0, -hole[1], hole[2])
        .distance(Vector { ..plane.locate(den), z: 11.0 })
      < 1e-6
    id = tab.attribute(css("{picture} clipPath"), "id") else ""
    expect tab.attribute(css("{picture} .marks > g"), "clip-path") == "url(#{id})"
  }

  tab.click("First cut")
  expect tab.count(css(".den-ring")) == 0
}

test "a pin just outside the den leans clear of it, whichever side it's seen on" {
  set_time_limit(2m)
  path = first_melon.beads().map(bead => bead.center.point())
  (door, den) = (path[path.size - 5], path[path.size - 1])
  var saved = Plots {}
  for pivot in List.filled_by(7, i => path[path.size * (2 * i + 1) / 16]) + [den] {
    saved.add_pin(:box, Plot {}, Knife { pivot })
  }

  // Turned upside down, the same cut has the door on the other side of the den.
  cut = Knife.facing(door, Vector(each(-1.0, 1.0), 0.0, -1.0).across(den.minus(door).unit()).unit())
  saved.add_pin(:box, Plot {}, each(cut, cut.angled(cut.turn + 180.0, 180.0 - cut.tilt)))
  tab = open_saved(json.encode(saved))
  tab.click("Go back to stretch 8")
  head = tab.bounding_boxes(css(".board .pin circle:not(.shine)")).last() else panic("no pin")
  expect is_outside(head, tab.bounding_box(css(".board .den-ring")))
}
