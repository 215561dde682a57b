import random
import test_tabs { BrowserTab, css, wait }
import ../fruit/samples { first_melon }
import ../helpers { board, click_slice, counts, open_saved }
import ../paint/inside { color_at }
import ../paint/slice { spot_under }

with test_tabs

fn sides(tab: BrowserTab) -> List<Int?> {
  Scene.all.map(scene => tab.attribute(css("#{scene.name}"), "width")?.to_int())
}

// The colors along the middle of a picture's diagonal.
fn sample(tab: BrowserTab, scene: Scene) -> List<Int> {
  canvas = css("#{scene.name}")
  step = tab.bounding_box(canvas).width / 20.0
  List.filled_by(7, i => tab.color_at(canvas, F64(7 + i) * step, F64(7 + i) * step).g)
}

const sharp: List<Int?> = [889, 376]

test "a pin and the crosshair's keys leave both pictures sharp, and a push changes both" {
  set_time_limit(2m)
  (turn, tilt) = each(("0", "0"), ("50", "20"))
  tab = open_saved(none)
  tab.type("Turn", turn)
  tab.type("Tilt", tilt)
  wait(1s)
  always(
    () => sides(tab) == sharp,
    () => {
      click_slice(tab, 0.0, -22.0)
      for name in ["l", "l", "i"] { tab.press(name) }
      wait(1s)
    },
  )
  expect counts(tab)[1] == "1 of 3"

  before = Scene.all.map(scene => sample(tab, scene))
  tab.press("e")
  wait(1s)
  expect sides(tab) == sharp
  for i, scene in Scene.all { expect sample(tab, scene) != before[i] }
}

// Whether some pixels of the sharp slice are exactly those of this cut.
fn shows(tab: BrowserTab, cut: Knife) -> Bool {
  scale = tab.bounding_box(css("#slice")).width / 889.0
  [300, 400, 500, 600].all(at => {
    seen = tab.color_at(css("#slice"), (F64(at) + 0.5) * scale, (F64(at) + 0.5) * scale)
    wanted = color_at(first_melon, :red, spot_under(cut.plane(), 889, 890 * at)).pixel()
    seen.r + 256 * seen.g + 65536 * seen.b == Int(wanted & 0xffffff)
  })
}

test "in any cut, nothing that stays in it blurs a picture, and at rest the slice is that cut's" {
  set_time_limit(5m)
  var rng = random.new(each(0..6))
  (turn, tilt, push) = (rng.below(361) - 180, rng.below(361) - 180, rng.below(121) - 60)
  cut = Knife { turn: F64(turn), tilt: F64(tilt) }.pushed_to(F64(push))
  tab = open_saved(none)
  for (name, amount) in [("Turn", turn), ("Tilt", tilt), ("Push", push)] {
    tab.type(name, "{amount}")
  }

  wait(1s)

  seed = first_melon.seeds.pockets
    .map(pocket => cut.plane().locate(pocket.center.point()))
    .sorted_by(at => at.z.abs())[0]
  always(
    () => sides(tab) == sharp,
    () => {
      click_slice(tab, seed.x, seed.y)
      click_slice(tab, 160.0 * rng.float() - 80.0, 160.0 * rng.float() - 80.0)
      if tab.count(css(".found")) == 1 { tab.click(css(".found")) }
      for _ in 0..10 { tab.press(["i", "j", "k", "l", "p", "u"][rng.below(6)]) }
      wait(1s)
    },
  )
  expect shows(tab, cut)

  // The least turn of the wheel is a push of 0.03 mm.
  tab.scroll_by(board, 0.0, 1.0)
  expect sides(tab) != sharp
  tab.press("l")
  wait(1s)
  expect sides(tab) == sharp and shows(tab, cut.pushed_to(F64(push) + 0.03))
}

test "both pictures sharpen by themselves when a phone's window becomes a desk's" {
  set_time_limit(2m)
  tab = open_saved(none)
  tab.resize(390, 800)
  tab.reload()
  wait(1s)
  expect sides(tab) == [512, 145]
  tab.resize(1600, 1100)
  wait(1s)
  expect sides(tab) == [1243, 470]
}

test "after any resize or zoom, each picture is as sharp as a move of the knife would make it" {
  set_time_limit(5m)
  tab = open_saved(none)
  wait(1s)

  // Some of these change just the zoom, just the height or just the width.
  windows = [(390, 800, 1.0), (390, 800, 2.0), (1000, 500, 1.0), (1000, 560, 1.0), (720, 560, 1.0)]
  for (width, height, pixel_ratio) in windows {
    before = sides(tab)
    tab.resize(width, height, pixel_ratio: pixel_ratio)
    wait(1s)
    unaided = sides(tab)
    for name in ["e", "q"] { tab.press(name) }
    wait(1s)
    expect unaided == sides(tab) and unaided != before
  }
}

// This can't wipe the canvas, as site/test/graphics-restart.py does, so it looks for a new drawing.
test "a canvas that the browser has restored is drawn again, at once and then sharply" {
  set_time_limit(2m)
  tab = open_saved(none)
  tab.type("Push", "20")
  wait(1s)
  for scene in Scene.all[..] + Scene.all {
    tab.fire_event(css("#{scene.name}"), "contextrestored")
    expect sides(tab)[Int(scene)] == scene.rough
    wait(1s)
    expect sides(tab) == sharp and shows(tab, Knife {}.pushed_to(20.0))
  }
}
