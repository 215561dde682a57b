import test_tabs { BrowserTab, css, wait }
import ../helpers { click_slice, counts, open_saved }

with test_tabs

fn sides(tab: BrowserTab) -> List<Int?> {
  Scene.all.map(scene => tab.attribute(css("#{scene.name}"), "width")?.to_int())
}

// The colors along the middle of a picture's diagonal.
fn sample(tab: BrowserTab, scene: Scene) -> List<Int> {
  canvas = css("#{scene.name}")
  step = tab.bounding_box(canvas).width / 20.0
  List.filled_by(7, i => tab.color_at(canvas, F64(7 + i) * step, F64(7 + i) * step).g)
}

const sharp: List<Int?> = [889, 376]

test "a pin and the crosshair's keys leave both pictures sharp, and a push changes both" {
  set_time_limit(2m)
  (turn, tilt) = each(("0", "0"), ("50", "20"))
  tab = open_saved(none)
  tab.type("Turn", turn)
  tab.type("Tilt", tilt)
  wait(1s)
  always(
    () => sides(tab) == sharp,
    () => {
      click_slice(tab, 0.0, -22.0)
      for name in ["l", "l", "i"] { tab.press(name) }
      wait(1s)
    },
  )
  expect counts(tab)[1] == "1 of 3"

  before = Scene.all.map(scene => sample(tab, scene))
  tab.press("e")
  wait(1s)
  expect sides(tab) == sharp
  for i, scene in Scene.all { expect sample(tab, scene) != before[i] }
}
