import test_tabs { css }
import ../helpers { board, click_slice, counts, open_ripe, readings }

with test_tabs

test "a drag tilts the knife until it's let go" {
  set_time_limit(2m)
  tab = open_ripe()
  tab.point_at(board, 0.0, 0.0)
  tab.pointer_down()
  tab.point_at(board, 68.0, -34.0)
  tab.pointer_up()
  tab.point_at(board, 0.0, 50.0)
  expect readings(tab) == ["0 mm", "50°", "25°"]
  expect tab.attribute(css(".pivot"), "transform") == "translate(0.0 0.0)"
}

test "the wheel pushes the knife, but never out of reach" {
  set_time_limit(2m)
  tab = open_ripe()
  tab.scroll_by(board, 0.0, 200.0)
  expect readings(tab)[0] == "6 mm"
  tab.scroll_by(css(".cutaway"), 0.0, -9000.0)
  expect readings(tab)[0] == "-136 mm"
}

test "a click moves the pivot, and the knife then turns about that point" {
  set_time_limit(2m)
  tab = open_ripe()
  click_slice(tab, 0.0, 45.0)
  tab.type("Tilt", "-90")
  expect readings(tab) == ["45 mm", "0°", "-90°"]
}

test "two fingers that spread to twice their distance push the knife 35 mm" {
  set_time_limit(2m)
  tab = open_ripe()
  tab.finger_down(board, -30.0, 0.0)
  tab.finger_down(board, 30.0, 0.0, finger: 2)
  tab.finger_move(board, 90.0, 0.0, finger: 2)
  expect readings(tab) == ["35 mm", "0°", "0°"]
}

// A test's tab can't turn the wheel with Ctrl held, so these are the events that Chromium sends.
test "the same pinch on a trackpad pushes it as far, and closing the fingers draws it back" {
  (dy, mm) = each((-6.93, 35.0), (6.93, -35.0))
  events = List.filled(10, PointerEvent { ctrl: true, dy })
  expect events.sum(wheel_push).round() == mm
}

test "a touch that's interrupted is no tap, and the next finger starts afresh" {
  set_time_limit(2m)
  tab = open_ripe()
  tab.finger_down(board, 45.0, 0.0)
  tab.cancel_touch()
  tab.finger_down(board, 0.0, 0.0, finger: 2)
  tab.finger_move(board, 68.0, 0.0, finger: 2)
  expect readings(tab) == ["0 mm", "50°", "0°"]
}

test "a drag with Shift pushes the knife" {
  set_time_limit(2m)
  tab = open_ripe()
  tab.key_down("shift")
  tab.point_at(board, 0.0, 0.0)
  tab.pointer_down()
  tab.point_at(board, 20.0, -40.0)
  expect readings(tab) == ["20 mm", "0°", "0°"]
}

test "a right click, which is for the browser's menu, neither pins nor moves the pivot" {
  set_time_limit(2m)
  tab = open_ripe()
  tab.point_at(board, 0.0, 22.0)
  tab.right_click(board)
  expect counts(tab)[1] == "0 of 3"
  expect tab.attribute(css(".pivot"), "transform") == "translate(0.0 0.0)"
  click_slice(tab, 0.0, -22.0)
  expect counts(tab)[1] == "1 of 3"
}
