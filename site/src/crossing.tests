import ./knife { Knife }

const start = Moment.checked_from_ms(1_800_000_000_000) else panic("no moment")

fn with_pin(before: Plots, mold: Mold, now: Moment) -> Plots {
  var plots = before
  plots.add_pin(mold, before.plot(mold), Knife {})
  date_changes(edit plots, before, now)
  plots
}

type Tab = Int where 0 <= it <= 3

// Each tab pins in a mold of its own, and sees the storage only when it hears. The clock goes back
// as well as forward.
test "however late each tab hears of the others' saves, they end up with every pin" (
  steps: List<(Tab, Bool, i8)>,
) {
  var stored = Plots {}, known = List.filled(4, Plots {}), pins = [0; 4]
  last_words = List.filled_by(8, i => (Tab.of(i % 4) else panic("no tab"), false, i8(0)))
  for (tab, is_pinning, ms) in steps + last_words {
    now = start + Duration.from_ms(ms)
    if is_pinning {
      known[tab] = with_pin(known[tab], Mold.all[tab], now)
      pins[tab] += 1
    } else {
      known[tab] = uncrossed(stored, known[tab], now)
    }

    stored = known[tab]
  }

  for tab in 0..4 { expect known[tab] == stored }
  expect List.filled_by(4, tab => stored.plot(Mold.all[tab]).pinned.size) == pins
}

test "of two changes to one mold that cross, both tabs keep the later" {
  (one, other) = (with_pin(Plots {}, :box, start), with_pin(Plots {}, :box, start + 1ms))
  expect uncrossed(one, other, start + 1s) == other and uncrossed(other, one, start + 1s) == other
}

test "a hunt that's been cleared stays cleared" {
  known = with_pin(Plots {}, :box, start)
  expect uncrossed(Plots {}, known, start) == Plots {}

  // This tab slept through the clearing, and wakes after another has begun again.
  afresh = with_pin(Plots {}, :star, start + 1m)
  expect uncrossed(afresh, known, start + 1m) == afresh
}
