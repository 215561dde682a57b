// Tabs' saves can cross. Each tab works on its own copy of the storage, which lags while the tab is
// busy, and each save replaces the whole. So a save can carry an outdated entry for a mold that
// another tab has just changed. Entries are dated, and a tab that has a later one puts it back.
import ./fruit/mold { Mold }
import ./plots { Plot, Plots }

// No tab stays busy this long. One that was asleep mustn't bring back a hunt that's been cleared.
const longest_lag = 1m

fn date_of(plots: Plots, mold: Mold) -> Moment? { (try plots.changed_at).get(mold.name) }

// Dates the entries that differ from `before`.
pub fn date_changes(edit plots: Plots, before: Plots, now: Moment) {
  claim identical(plots, Plots { ..old plots, changed_at: plots.changed_at })
  claim every mold: Mold {
    if plots.plot(mold) == before.plot(mold) {
      date_of(plots, mold) == date_of(old plots, mold)
    } else {
      date_of(plots, mold) is some(date) and date >= now
    }
  }

  var dates = plots.changed_at else Map()
  for at, mold in Mold.all {
    invariant every other: Mold {
      if Int(other) >= at or plots.plot(other) == before.plot(other) {
        dates.get(other.name) == date_of(plots, other)
      } else {
        dates.get(other.name) is some(date) and date >= now
      }
    }

    if plots.plot(mold) == before.plot(mold) { continue }

    // The clock may have been set back, or not have moved.
    dates[mold.name] = if dates.get(mold.name) is some(last) { max(now, last + 1ms) } else { now }
  }

  plots.changed_at = dates
}

// Whether `found` was saved by a tab that hadn't heard of this mold's entry in `known`. A save with
// no dates at all is new, or damaged, or from an older page, and is taken as it is.
pub fn is_outdated(found: Plots, known: Plots, mold: Mold, now: Moment) -> Bool {
  if found.changed_at is none { return false }
  date = date_of(known, mold) else return false
  now - date < longest_lag and not (date_of(found, mold) is some(other) and other >= date)
}

// Puts back each entry of `known` that `found` has an outdated one for.
pub fn uncrossed(found: Plots, known: Plots, now: Moment) -> Plots {
  claim every mold: Mold {
    identical(
      result.plot(mold),
      if is_outdated(found, known, mold, now) { known.plot(mold) } else { found.plot(mold) },
    )
  }

  claim result.last_chosen == found.last_chosen and result.lost == found.lost

  var mended = found
  for at, mold in Mold.all {
    invariant every other: Mold {
      is_back = Int(other) < at and is_outdated(found, known, other, now)
      identical(mended.plot(other), if is_back { known.plot(other) } else { found.plot(other) })
    }

    if not is_outdated(found, known, mold, now) { continue }
    mended.by_mold[mold.name] = known.plot(mold)
    if edit mended.changed_at is some(dates) and date_of(known, mold) is some(date) {
      dates[mold.name] = date
    }
  }

  mended
}
