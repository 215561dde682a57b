import ./crossing { date_changes }
import ./fruit/samples { cog }
import ./fruit/vector { Vector }
import ./knife { Knife }
import ./plots { Design, read_save }

const sound = `{"number":2,"pinned":[{"pivot":{"y":-22}}]}`

fn kept_and_lost(save: Str) -> (Text, Text) {
  mended = salvage(save.replace("SOUND", sound))
  expect mended.by_mold.all((_, plot) => plot == json.try_decode<Plot>(sound))
  (mended.by_mold.keys().join(" "), mended.lost.map(mold => mold.name).join(" "))
}

const every_mold = "box heart star pyramid twist crescent globe mine"

test kept_and_lost {
  `{"by_mold":{"star":null,"box":SOUND,"globe":{"number":0}}}` => ("box", "star globe")
  `{"by_mold":{"star":{"number":0,"box":{}},"box":SOUND}}` => ("box", "star")
  `{"last_chosen":7,"by_mold":{"banana":7,"box":SOUND}}` => ("box", "")
  `{"last_chosen":"banana"}` => ("", "")
  `{"by_mold":{"box":SOUND,"star":7},"lost":["heart","banana"]}` => ("box", "heart star")
  `{"last_chosen":"box", "by_mold": {"box" : SOUND, "sta` => ("box", "heart star pyramid twist crescent globe mine")
  `{"by_mold":{"bo`          => ("", every_mold)
  `{"by_mold":7}`            => ("", every_mold)
  "[]"                       => ("", every_mold)
  "null"                     => ("", every_mold)
  ""                         => ("", every_mold)
}

fn planted() -> Plots {
  // Mine comes before Twist, whose name its twist mustn't be taken for.
  var by_mold = Map<Text, Plot>()
  for mold in Mold.all.sorted_by(mold => mold.name) {
    design = if mold == :mine { some(Design { shape: cog, flesh: :orange }) } else { none }
    by_mold[mold.name] = Plot { number: 20 + Int(mold), pinned: [Knife { turn: 1.5 }], design }
  }

  // The dates go by the molds' names too, and mustn't be taken for entries.
  var plots = Plots { last_chosen: :star, by_mold }
  date_changes(edit plots, Plots {}, Moment.checked_from_ms(0) else panic("no moment"))
  plots
}

// Where a mold's name and entry are in a save of `planted()`.
fn span_of(mold: Mold, save: Str) -> (Int, Int) {
  entry = "\"{mold.name}\":{json.encode(planted().plot(mold))}"
  start = save.find_bytes(entry) else panic("no entry")
  (start, start + entry.size)
}

test "wherever a save is cut short, the entries before that are kept, and the rest are named" {
  (whole, save) = (planted(), json.encode(planted()))
  ends = Mold.all.map(mold => span_of(mold, save).1)
  for size in 0..save.size {
    mended = salvage(save.first_bytes(size))
    for mold in Mold.all {
      is_whole = ends[Int(mold)] <= size
      expect (size, mended.plot(mold))
        == (size, if is_whole { whole.plot(mold) } else { Plot.fresh(mold) })
      expect (size, mended.lost.has(mold)) == (size, not is_whole)
    }
  }
}

test "a character that's added, changed or dropped anywhere in one entry costs no other mold" {
  (whole, save) = (planted(), json.encode(planted()))
  damaged = each(Mold.box, Mold.mine, Mold.star, Mold.globe)
  (stray, dropped) = (each("", "x", `"`, ",", ":", `{`, `}`, "[", "]", `\`), each(0, 1))
  (start, end) = span_of(damaged, save)
  for at in start..end {
    text = concat([save.bytes[..at], stray, save.bytes[at + dropped..]]).utf8_lossy()
    mended = salvage(text)
    expect (text, Mold.all.all(mold => mold == damaged or mended.plot(mold) == whole.plot(mold)))
      == (text, true)
    expect mended.lost.all(mold => mold == damaged)

    // Damage that leaves a save readable, such as a dropped digit, can't be noticed.
    if read_save(text) is none {
      expect (text, mended.lost.has(damaged)) == (text, mended.plot(damaged) != whole.plot(damaged))
    }
  }
}

test "an entry with no list of pins is kept when the next one has lost its colon" {
  expect salvage(`{"by_mold":{"box":{"number":2},"star"{"number":3}}}`).plot(:box).number == 2
}

test "a design that's off the limits or steps, or that's missing, is damage to Mine alone" {
  (from, to) = each(
    ("[80,120", "[500,120"),
    ("[80,120", "[75,120"),
    ("[80,120", "[83,120"),
    ("[80,120", "[80.5,120"),
    ("[80,120", "[120"),
    ("[80,120", "[80,80,120"),
    (":-90", ":100"),
    (":-90", ":-105"),
    (":-90", ":10"),
    ("orange", "blue"),
    ("handles", "hands"),
    ("design", "gone"),
  )
  save = json.encode(planted()).replace(from, to)
  mended = salvage(save)
  expect read_save(save) is none and mended.lost == [Mold.mine]
  for mold in Mold.all {
    expect mended.plot(mold) == if mold == :mine { Plot.fresh(:mine) } else { planted().plot(mold) }
  }
}

test "any number of any pin is damage just when it isn't finite, or is an angle beyond 180°" {
  (mold, place) = (each(Mold.box, Mold.mine), each(0..5))
  (number, suits_pivot, suits_angle) = each(
    (F64.nan(), false, false),
    (F64.infinity(), false, false),
    (-F64.infinity(), false, false),
    (1e300, true, false),
    (180.00000000000003, true, false),
    (-180.00000000000003, true, false),
    (180.0, true, true),
    (-180.0, true, true),
  )

  var numbers = [0.0; 5], plots = planted()
  numbers[place] = number
  cut = Knife {
    pivot: Vector(numbers[0], numbers[1], numbers[2]),
    turn: numbers[3],
    tilt: numbers[4],
  }

  plots.add_pin(mold, plots.plot(mold), cut)
  is_sound = if place < 3 { suits_pivot } else { suits_angle }
  (save, mended) = (json.encode(plots), salvage(json.encode(plots)))
  expect (read_save(save) is not none) == is_sound
  for other in Mold.all {
    is_lost = other == mold and not is_sound
    expect mended.lost.has(other) == is_lost
    expect mended.plot(other) == if is_lost { Plot.fresh(other) } else { plots.plot(other) }
  }
}
