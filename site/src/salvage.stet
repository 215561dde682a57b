// Reads what's left of a damaged save. Each mold's entry is read by itself, so damage to one can't
// spread to another.
import json { Json, RawJson }
import ./fruit/mold { Mold }
import ./plots { Plot, Plots, has_usable_pins }

type Entry = readable(Plot) | damaged | absent

pub fn salvage(save: Str) -> Plots {
  // An earlier loss may not have been dismissed yet.
  lost_before = Mold.all.filter(mold => member(save, "lost").value.contains(json.quote(mold.name)))
  entries = Mold.all.map(mold => entry_in(save, mold))
  Plots { ..mend(entries, lost_before), last_chosen: choice_in(save) else :box }
}

fn mend(entries: [Entry], lost_before: [Mold]) -> Plots {
  require entries.size == Mold.all.size

  // What becomes of a mold depends on its own entry alone, and none is lost without a word.
  claim every mold: Mold {
    identical(
      result.plot(mold),
      if entries[Int(mold)] is :readable(plot) { plot } else { Plot.fresh(mold) },
    )
  }

  claim every mold: Mold {
    result.lost.has(mold) == (entries[Int(mold)] is :damaged or lost_before.has(mold))
  }

  var by_mold = Map<Text, Plot>()
  for mold in Mold.all {
    if entries[Int(mold)] is :readable(plot) { by_mold[mold.name] = plot }
  }

  lost = Mold.all.filter(mold => entries[Int(mold)] is :damaged or lost_before.has(mold))
  Plots { by_mold, lost }
}

fn choice_in(save: Str) -> Mold? {
  Mold.from_name(try json.try_decode<Text>(member(save, "last_chosen").value))
}

data Listing is Json { by_mold: Map<Text, RawJson> = Map() }

fn entry_in(save: Str, mold: Mold) -> Entry {
  if json.try_decode<Listing>(save) is some(listing) {
    listed = listing.by_mold.get(mold.name) else return :absent
    return read_entry(mold, listed.text())
  }

  // When the entries can't be listed, as in a save that's cut short, one that isn't found may have
  // been lost. So it counts as damaged.
  found = member(save, mold.name)
  if is_closed_early(found) { :damaged } else { read_entry(mold, found.value) }
}

fn read_entry(mold: Mold, text: Str) -> Entry {
  claim if mold == :mine and result is :readable(plot) { plot.design is not none }
  claim if result is :readable(plot) { has_usable_pins(plot) }

  plot = json.try_decode<Plot>(text) else return :damaged
  if plot.is_sound(mold) { :readable(plot) } else { :damaged }
}

// A stray brace can end an entry before its pins, and it would then pass for one that has none.
fn is_closed_early(entry: Member) -> Bool {
  next_name = entry.rest.cut(':').0.cut('{').0
  not entry.value.contains("pinned")
    and (next_name.contains("number") or next_name.contains("pinned"))
}

data Member { value: Text = "", rest: Text = "" }

// What follows `"name":` in a text that needn't be JSON. It's empty if the name isn't there.
fn member(save: Str, name: Str) -> Member {
  for after_name in save.split_text(json.quote(name)).list()[1..] {
    text = after_name.trim().strip_prefix(":") else continue
    end = end_of_value(text)
    return Member { value: text[..end], rest: text[end..] }
  }

  Member {}
}

// This doesn't look for strings, since no string in a save holds a comma or a bracket.
fn end_of_value(text: Str) -> Size {
  var depth = 0
  for at, byte in text.bytes {
    match byte {
      ',' | '}' if depth == 0 => return at
      '}' | ']' if depth == 1 => return at + 1
      '}' | ']' => depth -= 1
      '{' | '[' => depth += 1
      else => {}
    }
  }

  text.size
}
