// What the page tells and asks the visitor. Labels and fixed captions stay in their views.
import ./fruit/mold { Mold }
import ./link { Link }
import ./pins { Find, Tally, stretch_count }
import ./plots { Cost }

pub const welcome =
  "Drag to tilt the knife, scroll or pinch to push it, and click a find to pin it."

pub const swelling = "The melon is swelling into its mold…"
pub const nothing_there = "There's nothing to pin there. The knife now tilts about that point."
pub const trail_complete = "That's the whole trail, from the rind to the grub."

pub const barren = "This melon can't be grown by the rules. Try a new melon, or another shape."
pub const barren_next = "The next melon can't be grown by the rules, so nothing has changed."
pub const barren_shape = "This shape's melon can't be grown by the rules, so nothing has changed."

pub const link_copied = "Link copied."
pub const link_not_copied = "This browser wouldn't copy the link, so here it is to copy by hand."
pub const bad_link = "That link doesn't name a melon."
pub const barren_link = "That link's melon can't be grown by the rules, so nothing has changed."

pub fn name_of(find: Find) -> Text {
  match find {
    :seed(id) => "seed {id + 1}"
    :chamber(lobe) => "chamber {lobe + 1}"
    :stretch(stretch) => "stretch {stretch + 1}"
    :grub => "the grub"
  }
}

// `before` is what had been found until this pin.
pub fn on_pinning(find: Find, before: Tally) -> Text {
  if before.finds.has(find) {
    return "That's {name_of(find)} again. It still counts as one."
  }

  match find {
    :stretch(_) =>
      "Pinned {name_of(find)} of {stretch_count}. Tilt about the pin to see where the tunnel goes."
    :grub => "That's the grub! Now pin the rest of its trail, to show how it got here."
    else => "Pinned {name_of(find)}."
  }
}

pub fn on_pulling(find: Find) -> Text { "Pulled a pin out of {name_of(find)}." }

pub fn on_revisiting(find: Find) -> Text { "This is where you pinned {name_of(find)}." }

pub fn on_hinting(next: Find) -> Text {
  "Look for {name_of(next)} under the crosshair, and pin it."
}

pub fn advice(next: Find) -> Text {
  match next {
    :stretch(0) =>
      "The tunnel has {stretch_count} stretches. Click the brown hole in the rind to pin the first."
    :stretch(last) => "From your pin in stretch {last}, push or tilt a little at a time. Keep the hole in sight, and pin it again farther along."
    else =>
      "The tunnel ends in a round den, just past stretch {stretch_count}. Pin whoever is home."
  }
}

pub fn ending(tunnel_mm: F64, seeds_left: Int) -> Text {
  followed = "You followed {(tunnel_mm / 10.0).to_fixed(0)} cm of tunnel"
  if seeds_left == 0 { return "{followed}, and found every seed." }
  "{followed}, and have {seeds_left.with_noun("seed", "seeds")} left to find."
}

// Each of these is asked before a melon is replaced.
pub data Question { title: Text, detail: Text }

pub const next_melon_question = Question {
  title: "Grow a new melon in this mold?",
  detail: "It will have a new tunnel. This melon and its pins will be gone.",
}

pub const new_shape_question = Question {
  title: "Grow a new melon in this shape?",
  detail: on_costing(:mine, Cost { pins: true, shape: false }),
}

pub fn link_question(link: Link, cost: Cost) -> Question {
  Question {
    title: "Grow {link.mold.label} melon no. {link.number} from this link?",
    detail: on_costing(link.mold, cost),
  }
}

fn on_costing(mold: Mold, cost: Cost) -> Text {
  if not cost.shape {
    return "The melon that's in {mold.label} now will be gone, and so will its pins."
  }

  rest = if cost.pins { "its melon and its pins" } else { "the melon that grew in it" }
  "Your shape for {mold.label} will be gone, and so will {rest}."
}

pub fn on_losing(lost: [Mold]) -> Text {
  require not lost.is_empty()

  names = Mold.all.filter(mold => lost.has(mold)).map(mold => mold.label)
  if names.size == Mold.all.size {
    return "Your saved hunt couldn't be read, so every mold has started afresh."
  }

  last = names.size - 1
  subject = if last == 0 {
    "{names[0]} has"
  } else {
    "{names[..last].join(", ")} and {names[last]} have"
  }

  "Part of your saved hunt couldn't be read, so {subject} started afresh."
}

expect on_losing([:globe, :box, :star]).ends_with("so Box, Star and Globe have started afresh.")
expect ending(304.0, 0) == "You followed 30 cm of tunnel, and found every seed."
