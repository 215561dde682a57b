// What the page tells the visitor.
import ./pins { Find, Tally, stretch_count }

pub const welcome =
  "Drag to tilt the knife, scroll or pinch to push it, and click a find to pin it."

pub const nothing_there = "There's nothing to pin there. The knife now tilts about that point."

pub fn name_of(find: Find) -> Text {
  match find {
    :seed(id) => "seed {id + 1}"
    :chamber(lobe) => "chamber {lobe + 1}"
    :stretch(stretch) => "stretch {stretch + 1}"
    :grub => "the grub"
  }
}

// `before` is what had been found until this pin.
pub fn on_pinning(find: Find, before: Tally) -> Text {
  if before.finds.has(find) {
    return "That's {name_of(find)} again. It still counts as one."
  }

  match find {
    :stretch(_) =>
      "Pinned {name_of(find)} of {stretch_count}. Tilt about the pin to see where the tunnel goes."
    else => "Pinned {name_of(find)}."
  }
}
