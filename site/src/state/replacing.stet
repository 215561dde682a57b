// Replacing a mold's melon, which "New melon", the workbench and a link all do by `grant`. They
// differ on purpose, and each function below it has one of the differences.
import widgets/dialog
import ../fruit/mold { Mold }
import ../link { Link }
import ../plots { Design, Plot }
import ../words { Question }
import ./garden
import ./save

pub type Wish = next_melon(unwanted: Plot) | drawn(Design) | linked(Link)

// Unless a wish is settled, nothing has been replaced.
pub type Outcome = settled | declined | barren

pub fn grant(wish: Wish) -> Outcome {
  if not can_grow(wish) { return :barren }

  // The save refuses to replace a plot that another tab has changed since she saw it. So this goes
  // round again, and asks about what's there now.
  loop {
    seen = save.plots.plot(mold_of(wish))
    if question_about(wish, seen) is some(question) and not await is_sure(question) {
      return :declined
    }

    await save_melon(wish, seen)
    if is_settled(wish, save.plots.plot(mold_of(wish))) { break }
  }

  if wish is :drawn(_) | :linked(_) { garden.choose(mold_of(wish)) }
  :settled
}

fn mold_of(wish: Wish) -> Mold {
  match wish {
    :next_melon(_) => garden.chosen
    :drawn(_) => :mine
    :linked(link) => link.mold
  }
}

// The tests grow every melon of the other molds, so only Mine's are tried first.
fn can_grow(wish: Wish) -> Bool {
  mold_of(wish) != :mine or match wish {
    :next_melon(unwanted) => garden.can_grow(unwanted.shape(), unwanted.next_number())
    :drawn(design) => design.shape == garden.design.shape or garden.can_grow(design.shape, 1)
    :linked(link) => garden.can_grow(link.plot().shape(), link.number)
  }
}

// All three ask before pins go. Only a link asks about a shape that she drew, since "New melon"
// keeps it, and at the workbench she's changing it herself.
fn question_about(wish: Wish, seen: Plot) -> Question? {
  has_pins = not seen.pinned.is_empty()
  match wish {
    :next_melon(_) if has_pins => words.next_melon_question
    :drawn(design) if has_pins and design.shape != seen.shape() => words.new_shape_question
    :next_melon(_) | :drawn(_) => none
    :linked(link) => {
      cost = seen.cost_of(link.plot())
      if cost.pins or cost.shape { words.link_question(link, cost) } else { none }
    }
  }
}

fn save_melon(wish: Wish, seen: Plot) {
  mold = mold_of(wish)
  match wish {
    :next_melon(_) => save.change(it => it.grow_next(mold, seen))
    :drawn(design) => save.change(it => it.grow_drawn(seen, design))
    :linked(link) => {
      // A link is followed as its page opens, while she may still be at work in another tab. A
      // swelling melon would keep this one too busy to catch up.
      await garden.without_swelling(() => await save.catch_up())
      save.change(it => it.grow_linked(mold, seen, link.plot()))
    }
  }
}

// "New melon" stops at any other melon, even one that another tab has grown. The other two go on
// until the mold has just what was wished for.
fn is_settled(wish: Wish, plot: Plot) -> Bool {
  match wish {
    :next_melon(unwanted) => not plot.has_melon_of(unwanted)
    :drawn(design) => plot.design == design
    :linked(link) => Link.to(link.mold, plot) == link
  }
}

fn is_sure(question: Question) -> Bool {
  await dialog.confirm(
    question.title,
    detail: question.detail,
    accept: "Grow it",
    decline: "Keep this one",
  )
}
