// Where the visitor holds the knife.
import ../knife { Knife }
import ./motion { animate }

pub var held = Knife {}

// The knife as it was when its cut last changed. The pictures follow this, and so ignore the pivot.
pub var cut = Knife {}
pub live is_at_first_cut = @held.plane() == Knife {}.plane()

// The visitor's own hand always wins over a glide.
pub fn hold(knife: Knife) {
  glide_to.stop()
  move_to(knife)
}

pub action glide_to(goal: Knife) {
  restart if running

  start = copy @held
  await animate(900ms, share => move_to(start.toward(goal, share * share * (3.0 - 2.0 * share))))
  move_to(goal)
}

fn move_to(knife: Knife) {
  @held = knife
  if not knife.cuts_like(@cut) { @cut = knife }
}

pub fn push_to(depth: F64) { hold(@held.pushed_to(depth)) }

pub fn angle_to(turn: F64, tilt: F64) { hold(@held.angled(turn, tilt)) }

pub fn push_by(mm: F64) { push_to(@held.depth() + mm) }

pub fn angle_by(turn: F64, tilt: F64) { angle_to(@held.turn + turn, @held.tilt + tilt) }

pub fn pivot_at(right: F64, up: F64) {
  hold(Knife { ..@held, pivot: @held.plane().origin }.pivot_moved(right, up))
}

pub fn pivot_by(right: F64, up: F64) { hold(@held.pivot_moved(right, up)) }
