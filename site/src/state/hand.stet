// Where the visitor holds the knife.
import ../knife { Knife }

pub var held = Knife {}
pub live is_at_first_cut = @held.plane() == Knife {}.plane()

pub fn hold(knife: Knife) { @held = knife }

pub fn push_to(depth: F64) { hold(@held.pushed_to(depth)) }

pub fn angle_to(turn: F64, tilt: F64) { hold(@held.angled(turn, tilt)) }

pub fn push_by(mm: F64) { push_to(@held.depth() + mm) }

pub fn angle_by(turn: F64, tilt: F64) { angle_to(@held.turn + turn, @held.tilt + tilt) }

pub fn pivot_at(right: F64, up: F64) {
  hold(Knife { ..@held, pivot: @held.plane().origin }.pivot_moved(right, up))
}
