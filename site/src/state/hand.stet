// Where the visitor holds the knife.
import ../knife { Knife }

pub var held = Knife {}
pub live is_at_first_cut = @held.plane() == Knife {}.plane()

pub fn hold(knife: Knife) { @held = knife }

pub fn push_to(depth: F64) { hold(@held.pushed_to(depth)) }

pub fn angle_to(turn: F64, tilt: F64) { hold(@held.angled(turn, tilt)) }
