// What a visitor's hand can do to the knife, for tests that generate runs of moves.
import ./knife { Knife }

// `angle` is in degrees, as from the sliders, and `swing` in tenths of one, as from a drag.
pub type Move = push(i16) | angle(i16, i16) | swing(i16, i16) | slide(i8, i8)

pub fn moved(held: Knife, move: Move) -> Knife {
  match move {
    :push(depth) => held.pushed_to(F64(depth))
    :angle(turn, tilt) => held.angled(F64(turn), F64(tilt))
    :swing(turn, tilt) => held.angled(held.turn + F64(turn) / 10.0, held.tilt + F64(tilt) / 10.0)
    :slide(right, up) => held.pivot_moved(F64(right), F64(up))
  }
}
