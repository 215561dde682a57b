// All the ways in which Mine grows differently from the seven fixed molds. It has to grow quickly
// in any shape, however cramped. So its grub turns more sharply and feels its way more cheaply, and
// its seeds make room for the rind. Doing any of that in the other molds would change their melons.
import ./mold { Mold }

// How the grub tells whether there's room for its next bite. estimates.stet has both ways.
pub type Steering = probes | leeway

// `agility` is how sharply the grub can turn. With `fits_seeds`, each seed is shrunk until its
// whole pocket is in the flesh, since a steep wall can bring the rind close to a row.
pub table Habit | agility: F64 | steering: Steering | fits_seeds: Bool {
  fixed_mold    | 0.11         | :probes            | false
  any_shape     | 0.2          | :leeway            | true
}

pub table habit_of(mold: Mold) -> Habit {
  :mine => :any_shape
  else  => :fixed_mold
}
