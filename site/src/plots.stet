// A plot has one melon, and the cuts in which it was pinned.
import ./fruit/melon { Number }
import ./knife { Knife }

pub data Plot { number: Number = 1, pinned: List<Knife> = [] }
