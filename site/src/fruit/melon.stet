// A whole melon, and what's at each spot in it. Nothing here knows about slices.
import random
import ./ball { Ball, Spot }
import ./digging { dig }
import ./finder { is_nearest, nearest }
import ./form { Form }
import ./habit { habit_of }
import ./mold { Mold }
import ./plan { layer_at }
import ./room { fits_easily, is_all_in, layer_of, rooms_are_clear }
import ./seeds { Seeds, no_spot_is_in_two_seeds, seed_count }
import ./shape { Shape, starting_shape }
import ./tunnel { Tunnel, goes_through_flesh, mouth_beads, never_cuts_a_seed }

// A mold, its shape and a number always give the same melon. A test grows them all, but for Mine's
// other shapes.
pub const last_number = 99
pub type Number = Int where 1 <= it <= last_number

pub type Tissue = air | rind | flesh | chamber(Size) | seed(Size) | tunnel(bead: Size) | den

// The seed pocket and the tunnel bead that a spot is in.
pub data Contact { pocket: Size?, bead: Size? }

pub type Melon { pub readonly form: Form, pub readonly seeds: Seeds, tunnel: Tunnel? }
  claim if @tunnel is some(dug) { dug.pockets == @seeds.pockets and identical(dug.form, @form) }

// All that's needed to grow a melon.
pub data Recipe { form: Form, number: Number }

// The melon can't be grown by the rules. No shape or number is known to do this.
pub data Barren {}

// The grub doesn't come until the fruit is ripe.
pub fn Recipe.grow(self) -> Melon {
  claim if succeeds {
    result.form.mold == @form.mold and result.form.shape == @form.shape
  }

  claim if succeeds { result.beads().is_empty() == (@form.ripeness < 1.0) }
  claim if succeeds and @form.ripeness >= 1.0 {
    Melon.ripe(@form.mold, @number, shape: @form.shape) returns ripe and identical(result, ripe)
  }

  if @form.ripeness < 1.0 { return Melon.unripe(@form, @number) }
  Melon.ripe(@form.mold, @number, shape: @form.shape)
}

fn Melon.unripe(form: Form, number: Number) -> Melon {
  var rng = random.new(number)
  Melon { form, seeds: Seeds.sown(form, edit rng), tunnel: none }
}

pub fn Melon.ripe(mold: Mold, number: Number, shape: Shape = starting_shape) -> Melon {
  claim if succeeds { result.tunnel is some(dug) and result.beads() == dug.beads }
  claim if succeeds {
    identical(result.form, Form { mold, shape }) and result.seeds.all.size == 105
  }

  // In the other molds a pocket may reach into the rind, though its seed doesn't.
  claim if succeeds and mold == :mine and rooms_are_clear(result.form) {
    every pocket in result.seeds.pockets { is_all_in(result.form, :under_rind, pocket) }
  }

  var rng = random.new(number)
  form = Form { mold, shape }
  seeds = Seeds.sown(form, edit rng)
  if seeds.all.size != seed_count { fail Barren {} }
  if habit_of(mold).fits_seeds and not seeds.pockets.all(pocket => fits_easily(form, pocket)) {
    fail Barren {}
  }

  tunnel = dig(form, seeds.pockets, edit rng) else fail Barren {}
  Melon { form, seeds, tunnel }
}

// This has no seeds and no tunnel, and stands in for a melon that can't be grown.
pub fn Melon.bare(form: Form) -> Melon { Melon { form, seeds: Seeds.empty(), tunnel: none } }

pub fn Melon.beads(self) -> [Ball] {
  if @tunnel is some(dug) { dug.beads } else { [] }
}

pub fn Melon.tunnel_length(self) -> F64 {
  path = @beads().map(bead => bead.center.point())
  var length = 0.0
  for i in 1..path.size { length += path[i - 1].distance(path[i]) }
  length
}

pub fn Melon.contact(self, spot: Spot) -> Contact {
  Contact { pocket: nearest(@seeds.pockets, spot), bead: nearest(@beads(), spot) }
}

pub fn Melon.tissue_at(self, spot: Spot) -> Tissue { @tissue_with(spot, @contact(spot)) }

pub fn Melon.tissue_with(self, spot: Spot, contact: Contact) -> Tissue {
  if contact.pocket is some(id) and @seeds.level(id, spot) <= 1.0 { return :seed(id) }
  layer = layer_at(@form.to_plan(spot.point()))
  if layer != :air and contact.bead is some(bead) {
    return if @beads().last() is some(den) and den.holds(spot) { :den } else { :tunnel(bead) }
  }

  match layer {
    :air => :air
    :rind => :rind
    :flesh => :flesh
    :chamber(lobe) => :chamber(lobe)
  }
}

// A spot is said to be in a thing only if it's within that thing's shape.
pub proof fn a_tissue_keeps_to_its_shape(melon: Melon, spot: Spot) {
  claim match melon.tissue_at(spot) {
    :seed(id) => melon.seeds.pockets[id].holds(spot) and melon.seeds.level(id, spot) <= 1.0
    :chamber(lobe) => layer_of(melon.form, spot) == :chamber(lobe)
    :tunnel(bead) => is_nearest(melon.beads(), spot, bead)
    :den => melon.beads().last() is some(den) and den.holds(spot)
    :flesh => layer_of(melon.form, spot) == :flesh
    :rind => layer_of(melon.form, spot) == :rind
    :air => layer_of(melon.form, spot) == :air
  }

  // The first beads stick out of the fruit, and there they're no tunnel.
  claim if melon.tissue_at(spot) is :tunnel(_) | :den { layer_of(melon.form, spot) != :air }
}

// Wherever a pin lands in a seed, it finds that seed, and no other seed or tissue.
pub proof fn a_seed_is_the_same_all_through(melon: Melon, id: Size, spot: Spot) {
  require id < melon.seeds.pockets.size
  require melon.seeds.pockets[id].holds(spot), melon.seeds.level(id, spot) <= 1.0
  claim melon.tissue_at(spot) == :seed(id)

  if melon.contact(spot).pocket is some(other) and other != id {
    no_spot_is_in_two_seeds(melon.seeds, min(id, other), max(id, other), spot)
  }
}

// Nothing blocks the tunnel: every spot in each of its beads is hollow.
pub proof fn the_tunnel_is_open(melon: Melon, bead: Size, spot: Spot) {
  require bead < melon.beads().size, melon.beads()[bead].holds(spot)
  claim melon.tissue_at(spot) is :air | :tunnel(_) | :den

  if melon.tunnel is some(dug) and melon.contact(spot).pocket is some(id) {
    never_cuts_a_seed(dug, bead, id, spot)
  }
}

// The tunnel starts in the open air, never comes out into it again, and ends in the den.
pub proof fn the_tunnel_leads_to_the_den(melon: Melon, bead: Size, spot: Spot) {
  require rooms_are_clear(melon.form)
  require bead < melon.beads().size, melon.beads()[bead].holds(spot)
  claim if bead == 0 and spot == melon.beads()[0].center { melon.tissue_at(spot) == :air }
  claim if bead >= mouth_beads { melon.tissue_at(spot) is :tunnel(_) | :den }
  claim if bead == melon.beads().size - 1 { melon.tissue_at(spot) == :den }

  the_tunnel_is_open(melon, bead, spot)
  if melon.tunnel is some(dug) { goes_through_flesh(dug, bead, spot) }
}
