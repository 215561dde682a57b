// A link to a melon, as it's written after the `?` in the page's address.
import url { find_param }
import ./fruit/melon { Number }
import ./fruit/mold { Flesh, Mold }
import ./fruit/shape { Handle, Shape, Twist, hours, starting_shape }
import ./plots { Design, Plot }

pub data Link { mold: Mold, number: Number, design: Design? = none }
  where (design is not none) == (mold == :mine)

pub fn Link.to(mold: Mold, plot: Plot) -> Link {
  if mold != :mine { return Link { mold, number: plot.number } }
  Link { mold, number: plot.number, design: some(plot.design else panic("Mine has no design")) }
}

pub fn Link.plot(self) -> Plot { Plot { number: @number, design: @design } }

pub fn Link.query(self) -> Text {
  melon = "mold={@mold.name}&no={@number}"
  Design { shape, flesh } = @design else return melon
  handles = shape.handles.map(mm => "{mm}").join(",")
  "{melon}&handles={handles}&twist={shape.twist_degrees}&flesh={flesh.name}"
}

// Whether the query is meant as a link, even if it doesn't name a melon.
pub fn is_link(query: Str) -> Bool { find_param(query, "mold") is not none }

pub fn Link.read(query: Str) -> Link? {
  mold = try Mold.from_name(try find_param(query, "mold"))
  number = try Number.of(try int_in(query, "no"))
  if mold != :mine { return Link { mold, number } }

  handles = try read_handles(try find_param(query, "handles"))
  twist_degrees = try Twist.of(try int_in(query, "twist"))
  flesh = try Flesh.from_name(try find_param(query, "flesh"))
  Link { mold, number, design: Design { shape: Shape { handles, twist_degrees }, flesh } }
}

fn int_in(query: Str, name: Str) -> Int? { (try find_param(query, name)).to_int() }

fn read_handles(text: Str) -> [Handle; hours]? {
  parts = text.split(',').list()
  if parts.size != hours { return none }

  var handles = starting_shape.handles
  for hour in 0..hours { handles[hour] = try Handle.of(try parts[hour].to_int()) }
  handles
}
