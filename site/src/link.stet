// A link to a melon, as it's written after the `?` in the page's address.
import url { find_param }
import ./fruit/melon { Number }
import ./fruit/mold { Flesh, Mold }
import ./fruit/shape { Handle, Shape, Twist, hours, starting_shape }
import ./plots { Design, Plot }
import ./queries {
  a_number_is_plain, a_pair_reads_back, a_query_gains_a_pair, is_plain, joined_parts_split,
  value_in,
}

pub data Link { mold: Mold, number: Number, design: Design? = none }
  where (design is not none) == (mold == :mine)

pub fn Link.to(mold: Mold, plot: Plot) -> Link {
  claim result.mold == mold and result.plot().number == plot.number
  claim if mold == :mine { result.plot().design == plot.design }

  if mold != :mine { return Link { mold, number: plot.number } }
  Link { mold, number: plot.number, design: some(plot.design else panic("Mine has no design")) }
}

pub fn Link.plot(self) -> Plot { Plot { number: @number, design: @design } }

pub fn Link.query(self) -> Text {
  melon = "mold={@mold.name}&no={@number}"
  Design { shape, flesh } = @design else return melon
  "{melon}&handles={write_handles(shape.handles)}&twist={shape.twist_degrees}&flesh={flesh.name}"
}

// Whether the query is meant as a link, even if it doesn't name a melon.
pub fn is_link(query: Str) -> Bool { find_param(query, "mold") is not none }

pub fn Link.read(query: Str) -> Link? {
  // Nothing is guessed, rounded or filled in.
  claim if result is some(link) { spells_out(query, link) }

  mold = try Mold.from_name(try find_param(query, "mold"))
  number = try Number.of(try int_in(query, "no"))
  if mold != :mine { return Link { mold, number } }

  handles = try read_handles(try find_param(query, "handles"))
  twist_degrees = try Twist.of(try int_in(query, "twist"))
  flesh = try Flesh.from_name(try find_param(query, "flesh"))
  Link { mold, number, design: Design { shape: Shape { handles, twist_degrees }, flesh } }
}

spec fn spells_out(query: [u8], link: Link) -> Bool {
  value_in(query, "mold") == link.mold.name.bytes
    and value_in(query, "no") is some(number)
    and parsed_int(number) == link.number
    and if link.design is some(design) {
      value_in(query, "flesh") == design.flesh.name.bytes
        and value_in(query, "twist") is some(twist)
        and parsed_int(twist) == design.shape.twist_degrees
        and value_in(query, "handles") is some(handles)
        and handles.parts(',').size == hours
        and every hour in 0..hours {
          parsed_int(handles.parts(',')[hour]) == design.shape.handles[hour]
        }
    }
}

fn int_in(query: Str, name: Str) -> Int? { (try find_param(query, name)).to_int() }

fn write_handles(handles: [Handle; hours]) -> Text { handles.map(mm => "{mm}").join(",") }

fn read_handles(text: Str) -> [Handle; hours]? {
  spec numbers = text.parts(',').map(part => parsed_int(part))
  claim (result is not none)
    == (numbers.size == hours
      and every number in numbers { number is some(mm) and 80 <= mm <= 120 and mm % 5 == 0 })
  claim if result is some(handles) {
    every hour in 0..hours { numbers[hour] == handles[hour] }
  }

  parts = text.split(',').list()
  if parts.size != hours { return none }

  var handles = starting_shape.handles
  for hour in 0..hours { handles[hour] = try Handle.of(try parts[hour].to_int()) }

  handles
}

pub proof fn a_link_reads_back(link: Link) {
  claim Link.read(link.query()) == link

  a_query_has_its_parts(link)
  if link.design is some(design) { handles_read_back(design.shape.handles) }
}

proof fn a_query_has_its_parts(link: Link) {
  spec query = link.query()
  claim value_in(query, "mold") == link.mold.name.bytes
  claim value_in(query, "no") == signed_decimal(link.number)
  claim if link.design is some(design) {
    value_in(query, "handles") == write_handles(design.shape.handles).bytes
      and value_in(query, "twist") == signed_decimal(design.shape.twist_degrees)
      and value_in(query, "flesh") == design.flesh.name.bytes
  }

  a_pair_reads_back("mold", link.mold.name)
  up_to_mold = "mold=" + link.mold.name.bytes
  a_query_gains_a_pair(up_to_mold, "no", signed_decimal(link.number))
  up_to_no = up_to_mold + "&no=" + signed_decimal(link.number)
  if link.design is some(design) {
    handles_read_back(design.shape.handles)
    a_query_gains_a_pair(up_to_no, "handles", write_handles(design.shape.handles))
    up_to_handles = up_to_no + "&handles=" + write_handles(design.shape.handles).bytes
    a_query_gains_a_pair(up_to_handles, "twist", signed_decimal(design.shape.twist_degrees))
    up_to_twist = up_to_handles + "&twist=" + signed_decimal(design.shape.twist_degrees)
    a_query_gains_a_pair(up_to_twist, "flesh", design.flesh.name)
    prove link.query() == up_to_twist + "&flesh=" + design.flesh.name.bytes
  }
}

proof fn handles_read_back(handles: [Handle; hours]) {
  claim is_plain(write_handles(handles))
  claim read_handles(write_handles(handles)) == handles

  texts = handles.map(mm => signed_decimal(mm))
  prove every mm in handles {
    is_plain(signed_decimal(mm)) and not signed_decimal(mm).has(',')
  } by {
    a_number_is_plain(mm)
  }

  joined_parts_split(texts)
  prove write_handles(handles) == texts.join(",")
  prove every hour in 0..hours { parsed_int(texts[hour]) == handles[hour] }
}
