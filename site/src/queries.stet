// Facts about an address's query, for the proof that a link reads back. Nothing here runs.
import url { SpecParam, form_decode, params_of }

// Such text stands for itself in a query.
pub spec fn is_plain(text: [u8]) -> Bool {
  every c in text { c < 128 and c is not '&' | '=' | '%' | '+' }
}

pub spec fn value_in(query: [u8], name: [u8]) -> List<u8>? {
  opaque
  params_of(query).first_where(param => param.name == name)?.value
}

pub proof fn a_number_is_plain(n: Int) {
  claim is_plain(signed_decimal(n)) and not signed_decimal(n).has(',')
}

proof fn plain_text_decodes_to_itself(text: [u8]) {
  require is_plain(text)
  claim form_decode(text) == text

  if text.size > 0 { plain_text_decodes_to_itself(text[1..]) }
}

pub proof fn a_pair_reads_back(name: [u8], value: [u8]) {
  require is_plain(name), is_plain(value)
  claim params_of(name + "=" + value) == [SpecParam { name, value }]
  claim every sought: List<u8> {
    value_in(name + "=" + value, sought) == if sought == name { some(value) } else { none }
  }

  // Decoding leaves both sides alone, and the pair is cut at its only `=`.
  plain_text_decodes_to_itself(name)
  plain_text_decodes_to_itself(value)
  cut_join(name, '=', value)
}

pub proof fn a_query_gains_a_pair(query: [u8], name: [u8], value: [u8]) {
  require is_plain(name), is_plain(value)
  claim every sought: List<u8> {
    value_in(query + "&" + name + "=" + value, sought)
      == if sought == name and value_in(query, sought) is none {
        some(value)
      } else {
        value_in(query, sought)
      }
  }

  a_pair_reads_back(name, value)
  params_join(query, name + "=" + value)
}

proof fn params_join(first: [u8], rest: [u8]) {
  claim params_of(first + "&" + rest) == params_of(first) + params_of(rest)

  parts_join(first, '&', rest)
}

pub proof fn joined_parts_split(parts: [[u8]]) {
  require parts.size > 0, every part in parts { is_plain(part) and not part.has(',') }
  claim is_plain(parts.join(",")) and parts.join(",").parts(',') == parts

  if parts.size > 1 { joined_parts_split(parts[..parts.size - 1]) }
}
