// Reads the options that are nested in another option's value.

import ./codes
import ./format
import ./options

// How a value holds its sub-options.
pub type Nesting =
  // As a field holds options, where code 0 is padding and 255 is the end (RFC 2132, section 8.4).
  | padded
  // One after another, where 0 and 255 are ordinary codes (RFC 3046).
  | plain
  // In groups that each have an enterprise number, a size and plain sub-options (RFC 3925).
  | by_enterprise

// One nested option. Its value is borrowed from the outer one.
pub data SubOption {
  // The number of the vendor whose group it's in, or 0 if the nesting has no groups.
  enterprise: u32,
  code: u8,
  value: [u8],
}

// Why an option's sub-options can't be read.
pub type BadNesting =
  // The library doesn't know how an option with this code is nested.
  | unknown
  // A sub-option or a group runs past the end of what holds it.
  | truncated
  // Relay information (82) came in more than one piece, so the client may have written some of it.
  // This is reported ahead of truncated, and only by sub_options.
  | in_pieces

pub fn nesting_of(code: u8) -> Nesting? {
  match code {
    codes.vendor_specific | codes.ipxe => :padded
    codes.relay_information => :plain
    codes.vendor_identified => :by_enterprise
    else => none
  }
}

// Returns the sub-options in order. Those with the same code stay apart, since only the outer
// option's vendor knows whether they're pieces or a list.
pub fn read_nested(value: [u8], nesting: Nesting) -> List<SubOption> fails BadNesting {
  match nesting {
    :padded => read_run(value, 0, is_padded: true)
    :plain => read_run(value, 0, is_padded: false)
    :by_enterprise => read_groups(value)
  }
}

fn read_run(bytes: [u8], enterprise: u32, is_padded: Bool) -> List<SubOption> fails BadNesting {
  proved require enterprise == 0 or not is_padded
  claim if is_sequence(bytes, is_padded) { succeeds } else { fails :truncated }
  claim if succeeds { contents(result) == sequence(bytes, enterprise, is_padded) }

  var found = List<SubOption>(), rest = bytes
  while rest.first() is some(code) {
    invariant is_sequence(rest, is_padded) == is_sequence(bytes, is_padded)
    invariant contents(found) + sequence(rest, enterprise, is_padded)
      == sequence(bytes, enterprise, is_padded)

    if is_padded and code == options.end { break }
    if is_padded and code == options.pad {
      rest = rest[1..]
      continue
    }

    value = options.first_piece(rest) else fail :truncated
    found.push(SubOption { enterprise, code, value })
    rest = rest[2 + value.size..]
  }

  found
}

fn read_groups(bytes: [u8]) -> List<SubOption> fails BadNesting {
  claim if format.is_grouped(bytes) { succeeds } else { fails :truncated }
  claim if succeeds { contents(result) == format.grouped_sub_options(bytes) }

  var found = List<SubOption>(), rest = bytes
  while not rest.is_empty() {
    invariant contents(found) + format.grouped_sub_options(rest)
      == format.grouped_sub_options(bytes)

    enterprise = rest.be32(0) else fail :truncated
    size = Int(rest.get(4) else fail :truncated)
    group = rest.slice(5, 5 + size) else fail :truncated
    found.append(read_run(group, enterprise, is_padded: false))
    rest = rest[5 + size..]
  }

  found
}

// ## Terms for claims

// Whether a value is well formed in this nesting.
pub spec fn is_nested(value: [u8], nesting: Nesting) -> Bool {
  match nesting {
    :padded => format.is_field(value)
    :plain => format.is_plain(value)
    :by_enterprise => format.is_grouped(value)
  }
}

// Whether these are just the value's sub-options, in order.
pub spec fn are_sub_options_of(found: [SubOption], value: [u8], nesting: Nesting) -> Bool {
  contents(found) == match nesting {
    :padded => format.padded_sub_options(value)
    :plain => format.plain_sub_options(value, 0)
    :by_enterprise => format.grouped_sub_options(value)
  }
}

spec fn contents(found: [SubOption]) -> [format.Nested] {
  found.map(each => format.Nested {
    enterprise: Int(each.enterprise),
    code: each.code,
    value: each.value,
  })
}

spec fn is_sequence(bytes: [u8], is_padded: Bool) -> Bool {
  if is_padded { format.is_field(bytes) } else { format.is_plain(bytes) }
}

spec fn sequence(bytes: [u8], enterprise: Int, is_padded: Bool) -> [format.Nested] {
  if is_padded {
    format.padded_sub_options(bytes)
  } else {
    format.plain_sub_options(bytes, enterprise)
  }
}
