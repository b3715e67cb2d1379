// What a packet says, written from RFCs 2131, 2132 and 3396 for the claims to use. None of this is
// compiled. It spells out its own numbers, so that a slip in the code's constants would show.

// ## One field

// Whether a field starts with a code, a size and that many bytes.
pub spec fn starts_with_piece(field: [u8]) -> Bool {
  field.size >= 2 and 2 + field[1] <= field.size
}

// Whether every option before the field's end is all there.
pub spec fn is_field(field: [u8]) -> Bool {
  if field.size == 0 or field[0] == 255 { return true }
  if field[0] == 0 { return is_field(field[1..]) }
  starts_with_piece(field) and is_field(field[2 + field[1]..])
}

// Whether a field's options are followed by an end.
pub spec fn has_end(field: [u8]) -> Bool {
  if field.size == 0 { return false }
  if field[0] == 255 { return true }
  if field[0] == 0 { return has_end(field[1..]) }
  starts_with_piece(field) and has_end(field[2 + field[1]..])
}

// Whether a field has a piece of this option.
pub spec fn field_has(field: [u8], code: u8) -> Bool {
  if field.size == 0 or field[0] == 255 { return false }
  if field[0] == 0 { return field_has(field[1..], code) }
  starts_with_piece(field) and (field[0] == code or field_has(field[2 + field[1]..], code))
}

// A field's pieces of this option, joined in order.
pub spec fn field_value(field: [u8], code: u8) -> [u8] {
  claim field_has(field, code) or result.size == 0

  if field.size == 0 or field[0] == 255 { return [] }
  if field[0] == 0 { return field_value(field[1..], code) }
  if not starts_with_piece(field) { return [] }

  later = field_value(field[2 + field[1]..], code)
  if field[0] == code { field[2..2 + field[1]] + later } else { later }
}

// Whether a field has a piece of one option, and somewhere after it a piece of the second.
pub spec fn precedes(field: [u8], first: u8, second: u8) -> Bool {
  claim if result { field_has(field, first) and field_has(field, second) }

  if field.size == 0 or field[0] == 255 { return false }
  if field[0] == 0 { return precedes(field[1..], first, second) }
  if not starts_with_piece(field) { return false }

  later = field[2 + field[1]..]
  (field[0] == first and field_has(later, second)) or precedes(later, first, second)
}

// Whether some bytes are just whole pieces, with no padding or end, so that more can follow them.
pub spec fn is_run(bytes: [u8]) -> Bool {
  bytes.size == 0
    or (bytes[0] is not 0 | 255 and starts_with_piece(bytes) and is_run(bytes[2 + bytes[1]..]))
}

// A run doesn't change how the bytes after it are read.
pub proof fn run_then(run: [u8], rest: [u8]) {
  require is_run(run)

  claim is_run(run + rest) == is_run(rest) and is_field(run + rest) == is_field(rest)
  claim has_end(run + rest) == has_end(rest)
  claim every code: u8 {
    field_has(run + rest, code) == (field_has(run, code) or field_has(rest, code))
  }

  claim every code: u8 {
    field_value(run + rest, code) == field_value(run, code) + field_value(rest, code)
  }

  if run.size > 0 { run_then(run[2 + run[1]..], rest) }
}

// A run's pieces precede all of those after it.
pub proof fn run_precedes(run: [u8], rest: [u8]) {
  require is_run(run)

  claim every first: u8 {
    every second: u8 {
      precedes(run + rest, first, second)
        == (precedes(run, first, second)
          or precedes(rest, first, second)
          or (field_has(run, first) and field_has(rest, second)))
    }
  }

  if run.size > 0 { run_precedes(run[2 + run[1]..], rest) }
}

// How many bytes an option takes in one field, if its value has this size.
pub spec fn option_size(value_size: Int) -> Int {
  value_size + 2 * if value_size <= 255 { 1 } else { (value_size + 254) / 255 }
}

// ## A whole packet

pub spec fn main_options(packet: [u8]) -> [u8] {
  if packet.size >= 240 { packet[240..] } else { [] }
}

// The value of option 52, or 0 if there's none.
pub spec fn overload_of(packet: [u8]) -> Int {
  field_value(main_options(packet), 52).first() else 0
}

pub spec fn boot_file_options(packet: [u8]) -> [u8] {
  if packet.size >= 240 and overload_of(packet) is 1 | 3 { packet[108..236] } else { [] }
}

pub spec fn server_name_options(packet: [u8]) -> [u8] {
  if packet.size >= 240 and overload_of(packet) is 2 | 3 { packet[44..108] } else { [] }
}

pub spec fn is_borrowed_field(field: [u8]) -> Bool {
  is_field(field) and not field_has(field, 52) and not field_has(field, 82)
}

// Whether a packet is a well-formed message, whose first byte is `op`.
pub spec fn is_message(packet: [u8], op: u8) -> Bool {
  main = main_options(packet)
  packet.size >= 240
    and packet[0] == op
    and packet[2] <= 16
    and packet[236..240] == [99, 130, 83, 99]
    and is_field(main)
    and (not field_has(main, 52) or (field_value(main, 52).size == 1 and overload_of(packet) <= 3))
    and is_borrowed_field(boot_file_options(packet))
    and is_borrowed_field(server_name_options(packet))
}

// Whether each field that holds options has an end, which a sender may not leave out.
pub spec fn has_ends(packet: [u8]) -> Bool {
  has_end(main_options(packet))
    and (overload_of(packet) is not 1 | 3 or has_end(boot_file_options(packet)))
    and (overload_of(packet) is not 2 | 3 or has_end(server_name_options(packet)))
}

// Whether a packet has this option, not counting option 52.
pub spec fn has_option(packet: [u8], code: u8) -> Bool {
  code != 52
    and (field_has(main_options(packet), code)
      or field_has(boot_file_options(packet), code)
      or field_has(server_name_options(packet), code))
}

// An option's pieces from all three fields, joined in RFC 3396's order.
pub spec fn option_value(packet: [u8], code: u8) -> [u8] {
  field_value(main_options(packet), code)
    + field_value(boot_file_options(packet), code)
    + field_value(server_name_options(packet), code)
}

// Whether a packet has any of this option in a borrowed field.
pub spec fn is_moved(packet: [u8], code: u8) -> Bool {
  field_has(boot_file_options(packet), code) or field_has(server_name_options(packet), code)
}

// Whether a packet has two or more pieces of this option, in one field or in several.
pub spec fn is_cut(packet: [u8], code: u8) -> Bool {
  fields = [main_options(packet), boot_file_options(packet), server_name_options(packet)]
  fields.any(field => precedes(field, code, code))
    or (field_has(fields[0], code) and is_moved(packet, code))
    or (field_has(fields[1], code) and field_has(fields[2], code))
}

// ## Nested options

// One sub-option, and the enterprise number of the group that it's in, or else 0.
pub spec data Nested { enterprise: Int, code: u8, value: [u8] }

// The sub-options in a value that's laid out as a field is (RFC 2132, section 8.4).
pub spec fn padded_sub_options(value: [u8]) -> [Nested] {
  if value.size == 0 or value[0] == 255 { return [] }
  if value[0] == 0 { return padded_sub_options(value[1..]) }
  if not starts_with_piece(value) { return [] }

  [Nested { enterprise: 0, code: value[0], value: value[2..2 + value[1]] }]
    + padded_sub_options(value[2 + value[1]..])
}

// Whether a value is just whole sub-options, whose codes may be 0 or 255 (RFC 3046, section 2).
pub spec fn is_plain(value: [u8]) -> Bool {
  value.size == 0 or (starts_with_piece(value) and is_plain(value[2 + value[1]..]))
}

pub spec fn plain_sub_options(value: [u8], enterprise: Int) -> [Nested] {
  if not starts_with_piece(value) { return [] }

  [Nested { enterprise, code: value[0], value: value[2..2 + value[1]] }]
    + plain_sub_options(value[2 + value[1]..], enterprise)
}

// Whether a value starts with an enterprise number, a size and that many bytes.
spec fn starts_with_group(value: [u8]) -> Bool { value.size >= 5 and 5 + value[4] <= value.size }

// Whether a value is just whole groups of plain sub-options (RFC 3925, section 4).
pub spec fn is_grouped(value: [u8]) -> Bool {
  value.size == 0
    or (starts_with_group(value)
      and is_plain(value[5..5 + value[4]])
      and is_grouped(value[5 + value[4]..]))
}

pub spec fn grouped_sub_options(value: [u8]) -> [Nested] {
  if not starts_with_group(value) { return [] }

  plain_sub_options(value[5..5 + value[4]], big_endian(value[..4]))
    + grouped_sub_options(value[5 + value[4]..])
}
