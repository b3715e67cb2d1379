// Reads a whole message, with the options in all of its fields.

import ./codes
import ./format
import ./header { Borrowed, Header }
import ./options { Joiner, Option, value_or_empty }

// A request or a reply. It owns its contents, so the packet's buffer can be used again.
pub data Message {
  header: Header,

  // Each option once, in the order that their codes first appeared. Option 52 only says where the
  // others were, and isn't among them.
  options: List<Option>,
}

// Returns an option's whole value, or none if it wasn't sent.
pub fn Message.value_of(self, code: u8) -> [u8]? { (try options.find(@options, code)).value }

// Why a packet can't be read.
pub type Malformed =
  // It ends before its options would begin.
  | too_short
  // It lacks DHCP's magic cookie.
  | not_dhcp
  // It isn't the kind of message that was asked for, such as a reply in place of a request.
  | wrong_direction
  // Its hardware address is said to be larger than its field.
  | bad_hardware_size
  // The option with this code runs past the end of its field.
  | truncated(u8)
  // Option 52 isn't one byte from 0 to 3.
  | bad_overload
  // The option with this code, 52 or 82, is in a borrowed field.
  | misplaced(u8)

// Whether a message has just the packet's options, each with its pieces joined in order, and marked
// if it had more than one.
pub spec fn has_options_of(message: Message, packet: [u8]) -> Bool {
  options.has_each_code_once(message.options) and every code: u8 {
    options.has(message.options, code) == format.has_option(packet, code)
      and (code == 52 or value_or_empty(message.options, code) == format.option_value(packet, code))
      and (code == 52
        or options.came_in_pieces(message.options, code) == format.is_cut(packet, code))
  }
}

// Whether a packet has the fault that a failure names.
pub spec fn is_reason(reason: Malformed, packet: [u8], op: u8) -> Bool {
  if packet.size < 240 { return reason == :too_short }

  main = format.main_options(packet)
  boot_file = format.boot_file_options(packet)
  server_name = format.server_name_options(packet)
  match reason {
    :too_short => false
    :not_dhcp => packet[236..240] != [99, 130, 83, 99]
    :wrong_direction => packet[0] != op
    :bad_hardware_size => packet[2] > 16
    :truncated(_) =>
      not (format.is_field(main) and format.is_field(boot_file) and format.is_field(server_name))
    :bad_overload => format.field_has(main, 52)
      and (format.field_value(main, 52).size != 1 or format.overload_of(packet) > 3)
    :misplaced(code) =>
      code is 52 | 82 and (format.field_has(boot_file, code) or format.field_has(server_name, code))
  }
}

// Reads a message whose first byte has to be `op`.
pub fn read_message(bytes: [u8], op: u8) -> Message fails Malformed {
  claim succeeds == format.is_message(bytes, op)
  claim if fails Malformed(reason) { is_reason(reason, bytes, op) }
  claim if succeeds { has_options_of(result, bytes) }
  claim if succeeds { header.is_header_of(result.header, bytes) }

  if bytes.size < header.options_at { fail :too_short }
  if bytes[header.cookie_at..header.options_at] != header.cookie { fail :not_dhcp }
  if bytes[0] != op { fail :wrong_direction }

  // The daemon would trust this size, and read past the address.
  if bytes[2] > header.hardware_address_room { fail :bad_hardware_size }

  var found = Joiner()
  add_field(bytes[header.options_at..], edit found)
  borrowed = borrowed_fields(options.find(found.options, codes.overload)?.value else [0])

  // RFC 3396 joins pieces in this order, which isn't the order of the fields in the packet.
  if borrowed.boot_file { add_borrowed(header.boot_file_field(bytes), edit found) }
  if borrowed.server_name { add_borrowed(header.server_name_field(bytes), edit found) }

  var joined = found.into_options()
  joined.retain(option => option.code != codes.overload)
  Message { header: header.read_header(bytes, borrowed), options: joined }
}

fn add_field(field: [u8], edit found: Joiner) fails Malformed {
  options.read_field(field, edit found) catch e { fail :truncated(e.code) }
}

fn borrowed_fields(overload: [u8]) -> Borrowed fails Malformed {
  [fields] = overload else fail :bad_overload
  if fields > 3 { fail :bad_overload }
  Borrowed { boot_file: fields is 1 | 3, server_name: fields is 2 | 3 }
}

fn add_borrowed(field: [u8], edit found: Joiner) fails Malformed {
  claim succeeds == format.is_borrowed_field(field)
  claim if succeeds { options.adds_field(found.options, old found.options, field) }

  var alone = Joiner()
  add_field(field, edit alone)

  // A second overload would leave it unclear which fields hold options.
  if alone.has(codes.overload) { fail :misplaced(codes.overload) }

  // A relay doesn't look in these fields, so a client could add to what it says about that client.
  if alone.has(codes.relay_information) { fail :misplaced(codes.relay_information) }

  add_field(field, edit found)
}
