// Chooses which of the daemon's answers go in a reply, and writes it.

import ./codes
import ./header { Header }
import ./options

// BOOTP's relays and clients may drop a message that's shorter than this (RFC 1542, section 2.1).
export const min_packet_size = 300

// An option that the daemon wants to send. Its value may be of any size.
pub data Answer { code: u8, value: [u8], is_required: Bool = false }

// What a client can take.
pub data Client {
  // The most bytes that the UDP payload may have.
  size_limit: u16,
}

// A reply that's ready to send.
pub data Packed {
  // The UDP payload.
  packet: List<u8>,

  // The codes of the answers that there was no room for, in the order that they were given.
  left_out: List<u8>,
}

// Why there's no reply.
pub type Refusal =
  // The size limit is under min_packet_size.
  | limit_too_small
  // The hardware address is said to be larger than its field.
  | bad_hardware_size
  // The server name has more than 63 bytes, or a zero byte.
  | bad_server_name
  // The boot file's name has more than 127 bytes, or a zero byte.
  | bad_boot_file
  // An answer has this code, 0, 52 or 255, which only the library may write.
  | reserved_code(u8)
  // Two answers have this code, so a client would join them into one value.
  | repeated_code(u8)
  // The required answers don't all fit.
  | no_room

pub fn pack(head: Header, answers: [Answer], client: Client) -> Packed fails Refusal {
  if client.size_limit < min_packet_size { fail :limit_too_small }
  check_header(head)
  check_codes(answers)

  // One byte is kept for the end.
  var room = Int(client.size_limit) - header.options_at - 1
  var chosen = List<Answer>(), left_out = List<u8>()
  for answer in answers.sorted_by(answer => not answer.is_required) {
    size = options.written_size(answer.value.size)
    if size <= room {
      chosen.push(answer)
      room -= size
    } else if answer.is_required {
      fail :no_room
    } else {
      left_out.push(answer.code)
    }
  }

  Packed { packet: write_reply(head, chosen), left_out }
}

fn check_header(head: Header) fails Refusal {
  if head.hardware_size > header.hardware_address_room { fail :bad_hardware_size }
  if not header.is_valid_name(head.server_name, header.server_name_room) { fail :bad_server_name }
  if not header.is_valid_name(head.boot_file, header.boot_file_room) { fail :bad_boot_file }
}

fn check_codes(answers: [Answer]) fails Refusal {
  var is_seen = [false; 256]
  for answer in answers {
    code = answer.code
    if code is options.pad | codes.overload | options.end { fail :reserved_code(code) }
    if is_seen[code] { fail :repeated_code(code) }
    is_seen[code] = true
  }
}

fn write_reply(head: Header, chosen: [Answer]) -> List<u8> {
  var packet = header.write_fixed_fields(head)
  packet.extend(head.server_name)
  packet.grow_to(header.boot_file_at, 0)
  packet.extend(head.boot_file)
  packet.grow_to(header.cookie_at, 0)
  packet.extend(header.cookie)

  // A relay looks for its own information at the end (RFC 3046, section 2.2).
  for answer in chosen.sorted_by(answer => answer.code == codes.relay_information) {
    options.write_option(edit packet, answer.code, answer.value)
  }

  packet.push(options.end)
  packet.grow_to(min_packet_size, options.pad)
  packet
}
