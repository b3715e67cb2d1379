// Chooses which of the daemon's answers go in a reply.

import ./codes
import ./header { Header }
import ./layout { Answer, Room }
import ./options
import ./spill
import ./writing

// What a client can take.
pub data Client {
  // The most bytes that the UDP payload may have.
  size_limit: u16,

  // Whether it's known to join an option's pieces (RFC 3396), which many boot ROMs don't. If so,
  // a value of up to 255 bytes may be cut to fit. A longer one goes in pieces for any client.
  joins_pieces: Bool = false,
}

// A reply that's ready to send.
pub data Packed {
  // The UDP payload.
  packet: List<u8>,

  // The codes of the answers that there was no room for, in the order that they were given.
  left_out: List<u8>,
}

// Why there's no reply.
pub type Refusal =
  // The size limit is under min_packet_size.
  | limit_too_small
  // The hardware address is said to be larger than its field.
  | bad_hardware_size
  // The server name has more than 63 bytes, or a zero byte.
  | bad_server_name
  // The boot file's name has more than 127 bytes, or a zero byte.
  | bad_boot_file
  // An answer has this code, 0, 52 or 255, which only the library may write.
  | reserved_code(u8)
  // Two answers have this code, so a client would join them into one value.
  | repeated_code(u8)
  // The required answers don't all fit.
  | no_room

pub fn pack(head: Header, answers: [Answer], client: Client) -> Packed fails Refusal {
  if client.size_limit < writing.min_packet_size { fail :limit_too_small }
  check_header(head)
  check_codes(answers)

  room = room_for(head, client)
  var chosen = answers.filter(answer => answer.is_required), left_out = List<u8>()
  var best = layout.arrange(chosen, room) else fail :no_room
  for answer in answers {
    if answer.is_required { continue }

    // Everything is arranged afresh, so that no answer is left out because of where others went.
    chosen.push(answer)
    if layout.arrange(chosen, room) is some(larger) {
      best = larger
    } else {
      _ = chosen.pop()
      left_out.push(answer.code)
    }
  }

  Packed { packet: writing.write_reply(head, best), left_out }
}

fn room_for(head: Header, client: Client) -> Room {
  require client.size_limit >= writing.min_packet_size

  Room {
    options: client.size_limit - header.options_at - 1,  // One byte is kept for the end.
    spare: spill.Room {
      boot_file: if head.boot_file.is_empty() { spill.max_in_boot_file } else { 0 },
      server_name: if head.server_name.is_empty() { spill.max_in_server_name } else { 0 },
    },
    may_cut_short: client.joins_pieces,
  }
}

fn check_header(head: Header) fails Refusal {
  if head.hardware_size > header.hardware_address_room { fail :bad_hardware_size }
  if not header.is_valid_name(head.server_name, header.server_name_room) { fail :bad_server_name }
  if not header.is_valid_name(head.boot_file, header.boot_file_room) { fail :bad_boot_file }
}

fn check_codes(answers: [Answer]) fails Refusal {
  var is_seen = [false; 256]
  for answer in answers {
    code = answer.code
    if code is options.pad | codes.overload | options.end { fail :reserved_code(code) }
    if is_seen[code] { fail :repeated_code(code) }
    is_seen[code] = true
  }
}
