// What the two calls that make a reply are told about the client, and what they give back.

// What a client can take.
pub data Client {
  // The most bytes that the UDP payload may have.
  size_limit: u16,

  // Whether it's known to join an option's pieces (RFC 3396), which many boot ROMs don't. If so,
  // a value may be cut to fit. If not, one of over 255 bytes is never sent, except for relay
  // information (82), which the client doesn't see.
  joins_pieces: Bool = false,
}

// A reply that's ready to send.
pub data Packed {
  // The UDP payload.
  packet: List<u8>,

  // The codes of the answers that had no room, or would need pieces that the client may not join,
  // in the order that they were given.
  left_out: List<u8>,
}

// A reply that's ready to send, and the codes of what isn't in it.
pub data Answered {
  // The UDP payload.
  packet: List<u8>,

  // What was wanted but had no room, or would need pieces that the client may not join. Relay
  // information (82) comes first, then the client identifier (61), and then the order given.
  left_out: List<u8>,

  // The optional answers that weren't wanted, in the order given.
  not_asked_for: List<u8>,

  // Whether option 67 was wanted but the reply's header has no boot file, whatever the reason. An
  // older boot ROM won't boot from such a reply.
  boot_file_not_in_header: Bool,
}

// Why there's no reply.
pub type Refusal =
  // The size limit is under min_packet_size.
  | limit_too_small
  // The hardware address is said to be larger than its field.
  | bad_hardware_size
  // The server name has more than 63 bytes, or a zero byte.
  | bad_server_name
  // The boot file's name has more than 127 bytes, or a zero byte.
  | bad_boot_file
  // An answer has this code, which only the library may write. Those are 0, 52 and 255, and for
  // answer_request also 61 and 82.
  | reserved_code(u8)
  // Two answers have this code, so a client would join them into one value.
  | repeated_code(u8)
  // The required answers don't all fit.
  | no_room
  // The required answer with this code has over 255 bytes, and joins_pieces is off. It's the first
  // such answer. This is reported ahead of no_room, and after all the others.
  | needs_pieces(u8)
  // No answer is a message type (53) of exactly one byte. Only answer_request asks for one. This is
  // reported ahead of needs_pieces and no_room, and after all the others.
  | no_message_type
