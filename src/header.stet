// The fixed part of a message, which comes before its options (RFC 2131, section 2).

import ./format

pub const request_op: u8 = 1
pub const reply_op: u8 = 2

pub const hardware_address_room = 16
pub const server_name_at = 44
pub const server_name_room = 64
pub const boot_file_at = 108
pub const boot_file_room = 128
pub const cookie_at = 236
pub const options_at = 240

// These bytes tell DHCP's options from whatever else a BOOTP message might end with.
pub const cookie: [u8; 4] = [99, 130, 83, 99]

// This asks a relay to broadcast the reply on the client's network.
pub const broadcast_flag: u16 = 0x8000

// A message's header, with RFC 2131's name for each field. Numbers are in the machine's byte order,
// and addresses are as they're sent.
pub data Header {
  hardware_type: u8 = 0,  // htype
  hardware_size: u8 = 0,  // hlen, which is how much of hardware_address is used
  hops: u8 = 0,
  transaction: u32 = 0,  // xid
  seconds: u16 = 0,      // secs
  flags: u16 = 0,
  client_address: [u8; 4] = [0; 4],  // ciaddr
  your_address: [u8; 4] = [0; 4],  // yiaddr
  next_server: [u8; 4] = [0; 4],  // siaddr
  relay_address: [u8; 4] = [0; 4],  // giaddr
  hardware_address: [u8; 16] = [0; 16],  // chaddr
  server_name: List<u8> = [],  // sname, with no zero byte after it. Empty means that there's none.
  boot_file: List<u8> = [],  // file, likewise
}

// Whether a packet starts with this header.
pub spec fn is_header_of(header: Header, packet: [u8]) -> Bool {
  packet.size >= 240
    and packet[1..44] == fixed_bytes(header)
    and is_name_in(
      header.server_name,
      if format.overload_of(packet) is 2 | 3 { [] } else { packet[44..108] },
    )
    and is_boot_file_of(header.boot_file, packet)
}

// Whether this is the name in a packet's boot file field. A field that holds options has none.
pub spec fn is_boot_file_of(name: [u8], packet: [u8]) -> Bool {
  packet.size >= 240
    and is_name_in(name, if format.overload_of(packet) is 1 | 3 { [] } else { packet[108..236] })
}

spec fn fixed_bytes(header: Header) -> [u8] {
  [header.hardware_type, header.hardware_size, header.hops]
    + big_endian_bytes(Int(header.transaction), 4)
    + big_endian_bytes(Int(header.seconds), 2)
    + big_endian_bytes(Int(header.flags), 2)
    + header.client_address
    + header.your_address
    + header.next_server
    + header.relay_address
    + header.hardware_address
}

// Whether a name is all that a field has before its first zero byte.
pub spec fn is_name_in(name: [u8], field: [u8]) -> Bool {
  name.is_prefix_of(field)
    and not name.has(0)
    and (name.size == field.size or field[name.size] == 0)
}

// Whether a header fits its fields, and its names have no zero bytes.
pub spec fn is_sendable(header: Header) -> Bool {
  header.hardware_size <= 16
    and header.server_name.size <= 63
    and header.boot_file.size <= 127
    and not header.server_name.has(0)
    and not header.boot_file.has(0)
}

// Reads the header at the start of a message. A field that holds options has no name in it.
pub fn read_header(bytes: [u8], borrowed: Borrowed) -> Header {
  require bytes.size >= options_at

  Header {
    hardware_type: bytes[1],
    hardware_size: bytes[2],
    hops: bytes[3],
    transaction: bytes.load_be32(4),
    seconds: bytes.load_be16(8),
    flags: bytes.load_be16(10),
    client_address: address_at(bytes, 12),
    your_address: address_at(bytes, 16),
    next_server: address_at(bytes, 20),
    relay_address: address_at(bytes, 24),
    hardware_address: hardware_address_in(bytes),
    server_name: if borrowed.server_name { [] } else { name_in(server_name_field(bytes)) },
    boot_file: if borrowed.boot_file { [] } else { name_in(boot_file_field(bytes)) },
  }
}

// Which of the header's fields hold options in place of a name.
pub data Borrowed { boot_file: Bool, server_name: Bool }

pub fn Borrowed.is_none(self) -> Bool { not @boot_file and not @server_name }

pub fn server_name_field(bytes: [u8]) -> [u8] {
  require bytes.size >= options_at

  bytes[server_name_at..boot_file_at]
}

pub fn boot_file_field(bytes: [u8]) -> [u8] {
  require bytes.size >= options_at

  bytes[boot_file_at..cookie_at]
}

fn name_in(field: [u8]) -> List<u8> { copy field[..field.find_or_end(0)] }

fn address_at(bytes: [u8], at: Size) -> [u8; 4] {
  require at + 4 <= bytes.size

  [bytes[at], bytes[at + 1], bytes[at + 2], bytes[at + 3]]
}

fn hardware_address_in(bytes: [u8]) -> [u8; 16] {
  require bytes.size >= options_at

  var address = [u8(0); 16]
  address.copy_from(bytes[28..server_name_at])
  address
}

// Returns the part of a reply that comes before the server name.
pub fn write_fixed_fields(header: Header) -> List<u8> {
  claim result.size == 44 and result[0] == 2 and result[2] == header.hardware_size
  claim result[1..] == fixed_bytes(header)

  var out: List<u8> = [reply_op, header.hardware_type, header.hardware_size, header.hops]
  out.put_be32(header.transaction)
  out.put_be16(header.seconds)
  out.put_be16(header.flags)
  out.extend(header.client_address)
  out.extend(header.your_address)
  out.extend(header.next_server)
  out.extend(header.relay_address)
  out.extend(header.hardware_address)
  out
}

// Returns whether a client would read this name back from a field of this size. It has to leave
// room for the zero byte that ends it.
pub fn is_valid_name(name: [u8], room: Size) -> Bool { name.size < room and not name.has(0) }
