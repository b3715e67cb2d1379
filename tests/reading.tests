import /dhcp { find_option, read_reply, read_request }
import /src/header { Header }
import ./packets { request }

fn with_byte(packet: [u8], at: Size, byte: u8) -> List<u8> {
  var changed = copy packet
  changed[at] = byte
  changed
}

test "every field of the header is read" {
  message = read_request(request([53, 1, 1, 255], file: "pxelinux.0", sname: "boot"))
  expect message.header == Header {
    hardware_type: 1,
    hardware_size: 6,
    hops: 1,
    transaction: 0xdeadbeef,
    seconds: 4,
    flags: 0x8000,
    client_address: [10, 4, 0, 7],
    your_address: [10, 4, 0, 8],
    next_server: [10, 4, 0, 9],
    relay_address: [10, 4, 0, 1],
    hardware_address: [0x52, 0x54, 0, 0x12, 0x34, 0x56, 0, 0, 0, 0, 0, 0, 0, 0, 0, 0],
    server_name: copy "boot".bytes,
    boot_file: copy "pxelinux.0".bytes,
  }
}

test "a name may fill its field" {
  header = read_request(request([], file: "f".repeat(128), sname: "s".repeat(64))).header
  expect header.boot_file == "f".repeat(128).bytes and header.server_name == "s".repeat(64).bytes
}

test "an empty option is told from a missing one" {
  message = read_request(request([80, 0, 255]))
  expect find_option(message, 80) is some([])
  expect find_option(message, 81) is none
}

test "pieces are joined from the options, then the boot file, and then the server name" {
  packet = request([52, 1, 3, 12, 1, 'a', 255], file: [12, 1, 'b', 255], sname: [12, 1, 'c', 255])
  message = read_request(packet)
  expect message.options.map(option => option.code) == [12]
  expect find_option(message, 12) == "abc".bytes
  expect message.header.boot_file.is_empty() and message.header.server_name.is_empty()
}

test "an option is marked if it came in more than one piece, in one field or in several" {
  packet = request([52, 1, 1, 6, 0, 12, 0, 6, 0, 15, 0], file: [17, 0, 12, 0, 43, 0, 43, 0])
  expect read_request(packet).options.map(option => (option.code, option.is_in_pieces))
    == [(6, true), (12, true), (15, false), (17, false), (43, true)]
}

test "only the fields that option 52 names are read as options" {
  (overload, value) = each((u8(0), "a"), (1, "ab"), (2, "ac"))
  packet = request([12, 1, 'a', 52, 1, overload], file: [12, 1, 'b'], sname: [12, 1, 'c'])
  message = read_request(packet)
  expect find_option(message, 12) == value.bytes
  expect message.header.boot_file.is_empty() == (overload == 1)
  expect message.header.server_name.is_empty() == (overload == 2)
}

test "a packet that isn't a DHCP request is refused" {
  packet = request([53, 1, 1, 255])
  expect read_request(packet[..239]) fails :too_short
  expect read_request(with_byte(packet, 239, 0)) fails :not_dhcp
  expect read_request(with_byte(packet, 0, 2)) fails :wrong_direction
  expect read_reply(packet) fails :wrong_direction
  expect read_request(with_byte(packet, 2, 17)) fails :bad_hardware_size
  expect read_request(with_byte(packet, 2, 16)) succeeds
}

test "an option can't run from one field into the next" {
  expect read_request(request([12, 5, 'a'])) fails :truncated(12)
  expect read_request(request([52, 1, 1], file: [12, 127])) fails :truncated(12)
  expect read_request(request([52, 1, 2], sname: [12, 63])) fails :truncated(12)
  expect read_request(request([52, 1, 3], file: [12, 126], sname: [12, 62])) succeeds
}

test "an overload that's unclear is refused" {
  expect read_request(request([52, 1, 4])) fails :bad_overload
  expect read_request(request([52, 0])) fails :bad_overload
  expect read_request(request([52, 1, 1, 52, 1, 2])) fails :bad_overload
  expect read_request(request([52, 1, 1], file: [52, 1, 2])) fails :misplaced(52)
}

test "a client can't hide relay information in a borrowed field" {
  packet = request([52, 1, 2, 82, 3, 1, 1, 7], sname: [82, 3, 2, 1, 9])
  expect read_request(packet) fails :misplaced(82)
}
