import /dhcp { pack_reply, read_reply, read_request, reply_header, size_limit }
import /src/calls { Client }
import /src/header { Header }
import /src/layout { Answer }
import ./answers { optional, pxelinux_header, required, smallest }
import ./packets { option_pieces, padded, request }

// This leaves no field to borrow.
const both_names = Header { ..pxelinux_header, server_name: copy "boot".bytes }

test "a reply, worked by hand" {
  head = Header {
    ..reply_header(read_request(request([53, 1, 1], file: "asked.0"))),
    your_address: [10, 4, 0, 50],
    next_server: [10, 0, 0, 2],
    boot_file: copy "pxelinux.0".bytes,
  }

  answers = [Answer { code: 80, value: [] }, Answer { code: 53, value: [2], is_required: true }]
  packed = pack_reply(head, answers, smallest)
  expect packed.left_out == []
  expect packed.packet == concat([
    [2, 1, 6, 0, 0xde, 0xad, 0xbe, 0xef, 0, 0, 0x80, 0],
    [0, 0, 0, 0, 10, 4, 0, 50, 10, 0, 0, 2, 10, 4, 0, 1],
    padded([0x52, 0x54, 0, 0x12, 0x34, 0x56], 16),
    padded([], 64),
    padded("pxelinux.0", 128),
    padded([99, 130, 83, 99, 53, 1, 2, 80, 0, 255], 64),
  ])
}

test "the size limit is option 57 less the IP and UDP headers, if it's legal" {
  expect size_limit(read_request(request([]))) == 548
  expect size_limit(read_request(request([57, 2, 5, 220]))) == 1472
  expect size_limit(read_request(request([57, 1, 5, 57, 1, 220]))) == 1472
  expect size_limit(read_request(request([57, 2, 255, 255]))) == 65_507
  expect size_limit(read_request(request([57, 2, 2, 65]))) == 549
  expect size_limit(read_request(request([57, 2, 0, 0]))) == 548
  expect size_limit(read_request(request([57, 3, 5, 220, 0]))) == 548
}

test "a reply can use its last byte, and no more" {
  full = pack_reply(both_names, [optional(17, 200), optional(43, 103)], smallest)
  expect full.packet.size == 548 and full.left_out == []
  expect pack_reply(both_names, [optional(17, 200), optional(43, 104)], smallest).left_out == [43]
}

test "a required answer gets room before an earlier optional one" {
  packed = pack_reply(both_names, [optional(17, 200), optional(6, 8), required(43, 200)], smallest)
  expect packed.left_out == [17]
  expect option_pieces(packed.packet) == [(43, 200), (6, 8)]
}

test "there's no reply unless all of the required answers fit" {
  expect pack_reply(both_names, [required(17, 200), required(43, 104)], smallest) fails :no_room
}

test "relay information comes last, even if it's required" {
  packed = pack_reply(both_names, [required(82, 6), optional(6, 8), required(53, 1)], smallest)
  expect option_pieces(packed.packet) == [(53, 1), (6, 8), (82, 6)]
}

test "the subnet mask comes before the routers, however they're listed" {
  mask = each(required(1, 4), optional(1, 4))
  packed = pack_reply(both_names, [required(53, 1), required(3, 4), required(6, 8), mask], smallest)
  expect option_pieces(packed.packet) == [(53, 1), (1, 4), (3, 4), (6, 8)]
}

test "going before the routers doesn't give an optional mask their room" {
  packed = pack_reply(both_names, [optional(1, 4), required(3, 200), required(17, 100)], smallest)
  expect packed.left_out == [1]
}

test "a long value goes in pieces, and reads back whole" {
  routes = optional(121, 600)
  packet = pack_reply(both_names, [routes], Client { size_limit: 1472, joins_pieces: true }).packet
  expect option_pieces(packet) == [(121, 255), (121, 255), (121, 90)]
  expect read_reply(packet).value_of(121) == routes.value
}

test "answers that wouldn't read back are refused" {
  code = each(u8(0), 52, 255)
  expect pack_reply(both_names, [optional(code, 1)], smallest) fails :reserved_code(code)
  expect pack_reply(
    both_names,
    [required(6, 4), optional(3, 4), optional(6, 4)],
    smallest,
  ) fails :repeated_code(6)
}

test "a header that wouldn't read back is refused" {
  longest = Header { server_name: List.filled(63, 's'), boot_file: List.filled(127, 'f') }
  expect read_reply(pack_reply(longest, [], smallest).packet).header == longest

  expect pack_reply(
    Header { server_name: List.filled(64, 's') },
    [],
    smallest,
  ) fails :bad_server_name
  expect pack_reply(Header { boot_file: List.filled(128, 'f') }, [], smallest) fails :bad_boot_file
  expect pack_reply(Header { boot_file: ['a', 0, 'b'] }, [], smallest) fails :bad_boot_file
  expect pack_reply(Header { hardware_size: 17 }, [], smallest) fails :bad_hardware_size
}

test "no reply is shorter than BOOTP's" {
  expect pack_reply(both_names, [], Client { size_limit: 300 }).packet.size == 300
  expect pack_reply(both_names, [], Client { size_limit: 299 }) fails :limit_too_small
}
