// Which of a table's answers a request gets, and in what order.

import /dhcp { pack_reply, size_limit }
import /src/calls { Answered, Refusal }
import /src/header { Header }
import /src/layout { Answer }
import ./answers { offer, optional, pxelinux_header, required, smallest }
import ./packets { boot_file_pieces, option_codes, option_pieces, server_name_pieces }
import ./requests { answered, has_everything, listing, request_with, takes_1500 }

test "room goes by the daemon's order, and each field by the client's" {
  answers = [
    required(53, 1),
    optional(17, 200),
    optional(1, 4),
    optional(3, 4),
    optional(6, 8),
    optional(43, 200),
    optional(12, 10),
  ]
  reply = answered([listing([43, 6, 3, 12, 17, 6, 1, 0, 52, 255])], answers, pxelinux_header)
  expect reply.packet.size == 480 and option_codes(reply.packet) == [53, 6, 1, 3, 12, 17]
  expect reply.left_out == [43] and reply.not_asked_for == []
}

test "what's sent anyway follows what's asked for, in the order given" {
  answers = [
    required(53, 1),
    optional(209, 4),
    optional(119, 4),
    optional(42, 4),
    optional(6, 4),
    required(51, 4),
  ]
  reply = answered([listing([6])], answers, pxelinux_header, send_anyway: [42, 99, 209, 6])
  expect option_codes(reply.packet) == [53, 51, 6, 209, 42]
  expect reply.left_out == [] and reply.not_asked_for == [119]
}

test "the message type is required and first, however it's marked" {
  table = [required(54, 4), optional(6, 8), optional(53, 1)]
  reply = answered([listing([6])], table, pxelinux_header)
  expect option_codes(reply.packet) == [53, 54, 6] and reply.not_asked_for == []

  // Without the message type, these would fill the options field and the server name field.
  answers = [required(17, 255), required(43, 45), required(15, 61)]
  expect answered([], answers + [optional(53, 1)], pxelinux_header) fails :no_room
}

test "a list of codes that have no answers still counts as a list" {
  table = [required(53, 1), optional(15, 4), optional(6, 4)]
  reply = answered([listing([0])], table, pxelinux_header)
  expect option_codes(reply.packet) == [53] and reply.not_asked_for == [15, 6]
}

fn large_table() -> List<Answer> {
  [required(53, 1), optional(43, 300), optional(17, 255), optional(121, 255)]
}

test "a long value is only sent to a client that joins pieces" {
  options = [takes_1500, listing([17, 43, 121])]
  reply = answered(options, large_table(), pxelinux_header)
  expect reply.packet.size == 758 and reply.left_out == [43]

  joined = answered(options, large_table(), pxelinux_header, joins_pieces: true)
  expect joined.packet.size == 1062 and joined.left_out == []
  expect option_pieces(joined.packet) == [(53, 1), (17, 255), (43, 255), (43, 45), (121, 255)]
}

test "the limit is the smaller of the client's and the network's" {
  asked = listing([17, 43, 121])
  reply = each(
    answered([takes_1500, asked], large_table(), pxelinux_header, max_payload: 600),
    answered([asked], large_table(), pxelinux_header),
  )
  expect reply.packet.size == 501 and reply.left_out == [43, 121]
}

test "a limit that's sent twice is joined into one that isn't legal" {
  table = [offer, required(121, 250), required(17, 100), required(119, 200)]
  reply = answered([takes_1500], table)
  expect reply.packet.size == 800 and has_everything(reply)

  expect size_limit(request_with([takes_1500, takes_1500])) == 548
  expect answered([takes_1500, takes_1500], table) fails :no_room
}

fn answered_within(limit: u16, table: [Answer]) -> Answered {
  value = limit.be_bytes()
  answered([Answer { code: 57, value }], table)
}

test "a client that takes more can get less, since required answers stay once they fit" {
  table = [offer, required(121, 140), required(17, 110), required(43, 50), optional(119, 130)]
  tight = answered_within(577, table)
  expect tight.packet.size == 521 and has_everything(tight)
  expect boot_file_pieces(tight.packet) == [(17, 110)]
  expect server_name_pieces(tight.packet) == [(43, 50)]

  between = answered_within(each(u16(578), 709), table)
  expect between.packet.size == 550 and option_codes(between.packet) == [53, 121, 17, 43]
  expect between.left_out == [119] and between.not_asked_for == []

  roomy = answered_within(710, table)
  expect roomy.packet.size == 682 and option_codes(roomy.packet) == [53, 121, 17, 43, 119]
  expect has_everything(roomy)
}

test "an empty value can't move, so it can cost a reply that a longer one wouldn't" {
  table = [offer, required(121, 227), required(17, 70), required(6, 8)]
  reply = answered([], table + [required(80, 1)], pxelinux_header)
  expect reply.packet.size == 548 and server_name_pieces(reply.packet) == [(6, 8), (80, 1)]
  expect has_everything(reply)

  expect answered([], table + [required(80, 0)], pxelinux_header) fails :no_room
}

test "an unwanted answer isn't asked for, whatever its size" {
  reply = answered([takes_1500, listing([17, 121])], large_table(), pxelinux_header)
  expect reply.packet.size == 758 and reply.left_out == [] and reply.not_asked_for == [43]
}

test "a table needs a message type of one byte" {
  tables: List<List<Answer>> = [
    [required(54, 4)],
    [required(53, 2), required(43, 300)],
    [optional(53, 0), required(17, 255), required(43, 255)],
    [],
  ]
  for table in tables {
    expect answered([listing([6])], table, pxelinux_header) fails :no_message_type
  }
}

test "a bad code is refused even if its answer isn't wanted" {
  asked = [listing([6])]
  code = each(u8(0), 52, 61, 82, 255)
  expect answered(asked, [optional(code, 2)], pxelinux_header) fails :reserved_code(code)

  repeated = [required(53, 1), optional(15, 3), optional(15, 3)]
  expect answered(asked, repeated, pxelinux_header) fails :repeated_code(15)

  two_types = [required(53, 1), optional(53, 2)]
  expect answered(asked, two_types, pxelinux_header) fails :repeated_code(53)
}

test "the first bad code in the table is the one that's named" {
  repeated_first = [optional(15, 3), optional(15, 3), optional(82, 2)]
  expect answered([], repeated_first, pxelinux_header) fails :repeated_code(15)

  reserved_first = [optional(61, 2), optional(61, 2), optional(0, 2)]
  expect answered([], reserved_first, pxelinux_header) fails :reserved_code(61)
}

test "the other refusals are pack_reply's, in its order" {
  asked = [listing([6])]
  table = [required(53, 1)]
  expect answered(asked, table + [required(43, 300)], pxelinux_header) fails :needs_pieces(43)
  expect answered(asked, table, pxelinux_header, max_payload: 299) fails :limit_too_small
  expect answered(asked, table, pxelinux_header, max_payload: 300).packet.size == 300

  head = Header { hardware_size: 17 }
  expect answered(asked, [optional(82, 2)], head, max_payload: 299) fails :limit_too_small
  expect answered(asked, [optional(82, 2)], head, max_payload: 300) fails Refusal.bad_hardware_size
}

test "either call names a bad server name, then a bad boot file, and only then a bad code" {
  table = [offer, optional(6, 4), optional(6, 4)]
  one_bad = Header { boot_file: List.filled(128, 'f') }
  both_bad = Header { ..one_bad, server_name: List.filled(64, 's') }
  expect answered([], table, both_bad) fails :bad_server_name
  expect answered([], table, one_bad) fails :bad_boot_file
  expect pack_reply(both_bad, table, smallest) fails :bad_server_name
  expect pack_reply(one_bad, table, smallest) fails :bad_boot_file
}
