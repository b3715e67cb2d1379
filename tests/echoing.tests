// The client identifier (61) and relay information (82), which go back as they came.

import /dhcp { pack_reply, read_reply }
import /src/layout { Answer }
import ./answers { offer, optional, pxelinux_header, required, smallest }
import ./packets { option_codes, option_pieces, server_name_pieces }
import ./requests { answered, has_everything, listing, takes_1500 }

// These are the options in the demo's request.
fn boot_rom() -> List<Answer> {
  [
    Answer { code: 53, value: [1] },
    listing([1, 3, 6, 15, 17, 43, 60, 67, 121]),
    Answer { code: 93, value: [0, 0] },
    Answer { code: 94, value: [1, 2, 1] },
    Answer { code: 60, value: "PXEClient:Arch:00000:UNDI:002001" },
    Answer { code: 82, value: "\u{1}\u{6}lab4/7\u{2}\u{3}sw4" },
  ]
}

fn site_table() -> List<Answer> {
  [
    required(53, 1),
    required(54, 4),
    required(51, 4),
    optional(1, 4),
    optional(3, 4),
    optional(119, 120),
    optional(252, 60),
    optional(17, 34),
    optional(6, 8),
    optional(121, 208),
    optional(15, 23),
    optional(209, 20),
  ]
}

test "a boot ROM gets its routes, and nothing that it didn't ask for" {
  reply = answered(boot_rom(), site_table(), pxelinux_header)
  expect reply.packet.size == 542
  expect option_codes(reply.packet) == [53, 54, 51, 1, 3, 6, 17, 121, 52, 82]
  expect server_name_pieces(reply.packet) == [(15, 23)]
  expect reply.left_out == [] and reply.not_asked_for == [119, 252, 209]

  as_it_stands = pack_reply(pxelinux_header, site_table() + [required(82, 13)], smallest)
  expect as_it_stands.left_out == [121]
}

test "a boot ROM also gets what's sent anyway" {
  reply = answered(boot_rom(), site_table(), pxelinux_header, send_anyway: [209, 42])
  expect reply.packet.size == 542
  expect option_codes(reply.packet) == [53, 54, 51, 1, 3, 6, 17, 121, 52, 82]
  expect server_name_pieces(reply.packet) == [(15, 23), (209, 20)]
  expect reply.left_out == [] and reply.not_asked_for == [119, 252]
}

fn small_table() -> List<Answer> {
  [optional(6, 8), required(54, 4), optional(15, 23), optional(53, 1)]
}

test "a request that lists nothing gets everything, after its identifier" {
  reply = each(
    answered([optional(61, 7)], small_table(), pxelinux_header),
    answered([optional(61, 7), listing([])], small_table(), pxelinux_header),
  )
  expect reply.packet.size == 300 and option_codes(reply.packet) == [53, 54, 61, 6, 15]
  expect reply.left_out == [] and reply.not_asked_for == []
}

test "listing an echo doesn't move it, or make one up" {
  reply = answered([optional(61, 7), listing([15, 61, 82])], small_table(), pxelinux_header)
  expect option_codes(reply.packet) == [53, 54, 61, 15]
  expect reply.left_out == [] and reply.not_asked_for == [6]
}

test "an echo goes back byte for byte, even if it's empty or badly nested" {
  value: [u8] = each("", "\u{1}\u{9}short")
  options = [Answer { code: 82, value }, Answer { code: 61, value }, listing([6])]
  reply = answered(options, [required(53, 1)], pxelinux_header)
  expect option_codes(reply.packet) == [53, 61, 82]
  message = read_reply(reply.packet)
  expect message.value_of(61) == value and message.value_of(82) == value
}

test "the identifier gets room before the other optional answers, but not the required ones" {
  first = answered([optional(61, 200)], [required(53, 1), optional(17, 200)], pxelinux_header)
  expect option_codes(first.packet) == [53, 61] and first.left_out == [17]

  second = answered([optional(61, 200)], [required(53, 1), required(17, 200)], pxelinux_header)
  expect option_codes(second.packet) == [53, 17] and second.left_out == [61]
}

fn full_table() -> List<Answer> { [required(53, 1), required(17, 255), required(43, 40)] }

test "relay information can move a required answer into the header" {
  reply = answered([optional(82, 13)], full_table(), pxelinux_header)
  expect reply.packet.size == 519 and option_codes(reply.packet) == [53, 17, 52, 82]
  expect server_name_pieces(reply.packet) == [(43, 40)] and reply.left_out == []
}

test "relay information moves other answers, and not the server's address or the lease time" {
  table = [
    required(53, 1),
    required(121, 208),
    required(17, 60),
    required(6, 8),
    required(54, 4),
    required(51, 4),
  ]
  reply = answered([optional(82, 13)], table, pxelinux_header)
  expect option_codes(reply.packet) == [53, 121, 17, 54, 51, 52, 82]
  expect reply.packet.size == 546 and server_name_pieces(reply.packet) == [(6, 8)]
  expect reply.left_out == [] and reply.not_asked_for == []
}

test "relay information is left out if only moving those two would make room for it" {
  table = [required(53, 1), required(121, 208), required(17, 70), required(54, 4), required(51, 4)]
  reply = answered([optional(82, 13)], table, pxelinux_header)
  expect reply.packet.size == 538 and option_codes(reply.packet) == [53, 121, 17, 54, 51]
  expect reply.left_out == [82] and reply.not_asked_for == []
}

test "echoes that have no room don't cost the client its reply" {
  options = [optional(61, 256), optional(82, 60)]
  reply = answered(options, full_table(), pxelinux_header)
  expect reply.packet.size == 543 and option_codes(reply.packet) == [53, 17, 43]
  expect reply.left_out == [82, 61]
  expect reply.packet == answered([], full_table(), pxelinux_header).packet

  larger = [optional(6, 100)] + full_table()
  expect answered(options, larger, pxelinux_header).left_out == [82, 61, 6]
}

test "relay information is only left out when it misses by a byte" {
  expect answered([optional(82, 42)], full_table(), pxelinux_header).packet.size == 548
  expect answered([optional(82, 43)], full_table(), pxelinux_header).left_out == [82]
}

test "long relay information goes back in pieces to any client" {
  reply = answered([optional(82, 300)], [required(53, 1), optional(6, 4)], pxelinux_header)
  expect option_pieces(reply.packet) == [(53, 1), (82, 255), (82, 45)] and reply.left_out == [6]
}

test "long relay information doesn't go back in the pieces that it came in" {
  relay = optional(82, 306).value
  pieces = [Answer { code: 82, value: relay[..204] }, Answer { code: 82, value: relay[204..] }]
  reply = answered([takes_1500] + pieces, [offer])
  expect reply.packet.size == 554 and option_pieces(reply.packet) == [(53, 1), (82, 255), (82, 51)]
  expect read_reply(reply.packet).value_of(82) == relay and has_everything(reply)
}

test "there's still no reply if the daemon's own required answers don't fit" {
  table = full_table() + [required(15, 70)]
  expect answered([optional(82, 13)], table, pxelinux_header) fails :no_room
}

test "the demo's offer borrows the server name field, and has no room for 209" {
  table = [
    required(53, 1),
    required(54, 4),
    required(51, 4),
    required(1, 4),
    required(3, 4),
    required(17, 34),
    optional(6, 8),
    optional(121, 208),
    optional(15, 23),
    optional(209, 77),
  ]
  reply = answered(boot_rom(), table, pxelinux_header, send_anyway: [209])
  expect reply.packet.size == 542
  expect option_codes(reply.packet) == [53, 54, 51, 1, 3, 17, 6, 121, 52, 82]
  expect server_name_pieces(reply.packet) == [(15, 23)]
  expect reply.left_out == [209] and reply.not_asked_for == []
}
