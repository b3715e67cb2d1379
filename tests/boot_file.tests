// The table's boot file (67), which also goes in a header that has none.

import /dhcp { pack_reply, read_reply }
import /src/header { Header }
import /src/layout { Answer }
import ./answers { offer, optional, pxelinux, pxelinux_header, required, smallest }
import ./packets { boot_file_pieces, option_codes, server_name_pieces }
import ./requests { answered, has_everything, header_in, listing }

fn boot_file_in(packet: [u8]) -> Text { read_reply(packet).header.boot_file.utf8_lossy() }

fn table_with(boot_file: Answer) -> List<Answer> {
  [required(53, 1), optional(1, 4), optional(3, 4), boot_file]
}

test "a boot file that's asked for, sent anyway or not ruled out goes in the header too" {
  reply = each(
    answered([listing([1, 3, 67])], table_with(pxelinux)),
    answered([listing([1, 3])], table_with(pxelinux), send_anyway: [67]),
    answered([], table_with(pxelinux)),
    answered([listing([])], table_with(pxelinux)),
  )
  expect reply.packet.size == 300 and option_codes(reply.packet) == [53, 1, 3, 67]
  expect boot_file_in(reply.packet) == "pxelinux.0" and has_everything(reply)
}

test "so does a required one" {
  reply = answered([listing([1, 3])], table_with(Answer { ..pxelinux, is_required: true }))
  expect option_codes(reply.packet) == [53, 67, 1, 3]
  expect boot_file_in(reply.packet) == "pxelinux.0" and has_everything(reply)
}

test "a boot file that isn't wanted isn't copied" {
  reply = answered([listing([1, 3])], table_with(pxelinux))
  expect option_codes(reply.packet) == [53, 1, 3] and boot_file_in(reply.packet) == ""
  expect reply.left_out == [] and reply.not_asked_for == [67]
}

test "the daemon's own boot file is never changed" {
  head = Header { boot_file: copy "rescue.0".bytes }
  reply = answered([listing([1, 3, 67])], table_with(pxelinux), head)
  expect reply.packet.size == 300 and option_codes(reply.packet) == [53, 1, 3, 67]
  expect boot_file_in(reply.packet) == "rescue.0" and has_everything(reply)
  expect read_reply(reply.packet).value_of(67) == pxelinux.value
}

test "only a value that can be a name is copied" {
  longest = "a".repeat(127)
  too_long = "a".repeat(128)
  cases: List<(Str, Int, Str)> = [
    ("a", 300, "a"),
    (longest, 385, longest),
    (too_long, 386, ""),
    ("", 300, ""),
    ("pxelinux.0\u{0}", 300, ""),
    ("pxe\u{0}linux.0", 300, ""),
  ]
  for (value, size, name) in cases {
    reply = answered([listing([1, 3, 67])], table_with(Answer { code: 67, value }))
    expect reply.packet.size == size and option_codes(reply.packet) == [53, 1, 3, 67]
    expect boot_file_in(reply.packet) == name and has_everything(reply)
  }
}

test "a copied name keeps optional answers out of its field" {
  table = [required(53, 1), pxelinux, optional(121, 250), optional(17, 40), optional(119, 100)]
  reply = answered([listing([17, 67, 119, 121])], table)
  expect reply.packet.size == 511 and boot_file_in(reply.packet) == "pxelinux.0"
  expect option_codes(reply.packet) == [53, 67, 121, 52]
  expect server_name_pieces(reply.packet) == [(17, 40)]
  expect reply.left_out == [119] and reply.not_asked_for == []
}

test "the name is in the header even if option 67 is left out" {
  table = [required(53, 1), optional(121, 255), optional(17, 40), pxelinux]
  reply = answered([listing([17, 67, 121])], table, Header { server_name: copy "boot".bytes })
  expect reply.packet.size == 543 and option_codes(reply.packet) == [53, 17, 121]
  expect boot_file_in(reply.packet) == "pxelinux.0"
  expect reply.left_out == [67] and reply.not_asked_for == []
}

test "option 66 isn't copied, and pack_reply copies nothing" {
  table = [required(53, 1), Answer { code: 66, value: "10.0.0.2" }, pxelinux]
  reply = answered([listing([66, 67])], table)
  expect reply.packet.size == 300 and option_codes(reply.packet) == [53, 66, 67]
  expect header_in(reply) == Header { boot_file: pxelinux.value }
  expect has_everything(reply)

  packed = pack_reply(Header {}, table, smallest)
  expect packed.packet[240..] == reply.packet[240..] and boot_file_in(packed.packet) == ""
}

// These overflow the options field. The server name field takes a value of up to 61 bytes.
fn overflowing(boot_file: Answer, size: Size) -> List<Answer> {
  [required(53, 1), required(17, 255), required(43, size), boot_file]
}

test "the name doesn't cost the client its reply" {
  boot_file = Answer { ..pxelinux, is_required: each(false, true) }
  asked = [listing([67])]
  expect boot_file_in(answered(asked, overflowing(boot_file, 61)).packet) == "pxelinux.0"

  reply = answered(asked, overflowing(boot_file, 62))
  expect option_codes(reply.packet) == [53, 17, 67, 52] and has_everything(reply)
  expect boot_file_pieces(reply.packet) == [(43, 62)]

  expect answered(asked, overflowing(boot_file, 126)) fails :no_room
}

test "the name is copied if cutting a required answer frees its field" {
  reply = answered([], overflowing(pxelinux, 62), joins_pieces: true)
  expect boot_file_in(reply.packet) == "pxelinux.0" and has_everything(reply)
}

// These fit in the options field, and relay information may move 43 to the boot file field.
fn nearly_full(boot_file: Answer) -> List<Answer> {
  [required(53, 1), required(17, 200), required(43, 70), boot_file]
}

test "the name doesn't take the room of relay information" {
  boot_file = Answer { ..pxelinux, is_required: each(false, true) }
  beside = answered([optional(82, 25)], nearly_full(boot_file))
  expect boot_file_in(beside.packet) == "pxelinux.0" and has_everything(beside)

  instead = answered([optional(82, 40)], nearly_full(boot_file))
  expect option_codes(instead.packet) == [53, 17, 67, 52, 82] and has_everything(instead)
  expect boot_file_pieces(instead.packet) == [(43, 70)]
}

test "relay information that has no room anyway doesn't keep the name out" {
  reply = answered([optional(82, 98)], nearly_full(pxelinux))
  expect boot_file_in(reply.packet) == "pxelinux.0" and reply.left_out == [82]
}

test "as relay information grows, it takes the room of option 67 and then the name's field" {
  table = [offer, required(17, 200), required(43, 70), pxelinux]
  beside = answered([optional(82, 28)], table)
  expect beside.packet.size == 548 and option_codes(beside.packet) == [53, 17, 43, 82]
  expect header_in(beside) == pxelinux_header and not beside.boot_file_not_in_header
  expect beside.left_out == [67] and beside.not_asked_for == []

  instead = answered([optional(82, 29)], table)
  expect instead.packet.size == 492 and option_codes(instead.packet) == [53, 17, 67, 52, 82]
  expect boot_file_pieces(instead.packet) == [(43, 70)]
  expect has_everything(instead) and instead.boot_file_not_in_header

  largest = answered([optional(82, 97)], table)
  expect largest.packet.size == 548 and option_codes(largest.packet) == [53, 17, 52, 82]
  expect boot_file_pieces(largest.packet) == [(43, 70), (67, 10)]
  expect has_everything(largest) and largest.boot_file_not_in_header
}

test "a reply can lose both the name and its relay information, and still get its flag" {
  relayed = Header { relay_address: [10, 4, 0, 1] }
  cases: List<(Answer, Header, u16)> = [
    (offer, Header {}, 0),
    (Answer { ..offer, value: [6] }, relayed, 0x8000),
  ]
  for (message_type, head, flags) in cases {
    table = [message_type, required(17, 255), required(43, 100), pxelinux]
    reply = answered([optional(82, 60)], table, head)
    expect reply.packet.size == 516 and option_codes(reply.packet) == [53, 17, 67, 52]
    expect boot_file_pieces(reply.packet) == [(43, 100)]
    expect reply.left_out == [82] and reply.not_asked_for == [] and reply.boot_file_not_in_header
    expect header_in(reply) == Header { ..head, flags }
  }
}

test "the identifier is optional, so the name can take its room" {
  reply = answered([optional(61, 70)], nearly_full(pxelinux))
  expect boot_file_in(reply.packet) == "pxelinux.0" and reply.left_out == [61]
}

test "the daemon is told when relay information keeps the name out of the header" {
  head = Header { server_name: copy "boot".bytes }
  table = [
    required(53, 1),
    required(54, 4),
    required(51, 4),
    Answer { ..pxelinux, is_required: true },
    required(121, 208),
    required(17, 60),
  ]
  direct = answered([], table, head)
  expect direct.packet.size == 540 and boot_file_in(direct.packet) == "pxelinux.0"
  expect has_everything(direct) and not direct.boot_file_not_in_header

  relayed = answered([optional(82, 13)], table, head)
  expect relayed.packet.size == 496 and boot_file_pieces(relayed.packet) == [(17, 60)]
  expect has_everything(relayed) and relayed.boot_file_not_in_header
}

test "it's told of a value that can't be a name, if that's wanted and the header has none" {
  too_long = "a".repeat(128)
  value: Str = each("pxelinux.0\u{0}", too_long[..], "")
  table = [required(53, 1), Answer { code: 67, value }]
  wanted = answered([], table)
  expect has_everything(wanted) and wanted.boot_file_not_in_header

  unwanted = answered([listing([1, 3])], table)
  expect unwanted.not_asked_for == [67] and not unwanted.boot_file_not_in_header

  named = answered([], table, Header { boot_file: copy "rescue.0".bytes })
  expect has_everything(named) and not named.boot_file_not_in_header
}

test "leaving out option 67 only counts if its name isn't in the header either" {
  table = [required(53, 1), required(121, 255), required(17, 45)]
  copied = answered([], table + [pxelinux])
  expect copied.left_out == [67] and not copied.boot_file_not_in_header

  too_long = answered([], table + [optional(67, 256)])
  expect too_long.left_out == [67] and too_long.boot_file_not_in_header
}

test "a table without option 67 has no boot file to miss" {
  reply = answered(each([listing([67])], [listing([])]), [required(53, 1)], send_anyway: [67])
  expect has_everything(reply) and not reply.boot_file_not_in_header
}
