// A limit of 548 leaves 307 bytes for options, or 304 beside option 52. The boot file field takes
// 127 more, and the server name field 63. Each option takes 2 bytes more than its value.

import /dhcp { pack_reply, read_reply }
import /src/header { Header }
import ./answers { joiner, optional, packed_whole, pxelinux_header, required, smallest }
import ./packets { boot_file_pieces, option_pieces, server_name_pieces }

test "nothing is borrowed while the options field has room" {
  packet = packed_whole([optional(17, 200), optional(43, 103)])
  expect packet[44..236].all(byte => byte == 0)
  expect option_pieces(packet) == [(17, 200), (43, 103)]
}

test "the boot file field is borrowed for the last answers" {
  packet = packed_whole([optional(17, 200), optional(6, 8), optional(43, 100)])
  expect option_pieces(packet) == [(17, 200), (6, 8), (52, 1)]
  expect boot_file_pieces(packet) == [(43, 100)]
  expect packet[44..108].all(byte => byte == 0)
}

test "all three fields can be filled to the last byte" {
  answers = [optional(15, 61), optional(43, 125), optional(17, 200), optional(6, 100)]
  packet = packed_whole(answers)
  expect packet.size == 548
  expect boot_file_pieces(packet) == [(43, 125)] and server_name_pieces(packet) == [(15, 61)]
  expect pack_reply(Header {}, answers + [optional(80, 0)], smallest).left_out == [80]
}

test "a field that holds a name isn't borrowed" {
  answers = [optional(17, 250), optional(12, 50), optional(43, 100), optional(15, 40)]
  packed = pack_reply(pxelinux_header, answers, smallest)
  expect packed.left_out == [43] and read_reply(packed.packet).header == pxelinux_header
  expect server_name_pieces(packed.packet) == [(15, 40)]

  server_name = Header { server_name: copy "boot".bytes }
  other = pack_reply(server_name, answers, smallest)
  expect other.left_out == [15] and read_reply(other.packet).header == server_name
}

test "option 52 needs room too" {
  packet = packed_whole([optional(17, 255), optional(12, 46), optional(6, 4)])
  expect option_pieces(packet) == [(17, 255), (6, 4), (52, 1)]
  expect boot_file_pieces(packet) == [(12, 46)]
}

test "a required answer stays in the options field if optional ones can make the room" {
  packet = packed_whole([optional(17, 250), optional(6, 8), optional(15, 8), required(67, 41)])
  expect option_pieces(packet) == [(67, 41), (17, 250), (52, 1)]
  expect boot_file_pieces(packet) == [(6, 8), (15, 8)]
}

test "an optional answer doesn't push a required one out of the options field" {
  packed = pack_reply(Header {}, [optional(43, 250), required(17, 100)], smallest)
  expect packed.left_out == [43] and option_pieces(packed.packet) == [(17, 100)]

  // These leave no room for option 52.
  full = pack_reply(Header {}, [required(17, 255), required(12, 46), optional(6, 4)], smallest)
  expect full.left_out == [6] and option_pieces(full.packet) == [(17, 255), (12, 46)]
}

test "an optional answer moves before a required one does, when either would make the room" {
  answers = [required(53, 1), required(17, 255), required(43, 60), required(54, 4)]
  expect boot_file_pieces(packed_whole(answers)) == [(43, 60)]

  packet = packed_whole(answers + [optional(15, 39)])
  expect option_pieces(packet) == [(53, 1), (17, 255), (54, 4), (52, 1)]
  expect boot_file_pieces(packet) == [(43, 60), (15, 39)]
}

test "required answers fit where taking the first field with room would fail" {
  _ = packed_whole([required(12, 60), required(15, 120), required(17, 150), required(43, 150)])
}

test "options 1, 51, 53, 54 and 82 never leave the options field" {
  code = each(u8(1), 51, 53, 54, 82)
  answers = [optional(17, 200), optional(43, 100), optional(code, 20)]
  packet = packed_whole(answers)
  expect option_pieces(packet).has((Int(code), 20)) and boot_file_pieces(packet) == [(43, 100)]
  expect pack_reply(
    Header {},
    [required(17, 150), required(43, 150), optional(code, 20)],
    smallest,
  ).left_out == [code]
}

test "an optional lease time or server's address is left out rather than moved" {
  code = each(u8(51), 54)
  others = [required(53, 1), required(121, 250), required(17, 45)]
  packed = pack_reply(pxelinux_header, others + [optional(code, 4), optional(6, 4)], smallest)
  expect packed.left_out == [code]
  expect packed.packet.size == 546 and server_name_pieces(packed.packet) == [(6, 4)]
}

test "there's no reply if required ones would have to move" {
  others = [required(53, 1), required(121, 227), required(17, 70)]
  expect pack_reply(
    pxelinux_header,
    others + [required(54, 4), required(51, 4)],
    smallest,
  ) fails :no_room
}

test "every other code may use either borrowed field" {
  for code in 2..255 {
    if code is 51..=54 | 82 { continue }
    others = [required(1, 200), required(53, 100)]
    expect boot_file_pieces(packed_whole(others + [optional(u8(code), 4)])) == [(code, 4)]

    packed = pack_reply(Header { boot_file: ['f'] }, others + [optional(u8(code), 4)], smallest)
    expect server_name_pieces(packed.packet) == [(code, 4)]
  }
}

test "required answers come first in a borrowed field too" {
  answers = [optional(6, 60), required(17, 255), required(1, 45), required(67, 60)]
  expect boot_file_pieces(packed_whole(answers)) == [(67, 60), (6, 60)]
}

test "relay information comes after option 52" {
  packet = packed_whole([required(82, 20), required(17, 200), optional(43, 100)])
  expect option_pieces(packet) == [(17, 200), (52, 1), (82, 20)]
}

test "a long value runs on into the header's fields" {
  packet = packed_whole([required(53, 1), required(54, 4), optional(121, 470)], joiner)
  expect option_pieces(packet) == [(53, 1), (54, 4), (121, 255), (121, 29), (52, 1)]
  expect boot_file_pieces(packet) == [(121, 125)] and server_name_pieces(packet) == [(121, 61)]
}

test "a long value only borrows the server name if it has to" {
  packet = packed_whole([optional(121, 400)], joiner)
  expect boot_file_pieces(packet) == [(121, 125)] and packet[44..108].all(byte => byte == 0)
}

test "a long value that's one byte too large leaves no trace" {
  _ = packed_whole([optional(121, 486)], joiner)
  packed = pack_reply(Header {}, [optional(121, 487)], joiner)
  expect packed.left_out == [121]
  expect packed.packet == pack_reply(Header {}, [], joiner).packet
}

test "a short value is only cut for a client that joins pieces" {
  answers = [required(17, 200), optional(43, 200)]
  expect pack_reply(Header {}, answers, smallest).left_out == [43]

  packet = packed_whole(answers, joiner)
  expect option_pieces(packet) == [(17, 200), (43, 75), (52, 1)]
  expect boot_file_pieces(packet) == [(43, 125)]
}

test "a short value isn't cut if it can move whole" {
  packet = packed_whole([optional(6, 100), optional(17, 250)], joiner)
  expect boot_file_pieces(packet) == [(6, 100)]
}

test "those that have to stay aren't cut across fields, however long" {
  code = each(u8(51), 54, 82)
  expect pack_reply(Header {}, [optional(code, 400)], joiner).left_out == [code]
}
