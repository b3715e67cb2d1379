// Replies that need the last few bytes of the borrowed fields, where it matters which value is cut.
// A limit of 548 leaves 304 bytes for options beside option 52, and the header has 127 and 63 more.

import /dhcp { pack_reply }
import /src/calls { Client }
import /src/header { Header }
import ./answers { joiner, optional, packed_whole, required }
import ./packets { boot_file_pieces, option_pieces, server_name_pieces }

test "a long value's end fills one field, and another value is cut for the other" {
  packet = packed_whole([required(53, 1), optional(121, 320), optional(17, 162)], joiner)
  expect option_pieces(packet) == [(53, 1), (121, 134), (17, 162), (52, 1)]
  expect boot_file_pieces(packet) == [(121, 125)] and server_name_pieces(packet) == [(121, 61)]
}

test "the ends of two long values fill both fields to the last byte" {
  packet =
    packed_whole([optional(121, 316), optional(43, 380)], Client { ..joiner, size_limit: 758 })
  expect option_pieces(packet) == [(121, 255), (43, 255), (52, 1)]
  expect boot_file_pieces(packet) == [(43, 125)] and server_name_pieces(packet) == [(121, 61)]
}

test "a whole option fills one field, and a long value's end fills the other" {
  packet = packed_whole([optional(15, 61), optional(121, 300), optional(17, 125)], joiner)
  expect packet.size == 548 and server_name_pieces(packet) == [(15, 61)]

  other = packed_whole([optional(15, 61), optional(121, 300), required(17, 125)], joiner)
  expect boot_file_pieces(other) == [(121, 125)] and server_name_pieces(other) == [(15, 61)]
}

test "a long value with a short last piece is cut in place of a later one" {
  head = Header { server_name: ['s'] }
  packed =
    pack_reply(head, [optional(121, 300), optional(43, 500)], Client { ..joiner, size_limit: 925 })
  expect packed.left_out == [] and boot_file_pieces(packed.packet) == [(121, 125)]
}

test "whole options fill the boot file field, and a value is cut for the server name" {
  packet = packed_whole([optional(6, 125), optional(17, 200), optional(43, 161)], joiner)
  expect boot_file_pieces(packet) == [(6, 125)] and server_name_pieces(packet) == [(43, 61)]
}

test "whole options fill the server name field, and a value is cut for the boot file" {
  packet = packed_whole([optional(6, 61), optional(17, 225), optional(43, 200)], joiner)
  expect boot_file_pieces(packet) == [(43, 125)] and server_name_pieces(packet) == [(6, 61)]
}

test "options that just fill both fields have one value cut between them" {
  answers = [optional(6, 98), optional(15, 86), optional(17, 150), optional(43, 150)]
  packet = packed_whole(answers, joiner)
  expect boot_file_pieces(packet) == [(6, 98), (15, 25)]
  expect server_name_pieces(packet) == [(15, 61)]
}

test "required answers get the last bytes too" {
  _ = packed_whole([required(53, 1), required(121, 320), required(17, 162)], joiner)
  expect pack_reply(
    Header {},
    [required(53, 1), required(121, 320), required(17, 165)],
    joiner,
  ) fails :no_room
}
