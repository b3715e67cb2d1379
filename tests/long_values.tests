// Values of over 255 bytes, which can only be sent in pieces.

import /dhcp { pack_reply }
import /src/calls { Client }
import /src/header { Header }
import /src/layout { Answer }
import ./answers { joiner, optional, pxelinux_header, required, smallest }
import ./packets { option_pieces, server_name_pieces }

const one_frame = Client { size_limit: 1472 }

fn offer_with_40_routes() -> List<Answer> {
  [
    required(53, 1),
    required(54, 4),
    required(51, 4),
    required(1, 4),
    optional(3, 4),
    optional(121, 280),
    optional(6, 8),
    optional(15, 23),
    optional(17, 34),
  ]
}

test "a boot ROM gets its root path, and no broken routes" {
  packed = pack_reply(pxelinux_header, offer_with_40_routes(), smallest)
  expect packed.left_out == [121] and packed.packet.size == 339
  expect option_pieces(packed.packet)
    == [(53, 1), (54, 4), (51, 4), (1, 4), (3, 4), (6, 8), (15, 23), (17, 34)]
}

test "a client that joins pieces gets the routes" {
  packed = pack_reply(pxelinux_header, offer_with_40_routes(), joiner)
  expect packed.left_out == [17] and packed.packet.size == 527
  expect option_pieces(packed.packet).has((121, 219))
  expect server_name_pieces(packed.packet) == [(121, 61)]
}

test "255 bytes go to any client, and 256 only to one that joins pieces" {
  whole = pack_reply(pxelinux_header, [required(53, 1), optional(43, 255)], one_frame)
  expect whole.packet.size == 501 and option_pieces(whole.packet) == [(53, 1), (43, 255)]

  answers = [required(53, 1), optional(43, 256)]
  without = pack_reply(pxelinux_header, answers, one_frame)
  expect without.left_out == [43] and without.packet.size == 300
  expect without.packet == pack_reply(pxelinux_header, [required(53, 1)], one_frame).packet

  cut = pack_reply(pxelinux_header, answers, Client { ..one_frame, joins_pieces: true })
  expect cut.packet.size == 504 and option_pieces(cut.packet) == [(53, 1), (43, 255), (43, 1)]
}

test "a long value is listed in its place among those that had no room" {
  answers = [
    required(53, 1),
    optional(17, 255),
    optional(15, 70),
    optional(43, 256),
    optional(6, 4),
    optional(12, 70),
  ]

  packed = pack_reply(pxelinux_header, answers, smallest)
  expect packed.left_out == [15, 43, 12] and packed.packet.size == 507
  expect option_pieces(packed.packet) == [(53, 1), (17, 255), (6, 4)]
}

test "there's no reply if a required value would need pieces" {
  answers = [required(53, 1), required(43, 300)]
  expect pack_reply(pxelinux_header, answers, one_frame) fails :needs_pieces(43)
}

test "a mistake in the call is named before a value that would need pieces" {
  answers = [required(53, 1), required(43, 300)]
  expect pack_reply(pxelinux_header, answers + [required(53, 1)], one_frame) fails :repeated_code(
    53
  )
  expect pack_reply(pxelinux_header, answers + [optional(52, 300)], one_frame) fails :reserved_code(
    52
  )
  expect pack_reply(Header { hardware_size: 17 }, answers, one_frame) fails :bad_hardware_size
  expect pack_reply(pxelinux_header, answers, Client { size_limit: 299 }) fails :limit_too_small
}

test "the first value that would need pieces is named, and not the lack of room" {
  answers = [required(53, 1), required(43, 300), required(17, 256)]
  expect pack_reply(pxelinux_header, answers, smallest) fails :needs_pieces(43)
  expect pack_reply(pxelinux_header, answers, joiner) fails :no_room
}

test "long relay information goes in pieces for any client" {
  relay = each(required(82, 300), optional(82, 300))
  packed = pack_reply(pxelinux_header, [relay, required(53, 1)], one_frame)
  expect packed.left_out == [] and packed.packet.size == 548
  expect option_pieces(packed.packet) == [(53, 1), (82, 255), (82, 45)]
}
