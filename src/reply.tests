import /tests/answers { optional, pxelinux_header, required, smallest }
import /tests/packets { option_pieces, server_name_pieces }

fn packed_preferring(preferred: [u8], answers: [Answer]) -> Packed {
  pack(pxelinux_header, answers, smallest, preferred) else panic("the required answers fit")
}

test "preferred codes go by first mention, between the required answers and the rest" {
  answers = [
    optional(12, 1),
    optional(15, 1),
    optional(6, 1),
    optional(7, 1),
    required(54, 1),
    required(51, 1),
  ]
  packed = packed_preferring([51, 6, 99, 15, 6, 54], answers)
  expect option_pieces(packed.packet) == [(54, 1), (51, 1), (6, 1), (15, 1), (12, 1), (7, 1)]
}

test "a preferred code gets no more room, and no better field" {
  answers = [
    optional(17, 255),
    optional(6, 40),
    optional(15, 20),
    optional(12, 20),
    optional(43, 40),
  ]
  packed = packed_preferring([43, 12, 15, 6], answers)
  expect packed.left_out == [43]
  expect option_pieces(packed.packet) == [(6, 40), (17, 255), (52, 1)]
  expect server_name_pieces(packed.packet) == [(12, 20), (15, 20)]
}

test "preferring the routers doesn't put them before the subnet mask" {
  packed = packed_preferring([3, 6], [optional(1, 4), optional(6, 8), optional(3, 4)])
  expect option_pieces(packed.packet) == [(1, 4), (3, 4), (6, 8)]
}
