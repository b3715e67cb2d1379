// Which of a table's answers a request gets, and in what order.

import /dhcp { answer_request }
import /src/header { Header }
import /src/layout { Answer }
import ./answers { optional, required }
import ./packets { option_codes, option_pieces }
import ./requests { answered, listing, request_with }

const takes_1500 = Answer { code: 57, value: [5, 220] }

test "room goes by the daemon's order, and each field by the client's" {
  answers = [
    required(53, 1),
    optional(17, 200),
    optional(1, 4),
    optional(3, 4),
    optional(6, 8),
    optional(43, 200),
    optional(12, 10),
  ]
  reply = answered([listing([43, 6, 3, 12, 17, 6, 1, 0, 52, 255])], answers)
  expect reply.packet.size == 480 and option_codes(reply.packet) == [53, 6, 1, 3, 12, 17]
  expect reply.left_out == [43] and reply.not_asked_for == []
}

test "what's sent anyway follows what's asked for, in the order given" {
  answers = [
    required(53, 1),
    optional(209, 4),
    optional(119, 4),
    optional(42, 4),
    optional(6, 4),
    required(51, 4),
  ]
  reply = answered([listing([6])], answers, send_anyway: [42, 99, 209, 6])
  expect option_codes(reply.packet) == [53, 51, 6, 209, 42]
  expect reply.left_out == [] and reply.not_asked_for == [119]
}

test "the message type is required and first, however it's marked" {
  reply = answered([listing([6])], [required(54, 4), optional(6, 8), optional(53, 1)])
  expect option_codes(reply.packet) == [53, 54, 6] and reply.not_asked_for == []

  // Without the message type, these would fill the options field and the server name field.
  answers = [required(17, 255), required(43, 45), required(15, 61)]
  expect answered([], answers + [optional(53, 1)]) fails :no_room
}

test "a list of codes that have no answers still counts as a list" {
  reply = answered([listing([0])], [required(53, 1), optional(15, 4), optional(6, 4)])
  expect option_codes(reply.packet) == [53] and reply.not_asked_for == [15, 6]
}

fn large_table() -> List<Answer> {
  [required(53, 1), optional(43, 300), optional(17, 255), optional(121, 255)]
}

test "a long value is only sent to a client that joins pieces" {
  options = [takes_1500, listing([17, 43, 121])]
  reply = answered(options, large_table())
  expect reply.packet.size == 758 and reply.left_out == [43]

  joined = answered(options, large_table(), joins_pieces: true)
  expect joined.packet.size == 1062 and joined.left_out == []
  expect option_pieces(joined.packet) == [(53, 1), (17, 255), (43, 255), (43, 45), (121, 255)]
}

test "the limit is the smaller of the client's and the network's" {
  asked = listing([17, 43, 121])
  reply = each(
    answered([takes_1500, asked], large_table(), max_payload: 600),
    answered([asked], large_table()),
  )
  expect reply.packet.size == 501 and reply.left_out == [43, 121]
}

test "an unwanted answer isn't asked for, whatever its size" {
  reply = answered([takes_1500, listing([17, 121])], large_table())
  expect reply.packet.size == 758 and reply.left_out == [] and reply.not_asked_for == [43]
}

test "a table needs a message type of one byte" {
  asked = [listing([6])]
  expect answered(asked, [required(54, 4)]) fails :no_message_type
  expect answered(asked, [required(53, 2), required(43, 300)]) fails :no_message_type
  expect answered(asked, [
    optional(53, 0),
    required(17, 255),
    required(43, 255),
  ]) fails :no_message_type
  expect answered(asked, []) fails :no_message_type
}

test "a bad code is refused even if its answer isn't wanted" {
  asked = [listing([6])]
  code = each(u8(0), 52, 61, 82, 255)
  expect answered(asked, [optional(code, 2)]) fails :reserved_code(code)
  expect answered(asked, [required(53, 1), optional(15, 3), optional(15, 3)]) fails :repeated_code(
    15
  )
  expect answered(asked, [required(53, 1), optional(53, 2)]) fails :repeated_code(53)
}

test "the first bad code in the table is the one that's named" {
  expect answered([], [optional(15, 3), optional(15, 3), optional(82, 2)]) fails :repeated_code(15)
  expect answered([], [optional(61, 2), optional(61, 2), optional(0, 2)]) fails :reserved_code(61)
}

test "the other refusals are pack_reply's, in its order" {
  asked = [listing([6])]
  expect answered(asked, [required(53, 1), required(43, 300)]) fails :needs_pieces(43)
  expect answered(asked, [required(53, 1)], max_payload: 299) fails :limit_too_small
  expect answered(asked, [required(53, 1)], max_payload: 300).packet.size == 300

  head = Header { hardware_size: 17 }
  expect answer_request(
    request_with(asked),
    head,
    [optional(82, 2)],
    [],
    299,
    false,
  ) fails :limit_too_small
  expect answer_request(
    request_with(asked),
    head,
    [optional(82, 2)],
    [],
    300,
    false,
  ) fails :bad_hardware_size
}
