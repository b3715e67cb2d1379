import /dhcp { answer_request, find_option, read_nested, read_reply, read_request, sub_options }
import /src/header { Header }
import /src/nested { SubOption }
import ./answers { required }
import ./packets { request }

fn sub(code: u8, value: [u8], enterprise: u32 = 0) -> SubOption {
  SubOption { enterprise, code, value }
}

test "PXE and iPXE options may have padding and an end" {
  code = each(u8(43), 175)
  message = read_request(request([code, 11, 71, 4, 0x80, 0, 0, 0, 0, 6, 0, 255, 9]))
  expect sub_options(message, code) == [sub(71, [0x80, 0, 0, 0]), sub(6, [])]
}

test "0 and 255 are ordinary codes in relay information" {
  message = read_request(request([82, 9, 0, 1, 7, 255, 1, 8, 1, 1, 9]))
  expect sub_options(message, 82) == [sub(0, [7]), sub(255, [8]), sub(1, [9])]
}

test "each vendor's sub-options have its enterprise number" {
  groups: List<u8> = [0, 0, 0x0d, 0xe9, 5, 1, 1, 7, 255, 0, 0, 0, 0, 5, 0, 0, 0, 0, 9, 3, 1, 1, 8]
  message = read_request(request(concat([[125, 23], groups])))
  expect sub_options(message, 125) == [sub(1, [7], 3561), sub(255, [], 3561), sub(1, [8], 9)]
}

test "a sub-option may be cut anywhere by the outer option's pieces" {
  value: List<u8> = [9, 3, 'a', 'b', 'c', 10, 1, 'd']
  at = each(0..=8)
  first = concat([[52, 1, 1, 43, u8(at)], value[..at]])
  message = read_request(request(first, file: concat([[43, u8(8 - at)], value[at..]])))
  expect sub_options(message, 43) == [sub(9, "abc"), sub(10, "d")]
}

const from_relay = "\u{1}\u{6}lab4/7\u{2}\u{3}sw4"

// This ends with the start of a sub-option, which swallows the 13 bytes that the relay adds.
const from_client = "\u{1}\u{7}staff/1\u{9}\u{d}"

fn piece(code: u8, value: [u8]) -> List<u8> { concat([[code, u8(value.size)], value]) }

test "a client can't pose as another port by sending relay information of its own" {
  longest = List.filled(255, u8(0))
  forged: [u8] = each(from_client.bytes, "".bytes, longest[..], "\u{1}".bytes)
  message = read_request(request(piece(82, forged) + piece(82, from_relay)))
  expect sub_options(message, 82) fails :in_pieces

  joined = concat([forged, from_relay])
  expect find_option(message, 82) == joined[..]
  reply = answer_request(message, Header {}, [required(53, 1)], [], 1472, false)
  expect find_option(read_reply(reply.packet), 82) == joined[..]
  expect reply.left_out == [] and reply.not_asked_for == []
}

test "a later piece of relay information counts too, even if it's empty or far away" {
  packet = request(concat([piece(82, from_relay), [0, 53, 1, 1], piece(82, [])]))
  expect sub_options(read_request(packet), 82) fails :in_pieces
}

test "joined relay information can still be decoded by itself" {
  message = read_request(request(piece(82, from_client) + piece(82, from_relay)))
  expect read_nested(try find_option(message, 82), :plain)
    == [sub(1, "staff/1"), sub(9, from_relay)]
}

test "relay information in one piece is read, and so are other options in several" {
  pieces = piece(43, from_relay[..5]) + piece(82, from_relay) + piece(43, from_relay[5..])
  message = read_request(request(pieces))
  expect sub_options(message, each(u8(82), 43)) == [sub(1, "lab4/7"), sub(2, "sw4")]
  expect sub_options(read_request(request(piece(82, [1]))), 82) fails :truncated
}

test "sub-options with the same code stay apart" {
  expect read_nested([1, 1, 7, 1, 1, 8], :padded) == [sub(1, [7]), sub(1, [8])]
}

test "a sub-option can be read in its turn" {
  outer = read_nested([9, 3, 1, 1, 7], :plain)
  expect read_nested(outer[0].value, :plain) == [sub(1, [7])]
}

test "an option that wasn't sent has no sub-options, and most options aren't nested" {
  message = read_request(request([12, 2, 1, 0]))
  expect sub_options(message, 82) == []
  expect sub_options(message, 12) fails :unknown
}

test "a vendor's opaque value doesn't spoil the request" {
  message = read_request(request(concat([[53, 1, 1, 43, 4], "ACME"])))
  expect sub_options(message, 43) fails :truncated
  expect message.options.map(option => option.code) == [53, 43]
}

test "a group that's cut short is refused" {
  group: List<u8> = [0, 0, 0, 9, 3, 1, 1, 8]
  expect read_nested(group[..each(1..8)], :by_enterprise) fails :truncated
}

test "a sub-option can't run from one group into the next" {
  expect read_nested([0, 0, 0, 9, 2, 1, 5, 0, 0, 0, 9, 0], :by_enterprise) fails :truncated
}

type Short = List<u8> where it.size <= 255

test "any list of plain sub-options reads back" (items: List<(u8, Short)>) {
  var bytes = List<u8>()
  for (code, value) in items { bytes.append(concat([[code, u8(value.size)], value])) }
  found = read_nested(bytes, :plain)
  expect found.size == items.size
  for i, (code, value) in items { expect found[i] == sub(code, value) }
}

test "an enterprise number has 32 bits, and doesn't change how its group is read" {
  enterprise = each(u32(0), 4491, 0x1_0000, 0x0102_0304, 0xffff_ffff)
  group = concat([enterprise.be_bytes(), [8, 0, 1, 7, 255, 0, 1, 1, 8]])
  expect read_nested(group, :by_enterprise)
    == [sub(0, [7], enterprise), sub(255, [], enterprise), sub(1, [8], enterprise)]
}

test "a group may have 255 bytes" {
  value = List.filled(253, u8(7))
  groups = concat([[0, 0, 0, 9, 255, 1, 253], value, [0, 0, 0, 5, 2, 2, 0]])
  expect read_nested(groups, :by_enterprise) == [sub(1, value, 9), sub(2, [], 5)]
}
