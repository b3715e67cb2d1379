// Compares the packer with a slow model of the rules, on replies that are close to full. The model
// calls nothing of the library's.

import random
import /dhcp { pack_reply, read_reply }
import /src/calls { Client }
import /src/header { Header }
import /src/layout { Answer }
import ./answers { optional, smallest }
import ./packets { boot_file_pieces, option_pieces, server_name_pieces }

pub data Case {
  head: Header,
  answers: List<Answer>,
  client: Client,

  // These narrow the search, to ask whether a reply could have been arranged better.
  kept_codes: List<u8> = [],
  only_moves_whole: Bool = false,
}

// The bytes that are free in the options, boot file and server name fields.
type Free = [Int; 3]

fn free_bytes(case: Case) -> Free {
  [
    Int(case.client.size_limit) - 241,
    if case.head.boot_file.is_empty() { 127 } else { 0 },
    if case.head.server_name.is_empty() { 63 } else { 0 },
  ]
}

fn cost(answer: Answer) -> Int {
  size = answer.value.size
  size + if size <= 255 { 2 } else if size <= 510 { 4 } else { 6 }
}

// Returns whether an answer would reach the client in pieces that it may not join.
pub fn needs_pieces(answer: Answer, joins_pieces: Bool) -> Bool {
  not joins_pieces and answer.value.size > 255 and answer.code != 82
}

// Returns whether an answer has to be in the options field.
fn is_pinned(answer: Answer, case: Case) -> Bool {
  required_fit = case.answers.filter(other => other.is_required).sum(cost) <= free_bytes(case)[0]
  answer.code is 1 | 51 | 53 | 54 | 82
    or answer.value.is_empty()
    or (answer.is_required and required_fit)
    or case.kept_codes.has(answer.code)
}

// How many pieces of an answer are in each field.
type Pieces = [Int; 3]

fn ways_to_send(answer: Answer, case: Case) -> List<Pieces> {
  most = (cost(answer) - answer.value.size) / 2
  if is_pinned(answer, case) { return [[most, 0, 0]] }
  if case.only_moves_whole or not case.client.joins_pieces {
    return [[most, 0, 0], [0, 1, 0], [0, 0, 1]]
  }

  var ways = List<Pieces>()
  for count in 0..=most {
    for (file, sname) in [(0, 0), (1, 0), (0, 1), (1, 1)] { ways.push([count, file, sname]) }
  }

  ways
}

// The bytes that are free in each set of fields, where bit n of the index stands for field n.
type FreeBySet = [Int; 8]

fn total_in(set: Int, numbers: [Int; 3]) -> Int {
  numbers[0] * (set % 2) + numbers[1] * (set / 2 % 2) + numbers[2] * (set / 4)
}

// Tries every way to send every answer. It needn't try every place to cut a value, since the bytes
// can be shared among the pieces unless some set of fields has to take more than it holds (Hall's
// theorem). A set has to take its pieces' codes and sizes, and what the other pieces can't hold.
fn has_arrangement(answers: [Answer], free: FreeBySet, case: Case) -> Bool {
  if free.any(bytes => bytes < 0) or answers.sum(cost) > free[7] { return false }
  answer = answers.first() else return true
  for pieces in ways_to_send(answer, case) {
    var left = free
    for set in 0..8 {
      outside = 255 * total_in(7 - set, pieces)
      left[set] -= 2 * total_in(set, pieces) + max(answer.value.size - outside, 0)
    }

    if has_arrangement(answers[1..], left, case) { return true }
  }

  false
}

// Returns whether there's any way to send all of these.
pub fn has_room(answers: [Answer], case: Case) -> Bool {
  var free = free_bytes(case)
  if answers.sum(cost) <= free[0] { return true }

  free[0] -= 3  // Option 52 takes these.
  var by_set: FreeBySet = [0; 8]
  for set in 0..8 { by_set[set] = total_in(set, free) }

  // The search gives up sooner if it starts with the answers that have no choice.
  has_arrangement(answers.sorted_by(answer => not is_pinned(answer, case)), by_set, case)
}

// Draws from all of the codes that an answer may have, and often from those with rules of their
// own.
fn random_codes(edit rng: random.Rng, count: Int) -> List<u8> {
  var codes = List<u8>()
  while codes.size < count {
    special = [1, 3, 51, 53, 54, 82]
    code = u8(if rng.below(2) == 0 { special[rng.below(special.size)] } else { 1 + rng.below(254) })
    if code != 52 { codes.push_unique(code) }
  }

  codes
}

pub fn random_case(edit rng: random.Rng) -> Case {
  var answers = List<Answer>()
  count = 2 + rng.below(7)
  for code in random_codes(edit rng, count) {
    largest = [3, 30, 64, 64, 128, 128, 258, 520][rng.below(8)]
    answers.push(Answer { ..optional(code, rng.below(largest)), is_required: rng.below(3) == 0 })
  }

  // This puts the total within reach of the borrowed fields, and often at their very edge.
  shortfall = if rng.below(2) == 0 {
    rng.below(220)
  } else {
    [0, 63, 127, 190][rng.below(4)] - rng.below(9)
  }

  // Half of the replies have room for the values that can't be sent, and the rest are tight
  // without.
  joins_pieces = rng.below(2) == 0
  counts_all = rng.below(2) == 0
  total = answers.filter(answer => counts_all or not needs_pieces(answer, joins_pieces)).sum(cost)
  size_limit = u16(max(300, 241 + total - shortfall))
  head = Header {
    boot_file: if rng.below(4) == 0 { ['f'] } else { [] },
    server_name: if rng.below(4) == 0 { ['s'] } else { [] },
  }

  Case { head, answers, client: Client { size_limit, joins_pieces } }
}

fn check_reads_back(case: Case, packet: [u8], included: [Answer]) {
  expect 300 <= packet.size <= case.client.size_limit
  message = read_reply(packet)
  expect message.header == case.head
  expect message.options.size == included.size
  for answer in included { expect message.value_of(answer.code) == answer.value }
}

// Required answers come first, then the others, then option 52, and then relay information. Apart
// from that, they're in the order that they were given. If that has the subnet mask after the
// routers, it goes just before them.
fn check_order(pieces: [(Int, Int)], answers: [Answer]) {
  codes = pieces.map(piece => piece.0)
  var expected = codes.sorted_by(code => match answers.find_where(answer => answer.code == code) {
    none => (2, 0)
    some(i) => (if code == 82 { 3 } else if answers[i].is_required { 0 } else { 1 }, i)
  })

  if expected.find(3) is some(routers) {
    rest = expected.split_off(routers)
    expected += rest.filter(code => code == 1) + rest.filter(code => code != 1)
  }

  expect codes == expected
}

// No value is cut across fields if moving whole ones is enough. Given that, an answer only moves if
// there's no way to keep it in the options field beside the more important ones that are there.
fn check_moves(case: Case, fields: [List<(Int, Int)>], included: [Answer]) {
  var narrowed = Case { ..case, only_moves_whole: true }
  narrowed.only_moves_whole = has_room(included, narrowed)
  for answer in included {
    is_in = fields.map(pieces => pieces.any(piece => piece.0 == answer.code))
    if narrowed.only_moves_whole { expect is_in.count(is_there => is_there) == 1 }

    narrowed.kept_codes.push(answer.code)
    if is_in[1] or is_in[2] {
      expect not has_room(included, narrowed)
      _ = narrowed.kept_codes.pop()
    }
  }
}

// Returns the pieces in the options, boot file and server name fields.
pub fn pieces_by_field(packet: [u8], case: Case) -> List<List<(Int, Int)>> {
  has_borrowed_boot_file = case.head.boot_file.is_empty() and packet[108] != 0
  has_borrowed_server_name = case.head.server_name.is_empty() and packet[44] != 0
  [
    option_pieces(packet),
    if has_borrowed_boot_file { boot_file_pieces(packet) } else { [] },
    if has_borrowed_server_name { server_name_pieces(packet) } else { [] },
  ]
}

fn check_fields(case: Case, packet: [u8], included: [Answer]) {
  fields = pieces_by_field(packet, case)
  for pieces in fields { check_order(pieces, case.answers) }
  check_moves(case, fields, included)

  main = fields[0]
  borrowed = fields[1] + fields[2]
  mask_and_routers = (main + borrowed).map(piece => piece.0).filter(code => code is 1 | 3)
  expect mask_and_routers.is_sorted()
  expect borrowed.is_empty() == (included.sum(cost) <= free_bytes(case)[0])
  expect borrowed.is_empty() != main.has((52, 1))
  for answer in included {
    code = Int(answer.code)
    if is_pinned(answer, case) { expect not borrowed.any(piece => piece.0 == code) }
    if not case.client.joins_pieces and (code != 82 or answer.value.size <= 255) {
      expect (main + borrowed).count(piece => piece.0 == code) == 1
    }
  }
}

pub fn check(case: Case) {
  required = case.answers.filter(answer => answer.is_required)
  joins_pieces = case.client.joins_pieces
  if required.first_where(answer => needs_pieces(answer, joins_pieces)) is some(long) {
    expect pack_reply(case.head, case.answers, case.client) fails :needs_pieces(long.code)
    return
  }

  packed = pack_reply(case.head, case.answers, case.client) catch e {
    expect e == :no_room and not has_room(required, case)
    expect pack_reply(case.head, required, case.client) fails :no_room
    return
  }

  expect has_room(required, case)
  var included = copy required, left_out = List<u8>()
  for answer in case.answers.filter(answer => not answer.is_required) {
    if not needs_pieces(answer, joins_pieces) and has_room(included + [answer], case) {
      included.push(answer)
    } else {
      left_out.push(answer.code)
    }
  }

  expect packed.left_out == left_out
  check_reads_back(case, packed.packet, included)
  check_fields(case, packed.packet, included)

  // A value that can't be sent leaves no trace in the packet.
  sendable = case.answers.filter(answer => not needs_pieces(answer, joins_pieces))
  expect pack_reply(case.head, sendable, case.client).packet == packed.packet
}

test "replies that are nearly full keep every rule" (seed: u64) {
  var rng = random.new(seed)
  for _ in 0..100 { check(random_case(edit rng)) }
}

test "any header reads back, or is refused for a reason" (head: Header) {
  is_bad = head.hardware_size > 16
    or head.server_name.size > 63
    or head.boot_file.size > 127
    or (head.server_name + head.boot_file).has(0)

  packed = pack_reply(head, [], smallest) catch _ {
    expect is_bad
    return
  }

  expect not is_bad and read_reply(packed.packet).header == head
}
