// Compares answer_request with its rules, on replies that are close to full. The model of the
// packer says what has room. What's included has to be placed and cut as pack_reply would do it.

import random
import /dhcp { pack_reply, read_reply }
import /src/calls { Answered }
import /src/header { Header }
import /src/layout { Answer }
import /src/message { Message }
import ./answers { optional }
import ./model { Case, has_room, needs_pieces, pieces_by_field }
import ./requests { answered, header_in, listing }

// The case has the header, the table and the limit that the reply has to keep to.
data Call { case: Case, echoes: List<Answer>, asked: List<u8>, send_anyway: List<u8> }

// Draws mostly from the table's own codes, with repeats.
fn random_list(edit rng: random.Rng, table: [Answer], most: Int) -> List<u8> {
  var list = List<u8>()
  for _ in 0..rng.below(most + 1) {
    list.push(match rng.below(8) {
      0 => u8(rng.below(256))
      1 => u8([0, 1, 3, 52, 53, 61, 82, 255][rng.below(8)])
      else => table[rng.below(table.size)].code
    })
  }

  list
}

// An offer, an acknowledgment and a refusal.
const message_types: List<u8> = [2, 5, 6]

fn random_call(edit rng: random.Rng) -> Call {
  var case = model.random_case(edit rng), echoes = List<Answer>()
  case.answers.retain(answer => answer.code is not 53 | 61 | 82)
  case.head.flags = u16(rng.below(0x1_0000))
  case.head.relay_address[rng.below(4)] = u8(rng.below(3))
  at = rng.below(message_types.size)
  message_type = Answer {
    code: 53,
    value: message_types[at..at + 1],
    is_required: rng.below(2) == 0,
  }

  case.answers.insert(rng.below(case.answers.size + 1), message_type)

  // A mask and routers are only both in a few of the packer's cases.
  for code in [u8(1), 3] {
    if rng.below(2) == 0 and not case.answers.any(answer => answer.code == code) {
      case.answers.insert(rng.below(case.answers.size + 1), optional(code, 4))
    }
  }

  for code in [u8(82), 61] {
    size = rng.below([1, 20, 64, 130, 400][rng.below(5)])
    if rng.below(3) > 0 {
      echoes.push(Answer { ..optional(code, size), is_required: code == 82 })
    }
  }

  asked = random_list(edit rng, case.answers, 20)
  send_anyway = random_list(edit rng, case.answers, 3)
  Call { case, echoes, asked, send_anyway }
}

// Makes one of the answers option 67. Most keep their size, so the reply is still close to full.
fn random_call_with_boot_file(edit rng: random.Rng) -> Call {
  var call = random_call(edit rng)
  call.case.answers.retain(answer => answer.code != 67)
  at = rng.below(call.case.answers.size)
  replaced = call.case.answers[at]
  value: [u8] = match rng.below(8) {
    0 => "pxelinux.0\u{0}"
    1 => optional(67, [0, 1, 127, 128][rng.below(4)]).value
    else => optional(67, min(replaced.value.size, 127)).value
  }

  call.case.answers.insert(at, Answer { code: 67, value, is_required: rng.below(4) == 0 })
  if replaced.code != 53 { _ = call.case.answers.remove(at + 1) }
  if rng.below(2) == 0 { call.asked.push(67) }
  call
}

// The limit is the client's half of the times that it can be, and otherwise the network's.
fn reply_to(call: Call, table: [Answer]) -> Answered {
  client = call.case.client
  is_clients = client.size_limit >= 548 and client.size_limit % 2 == 0
  takes: u16 = if is_clients { client.size_limit + 28 } else { 65_535 }
  takes_bytes = takes.be_bytes()
  options = call.echoes + [listing(call.asked), Answer { code: 57, value: takes_bytes }]
  max_payload: u16 = if is_clients { 65_535 } else { client.size_limit }
  answered(options, table, call.case.head, call.send_anyway, max_payload, client.joins_pieces)
}

fn is_unwanted(answer: Answer, call: Call) -> Bool {
  not answer.is_required
    and answer.code != 53
    and call.asked.size > 0
    and not (call.asked + call.send_anyway).has(answer.code)
}

// Returns a field's pieces in the order that the client should get them.
fn in_clients_order(pieces: [(Int, Int)], call: Call) -> List<(Int, Int)> {
  table = call.case.answers
  optional_codes = table.filter(answer => not answer.is_required).map(answer => answer.code)
  order = concat([
    [53],
    table.filter(answer => answer.is_required).map(answer => answer.code),
    [61],
    call.asked.filter(code => optional_codes.has(code)),
    optional_codes,
    [52, 82],
  ])

  var sorted = pieces.sorted_by(piece => order.find(u8(piece.0)) else panic("it wasn't given"))
  if sorted.find_where(piece => piece.0 == 3) is some(routers) {
    rest = sorted.split_off(routers)
    sorted += rest.filter(piece => piece.0 == 1) + rest.filter(piece => piece.0 != 1)
  }

  sorted
}

// Returns what a client reads from a reply, apart from the order of its options.
fn contents(packet: [u8]) -> Message {
  var message = read_reply(packet)
  message.options.sort_by(option => option.code)
  message
}

// Returns the header to send. An empty boot file is filled from a wanted 67, unless that would take
// the room of something required.
fn sent_header(case: Case) -> Header {
  answer = case.answers.first_where(answer => answer.code == 67) else return case.head
  is_name = 1 <= answer.value.size <= 127 and answer.value.all(byte => byte != 0)
  if not is_name or case.head.boot_file.size > 0 { return case.head }

  named = Case { ..case, head: Header { ..case.head, boot_file: answer.value } }
  if has_room(case.answers.filter(other => other.is_required), named) {
    named.head
  } else {
    case.head
  }
}

fn check(call: Call) {
  table = call.case.answers
  wanted = table.filter(answer => not is_unwanted(answer, call))
  message_type = table.first_where(answer => answer.code == 53) else panic("it's always drawn")
  own = Case {
    ..call.case,
    answers: [Answer { ..message_type, is_required: true }]
      + wanted.filter(answer => answer.code != 53),
  }

  own_required = own.answers.filter(answer => answer.is_required)
  if own_required.first_where(answer => needs_pieces(answer, own.client.joins_pieces))
      is some(long) {
    expect reply_to(call, table) fails :needs_pieces(long.code)
    return
  }

  if not has_room(own_required, own) {
    expect reply_to(call, table) fails :no_room
    return
  }

  var case = Case { ..own, answers: call.echoes + own.answers }, left_out = List<u8>()
  if not has_room(case.answers.filter(answer => answer.is_required), case) {
    case.answers.retain(answer => answer.code != 82)
    left_out.push(82)
  }

  case.head = sent_header(case)
  is_relayed = case.head.relay_address.any(byte => byte != 0)
  if message_type.value == [6] and is_relayed { case.head.flags |= 0x8000 }
  model.check(case)
  by_hand = pack_reply(case.head, case.answers, case.client)
  reply = reply_to(call, table)
  expect reply.left_out == left_out + by_hand.left_out
  expect reply.not_asked_for
    == table.filter(answer => is_unwanted(answer, call)).map(answer => answer.code)
  expect reply.boot_file_not_in_header
    == (wanted.any(answer => answer.code == 67) and header_in(reply).boot_file == [])
  expect reply.packet.size == by_hand.packet.size
  expect contents(reply.packet) == contents(by_hand.packet)
  expect pieces_by_field(reply.packet, case)
    == pieces_by_field(by_hand.packet, case).map(pieces => in_clients_order(pieces, call))

  // An unwanted answer leaves no trace in the packet.
  expect reply_to(call, wanted).packet == reply.packet
}

test "answers that nearly fill a reply keep every rule" (seed: u64) {
  var rng = random.new(seed)
  for _ in 0..50 { check(random_call(edit rng)) }
}

test "so do those with a boot file among them" (seed: u64) {
  var rng = random.new(seed)
  for _ in 0..50 { check(random_call_with_boot_file(edit rng)) }
}
