// Laws about several calls together, which call the exports as a daemon would.

import ./dhcp {
  answer_request, find_option, pack_reply, read_reply, read_request, reply_header, size_limit,
  sub_options,
}
import ./src/answering
import ./src/answering_rules
import ./src/calls { Client }
import ./src/format
import ./src/header { Header }
import ./src/layout { Answer }
import ./src/message { Message }
import ./src/nested { BadNesting }
import ./src/rules

// Decoding a reply gives back exactly the included values, whichever option is asked for.
pub fn options_read_back(head: Header, answers: [Answer], client: Client, code: u8) -> Bool {
  claim result

  packed = pack_reply(head, answers, client) catch _ { return true }
  message = read_reply(packed.packet) catch _ { return false }
  found = find_option(message, code)
  answer = answers.first_where(answer => answer.code == code) else return found is none
  if packed.left_out.has(code) {
    found is none and not answer.is_required
  } else {
    found == answer.value
  }
}

// Decoding a reply gives back its header, with the boot file and the server name.
pub fn header_reads_back(head: Header, answers: [Answer], client: Client) -> Bool {
  claim result

  packed = pack_reply(head, answers, client) catch _ { return true }
  message = read_reply(packed.packet) catch _ { return false }
  message.header == head
}

// Optional answers never cost a client its reply.
pub fn optional_answers_do_no_harm(head: Header, answers: [Answer], client: Client) -> Bool {
  claim result

  _ = pack_reply(head, answers.filter(answer => answer.is_required), client) catch _ { return true }
  _ = pack_reply(head, answers, client) catch e { return e is not :no_room | :needs_pieces(_) }
  true
}

// The daemon finds each of a request's options whole, and finds none that wasn't sent.
pub fn option_in_request(packet: [u8], code: u8) -> List<u8>? {
  claim (result is not none) == (format.is_message(packet, 1) and format.has_option(packet, code))
  claim if result is some(value) { value == format.option_value(packet, code) }

  request = read_request(packet) catch _ { return none }
  copy try find_option(request, code)
}

// The sub-options that a message gives for relay information never come from more than one piece,
// and those of one well-formed piece are always given.
pub fn fault_in_relay_information(packet: [u8], is_request: Bool) -> BadNesting? {
  claim if format.is_message(packet, if is_request { 1 } else { 2 }) {
    if format.is_cut(packet, 82) {
      result is some(:in_pieces)
    } else if format.is_plain(format.option_value(packet, 82)) {
      result is none
    } else {
      result is some(:truncated)
    }
  }

  message = (if is_request { read_request(packet) } else { read_reply(packet) }) catch _ {
    return none
  }

  _ = sub_options(message, 82) catch fault { return fault }
  none
}

// A reply that starts from `reply_header` can reach the client that asked, and be known by it.
pub fn reply_to(packet: [u8], answers: [Answer], client: Client) -> List<u8>? {
  // It has the request's htype and hlen, xid, flags, and giaddr and chaddr.
  claim if result is some(sent) {
    sent[1..3] == packet[1..3]
      and sent[4..8] == packet[4..8]
      and sent[10..12] == packet[10..12]
      and sent[24..44] == packet[24..44]
  }

  // Its hops, secs and other addresses are zero.
  claim if result is some(sent) {
    every at in 3..24 { at is 4..=7 | 10 | 11 or sent[at] == 0 }
  }

  // Nothing in a request's header can have its reply refused.
  claim if format.is_message(packet, 1) and answers.is_empty() and client.size_limit >= 300 {
    result is not none
  }

  request = read_request(packet) catch _ { return none }
  packed = pack_reply(reply_header(request), answers, client) catch _ { return none }
  packed.packet
}

// Taking the answers that weren't asked for out of the table leaves the packet as it was.
pub fn unwanted_answers_leave_no_trace(
  request: Message,
  head: Header,
  answers: [Answer],
  send_anyway: [u8],
  max_payload: u16,
  joins_pieces: Bool,
) -> Bool {
  claim result

  whole = answer_request(request, head, answers, send_anyway, max_payload, joins_pieces) catch _ {
    return true
  }

  fewer = answers.filter(answer => not whole.not_asked_for.has(answer.code))
  proof answering.only_wanted_answers_count(request, answers, send_anyway)
  prove answering.wanted(request, fewer, send_anyway)
    == answering.wanted(request, answers, send_anyway)
  proof answering.wanted_are_valid(request, answers, send_anyway, joins_pieces)
  proof answering.wanted_are_valid(request, fewer, send_anyway, joins_pieces)
  again = answer_request(request, head, fewer, send_anyway, max_payload, joins_pieces) catch _ {
    return false
  }

  again.packet == whole.packet
}

// A wanted option 67 gets the reply and the lists that the daemon would get by putting it in an
// empty header itself, unless that would lose the reply or its relay information.
pub fn copying_is_like_naming_by_hand(
  request: Message,
  head: Header,
  answers: [Answer],
  send_anyway: [u8],
  max_payload: u16,
  joins_pieces: Bool,
) -> Bool {
  claim result

  answer = answers.first_where(answer => answer.code == 67) else return true
  if not head.boot_file.is_empty() { return true }

  named = Header { ..head, boot_file: answer.value }
  by_hand = answer_request(
    request, named, answers, send_anyway, max_payload, joins_pieces,
  ) catch _ {
    return true
  }

  if by_hand.not_asked_for.has(67) { return true }

  proof answering.wanted_are_valid(request, answers, send_anyway, joins_pieces)
  prove answering_rules.has_message_type(answers)
  prove rules.has_room(
    answering_rules.own_required(answers),
    rules.free_bytes(head, Int(min(size_limit(request), max_payload))),
    joins_pieces,
  )
  copied = answer_request(request, head, answers, send_anyway, max_payload, joins_pieces) catch _ {
    return false
  }

  if by_hand.left_out.has(82) and not copied.left_out.has(82) { return true }

  spec client = Client { size_limit: min(size_limit(request), max_payload), joins_pieces }
  spec wanted = answering.wanted(request, answers, send_anyway)
  proof answering.boot_file_is_from_table(request, answers, send_anyway)
  prove wanted.first_where(other => other.code == 67) == answer
  proof if answer.value.size > 0 {
    answering.copying_packs_the_same(request, head, named, wanted, client)
  }

  prove copied.packet == by_hand.packet
  prove copied.left_out == by_hand.left_out
  copied == by_hand
}
