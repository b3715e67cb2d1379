// The steps of answering a request from the daemon's whole table.

part proofs/answering

import ./answering_rules
import ./calls { Answered, Client, Packed }
import ./codes
import ./format
import ./header { Header }
import ./layout { Answer }
import ./message { Message }
import ./reply
import ./rules

// The message type that refuses a client's request.
const dhcp_nak: u8 = 6

// Returns what the reply should have apart from relay information, most important first.
pub fn wanted(request: Message, answers: [Answer], send_anyway: [u8]) -> List<Answer> {
  claim result == answering_rules.wanted(request, answers, send_anyway)

  var first = List<Answer>()
  if answers.first_where(answer => answer.code == codes.message_type) is some(message_type) {
    first.push(Answer { ..message_type, is_required: true })
  }

  if request.value_of(codes.client_identifier) is some(value) {
    first.push(Answer { code: codes.client_identifier, value })
  }

  asked = request_list(request)
  first + answers.filter(
    answer => answer.code != codes.message_type and is_wanted(answer, asked, send_anyway)
  )
}

pub fn not_asked_for(request: Message, answers: [Answer], send_anyway: [u8]) -> List<u8> {
  claim result == answering_rules.unwanted_codes(request, answers, send_anyway)

  asked = request_list(request)
  answers.filter(answer => not is_wanted(answer, asked, send_anyway)).map(answer => answer.code)
}

fn is_wanted(answer: Answer, asked: [u8], send_anyway: [u8]) -> Bool {
  answer.is_required
    or answer.code == codes.message_type
    or asked.is_empty()
    or asked.has(answer.code)
    or send_anyway.has(answer.code)
}

fn request_list(request: Message) -> [u8] { request.value_of(codes.request_list) else [] }

// Older boot ROMs never read option 67, so it goes in a header that has no boot file. The name
// keeps options out of its field, and is given up if that would cost the client its reply or its
// relay information.
pub fn with_boot_file(request: Message, head: Header, wanted: [Answer], client: Client) -> Header {
  proved require rules.is_valid_call(head, wanted, client)
  claim result == answering_rules.sent_header(request, head, wanted, client)
  claim header.is_sendable(result)

  // The name makes no difference to whether there's a reply, or whether it has relay information.
  claim answering_rules.required_have_room(wanted, result, client)
    == answering_rules.required_have_room(wanted, head, client)
  spec all = answering_rules.echo(request, 82) + wanted
  claim answering_rules.required_have_room(all, result, client)
    == answering_rules.required_have_room(all, head, client)

  if not head.boot_file.is_empty() { return head }
  name = wanted.first_where(answer => answer.code == codes.boot_file)?.value else return head
  if name.is_empty() or not header.is_valid_name(name, header.boot_file_room) { return head }

  var required = wanted.filter(answer => answer.is_required)
  if relay_echo(request) is some(relay) and reply.has_room(head, [relay] + required, client) {
    required.insert(0, relay)
  }

  named = Header { ..head, boot_file: name }
  proof name_only_takes_room(request, head, named, wanted, client)
  if reply.has_room(named, required, client) { named } else { head }
}

// A client that's refused may not have the address that it thinks it has, so its relay has to
// broadcast the refusal (RFC 2131, section 4.3.2).
pub fn flags_for(head: Header, wanted: [Answer]) -> u16 {
  claim result == answering_rules.sent_flags(head, wanted)

  is_nak = wanted.any(answer => answer.code == codes.message_type and answer.value == [dhcp_nak])
  is_relayed = head.relay_address != [0, 0, 0, 0]
  if is_nak and is_relayed { head.flags | header.broadcast_flag } else { head.flags }
}

fn relay_echo(request: Message) -> Answer? {
  value = try request.value_of(codes.relay_information)
  Answer { code: codes.relay_information, value, is_required: true }
}

// Packs the wanted answers in the client's order, with the request's relay information. That counts
// as required, but a reply without it is better than none (RFC 3046, section 2.2).
pub fn pack(request: Message, head: Header, wanted: [Answer], client: Client) -> Packed? {
  proved require rules.is_valid_call(head, wanted, client)
  proved require every answer in wanted { answer.code != 82 }
  proved require rules.first_required_too_long(wanted, client.joins_pieces) is none

  spec free = rules.free_bytes(head, Int(client.size_limit))
  claim (result is not none) == rules.has_room(rules.required(wanted), free, client.joins_pieces)

  spec all = answering_rules.echo(request, 82) + wanted
  spec relay_fits = rules.has_room(rules.required(all), free, client.joins_pieces)
  spec sent = if relay_fits { all } else { wanted }
  claim if result is some(packed) {
    rules.is_packed_from(packed, head, sent, client, answering_rules.preferred(request))
      and rules.accounts_for(packed.packet, packed.left_out, all)
      and rules.is_in_given_order(packed.left_out, all)
      and packed.left_out.has(82) == not relay_fits
  }

  preferred = [codes.client_identifier] + request_list(request)
  relay = relay_echo(request) else return reply.pack(head, wanted, client, preferred)
  proof relay_only_takes_room(relay, wanted, free, client.joins_pieces)
  if reply.pack(head, [relay] + wanted, client, preferred) is some(packed) { return packed }

  without = try reply.pack(head, wanted, client, preferred)
  proof listing_relay_changes_nothing(without.left_out, relay, wanted)
  Packed { packet: without.packet, left_out: [relay.code] + without.left_out }
}
