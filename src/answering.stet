// The steps of answering a request from the daemon's whole table.

part proofs/answering

import ./answering_rules
import ./calls { Answered, Client, Packed }
import ./codes
import ./format
import ./header { Header }
import ./layout { Answer }
import ./message { Message }
import ./reply
import ./rules

// The message type that refuses a client's request.
const dhcp_nak: u8 = 6

// A packed reply, and whether a wanted boot file is missing from its header.
pub data Sent { packed: Packed, boot_file_not_in_header: Bool }

// Returns what the reply should have apart from relay information, most important first.
pub fn wanted(request: Message, answers: [Answer], send_anyway: [u8]) -> List<Answer> {
  claim result == answering_rules.wanted(request, answers, send_anyway)

  var first = List<Answer>()
  if answers.first_where(answer => answer.code == codes.message_type) is some(message_type) {
    first.push(Answer { ..message_type, is_required: true })
  }

  if request.value_of(codes.client_identifier) is some(value) {
    first.push(Answer { code: codes.client_identifier, value })
  }

  asked = request_list(request)
  first + answers.filter(
    answer => answer.code != codes.message_type and is_wanted(answer, asked, send_anyway)
  )
}

pub fn not_asked_for(request: Message, answers: [Answer], send_anyway: [u8]) -> List<u8> {
  claim result == answering_rules.unwanted_codes(request, answers, send_anyway)

  asked = request_list(request)
  answers.filter(answer => not is_wanted(answer, asked, send_anyway)).map(answer => answer.code)
}

fn is_wanted(answer: Answer, asked: [u8], send_anyway: [u8]) -> Bool {
  answer.is_required
    or answer.code == codes.message_type
    or asked.is_empty()
    or asked.has(answer.code)
    or send_anyway.has(answer.code)
}

fn request_list(request: Message) -> [u8] { request.value_of(codes.request_list) else [] }

// Packs the wanted answers in the client's order, with the request's relay information. That counts
// as required, but a reply without it is better than none (RFC 3046, section 2.2). Returns none if
// the daemon's own required answers have no room.
//
// Only the packer says what has room. It's asked for the best reply first, and then for lesser
// ones. That costs little, since it gives up before it looks at any optional answer.
pub fn pack(request: Message, head: Header, wanted: [Answer], client: Client) -> Sent? {
  proved require rules.is_valid_call(head, wanted, client)
  proved require every answer in wanted { answer.code != 82 }
  proved require rules.first_required_too_long(wanted, client.joins_pieces) is none
  claim (result is not none) == answering_rules.required_have_room(wanted, head, client)

  spec all = answering_rules.echo(request, 82) + wanted
  spec relay_fits = answering_rules.required_have_room(all, head, client)
  spec offered = if relay_fits { all } else { wanted }
  spec sent_head = answering_rules.sent_header(head, offered, client)
  spec order = answering_rules.preferred(request)
  claim if result is some(sent) {
    rules.is_packed_from(sent.packed, sent_head, offered, client, order)
      and rules.accounts_for(sent.packed.packet, sent.packed.left_out, all)
      and rules.is_in_given_order(sent.packed.left_out, all)
      and sent.packed.left_out.has(82) == not relay_fits
      and sent.boot_file_not_in_header == answering_rules.lacks_boot_file(sent_head, offered)
  }

  preferred = [codes.client_identifier] + request_list(request)
  relay = relay_echo(request) else return fill_in_and_pack(head, wanted, client, preferred)
  proof relay_only_takes_room(
    relay,
    wanted,
    rules.free_bytes(head, Int(client.size_limit)),
    client.joins_pieces,
  )
  if fill_in_and_pack(head, [relay] + wanted, client, preferred) is some(sent) { return sent }

  without = try fill_in_and_pack(head, wanted, client, preferred)
  proof listing_relay_changes_nothing(without.packed.left_out, relay, wanted)
  left_out = [relay.code] + without.packed.left_out
  Sent { ..without, packed: Packed { ..without.packed, left_out } }
}

fn relay_echo(request: Message) -> Answer? {
  value = try request.value_of(codes.relay_information)
  Answer { code: codes.relay_information, value, is_required: true }
}

// Packs these answers, with the flags and the boot file that they call for in the header.
//
// Older boot ROMs never read option 67, so it goes in a header that has no boot file. The name
// keeps options out of its field, and is given up if the required answers would then have no room.
fn fill_in_and_pack(head: Header, answers: [Answer], client: Client, preferred: [u8]) -> Sent? {
  proved require rules.is_valid_call(head, answers, client)
  proved require rules.first_required_too_long(answers, client.joins_pieces) is none
  claim (result is not none) == answering_rules.required_have_room(answers, head, client)

  spec sent_head = answering_rules.sent_header(head, answers, client)
  claim if result is some(sent) {
    reply.pack(sent_head, answers, client, preferred) returns _
      and reply.pack(sent_head, answers, client, preferred) == sent.packed
      and sent.boot_file_not_in_header == answering_rules.lacks_boot_file(sent_head, answers)
  }

  flags = flags_for(head, answers)
  missing = missing_boot_file(head, answers)
  if missing is some(boot_file) and can_be_name(boot_file) {
    if reply.pack(Header { ..head, flags, boot_file }, answers, client, preferred) is some(packed) {
      return Sent { packed, boot_file_not_in_header: false }
    }
  }

  packed = try reply.pack(Header { ..head, flags }, answers, client, preferred)
  Sent { packed, boot_file_not_in_header: missing is not none }
}

// Returns the value of option 67, if it's among the answers and the header has no boot file.
fn missing_boot_file(head: Header, answers: [Answer]) -> [u8]? {
  if not head.boot_file.is_empty() { return none }
  answers.first_where(answer => answer.code == codes.boot_file)?.value
}

fn can_be_name(boot_file: [u8]) -> Bool {
  not boot_file.is_empty() and header.is_valid_name(boot_file, header.boot_file_room)
}

// A client that's refused may not have the address that it thinks it has, so its relay has to
// broadcast the refusal (RFC 2131, section 4.3.2).
fn flags_for(head: Header, answers: [Answer]) -> u16 {
  claim result == answering_rules.sent_flags(head, answers)

  is_nak = answers.any(answer => answer.code == codes.message_type and answer.value == [dhcp_nak])
  is_relayed = head.relay_address != [0, 0, 0, 0]
  if is_nak and is_relayed { head.flags | header.broadcast_flag } else { head.flags }
}
