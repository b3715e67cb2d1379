// What a request should get from the daemon's table, for the claims to use. None of this is
// compiled, and it calls nothing of answering.stet's.

import ./calls { Answered, Client, Refusal }
import ./header { Header }
import ./layout { Answer }
import ./message { Message }
import ./rules

// ## What's wanted

pub spec fn request_list(request: Message) -> [u8] { request.value_of(55) else [] }

pub spec fn is_wanted(answer: Answer, asked: [u8], send_anyway: [u8]) -> Bool {
  answer.is_required
    or answer.code == 53
    or asked.size == 0
    or asked.has(answer.code)
    or send_anyway.has(answer.code)
}

// The table's message type, marked as required, or nothing if it has none.
pub spec fn message_type(answers: [Answer]) -> [Answer] {
  answer = answers.first_where(answer => answer.code == 53) else return []
  [Answer { ..answer, is_required: true }]
}

// The answers that the daemon itself requires, which no request has any say in.
pub spec fn own_required(answers: [Answer]) -> [Answer] {
  message_type(answers) + answers.filter(answer => answer.code != 53 and answer.is_required)
}

// One of the request's options as an answer, or nothing if it wasn't sent.
pub spec fn echo(request: Message, code: u8) -> [Answer] {
  value = request.value_of(code) else return []
  [Answer { code, value, is_required: code == 82 }]
}

// All that's wanted apart from relay information, most important first.
pub spec fn wanted(request: Message, answers: [Answer], send_anyway: [u8]) -> [Answer] {
  message_type(answers)
    + echo(request, 61)
    + answers.filter(
      answer => answer.code != 53 and is_wanted(answer, request_list(request), send_anyway)
    )
}

pub spec fn unwanted_codes(request: Message, answers: [Answer], send_anyway: [u8]) -> [u8] {
  answers
    .filter(answer => not is_wanted(answer, request_list(request), send_anyway))
    .map(answer => answer.code)
}

// ## The header

// The header that's sent with these answers. Only its flags and its boot file can differ from those
// that were given.
pub spec fn sent_header(head: Header, answers: [Answer], client: Client) -> Header {
  Header {
    ..head,
    flags: sent_flags(head, answers),
    boot_file: sent_boot_file(head, answers, client),
  }
}

// The flags that are sent. A refusal (DHCPNAK) behind a relay gains the broadcast flag.
pub spec fn sent_flags(head: Header, answers: [Answer]) -> u16 {
  is_nak = any answer in answers { answer.code == 53 and answer.value == [6] }
  if is_nak and head.relay_address != [0, 0, 0, 0] {
    0x8000 + head.flags % 0x8000
  } else {
    head.flags
  }
}

// The boot file that's sent. An empty one is filled from an option 67 that can be a name, so long
// as the required answers still have room.
pub spec fn sent_boot_file(head: Header, answers: [Answer], client: Client) -> [u8] {
  answer = answers.first_where(answer => answer.code == 67) else return head.boot_file
  is_name = 1 <= answer.value.size <= 127 and not answer.value.has(0)
  if head.boot_file.size > 0 or not is_name { return head.boot_file }

  named = Header { ..head, boot_file: answer.value }
  if required_have_room(answers, named, client) { answer.value } else { [] }
}

// Whether option 67 is among the answers, but the header has no boot file.
pub spec fn lacks_boot_file(head: Header, answers: [Answer]) -> Bool {
  head.boot_file.size == 0 and answers.any(answer => answer.code == 67)
}

pub spec fn required_have_room(answers: [Answer], head: Header, client: Client) -> Bool {
  free = rules.free_bytes(head, Int(client.size_limit))
  rules.has_room(rules.required(answers), free, client.joins_pieces)
}

// ## The reply

// The codes that come first among a field's optional answers.
pub spec fn preferred(request: Message) -> [u8] { [61] + request_list(request) }

// Whether each answer and each echo is in the packet, whole, or on exactly one of the lists, and
// whether nothing else is in any of them.
pub spec fn accounts_for(answered: Answered, request: Message, answers: [Answer]) -> Bool {
  all = echo(request, 82) + echo(request, 61) + answers
  rules.accounts_for(answered.packet, answered.left_out + answered.not_asked_for, all)
    and every code in answered.left_out { not answered.not_asked_for.has(code) }
}

// ## Refusals

pub spec fn has_message_type(answers: [Answer]) -> Bool {
  any answer in answers { answer.code == 53 and answer.value.size == 1 }
}

// Whether the limit, the header and the whole table's codes are all as they should be.
pub spec fn is_well_formed(head: Header, answers: [Answer], client: Client) -> Bool {
  rules.is_valid_call(head, answers, client)
    and every answer in answers { answer.code is not 61 | 82 }
}

// Whether a refusal names something that's really wrong with the limit, the header or the codes.
pub spec fn is_mistake(reason: Refusal, head: Header, answers: [Answer], client: Client) -> Bool {
  match reason {
    :reserved_code(code) =>
      code is 0 | 52 | 61 | 82 | 255 and answers.any(answer => answer.code == code)
    :no_message_type | :needs_pieces(_) | :no_room => false
    else => rules.is_reason(reason, head, answers, client)
  }
}
