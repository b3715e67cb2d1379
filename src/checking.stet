// Refuses a call whose reply couldn't be sent, however much room there was.

import ./answering_rules
import ./calls { Client, Refusal }
import ./codes
import ./header { Header }
import ./layout { Answer }
import ./options
import ./rules
import ./writing

// Checks a call of pack_reply.
pub fn check_call(head: Header, answers: [Answer], client: Client) fails Refusal {
  check_writable(head, answers, client)
  check_sizes(answers, client.joins_pieces)
}

// Checks a call of answer_request. That covers the answers that aren't wanted too, so that a bad
// table fails for every client alike.
pub fn check_table(head: Header, answers: [Answer], client: Client) fails Refusal {
  claim if not answering_rules.is_well_formed(head, answers, client) {
    fails Refusal(reason) and answering_rules.is_mistake(reason, head, answers, client)
  } else if not answering_rules.has_message_type(answers) {
    fails :no_message_type
  } else if rules.first_required_too_long(answers, client.joins_pieces) is some(answer) {
    fails :needs_pieces(code) and code == answer.code
  } else {
    succeeds
  }

  // The table can't have an echo's code. A refusal names the first bad code of any kind, so what
  // comes before that one is checked first.
  first_echo = answers.find_where(answer => is_echoed(answer.code)) else answers.size
  check_writable(head, answers[..first_echo], client)
  if first_echo < answers.size { fail :reserved_code(answers[first_echo].code) }

  if not answers.any(answer => answer.code == codes.message_type and answer.value.size == 1) {
    fail :no_message_type
  }

  check_sizes(answers, client.joins_pieces)
}

fn is_echoed(code: u8) -> Bool { code is codes.client_identifier | codes.relay_information }

fn check_writable(head: Header, answers: [Answer], client: Client) fails Refusal {
  claim succeeds == rules.is_valid_call(head, answers, client)
  claim not (fails :no_room or fails :needs_pieces(_) or fails :no_message_type)
  claim if fails Refusal(reason) { rules.is_reason(reason, head, answers, client) }

  if client.size_limit < writing.min_packet_size { fail :limit_too_small }
  check_header(head)
  check_codes(answers)
}

fn check_header(head: Header) fails Refusal {
  claim succeeds == header.is_sendable(head)

  if head.hardware_size > header.hardware_address_room { fail :bad_hardware_size }
  if not header.is_valid_name(head.server_name, header.server_name_room) { fail :bad_server_name }
  if not header.is_valid_name(head.boot_file, header.boot_file_room) { fail :bad_boot_file }
}

fn check_codes(answers: [Answer]) fails Refusal {
  claim succeeds == rules.has_valid_codes(answers)
  claim if fails :repeated_code(code) { rules.is_repeated(code, answers) }

  var is_seen = [false; 256]
  for i, answer in answers {
    invariant every other: u8 {
      is_seen[other] == (answers[..i].count(earlier => earlier.code == other) > 0)
    }

    code = answer.code
    if code is options.pad | codes.overload | options.end { fail :reserved_code(code) }
    if is_seen[code] { fail :repeated_code(code) }
    is_seen[code] = true
  }
}

fn check_sizes(answers: [Answer], joins_pieces: Bool) fails Refusal {
  claim if rules.first_required_too_long(answers, joins_pieces) is some(answer) {
    fails :needs_pieces(code) and code == answer.code
  } else {
    succeeds
  }

  for answer in answers {
    if answer.is_required and is_too_long(answer, joins_pieces) { fail :needs_pieces(answer.code) }
  }
}

// A client that doesn't join pieces would take one of them for the whole value. Relay information
// is for the relay that sent it, which takes it out of the reply.
pub fn is_too_long(answer: Answer, joins_pieces: Bool) -> Bool {
  answer.value.size > options.max_piece
    and not joins_pieces
    and answer.code != codes.relay_information
}
