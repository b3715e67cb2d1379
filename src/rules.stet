// Where each answer may go, what a reply promises and when a call is refused, for the claims to
// use. None of this is compiled, and it calls nothing of the packer's.

import ./calls { Client, Packed, Refusal }
import ./format { field_has, precedes }
import ./header { Header }
import ./layout { Answer }

// The bytes that some answers take if they're all in the options field.
pub spec fn total_size(answers: [Answer]) -> Int {
  answers.sum(answer => format.option_size(answer.value.size))
}

pub spec fn required(answers: [Answer]) -> [Answer] { answers.filter(answer => answer.is_required) }

// The bytes that the required answers take if they're all in the options field.
pub spec fn required_size(answers: [Answer]) -> Int { total_size(required(answers)) }

// The required answers, and then those of the first `count` others that weren't left out.
pub spec fn included(answers: [Answer], count: Int, left_out: [u8]) -> [Answer] {
  require 0 <= count <= answers.size

  required(answers)
    + answers[..count].filter(answer => not answer.is_required and not left_out.has(answer.code))
}

// ## Order

// Required answers come first, then the others, then option 52, and then relay information.
// Optional answers with preferred codes go ahead of the rest, by first mention. Apart from that,
// they're in the order that they were given.
pub spec fn rank(answers: [Answer], code: u8, preferred: [u8]) -> Int {
  after_answers = 2 * answers.size + preferred.size
  if code == 82 { return after_answers + 1 }
  i = answers.find_where(answer => answer.code == code) else return after_answers
  if answers[i].is_required { return i }
  answers.size + (preferred.find_where(other => other == code) else (preferred.size + i))
}

// The subnet mask moves up to just before the routers, if it would follow them in a field. Ranks
// are doubled to leave it a place.
pub spec fn rank_in_field(answers: [Answer], code: u8, has_routers: Bool, preferred: [u8]) -> Int {
  if code == 1 and has_routers {
    min(2 * rank(answers, 1, preferred), 2 * rank(answers, 3, preferred) - 1)
  } else {
    2 * rank(answers, code, preferred)
  }
}

pub spec fn is_in_order(field: [u8], answers: [Answer], preferred: [u8]) -> Bool {
  has_routers = field_has(field, 3)
  every first: u8 {
    every second: u8 {
      if first != second and precedes(field, first, second) {
        rank_in_field(answers, first, has_routers, preferred)
          < rank_in_field(answers, second, has_routers, preferred)
      }
    }
  }
}

pub spec fn are_fields_in_order(packet: [u8], answers: [Answer], preferred: [u8]) -> Bool {
  is_in_order(format.main_options(packet), answers, preferred)
    and is_in_order(format.boot_file_options(packet), answers, preferred)
    and is_in_order(format.server_name_options(packet), answers, preferred)
}

pub spec fn position(answers: [Answer], code: u8) -> Int {
  answers.find_where(answer => answer.code == code) else answers.size
}

// Whether some codes are in the order that their answers were given, with none twice.
pub spec fn is_in_given_order(codes: [u8], answers: [Answer]) -> Bool {
  every j in 1..codes.size {
    position(answers, codes[j - 1]) < position(answers, codes[j])
  }
}

// ## Fields

// Whether an answer has to be in the options field, where every client and relay looks.
pub spec fn must_stay(answer: Answer, required_fit: Bool) -> Bool {
  answer.code is 1 | 51 | 53 | 54 | 82
    or answer.value.size == 0
    or (answer.is_required and required_fit)
}

// Long relay information goes in pieces for any client, since only the relay reads it.
pub spec fn may_be_cut(answer: Answer, joins_pieces: Bool) -> Bool {
  joins_pieces or (answer.code == 82 and answer.value.size > 255)
}

// Whether an answer can't be sent to this client, however much room there is.
pub spec fn is_too_long(answer: Answer, joins_pieces: Bool) -> Bool {
  answer.value.size > 255 and not may_be_cut(answer, joins_pieces)
}

pub spec fn first_required_too_long(answers: [Answer], joins_pieces: Bool) -> Answer? {
  answers.first_where(answer => answer.is_required and is_too_long(answer, joins_pieces))
}

// ## Room

// A number of bytes for each of a reply's fields.
pub spec data ByField { options: Int, boot_file: Int, server_name: Int }

// The bytes that options may take in each field. The header and the cookie take 240, each field
// keeps one for its end, and a field that holds a name has none.
pub spec fn free_bytes(head: Header, size_limit: Int) -> ByField {
  ByField {
    options: size_limit - 241,
    boot_file: if head.boot_file.size == 0 { 127 } else { 0 },
    server_name: if head.server_name.size == 0 { 63 } else { 0 },
  }
}

// Whether an answer's value may be split among the fields in this way.
pub spec fn is_permitted(
  split: ByField,
  answer: Answer,
  required_fit: Bool,
  joins_pieces: Bool,
) -> Bool {
  size = answer.value.size
  is_split_of(split, size)
    and if must_stay(answer, required_fit) {
      split.options == size
    } else {
      may_be_cut(answer, joins_pieces) or is_whole(split, size)
    }
}

pub spec fn is_split_of(split: ByField, size: Int) -> Bool {
  split.options >= 0
    and split.boot_file >= 0
    and split.server_name >= 0
    and split.options + split.boot_file + split.server_name == size
}

pub spec fn is_whole(split: ByField, size: Int) -> Bool {
  split.options == size or split.boot_file == size or split.server_name == size
}

// The bytes that a value takes in each field, with its pieces' codes and sizes.
pub spec fn cost(split: ByField) -> ByField {
  has_all_moved = split.options == 0 and split.boot_file + split.server_name > 0
  ByField {
    options: if has_all_moved { 0 } else { format.option_size(split.options) },
    boot_file: if split.boot_file > 0 { split.boot_file + 2 } else { 0 },
    server_name: if split.server_name > 0 { split.server_name + 2 } else { 0 },
  }
}

// Whether these splits, one for each answer, are permitted and fit beside option 52.
pub spec fn is_arrangement(
  splits: [ByField],
  answers: [Answer],
  free: ByField,
  joins_pieces: Bool,
) -> Bool {
  required_fit = total_size(required(answers)) <= free.options
  splits.size == answers.size
    and (every i, split in splits { is_permitted(split, answers[i], required_fit, joins_pieces) })
    and splits.sum(split => cost(split).options) + 3 <= free.options
    and splits.sum(split => cost(split).boot_file) <= free.boot_file
    and splits.sum(split => cost(split).server_name) <= free.server_name
}

// Whether there's any way at all to send these answers together.
pub spec fn has_room(answers: [Answer], free: ByField, joins_pieces: Bool) -> Bool {
  total_size(answers) <= free.options
    or any splits: List<ByField> { is_arrangement(splits, answers, free, joins_pieces) }
}

// Whether an optional answer was left out just if it was too long for the client, or had no room
// beside those included before it.
pub spec fn is_decided_rightly(
  at: Int,
  left_out: [u8],
  answers: [Answer],
  free: ByField,
  joins_pieces: Bool,
) -> Bool {
  require 0 <= at < answers.size

  answer = answers[at]
  answer.is_required
    or left_out.has(answer.code)
      == (is_too_long(answer, joins_pieces)
        or not has_room(included(answers, at, left_out) + [answer], free, joins_pieces))
}

// ## What a reply promises

// Whether a packet is a well-formed reply with this header, which isn't too short for BOOTP and has
// an end in each field that holds options.
pub spec fn is_reply_with(packet: [u8], head: Header) -> Bool {
  packet.size >= 300
    and format.is_message(packet, 2)
    and format.has_ends(packet)
    and header.is_header_of(head, packet)
}

// Whether each answer is either in the packet, whole, or listed, and nothing else is in either.
pub spec fn accounts_for(packet: [u8], listed: [u8], answers: [Answer]) -> Bool {
  (every answer in answers {
    if format.has_option(packet, answer.code) {
      format.option_value(packet, answer.code) == answer.value and not listed.has(answer.code)
    } else {
      listed.has(answer.code)
    }
  })
    and every code: u8 {
      if format.has_option(packet, code) or listed.has(code) {
        any answer in answers { answer.code == code }
      }
    }
}

pub spec fn has_required(packet: [u8], answers: [Answer]) -> Bool {
  every answer in answers {
    if answer.is_required { format.has_option(packet, answer.code) }
  }
}

// Whether the optional answers that were left out are just those that had to be.
pub spec fn is_chosen_rightly(
  left_out: [u8],
  head: Header,
  answers: [Answer],
  client: Client,
) -> Bool {
  free = free_bytes(head, Int(client.size_limit))
  every i in 0..answers.size {
    is_decided_rightly(i, left_out, answers, free, client.joins_pieces)
  }
}

// Whether every option that the client sees is in one piece. It never sees relay information.
pub spec fn needs_no_joining(packet: [u8]) -> Bool {
  every code: u8 { code == 82 or not format.is_cut(packet, code) }
}

// Whether a client can't come to its routers before its subnet mask (RFC 2132, section 3.3).
pub spec fn keeps_mask_before_routers(packet: [u8]) -> Bool {
  not precedes(format.main_options(packet), 3, 1) and not format.is_moved(packet, 1)
}

// Whether no part of the server's address or the lease time is in a borrowed field.
pub spec fn keeps_lease_in_options_field(packet: [u8]) -> Bool {
  not format.is_moved(packet, 54) and not format.is_moved(packet, 51)
}

// Whether only those answers are moved or cut that may be, no field is borrowed if what's included
// fits without it, and each field is in order.
pub spec fn is_laid_out_rightly(
  packet: [u8],
  left_out: [u8],
  head: Header,
  answers: [Answer],
  client: Client,
  preferred: [u8],
) -> Bool {
  free = free_bytes(head, Int(client.size_limit))
  required_fit = required_size(answers) <= free.options
  (every answer in answers {
    (if must_stay(answer, required_fit) { not format.is_moved(packet, answer.code) })
      and (if format.is_cut(packet, answer.code) { may_be_cut(answer, client.joins_pieces) })
  })
    and (format.overload_of(packet) == 0
      or total_size(included(answers, answers.size, left_out)) > free.options)
    and are_fields_in_order(packet, answers, preferred)
}

// The promises about a packet in one term, for the functions that pass it on to the exports. The
// exports claim them one at a time. Those about the left-out list itself are kept apart, since
// answer_request may add relay information to it.
pub spec fn is_packed_from(
  packed: Packed,
  head: Header,
  answers: [Answer],
  client: Client,
  preferred: [u8],
) -> Bool {
  packed.packet.size <= client.size_limit
    and is_reply_with(packed.packet, head)
    and has_required(packed.packet, answers)
    and is_chosen_rightly(packed.left_out, head, answers, client)
    and (client.joins_pieces or needs_no_joining(packed.packet))
    and keeps_mask_before_routers(packed.packet)
    and keeps_lease_in_options_field(packed.packet)
    and is_laid_out_rightly(packed.packet, packed.left_out, head, answers, client, preferred)
}

// ## Refusals

// Whether no two answers have the same code, and none has a code that's reserved.
pub spec fn has_valid_codes(answers: [Answer]) -> Bool {
  (every answer in answers { answer.code is not 0 | 52 | 255 }) and every j in 0..answers.size {
    every i in 0..j { answers[i].code != answers[j].code }
  }
}

// Whether the daemon has asked for a reply that could be written, given the room and a client that
// joins pieces.
pub spec fn is_valid_call(head: Header, answers: [Answer], client: Client) -> Bool {
  client.size_limit >= 300 and header.is_sendable(head) and has_valid_codes(answers)
}

// Whether a call has the fault that a refusal names.
pub spec fn is_reason(reason: Refusal, head: Header, answers: [Answer], client: Client) -> Bool {
  match reason {
    :limit_too_small => client.size_limit < 300
    :bad_hardware_size => head.hardware_size > 16
    :bad_server_name => head.server_name.size > 63 or head.server_name.has(0)
    :bad_boot_file => head.boot_file.size > 127 or head.boot_file.has(0)
    :reserved_code(code) => code is 0 | 52 | 255 and answers.any(answer => answer.code == code)
    :repeated_code(code) => is_repeated(code, answers)
    // The header, the cookie and the end take 241 bytes.
    :no_room => 241 + required_size(answers) > client.size_limit
    :needs_pieces(code) => answers.any(
      answer => answer.code == code
        and answer.is_required
        and is_too_long(answer, client.joins_pieces)
    )
    :no_message_type => false
  }
}

pub spec fn is_repeated(code: u8, answers: [Answer]) -> Bool {
  answers.count(answer => answer.code == code) >= 2
}
