// Chooses which of the daemon's answers go in a reply.

part proofs/reply

import ./arranging
import ./codes
import ./format
import ./header { Header }
import ./layout { Answer, Placed, Room }
import ./options
import ./rules { total_size }
import ./writing

// What a client can take.
pub data Client {
  // The most bytes that the UDP payload may have.
  size_limit: u16,

  // Whether it's known to join an option's pieces (RFC 3396), which many boot ROMs don't. If so,
  // a value may be cut to fit. If not, one of over 255 bytes is never sent, except for relay
  // information (82), which the client doesn't see.
  joins_pieces: Bool = false,
}

// A reply that's ready to send.
pub data Packed {
  // The UDP payload.
  packet: List<u8>,

  // The codes of the answers that had no room, or would need pieces that the client may not join,
  // in the order that they were given.
  left_out: List<u8>,
}

// Why there's no reply.
pub type Refusal =
  // The size limit is under min_packet_size.
  | limit_too_small
  // The hardware address is said to be larger than its field.
  | bad_hardware_size
  // The server name has more than 63 bytes, or a zero byte.
  | bad_server_name
  // The boot file's name has more than 127 bytes, or a zero byte.
  | bad_boot_file
  // An answer has this code, which only the library may write. Those are 0, 52 and 255, and for
  // answer_request also 61 and 82.
  | reserved_code(u8)
  // Two answers have this code, so a client would join them into one value.
  | repeated_code(u8)
  // The required answers don't all fit.
  | no_room
  // The required answer with this code has over 255 bytes, and joins_pieces is off. It's the first
  // such answer. This is reported ahead of no_room, and after all the others.
  | needs_pieces(u8)
  // No answer is a message type (53) of exactly one byte. Only answer_request asks for one. This is
  // reported ahead of needs_pieces and no_room, and after all the others.
  | no_message_type

// The answers that are included, and the codes of the rest.
data Choice { placed: List<Placed>, left_out: List<u8> }

// Whether no two answers have the same code, and none has a code that's reserved.
pub spec fn has_valid_codes(answers: [Answer]) -> Bool {
  (every answer in answers { answer.code is not 0 | 52 | 255 }) and every j in 0..answers.size {
    every i in 0..j { answers[i].code != answers[j].code }
  }
}

// Whether the daemon has asked for a reply that could be written, given the room and a client that
// joins pieces.
pub spec fn is_valid_call(head: Header, answers: [Answer], client: Client) -> Bool {
  client.size_limit >= 300 and header.is_sendable(head) and has_valid_codes(answers)
}

// The bytes that the required answers take if they're all in the options field.
pub spec fn required_size(answers: [Answer]) -> Int { total_size(rules.required(answers)) }

// Whether a call has the fault that a refusal names.
pub spec fn is_reason(reason: Refusal, head: Header, answers: [Answer], client: Client) -> Bool {
  match reason {
    :limit_too_small => client.size_limit < 300
    :bad_hardware_size => head.hardware_size > 16
    :bad_server_name => head.server_name.size > 63 or head.server_name.has(0)
    :bad_boot_file => head.boot_file.size > 127 or head.boot_file.has(0)
    :reserved_code(code) => code is 0 | 52 | 255 and answers.any(answer => answer.code == code)
    :repeated_code(code) => is_repeated(code, answers)
    :no_room => 241 + required_size(answers) > client.size_limit
    :needs_pieces(code) => answers.any(
      answer => answer.code == code
        and answer.is_required
        and rules.is_too_long(answer, client.joins_pieces)
    )
    :no_message_type => false
  }
}

spec fn is_repeated(code: u8, answers: [Answer]) -> Bool {
  answers.count(answer => answer.code == code) >= 2
}

// Whether each answer is either in the packet, whole, or is optional and listed as left out, and
// whether nothing else is in the packet or the list.
pub spec fn accounts_for(packed: Packed, answers: [Answer]) -> Bool {
  (every answer in answers {
    if format.has_option(packed.packet, answer.code) {
      format.option_value(packed.packet, answer.code) == answer.value
        and not packed.left_out.has(answer.code)
    } else {
      packed.left_out.has(answer.code) and not answer.is_required
    }
  })
    and every code: u8 {
      if format.has_option(packed.packet, code) or packed.left_out.has(code) {
        any answer in answers { answer.code == code }
      }
    }
}

// Room goes by the order of the answers. Within each field, the optional ones whose codes are in
// `preferred` come ahead of the other optional ones, by each code's first mention there.
pub fn pack(head: Header, answers: [Answer], client: Client, preferred: [u8] = []) -> Packed
    fails Refusal {
  claim if succeeds { 300 <= result.packet.size <= client.size_limit }
  claim if succeeds {
    format.is_message(result.packet, 2) and header.is_header_of(head, result.packet)
  }

  claim if succeeds { format.has_ends(result.packet) }
  claim if succeeds { accounts_for(result, answers) }
  claim if succeeds { rules.is_in_given_order(result.left_out, answers) }
  claim (succeeds or fails :no_room or fails :needs_pieces(_))
    == is_valid_call(head, answers, client)
  claim if fails :no_room { 241 + required_size(answers) > client.size_limit }
  claim if fails Refusal(reason) { is_reason(reason, head, answers, client) }

  spec sendable = rules.sendable(answers, client.joins_pieces)
  claim if succeeds and 241 + total_size(sendable) <= client.size_limit {
    every answer in sendable { not result.left_out.has(answer.code) }
  }

  claim if succeeds {
    rules.is_in_order(format.main_options(result.packet), answers, preferred)
      and rules.is_in_order(format.boot_file_options(result.packet), answers, preferred)
      and rules.is_in_order(format.server_name_options(result.packet), answers, preferred)
  }

  claim if succeeds and not client.joins_pieces {
    every code: u8 { code == 82 or not format.is_cut(result.packet, code) }
  }

  spec required_fit = 241 + required_size(answers) <= client.size_limit
  claim if succeeds {
    every answer in answers {
      (if rules.must_stay(answer, required_fit) { not format.is_moved(result.packet, answer.code) })
        and (if format.is_cut(result.packet, answer.code) {
          rules.may_be_cut(answer, client.joins_pieces)
        })
    }
  }

  claim if succeeds and format.overload_of(result.packet) != 0 {
    241 + total_size(rules.included(answers, answers.size, result.left_out)) > client.size_limit
  }

  spec free = rules.free_bytes(head, Int(client.size_limit))
  claim if is_valid_call(head, answers, client) {
    if rules.first_required_too_long(answers, client.joins_pieces) is some(answer) {
      fails :needs_pieces(code) and code == answer.code
    } else {
      succeeds == rules.has_room(rules.required(answers), free, client.joins_pieces)
    }
  }

  claim if succeeds {
    every i in 0..answers.size {
      rules.is_decided_rightly(i, result.left_out, answers, free, client.joins_pieces)
    }
  }

  check_call(head, answers, client, also_reserved: [])
  check_sizes(answers, client.joins_pieces)

  choice =
    choose(answers, room_for(head, client.size_limit), client.joins_pieces) else fail :no_room
  spec as_chosen = choice.placed
  sorted = with_preferred_first(choice.placed, preferred, proof_only(answers))
  placed = with_mask_before_routers(sorted, proof_only(answers), proof_only(preferred))
  prove is_reordering(placed, as_chosen)
  packet = writing.write_reply(head, placed)
  proof field_is_in_order(format.main_options(packet), placed, :options, answers, preferred)
  proof field_is_in_order(format.boot_file_options(packet), placed, :boot_file, answers, preferred)
  proof field_is_in_order(
    format.server_name_options(packet),
    placed,
    :server_name,
    answers,
    preferred,
  )
  proof cuts_follow_layout(packet, placed)
  proof pinned_answers_stay(packet, placed, answers, required_fit, client.joins_pieces)
  packed = Packed { packet, left_out: choice.left_out }
  proof all_are_accounted_for(packed, as_chosen, answers)
  packed
}

// The sort is stable, so the required answers keep their order, and so do those that aren't
// preferred.
fn with_preferred_first(
  take placed: List<Placed>,
  preferred: [u8],
  answers: ProofOnly<[Answer]>,
) -> List<Placed> {
  proved require writing.has_sendable_codes(placed) and has_valid_codes(answers)
  proved require every each in placed { answers.has(each.answer) }
  proved require is_ranked(placed.map(each => each.answer), answers, [])
  claim writing.has_sendable_codes(result) and is_reordering(result, old placed)
  claim is_ranked(result.map(each => each.answer), answers, preferred)

  if preferred.is_empty() { return placed }

  mentions = first_mentions(preferred)
  placed.sort_by_int(each => if each.answer.is_required { -1 } else { mentions[each.answer.code] })
  placed
}

// Returns where each code first comes in a list, or else the list's size. A client can send a list
// of 64 KB, which is too long to search at each step of a sort.
fn first_mentions(list: [u8]) -> [Int; 256] {
  claim every code: u8 {
    result[code] == (list.find_where(other => other == code) else list.size)
  }

  var mentions = [Int(list.size); 256]
  for i, code in reverse list {
    invariant every other: u8 {
      i <= mentions[other] <= list.size
        and (mentions[other] == list.size or list[mentions[other]] == other)
        and every j in i..mentions[other] { list[j] != other }
    }

    mentions[code] = i
  }

  mentions
}

// A client has to read its subnet mask before its routers (RFC 2132, section 3.3), whichever is the
// more important. The mask is always in the options field, which is read first.
fn with_mask_before_routers(
  placed: [Placed],
  answers: ProofOnly<[Answer]>,
  preferred: ProofOnly<[u8]>,
) -> List<Placed> {
  proved require writing.has_sendable_codes(placed)
  proved require is_ranked(placed.map(each => each.answer), answers, preferred)
  claim writing.has_sendable_codes(result) and is_in_sending_order(result, answers, preferred)
  claim is_reordering(result, placed)

  var ordered = copy placed
  mask = placed.find_where(each => each.answer.code == codes.subnet_mask) else return ordered
  routers = placed.find_where(each => each.answer.code == codes.routers) else return ordered
  if routers < mask and placed[routers].part(:options) is not none {
    ordered.insert(routers, ordered.remove(mask))
  }

  ordered
}

// Returns none if the required answers don't fit.
fn choose(answers: [Answer], room: Room, joins_pieces: Bool) -> Choice? {
  proved require has_valid_codes(answers)
  proved require rules.first_required_too_long(answers, joins_pieces) is none
  claim if required_size(answers) <= room.options { result is not none }

  spec sendable = rules.sendable(answers, joins_pieces)
  claim if result is some(choice) and total_size(sendable) <= room.options {
    every answer in sendable { not choice.left_out.has(answer.code) }
  }

  claim if result is some(choice) {
    layout.is_within(choice.placed, room) and writing.has_sendable_codes(choice.placed)
  }

  claim if result is some(choice) {
    is_split(answers, answers.size, choice.placed.map(each => each.answer), choice.left_out)
  }

  claim if result is some(choice) {
    all = rules.included(answers, answers.size, choice.left_out)
    arranging.is_layout_of(choice.placed, all, room, joins_pieces)
      and rules.required(all) == rules.required(answers)
      and is_ranked(all, answers, [])
  }

  claim if result is some(choice) { rules.is_in_given_order(choice.left_out, answers) }
  claim if result is some(choice) {
    every each in choice.placed { not rules.is_too_long(each.answer, joins_pieces) }
  }

  spec free = arranging.free_in(room)
  claim (result is not none) == rules.has_room(rules.required(answers), free, joins_pieces)
  claim if result is some(choice) {
    every i in 0..answers.size {
      rules.is_decided_rightly(i, choice.left_out, answers, free, joins_pieces)
    }
  }

  proof required_are_ranked(answers, answers.size)
  var chosen = answers.filter(answer => answer.is_required), left_out = List<u8>()
  var placed = try arranging.arrange(chosen, room, joins_pieces)
  proof arranging.layout_has_room(placed, chosen, room, joins_pieces)
  for i, answer in answers {
    invariant arranging.is_layout_of(placed, chosen, room, joins_pieces)
    invariant has_valid_codes(chosen) and is_ranked(chosen, answers, [])
    invariant chosen == rules.included(answers, i, left_out)
    invariant rules.required(chosen) == rules.required(answers)
    invariant if total_size(sendable) <= room.options {
      (every other in sendable { not left_out.has(other.code) })
        and total_size(chosen) + optional_size(answers[i..], joins_pieces) == total_size(sendable)
    }

    invariant every other in chosen { not rules.is_too_long(other, joins_pieces) }
    invariant is_split(answers, i, chosen, left_out)
    invariant rules.is_in_given_order(left_out, answers)
    invariant every code in left_out { rules.position(answers, code) < i }
    invariant every j in 0..i {
      rules.is_decided_rightly(j, left_out, answers, free, joins_pieces)
    }

    if answer.is_required { continue }

    // Everything is arranged afresh, so that no answer is left out because of where others went.
    prove every other in chosen { other.code != answer.code }
    chosen.push(answer)
    if not is_too_long(answer, joins_pieces)
        and arranging.arrange(chosen, room, joins_pieces) is some(larger) {
      placed = larger
      proof arranging.layout_has_room(placed, chosen, room, joins_pieces)
    } else {
      _ = chosen.pop()
      proof earlier_choices_stand(answers, i, left_out)
      left_out.push(answer.code)
    }
  }

  placed = arranging.keep_earliest(placed, room)
  prove placed.map(each => each.answer) == chosen
  Choice { placed, left_out }
}

// A client that doesn't join pieces would take one of them for the whole value. Relay information
// is for the relay that sent it, which takes it out of the reply.
fn is_too_long(answer: Answer, joins_pieces: Bool) -> Bool {
  answer.value.size > options.max_piece
    and not joins_pieces
    and answer.code != codes.relay_information
}

// Returns whether there's any way to send all of these answers with this header.
pub fn has_room(head: Header, answers: [Answer], client: Client) -> Bool {
  require client.size_limit >= writing.min_packet_size
  claim result
    == rules.has_room(answers, rules.free_bytes(head, Int(client.size_limit)), client.joins_pieces)

  room = room_for(head, client.size_limit)
  placed = arranging.arrange(answers, room, client.joins_pieces) else return false
  proof arranging.layout_has_room(placed, answers, room, client.joins_pieces)
  true
}

fn room_for(head: Header, size_limit: u16) -> Room {
  require size_limit >= writing.min_packet_size

  Room {
    options: size_limit - header.options_at - 1,  // One byte is kept for the end.
    boot_file: if head.boot_file.is_empty() { layout.max_in_boot_file } else { 0 },
    server_name: if head.server_name.is_empty() { layout.max_in_server_name } else { 0 },
  }
}

// Refuses a call whose reply couldn't be written, however much room there was.
pub fn check_call(head: Header, answers: [Answer], client: Client, also_reserved: [u8])
    fails Refusal {
  claim succeeds
    == (is_valid_call(head, answers, client)
      and every answer in answers { not also_reserved.has(answer.code) })
  claim not (fails :no_room or fails :needs_pieces(_) or fails :no_message_type)
  claim if fails Refusal(reason) {
    is_reason(reason, head, answers, client)
      or (reason is :reserved_code(code)
        and also_reserved.has(code)
        and answers.any(answer => answer.code == code))
  }

  if client.size_limit < writing.min_packet_size { fail :limit_too_small }
  check_header(head)
  check_codes(answers, also_reserved)
}

fn check_header(head: Header) fails Refusal {
  claim succeeds == header.is_sendable(head)

  if head.hardware_size > header.hardware_address_room { fail :bad_hardware_size }
  if not header.is_valid_name(head.server_name, header.server_name_room) { fail :bad_server_name }
  if not header.is_valid_name(head.boot_file, header.boot_file_room) { fail :bad_boot_file }
}

fn check_codes(answers: [Answer], also_reserved: [u8]) fails Refusal {
  claim succeeds
    == (has_valid_codes(answers) and every answer in answers { not also_reserved.has(answer.code) })
  claim if fails :repeated_code(code) { is_repeated(code, answers) }

  var is_seen = [false; 256]
  for i, answer in answers {
    invariant every other: u8 {
      is_seen[other] == (answers[..i].count(earlier => earlier.code == other) > 0)
    }

    code = answer.code
    if code is options.pad | codes.overload | options.end or also_reserved.has(code) {
      fail :reserved_code(code)
    }

    if is_seen[code] { fail :repeated_code(code) }
    is_seen[code] = true
  }
}

fn check_sizes(answers: [Answer], joins_pieces: Bool) fails Refusal {
  claim if rules.first_required_too_long(answers, joins_pieces) is some(answer) {
    fails :needs_pieces(code) and code == answer.code
  } else {
    succeeds
  }

  for answer in answers {
    if answer.is_required and is_too_long(answer, joins_pieces) { fail :needs_pieces(answer.code) }
  }
}
