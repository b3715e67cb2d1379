// Chooses which of the daemon's answers go in a reply.

part proofs/reply

import ./arranging
import ./calls { Client, Packed, Refusal }
import ./codes
import ./format
import ./header { Header }
import ./layout { Answer, Placed, Room }
import ./options
import ./rules { total_size }
import ./writing

// The answers that are included, and the codes of the rest.
data Choice { placed: List<Placed>, left_out: List<u8> }

// Room goes by the order of the answers. Within each field, the optional ones whose codes are in
// `preferred` come ahead of the other optional ones, by each code's first mention there.
pub fn pack(head: Header, answers: [Answer], client: Client, preferred: [u8] = []) -> Packed
    fails Refusal {
  claim if succeeds { 300 <= result.packet.size <= client.size_limit }
  claim if succeeds {
    format.is_message(result.packet, 2) and header.is_header_of(head, result.packet)
  }

  claim if succeeds { format.has_ends(result.packet) }
  claim if succeeds { rules.accounts_for(result, answers) }
  claim if succeeds { rules.is_in_given_order(result.left_out, answers) }
  claim (succeeds or fails :no_room or fails :needs_pieces(_))
    == rules.is_valid_call(head, answers, client)
  claim if fails Refusal(reason) { rules.is_reason(reason, head, answers, client) }

  claim if succeeds {
    rules.is_in_order(format.main_options(result.packet), answers, preferred)
      and rules.is_in_order(format.boot_file_options(result.packet), answers, preferred)
      and rules.is_in_order(format.server_name_options(result.packet), answers, preferred)
  }

  claim if succeeds and not client.joins_pieces {
    every code: u8 { code == 82 or not format.is_cut(result.packet, code) }
  }

  spec required_fit = 241 + rules.required_size(answers) <= client.size_limit
  claim if succeeds {
    every answer in answers {
      (if rules.must_stay(answer, required_fit) { not format.is_moved(result.packet, answer.code) })
        and (if format.is_cut(result.packet, answer.code) {
          rules.may_be_cut(answer, client.joins_pieces)
        })
    }
  }

  claim if succeeds and format.overload_of(result.packet) != 0 {
    241 + total_size(rules.included(answers, answers.size, result.left_out)) > client.size_limit
  }

  spec free = rules.free_bytes(head, Int(client.size_limit))
  claim if rules.is_valid_call(head, answers, client) {
    if rules.first_required_too_long(answers, client.joins_pieces) is some(answer) {
      fails :needs_pieces(code) and code == answer.code
    } else {
      succeeds == rules.has_room(rules.required(answers), free, client.joins_pieces)
    }
  }

  claim if succeeds {
    every i in 0..answers.size {
      rules.is_decided_rightly(i, result.left_out, answers, free, client.joins_pieces)
    }
  }

  check_call(head, answers, client, also_reserved: [])
  check_sizes(answers, client.joins_pieces)

  choice =
    choose(answers, room_for(head, client.size_limit), client.joins_pieces) else fail :no_room
  spec as_chosen = choice.placed
  sorted = with_preferred_first(choice.placed, preferred, proof_only(answers))
  placed = with_mask_before_routers(sorted, proof_only(answers), proof_only(preferred))
  prove is_reordering(placed, as_chosen)
  packet = writing.write_reply(head, placed)
  proof field_is_in_order(format.main_options(packet), placed, :options, answers, preferred)
  proof field_is_in_order(format.boot_file_options(packet), placed, :boot_file, answers, preferred)
  proof field_is_in_order(
    format.server_name_options(packet),
    placed,
    :server_name,
    answers,
    preferred,
  )
  proof cuts_follow_layout(packet, placed)
  proof pinned_answers_stay(packet, placed, answers, required_fit, client.joins_pieces)
  packed = Packed { packet, left_out: choice.left_out }
  proof all_are_accounted_for(packed, as_chosen, answers)
  packed
}

// The sort is stable, so the required answers keep their order, and so do those that aren't
// preferred.
fn with_preferred_first(
  take placed: List<Placed>,
  preferred: [u8],
  answers: ProofOnly<[Answer]>,
) -> List<Placed> {
  proved require writing.has_sendable_codes(placed) and rules.has_valid_codes(answers)
  proved require every each in placed { answers.has(each.answer) }
  proved require is_ranked(placed.map(each => each.answer), answers, [])
  claim writing.has_sendable_codes(result) and is_reordering(result, old placed)
  claim is_ranked(result.map(each => each.answer), answers, preferred)

  if preferred.is_empty() { return placed }

  mentions = first_mentions(preferred)
  placed.sort_by_int(each => if each.answer.is_required { -1 } else { mentions[each.answer.code] })
  placed
}

// Returns where each code first comes in a list, or else the list's size. A client can send a list
// of 64 KB, which is too long to search at each step of a sort.
fn first_mentions(list: [u8]) -> [Int; 256] {
  claim every code: u8 {
    result[code] == (list.find_where(other => other == code) else list.size)
  }

  var mentions = [Int(list.size); 256]
  for i, code in reverse list {
    invariant every other: u8 {
      i <= mentions[other] <= list.size
        and (mentions[other] == list.size or list[mentions[other]] == other)
        and every j in i..mentions[other] { list[j] != other }
    }

    mentions[code] = i
  }

  mentions
}

// A client has to read its subnet mask before its routers (RFC 2132, section 3.3), whichever is the
// more important. The mask is always in the options field, which is read first.
fn with_mask_before_routers(
  placed: [Placed],
  answers: ProofOnly<[Answer]>,
  preferred: ProofOnly<[u8]>,
) -> List<Placed> {
  proved require writing.has_sendable_codes(placed)
  proved require is_ranked(placed.map(each => each.answer), answers, preferred)
  claim writing.has_sendable_codes(result) and is_in_sending_order(result, answers, preferred)
  claim is_reordering(result, placed)

  var ordered = copy placed
  mask = placed.find_where(each => each.answer.code == codes.subnet_mask) else return ordered
  routers = placed.find_where(each => each.answer.code == codes.routers) else return ordered
  if routers < mask and placed[routers].part(:options) is not none {
    ordered.insert(routers, ordered.remove(mask))
  }

  ordered
}

// Returns none if the required answers don't fit.
fn choose(answers: [Answer], room: Room, joins_pieces: Bool) -> Choice? {
  proved require rules.has_valid_codes(answers)
  proved require rules.first_required_too_long(answers, joins_pieces) is none
  claim if result is some(choice) {
    layout.is_within(choice.placed, room) and writing.has_sendable_codes(choice.placed)
  }

  claim if result is some(choice) {
    is_split(answers, answers.size, choice.placed.map(each => each.answer), choice.left_out)
  }

  claim if result is some(choice) {
    all = rules.included(answers, answers.size, choice.left_out)
    arranging.is_layout_of(choice.placed, all, room, joins_pieces)
      and rules.required(all) == rules.required(answers)
      and is_ranked(all, answers, [])
  }

  claim if result is some(choice) { rules.is_in_given_order(choice.left_out, answers) }
  claim if result is some(choice) {
    every each in choice.placed { not rules.is_too_long(each.answer, joins_pieces) }
  }

  spec free = arranging.free_in(room)
  claim (result is not none) == rules.has_room(rules.required(answers), free, joins_pieces)
  claim if result is some(choice) {
    every i in 0..answers.size {
      rules.is_decided_rightly(i, choice.left_out, answers, free, joins_pieces)
    }
  }

  proof required_are_ranked(answers, answers.size)
  var chosen = answers.filter(answer => answer.is_required), left_out = List<u8>()
  var placed = try arranging.arrange(chosen, room, joins_pieces)
  proof arranging.layout_has_room(placed, chosen, room, joins_pieces)
  for i, answer in answers {
    invariant arranging.is_layout_of(placed, chosen, room, joins_pieces)
    invariant rules.has_valid_codes(chosen) and is_ranked(chosen, answers, [])
    invariant chosen == rules.included(answers, i, left_out)
    invariant rules.required(chosen) == rules.required(answers)
    invariant every other in chosen { not rules.is_too_long(other, joins_pieces) }
    invariant is_split(answers, i, chosen, left_out)
    invariant rules.is_in_given_order(left_out, answers)
    invariant every code in left_out { rules.position(answers, code) < i }
    invariant every j in 0..i {
      rules.is_decided_rightly(j, left_out, answers, free, joins_pieces)
    }

    if answer.is_required { continue }

    // Everything is arranged afresh, so that no answer is left out because of where others went.
    prove every other in chosen { other.code != answer.code }
    chosen.push(answer)
    if not is_too_long(answer, joins_pieces)
        and arranging.arrange(chosen, room, joins_pieces) is some(larger) {
      placed = larger
      proof arranging.layout_has_room(placed, chosen, room, joins_pieces)
    } else {
      _ = chosen.pop()
      proof earlier_choices_stand(answers, i, left_out)
      left_out.push(answer.code)
    }
  }

  placed = arranging.keep_earliest(placed, room)
  prove placed.map(each => each.answer) == chosen
  Choice { placed, left_out }
}

// A client that doesn't join pieces would take one of them for the whole value. Relay information
// is for the relay that sent it, which takes it out of the reply.
fn is_too_long(answer: Answer, joins_pieces: Bool) -> Bool {
  answer.value.size > options.max_piece
    and not joins_pieces
    and answer.code != codes.relay_information
}

// Returns whether there's any way to send all of these answers with this header.
pub fn has_room(head: Header, answers: [Answer], client: Client) -> Bool {
  require client.size_limit >= writing.min_packet_size
  claim result
    == rules.has_room(answers, rules.free_bytes(head, Int(client.size_limit)), client.joins_pieces)

  room = room_for(head, client.size_limit)
  placed = arranging.arrange(answers, room, client.joins_pieces) else return false
  proof arranging.layout_has_room(placed, answers, room, client.joins_pieces)
  true
}

fn room_for(head: Header, size_limit: u16) -> Room {
  require size_limit >= writing.min_packet_size

  Room {
    options: size_limit - header.options_at - 1,  // One byte is kept for the end.
    boot_file: if head.boot_file.is_empty() { layout.max_in_boot_file } else { 0 },
    server_name: if head.server_name.is_empty() { layout.max_in_server_name } else { 0 },
  }
}

// Refuses a call whose reply couldn't be written, however much room there was.
pub fn check_call(head: Header, answers: [Answer], client: Client, also_reserved: [u8])
    fails Refusal {
  claim succeeds
    == (rules.is_valid_call(head, answers, client)
      and every answer in answers { not also_reserved.has(answer.code) })
  claim not (fails :no_room or fails :needs_pieces(_) or fails :no_message_type)
  claim if fails Refusal(reason) {
    rules.is_reason(reason, head, answers, client)
      or (reason is :reserved_code(code)
        and also_reserved.has(code)
        and answers.any(answer => answer.code == code))
  }

  if client.size_limit < writing.min_packet_size { fail :limit_too_small }
  check_header(head)
  check_codes(answers, also_reserved)
}

fn check_header(head: Header) fails Refusal {
  claim succeeds == header.is_sendable(head)

  if head.hardware_size > header.hardware_address_room { fail :bad_hardware_size }
  if not header.is_valid_name(head.server_name, header.server_name_room) { fail :bad_server_name }
  if not header.is_valid_name(head.boot_file, header.boot_file_room) { fail :bad_boot_file }
}

fn check_codes(answers: [Answer], also_reserved: [u8]) fails Refusal {
  claim succeeds
    == (rules.has_valid_codes(answers)
      and every answer in answers { not also_reserved.has(answer.code) })
  claim if fails :repeated_code(code) { rules.is_repeated(code, answers) }

  var is_seen = [false; 256]
  for i, answer in answers {
    invariant every other: u8 {
      is_seen[other] == (answers[..i].count(earlier => earlier.code == other) > 0)
    }

    code = answer.code
    if code is options.pad | codes.overload | options.end or also_reserved.has(code) {
      fail :reserved_code(code)
    }

    if is_seen[code] { fail :repeated_code(code) }
    is_seen[code] = true
  }
}

fn check_sizes(answers: [Answer], joins_pieces: Bool) fails Refusal {
  claim if rules.first_required_too_long(answers, joins_pieces) is some(answer) {
    fails :needs_pieces(code) and code == answer.code
  } else {
    succeeds
  }

  for answer in answers {
    if answer.is_required and is_too_long(answer, joins_pieces) { fail :needs_pieces(answer.code) }
  }
}
