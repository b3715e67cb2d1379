// Chooses which of the daemon's answers go in a reply.

part proofs/reply

import ./arranging
import ./calls { Client, Packed }
import ./checking
import ./codes
import ./format
import ./header { Header }
import ./layout { Answer, Placed, Room }
import ./rules { total_size }
import ./writing

// The answers that are included, and the codes of the rest.
data Choice { placed: List<Placed>, left_out: List<u8> }

// Returns none if the required answers have no room. Room goes by the order of the answers. Within
// each field, the optional ones whose codes are in `preferred` come ahead of the other optional
// ones, by each code's first mention there.
pub fn pack(head: Header, answers: [Answer], client: Client, preferred: [u8] = []) -> Packed? {
  proved require rules.is_valid_call(head, answers, client)
  proved require rules.first_required_too_long(answers, client.joins_pieces) is none
  claim if result is some(packed) { 300 <= packed.packet.size <= client.size_limit }
  claim if result is some(packed) {
    format.is_message(packed.packet, 2) and header.is_header_of(head, packed.packet)
  }

  claim if result is some(packed) { format.has_ends(packed.packet) }
  claim if result is some(packed) { rules.accounts_for(packed, answers) }
  claim if result is some(packed) { rules.is_in_given_order(packed.left_out, answers) }

  claim if result is some(packed) {
    rules.is_in_order(format.main_options(packed.packet), answers, preferred)
      and rules.is_in_order(format.boot_file_options(packed.packet), answers, preferred)
      and rules.is_in_order(format.server_name_options(packed.packet), answers, preferred)
  }

  claim if result is some(packed) and not client.joins_pieces {
    every code: u8 { code == 82 or not format.is_cut(packed.packet, code) }
  }

  spec required_fit = 241 + rules.required_size(answers) <= client.size_limit
  claim if result is some(packed) {
    every answer in answers {
      (if rules.must_stay(answer, required_fit) { not format.is_moved(packed.packet, answer.code) })
        and (if format.is_cut(packed.packet, answer.code) {
          rules.may_be_cut(answer, client.joins_pieces)
        })
    }
  }

  claim if result is some(packed) and format.overload_of(packed.packet) != 0 {
    241 + total_size(rules.included(answers, answers.size, packed.left_out)) > client.size_limit
  }

  spec free = rules.free_bytes(head, Int(client.size_limit))
  claim (result is not none) == rules.has_room(rules.required(answers), free, client.joins_pieces)
  claim if result is some(packed) {
    every i in 0..answers.size {
      rules.is_decided_rightly(i, packed.left_out, answers, free, client.joins_pieces)
    }
  }

  choice = try choose(answers, room_for(head, client.size_limit), client.joins_pieces)
  spec as_chosen = choice.placed
  sorted = with_preferred_first(choice.placed, preferred, proof_only(answers))
  placed = with_mask_before_routers(sorted, proof_only(answers), proof_only(preferred))
  prove is_reordering(placed, as_chosen)
  packet = writing.write_reply(head, placed)
  proof field_is_in_order(format.main_options(packet), placed, :options, answers, preferred)
  proof field_is_in_order(format.boot_file_options(packet), placed, :boot_file, answers, preferred)
  proof field_is_in_order(
    format.server_name_options(packet),
    placed,
    :server_name,
    answers,
    preferred,
  )
  proof cuts_follow_layout(packet, placed)
  proof pinned_answers_stay(packet, placed, answers, required_fit, client.joins_pieces)
  packed = Packed { packet, left_out: choice.left_out }
  proof all_are_accounted_for(packed, as_chosen, answers)
  packed
}

// The sort is stable, so the required answers keep their order, and so do those that aren't
// preferred.
fn with_preferred_first(
  take placed: List<Placed>,
  preferred: [u8],
  answers: ProofOnly<[Answer]>,
) -> List<Placed> {
  proved require writing.has_sendable_codes(placed) and rules.has_valid_codes(answers)
  proved require every each in placed { answers.has(each.answer) }
  proved require is_ranked(placed.map(each => each.answer), answers, [])
  claim writing.has_sendable_codes(result) and is_reordering(result, old placed)
  claim is_ranked(result.map(each => each.answer), answers, preferred)

  if preferred.is_empty() { return placed }

  mentions = first_mentions(preferred)
  placed.sort_by_int(each => if each.answer.is_required { -1 } else { mentions[each.answer.code] })
  placed
}

// Returns where each code first comes in a list, or else the list's size. A client can send a list
// of 64 KB, which is too long to search at each step of a sort.
fn first_mentions(list: [u8]) -> [Int; 256] {
  claim every code: u8 {
    result[code] == (list.find_where(other => other == code) else list.size)
  }

  var mentions = [Int(list.size); 256]
  for i, code in reverse list {
    invariant every other: u8 {
      i <= mentions[other] <= list.size
        and (mentions[other] == list.size or list[mentions[other]] == other)
        and every j in i..mentions[other] { list[j] != other }
    }

    mentions[code] = i
  }

  mentions
}

// A client has to read its subnet mask before its routers (RFC 2132, section 3.3), whichever is the
// more important. The mask is always in the options field, which is read first.
fn with_mask_before_routers(
  placed: [Placed],
  answers: ProofOnly<[Answer]>,
  preferred: ProofOnly<[u8]>,
) -> List<Placed> {
  proved require writing.has_sendable_codes(placed)
  proved require is_ranked(placed.map(each => each.answer), answers, preferred)
  claim writing.has_sendable_codes(result) and is_in_sending_order(result, answers, preferred)
  claim is_reordering(result, placed)

  var ordered = copy placed
  mask = placed.find_where(each => each.answer.code == codes.subnet_mask) else return ordered
  routers = placed.find_where(each => each.answer.code == codes.routers) else return ordered
  if routers < mask and placed[routers].part(:options) is not none {
    ordered.insert(routers, ordered.remove(mask))
  }

  ordered
}

// Returns none if the required answers don't fit.
fn choose(answers: [Answer], room: Room, joins_pieces: Bool) -> Choice? {
  proved require rules.has_valid_codes(answers)
  proved require rules.first_required_too_long(answers, joins_pieces) is none
  claim if result is some(choice) {
    layout.is_within(choice.placed, room) and writing.has_sendable_codes(choice.placed)
  }

  claim if result is some(choice) {
    is_split(answers, answers.size, choice.placed.map(each => each.answer), choice.left_out)
  }

  claim if result is some(choice) {
    all = rules.included(answers, answers.size, choice.left_out)
    arranging.is_layout_of(choice.placed, all, room, joins_pieces)
      and rules.required(all) == rules.required(answers)
      and is_ranked(all, answers, [])
  }

  claim if result is some(choice) { rules.is_in_given_order(choice.left_out, answers) }
  claim if result is some(choice) {
    every each in choice.placed { not rules.is_too_long(each.answer, joins_pieces) }
  }

  spec free = arranging.free_in(room)
  claim (result is not none) == rules.has_room(rules.required(answers), free, joins_pieces)
  claim if result is some(choice) {
    every i in 0..answers.size {
      rules.is_decided_rightly(i, choice.left_out, answers, free, joins_pieces)
    }
  }

  proof required_are_ranked(answers, answers.size)
  var chosen = answers.filter(answer => answer.is_required), left_out = List<u8>()
  var placed = try arranging.arrange(chosen, room, joins_pieces)
  proof arranging.layout_has_room(placed, chosen, room, joins_pieces)
  for i, answer in answers {
    invariant arranging.is_layout_of(placed, chosen, room, joins_pieces)
    invariant rules.has_valid_codes(chosen) and is_ranked(chosen, answers, [])
    invariant chosen == rules.included(answers, i, left_out)
    invariant rules.required(chosen) == rules.required(answers)
    invariant every other in chosen { not rules.is_too_long(other, joins_pieces) }
    invariant is_split(answers, i, chosen, left_out)
    invariant rules.is_in_given_order(left_out, answers)
    invariant every code in left_out { rules.position(answers, code) < i }
    invariant every j in 0..i {
      rules.is_decided_rightly(j, left_out, answers, free, joins_pieces)
    }

    if answer.is_required { continue }

    // Everything is arranged afresh, so that no answer is left out because of where others went.
    prove every other in chosen { other.code != answer.code }
    chosen.push(answer)
    if not checking.is_too_long(answer, joins_pieces)
        and arranging.arrange(chosen, room, joins_pieces) is some(larger) {
      placed = larger
      proof arranging.layout_has_room(placed, chosen, room, joins_pieces)
    } else {
      _ = chosen.pop()
      proof earlier_choices_stand(answers, i, left_out)
      left_out.push(answer.code)
    }
  }

  placed = arranging.keep_earliest(placed, room)
  prove placed.map(each => each.answer) == chosen
  Choice { placed, left_out }
}

// Returns whether there's any way to send all of these answers with this header.
pub fn has_room(head: Header, answers: [Answer], client: Client) -> Bool {
  require client.size_limit >= writing.min_packet_size
  claim result
    == rules.has_room(answers, rules.free_bytes(head, Int(client.size_limit)), client.joins_pieces)

  room = room_for(head, client.size_limit)
  placed = arranging.arrange(answers, room, client.joins_pieces) else return false
  proof arranging.layout_has_room(placed, answers, room, client.joins_pieces)
  true
}

fn room_for(head: Header, size_limit: u16) -> Room {
  require size_limit >= writing.min_packet_size

  Room {
    options: size_limit - header.options_at - 1,  // One byte is kept for the end.
    boot_file: if head.boot_file.is_empty() { layout.max_in_boot_file } else { 0 },
    server_name: if head.server_name.is_empty() { layout.max_in_server_name } else { 0 },
  }
}
