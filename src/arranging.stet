// Decides which field of a reply each answer goes in.

part proofs/arranging

import ./bins
import ./codes
import ./cutting { cuttable_size, sure_to_free }
import ./format
import ./layout { Answer, Freedom, Placed, Room, field_size }
import ./moving { Movable }
import ./options
import ./rules { ByField, cost, total_size }
import ./squeezing

// Option 52 takes a code, a size and one byte.
const overload_size = 3

// Whether a layout has just these answers, fits, and only moves or cuts those that it may.
pub spec fn is_layout_of(
  placed: [Placed],
  answers: [Answer],
  room: Room,
  joins_pieces: Bool,
) -> Bool {
  is_for(placed, answers, room, joins_pieces)
    and layout.is_within(placed, room)
    and (total_size(answers) > room.options or layout.is_unspilled(placed))
}

// Whether a layout has just these answers, each with the freedom that the rules give it.
spec fn is_for(placed: [Placed], answers: [Answer], room: Room, joins_pieces: Bool) -> Bool {
  required_fit = total_size(rules.required(answers)) <= room.options
  placed.size == answers.size
    and (every i in 0..placed.size { placed[i].answer == answers[i] })
    and (every each in placed { has_its_freedom(each, required_fit, joins_pieces) })
}

pub spec fn free_in(room: Room) -> ByField {
  ByField { options: Int(room.options), boot_file: room.boot_file, server_name: room.server_name }
}

pub spec fn has_its_freedom(placed: Placed, required_fit: Bool, joins_pieces: Bool) -> Bool {
  if rules.must_stay(placed.answer, required_fit) {
    placed.freedom == :stays
  } else if rules.may_be_cut(placed.answer, joins_pieces) {
    placed.freedom == :can_be_cut
  } else {
    placed.freedom == :moves_whole
  }
}

// Finds a place for every one of the answers, which come most important first. Returns none if they
// don't all fit.
pub fn arrange(answers: [Answer], room: Room, joins_pieces: Bool) -> List<Placed>? {
  claim if result is some(placed) { is_layout_of(placed, answers, room, joins_pieces) }
  claim if total_size(answers) <= room.options { result is not none }
  claim if result is none { not rules.has_room(answers, free_in(room), joins_pieces) }

  proof room_needs_capacity(answers, room, joins_pieces)
  capacity = Int(room.options) + room.boot_file + room.server_name
  var total = 0, required_total = 0
  for i, answer in answers {
    invariant total == total_size(answers[..i]) and 0 <= required_total <= total <= capacity
    invariant required_total == total_size(rules.required(answers[..i]))

    size = options.written_size(answer.value.size)
    total += size
    if total > capacity { return none }
    if answer.is_required { required_total += size }
  }

  required_fit = required_total <= room.options
  placed = answers.map(answer => Placed {
    answer,
    freedom: freedom_of(answer, required_fit, joins_pieces),
  })

  prove field_size(placed, :options) == total
  if total <= room.options { return placed }

  proof room_is_found(placed, answers, room, joins_pieces)
  excess = total + overload_size - room.options
  moving.move(placed, excess, room, :whole)
    else cutting.cut_to_fit(placed, excess, room)
    else squeezing.squeeze(placed, excess, room)
}

fn freedom_of(answer: Answer, required_fit: Bool, joins_pieces: Bool) -> Freedom {
  // Relays and switches only look for the message type and relay information in the options field,
  // and the subnet mask has to stay ahead of the routers (RFC 2132, section 3.3).
  is_pinned = answer.code is codes.subnet_mask | codes.message_type | codes.relay_information
  if is_pinned or answer.value.is_empty() { return :stays }

  // Some clients never look in the header, so required answers don't go there for an optional
  // one's sake.
  if answer.is_required and required_fit { return :stays }

  // A long value has to go in pieces anyway. A client that doesn't join them would take part of a
  // short one for all of it.
  if joins_pieces or answer.value.size > options.max_piece { :can_be_cut } else { :moves_whole }
}
