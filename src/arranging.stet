// Decides which field of a reply each answer goes in.

part proofs/arranging

import ./bins
import ./codes
import ./cutting { cuttable_size, sure_to_free }
import ./format
import ./layout { Answer, Excess, Freedom, Placed, Room, Spill, field_size, overload_size }
import ./moving { Movable }
import ./options
import ./rules { ByField, cost, total_size }
import ./squeezing

// Whether a layout has just these answers, fits, and only moves or cuts those that it may.
pub spec fn is_layout_of(
  placed: [Placed],
  answers: [Answer],
  room: Room,
  joins_pieces: Bool,
) -> Bool {
  is_for(placed, answers, room, joins_pieces)
    and layout.is_within(placed, room)
    and (total_size(answers) > room.options or layout.is_unspilled(placed))
}

// Whether a layout has just these answers, each with the freedom that the rules give it.
spec fn is_for(placed: [Placed], answers: [Answer], room: Room, joins_pieces: Bool) -> Bool {
  required_fit = total_size(rules.required(answers)) <= room.options
  placed.size == answers.size
    and (every i in 0..placed.size { placed[i].answer == answers[i] })
    and (every each in placed { has_its_freedom(each, required_fit, joins_pieces) })
}

pub spec fn free_in(room: Room) -> ByField {
  ByField { options: Int(room.options), boot_file: room.boot_file, server_name: room.server_name }
}

pub spec fn has_its_freedom(placed: Placed, required_fit: Bool, joins_pieces: Bool) -> Bool {
  if rules.must_stay(placed.answer, required_fit) {
    placed.freedom == :stays
  } else if rules.may_be_cut(placed.answer, joins_pieces) {
    placed.freedom == :can_be_cut
  } else {
    placed.freedom == :moves_whole
  }
}

// Finds a place for every one of the answers, which come most important first. Returns none if they
// don't all fit.
pub fn arrange(answers: [Answer], room: Room, joins_pieces: Bool) -> List<Placed>? {
  claim if result is some(placed) { is_layout_of(placed, answers, room, joins_pieces) }
  claim if total_size(answers) <= room.options { result is not none }
  claim if result is none { not rules.has_room(answers, free_in(room), joins_pieces) }

  proof room_needs_capacity(answers, room, joins_pieces)
  capacity = Int(room.options) + room.boot_file + room.server_name
  var total = 0, required_total = 0
  for i, answer in answers {
    invariant total == total_size(answers[..i]) and 0 <= required_total <= total <= capacity
    invariant required_total == total_size(rules.required(answers[..i]))

    size = options.written_size(answer.value.size)
    total += size
    if total > capacity { return none }
    if answer.is_required { required_total += size }
  }

  required_fit = required_total <= room.options
  placed = answers.map(answer => Placed {
    answer,
    freedom: freedom_of(answer, required_fit, joins_pieces),
  })

  prove field_size(placed, :options) == total
  if total <= room.options { return placed }

  proof room_is_found(placed, answers, room, joins_pieces)
  make_room(placed, total + overload_size - room.options, room)
}

// Moves at least `excess` bytes out of the options field, and only cuts a value if it has to.
fn make_room(unspilled: [Placed], excess: Excess, room: Room) -> List<Placed>? {
  proved require layout.is_unspilled(unspilled)
  claim if result is some(placed) { layout.frees(placed, unspilled, excess, room) }
  claim if is_solvable(unspilled, excess, room) { result is not none }

  moving.move(unspilled, excess, room, :whole)
    else cutting.cut_to_fit(unspilled, excess, room)
    else squeezing.squeeze(unspilled, excess, room)
}

// Rearranges a layout so that each answer in turn stays in the options field, unless the later ones
// can't make the room. The searches stop at the first way that they find, which may not do that.
pub fn keep_earliest(placed: [Placed], room: Room) -> List<Placed> {
  proved require layout.is_within(placed, room)
  claim layout.has_same_answers(result, placed) and layout.is_within(result, room)
  claim if layout.is_unspilled(placed) { layout.is_unspilled(result) }

  var unspilled = placed.map(each => Placed { ..each, spill: Spill {} })
  proof spilling_saves_nothing(placed, unspilled)
  total = unspilled.sum(whole => whole.size_in(:options))
  prove total == field_size(unspilled, :options)
  if total <= room.options { return unspilled }

  excess = total + overload_size - room.options
  may_cut = moving.move(unspilled, excess, room, :whole) is none
  var best = copy placed
  for i, each in placed {
    invariant layout.has_same_answers(best, placed) and layout.is_within(best, room)
    invariant is_trial_of(unspilled, placed) and layout.is_unspilled(unspilled)
    invariant field_size(unspilled, :options) == total
    invariant field_size(unspilled, :boot_file) == 0 and field_size(unspilled, :server_name) == 0

    // Hold this answer in the options field, and let it go again if the rest can't make the room.
    unspilled[i].freedom = :stays
    if best[i].spill.is_none() { continue }

    other = if may_cut {
      make_room(unspilled, excess, room)
    } else {
      moving.move(unspilled, excess, room, :whole)
    }

    if other is some(better) {
      best = with_spills(placed, better)
    } else {
      unspilled[i].freedom = each.freedom
    }
  }

  best
}

// Returns a layout with the spills of a trial, in which some of its answers were held in place.
fn with_spills(placed: [Placed], trial: [Placed]) -> List<Placed> {
  proved require is_trial_of(trial, placed)
  claim layout.has_same_answers(result, placed)
  claim every field: layout.Field { field_size(result, field) == field_size(trial, field) }

  List.filled_by(placed.size, i => Placed { ..placed[i], spill: trial[i].spill })
}

fn freedom_of(answer: Answer, required_fit: Bool, joins_pieces: Bool) -> Freedom {
  if answer.value.is_empty() or always_stays(answer.code) { return :stays }

  // Some clients never look in the header, so required answers don't go there for an optional
  // one's sake.
  if answer.is_required and required_fit { return :stays }

  // A client that doesn't join pieces would take part of a value for all of it.
  if joins_pieces { :can_be_cut } else { :moves_whole }
}

fn always_stays(code: u8) -> Bool {
  match code {
    // Relays and switches only look for these in the options field.
    codes.message_type | codes.relay_information => true
    // It has to come before the routers (RFC 2132, section 3.3).
    codes.subnet_mask => true
    // A client that never looks in the header can't use an offer that lacks either.
    codes.server_identifier | codes.lease_time => true
    else => false
  }
}
