// Finds room in the last few bytes of the borrowed fields, where it matters which value is cut.
//
// A piece in a borrowed field wastes its own code and size, unless the options field loses a piece
// too. Cutting from the last answers can waste two bytes in each field. To do better, at most one
// piece may be wasteful, and the searches here cover each place that it could be.

import ./bins { Sizes, first_total }
import ./cutting { cuttable_size, sure_to_free }
import ./layout { Excess, Placed, Room, Spill, field_size, frees, has_same_answers, is_unspilled }
import ./moving { can_move }

// Moves at least `excess` bytes out of the options field, and wastes at most two.
pub fn squeeze(unspilled: [Placed], excess: Excess, room: Room) -> List<Placed>? {
  proved require is_unspilled(unspilled)
  claim if result is some(placed) { frees(placed, unspilled, excess, room) }
  claim if can_squeeze(unspilled, excess, room) { result is not none }

  if excess > room.boot_file + room.server_name { return none }
  if not unspilled.any(whole => whole.freedom == :can_be_cut) { return none }
  if moving.move(unspilled, excess, room, :whole_or_end) is some(placed) { return placed }

  if room.boot_file <= 2 or room.server_name <= 2 { return none }
  if excess > room.boot_file + room.server_name - 2 { return none }

  boot_file = Room { ..room, server_name: 0 }
  server_name = Room { ..room, boot_file: 0 }
  move_then_cut(unspilled, excess, boot_file, server_name)
    else move_then_cut(unspilled, excess, server_name, boot_file)
    else straddle(unspilled, excess, room)
}

// Fills one field with whole options, and the other by cutting.
fn move_then_cut(
  unspilled: [Placed],
  excess: Excess,
  for_whole: Room,
  for_cut: Room,
) -> List<Placed>? {
  proved require is_unspilled(unspilled)
  claim if result is some(placed) {
    has_same_answers(placed, unspilled)
      and field_size(placed, :options) + excess <= field_size(unspilled, :options)
      and field_size(placed, :boot_file) <= for_whole.boot_file + for_cut.boot_file
      and field_size(placed, :server_name) <= for_whole.server_name + for_cut.server_name
  }

  claim if can_move_then_cut(unspilled, excess, for_whole, for_cut) { result is not none }

  moved = try moving.move(unspilled, excess - sure_to_free(for_cut), for_whole, :whole)
  var rest = excess
  for i, each in moved {
    invariant 0 < rest <= excess
    invariant excess - rest
      == field_size(moved[..i], :boot_file) + field_size(moved[..i], :server_name)

    // No answer takes less than nothing, so those so far take no more than all of them do.
    prove field_size(moved[..i + 1], :boot_file) <= field_size(moved, :boot_file)
      and field_size(moved[..i + 1], :server_name) <= field_size(moved, :server_name)

    rest -= each.size_in(:boot_file) + each.size_in(:server_name)
    if rest <= 0 { return moved }
  }

  cutting.cut_to_fit(moved, rest, for_cut)
}

// Fills the two fields as if they were one, and cuts the value that lies across the join.
fn straddle(unspilled: [Placed], excess: Int, room: Room) -> List<Placed>? {
  require room.boot_file > 2 and room.server_name > 2
  proved require is_unspilled(unspilled)
  claim if result is some(placed) { frees(placed, unspilled, excess, room) }
  claim if can_straddle(unspilled, excess, room.boot_file + room.server_name - 2) {
    result is not none
  }

  joined = room.boot_file + room.server_name - 2
  items = unspilled.map(whole => Sizes { first: size_across(whole, joined) })
  taken = try bins.fill(items, Sizes { first: joined }, excess)

  var placed = copy unspilled, left = room.boot_file
  for i, sizes in taken {
    invariant has_same_answers(placed, unspilled) and placed[i..] == unspilled[i..]
    invariant field_size(placed, :options) + first_total(taken[..i])
      == field_size(unspilled, :options)
    invariant field_size(placed, :boot_file) + left == room.boot_file
    invariant field_size(placed, :server_name) == 0 or left <= 2
    invariant field_size(placed, :boot_file) + field_size(placed, :server_name)
      <= first_total(taken[..i]) + if left == 0 { 2 } else { 0 }

    if sizes.first == 0 { continue }

    moved = sizes.first - 2
    boot_file = cutting.piece_for(moved, left)

    // What was chosen fits in the joined fields, so the rest fits in the server name field.
    prove first_total(taken[..i]) + sizes.first <= joined
    placed[i] = Placed {
      ..unspilled[i],
      spill: Spill { boot_file, server_name: moved - boot_file },
    }

    left -= placed[i].size_in(:boot_file)
  }

  placed
}

// Returns the bytes that an option would take of the joined fields, or 0 if it can't be cut.
fn size_across(whole: Placed, joined: bins.FirstSize) -> bins.FirstSize {
  if whole.freedom == :can_be_cut { moving.movable_size(whole, joined, :whole_or_end) } else { 0 }
}

// ## Terms for claims

// Whether one of the searches here is sure to succeed.
pub spec fn can_squeeze(unspilled: [Placed], excess: Int, room: Room) -> Bool {
  boot_file = Room { ..room, server_name: 0 }
  server_name = Room { ..room, boot_file: 0 }
  joined = room.boot_file + room.server_name - 2
  unspilled.any(whole => whole.freedom == :can_be_cut)
    and (can_move(unspilled, excess, room, :whole_or_end)
      or (room.boot_file > 2
        and room.server_name > 2
        and excess <= joined
        and (can_move_then_cut(unspilled, excess, boot_file, server_name)
          or can_move_then_cut(unspilled, excess, server_name, boot_file)
          or can_straddle(unspilled, excess, joined))))
}

pub spec fn can_move_then_cut(
  unspilled: [Placed],
  excess: Int,
  for_whole: Room,
  for_cut: Room,
) -> Bool {
  sure_to_free(for_cut) < excess <= cuttable_size(unspilled)
    and can_move(unspilled, excess - sure_to_free(for_cut), for_whole, :whole)
}

pub spec fn items_across(unspilled: [Placed], joined: bins.FirstSize) -> [Sizes] {
  unspilled.map(whole => Sizes { first: size_across(whole, joined) })
}

pub spec fn can_straddle(unspilled: [Placed], excess: Int, joined: bins.FirstSize) -> Bool {
  excess > 0 and bins.can_fill(items_across(unspilled, joined), Sizes { first: joined }, excess)
}
