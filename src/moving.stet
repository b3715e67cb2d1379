// Makes room in the options field by moving options into the header, with no bytes wasted.

import ./bins { Sizes, first_total, second_total }
import ./cutting { cuttable_size }
import ./layout { Placed, Room, Spill, field_size, frees, has_same_answers, is_unspilled }
import ./options

// What may be moved. A long value's end wastes nothing if it takes in all of the value's last
// piece.
pub type Movable = whole | whole_or_end

// Moves options of at least `excess` bytes out of the options field. It finds them if there are
// any, and prefers the last answers.
pub fn move(unspilled: [Placed], excess: Int, room: Room, movable: Movable) -> List<Placed>? {
  proved require is_unspilled(unspilled)
  claim if result is some(placed) { frees(placed, unspilled, excess, room) }
  claim if result is some(placed) {
    field_size(placed, :options) + field_size(placed, :boot_file) + field_size(placed, :server_name)
      == field_size(unspilled, :options)
  }

  claim if excess > 0 and can_move(unspilled, excess, room, movable) { result is not none }
  claim if result is some(placed) and movable == :whole {
    cuttable_size(placed) + field_size(placed, :boot_file) + field_size(placed, :server_name)
      >= cuttable_size(unspilled)
  }

  items = unspilled.map(whole => Sizes {
    first: movable_size(whole, room.boot_file, movable),
    second: movable_size(whole, room.server_name, movable),
  })

  taken = try bins.fill(items, Sizes { first: room.boot_file, second: room.server_name }, excess)
  var placed = copy unspilled
  for i, sizes in taken {
    invariant has_same_answers(placed, unspilled) and placed[i..] == unspilled[i..]
    invariant field_size(placed, :boot_file) == first_total(taken[..i])
    invariant field_size(placed, :server_name) == second_total(taken[..i])
    invariant field_size(placed, :options) + first_total(taken[..i]) + second_total(taken[..i])
      == field_size(unspilled, :options)
    invariant movable != :whole
      or cuttable_size(placed) + first_total(taken[..i]) + second_total(taken[..i])
        >= cuttable_size(unspilled)

    placed[i] = Placed {
      ..unspilled[i],
      spill: Spill { boot_file: max(sizes.first - 2, 0), server_name: max(sizes.second - 2, 0) },
    }
  }

  placed
}

// Returns the bytes that an option would take in a field, or 0 if it can't go there. A long value's
// end takes the whole field, since nothing could use it better.
pub fn movable_size(whole: Placed, room: bins.FirstSize, movable: Movable) -> bins.FirstSize {
  claim result <= room

  size = whole.answer.value.size
  if whole.freedom == :stays { return 0 }
  if size <= room - 2 { return size + 2 }

  may_move_end = movable == :whole_or_end and whole.freedom == :can_be_cut
  if may_move_end and options.last_piece_size(size) <= room - 2 { room } else { 0 }
}

// ## Terms for claims

pub spec fn items_to_move(unspilled: [Placed], room: Room, movable: Movable) -> [Sizes] {
  unspilled.map(whole => Sizes {
    first: movable_size(whole, room.boot_file, movable),
    second: movable_size(whole, room.server_name, movable),
  })
}

pub spec fn can_move(unspilled: [Placed], excess: Int, room: Room, movable: Movable) -> Bool {
  bins.can_fill(
    items_to_move(unspilled, room, movable),
    Sizes { first: room.boot_file, second: room.server_name },
    excess,
  )
}
