// Makes room in the options field by moving whole options into the header.

import ./bins { Sizes, first_total, second_total }
import ./layout { Placed, Room, Spill, field_size, frees, has_same_answers, is_unspilled }

// Moves options of at least `excess` bytes out of the options field. It finds them if there are
// any, and prefers the last answers.
pub fn move_whole(unspilled: [Placed], excess: Int, room: Room) -> List<Placed>? {
  proved require is_unspilled(unspilled)
  claim if result is some(placed) { frees(placed, unspilled, excess, room) }

  items = unspilled.map(whole => Sizes {
    first: movable_size(whole, room.boot_file),
    second: movable_size(whole, room.server_name),
  })

  taken = try bins.fill(items, Sizes { first: room.boot_file, second: room.server_name }, excess)
  var placed = copy unspilled
  for i, sizes in taken {
    invariant has_same_answers(placed, unspilled) and placed[i..] == unspilled[i..]
    invariant field_size(placed, :boot_file) == first_total(taken[..i])
    invariant field_size(placed, :server_name) == second_total(taken[..i])
    invariant field_size(placed, :options) + first_total(taken[..i]) + second_total(taken[..i])
      == field_size(unspilled, :options)

    placed[i] = Placed {
      ..unspilled[i],
      spill: Spill { boot_file: max(sizes.first - 2, 0), server_name: max(sizes.second - 2, 0) },
    }
  }

  placed
}

// Returns the bytes that an option would take in a field, or 0 if it can't go there.
fn movable_size(whole: Placed, room: Size) -> Size {
  claim result <= room

  size = whole.answer.value.size
  if whole.freedom != :stays and size <= room - 2 { size + 2 } else { 0 }
}
