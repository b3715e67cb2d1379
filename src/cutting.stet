// Makes room in the options field by cutting values, and moving their ends into the header.

import ./layout { Placed, Room, Spill, field_size, frees, has_same_answers, is_unspilled }

// Moves at least `excess` bytes out of the options field. It fills the spare fields from the last
// answers that can be cut, and wastes at most two bytes of each field.
pub fn cut_to_fit(unspilled: [Placed], excess: Int, room: Room) -> List<Placed>? {
  require 0 < excess <= 1 << 17
  proved require is_unspilled(unspilled)
  claim if result is some(placed) { frees(placed, unspilled, excess, room) }

  var placed = copy unspilled, left = room, freed = 0
  for i, whole in reverse unspilled {
    invariant has_same_answers(placed, unspilled) and 0 <= freed < excess
    invariant every j in 0..i { placed[j].spill.is_none() }
    invariant field_size(placed, :options) + freed == field_size(unspilled, :options)
    invariant field_size(placed, :boot_file) + left.boot_file == room.boot_file
    invariant field_size(placed, :server_name) + left.server_name == room.server_name

    if whole.freedom != :can_be_cut { continue }

    cut = cut_one(whole, excess - freed, left)
    placed[i] = cut
    left.boot_file -= cut.size_in(:boot_file)
    left.server_name -= cut.size_in(:server_name)
    freed += whole.size_in(:options) - cut.size_in(:options)
    if freed >= excess { return placed }
  }

  none
}

// Moves as much of a value as fits into the boot file field. It only goes on to the server name
// field if that frees less than `excess`.
fn cut_one(whole: Placed, excess: Int, room: Room) -> Placed {
  require whole.freedom == :can_be_cut

  size = whole.answer.value.size
  boot_file = piece_for(size, room.boot_file)
  cut = Placed { ..whole, spill: Spill { boot_file } }
  if whole.size_in(:options) - cut.size_in(:options) >= excess { return cut }

  Placed {
    ..whole,
    spill: Spill { boot_file, server_name: piece_for(size - boot_file, room.server_name) },
  }
}

// Returns how much of a value fits in a field's room, after the piece's code and size.
fn piece_for(value_size: Size, room: Size) -> Size {
  if room > 2 { min(value_size, room - 2) } else { 0 }
}
