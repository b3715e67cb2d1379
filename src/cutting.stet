// Makes room in the options field by cutting values, and moving their ends into the header.

import ./layout { Excess, Placed, Room, Spill, field_size, frees, has_same_answers }

// Moves at least `excess` bytes out of the options field. It fills the spare fields from the last
// answers that can be cut and haven't moved yet, and wastes at most two bytes of each field.
pub fn cut_to_fit(before: [Placed], excess: Excess, room: Room) -> List<Placed>? {
  claim if result is some(placed) { frees(placed, before, excess, room) }
  claim if excess <= cuttable_size(before) and excess <= sure_to_free(room) { result is not none }

  var placed = copy before, left = room, freed = 0
  for i, whole in reverse before {
    invariant has_same_answers(placed, before) and 0 <= freed < excess
    invariant placed[..i] == before[..i]
    invariant field_size(placed, :options) + freed == field_size(before, :options)
    invariant field_size(placed, :boot_file) + left.boot_file
      == field_size(before, :boot_file) + room.boot_file
    invariant field_size(placed, :server_name) + left.server_name
      == field_size(before, :server_name) + room.server_name
    invariant freed + sure_to_free(left) >= sure_to_free(room)
    invariant freed == cuttable_size(before[i..]) or sure_to_free(left) == 0

    if whole.freedom != :can_be_cut or not whole.spill.is_none() { continue }

    cut = cut_one(whole, excess - freed, left)
    placed[i] = cut
    left.boot_file -= cut.size_in(:boot_file)
    left.server_name -= cut.size_in(:server_name)
    freed += whole.size_in(:options) - cut.size_in(:options)
    if freed >= excess { return placed }
  }

  none
}

// Returns how many bytes cutting can always free, if there's that much to cut.
pub fn sure_to_free(room: Room) -> Size {
  max(room.boot_file - 2, 0) + max(room.server_name - 2, 0)
}

// Moves as much of a value as fits into the boot file field. It only goes on to the server name
// field if that frees less than `excess`.
fn cut_one(whole: Placed, excess: Int, room: Room) -> Placed {
  require whole.freedom == :can_be_cut

  size = whole.answer.value.size
  boot_file = piece_for(size, room.boot_file)
  cut = Placed { ..whole, spill: Spill { boot_file } }
  if whole.size_in(:options) - cut.size_in(:options) >= excess { return cut }

  Placed {
    ..whole,
    spill: Spill { boot_file, server_name: piece_for(size - boot_file, room.server_name) },
  }
}

// Returns how much of a value fits in a field's room, after the piece's code and size.
pub fn piece_for(value_size: Size, room: Size) -> Size {
  if room > 2 { min(value_size, room - 2) } else { 0 }
}

// ## Terms for claims

// The bytes that are taken by the answers that `cut_to_fit` may cut.
pub spec fn cuttable_size(placed: [Placed]) -> Int {
  claim result >= 0

  placed.sum(each => if each.freedom == :can_be_cut and each.spill.is_none() {
    layout.size_in(each, :options)
  } else {
    0
  })
}
