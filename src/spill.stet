// Searches for values to move into the header's spare fields, when the options field is too small.
// It only deals in sizes, and what it finds is a proposal that layout.stet checks.

import ./header
import ./options

// Each field keeps one byte for its end.
pub const max_in_boot_file = header.boot_file_room - 1
pub const max_in_server_name = header.server_name_room - 1

type BootFileSize = Int where 0 <= it <= max_in_boot_file
type ServerNameSize = Int where 0 <= it <= max_in_server_name

// How many bytes of options each spare field can take. That's 0 if it holds a name.
pub data Room { boot_file: BootFileSize, server_name: ServerNameSize }

// How many bytes of one value go in each spare field.
pub data Spill { boot_file: BootFileSize = 0, server_name: ServerNameSize = 0 }

pub fn Spill.is_none(self) -> Bool { @boot_file == 0 and @server_name == 0 }

// Returns whether a value of this size would be in more than one field.
pub fn Spill.cuts(self, value_size: Size) -> Bool {
  not (@is_none() or max(@boot_file, @server_name) == value_size)
}

// The size of a value, and what may be done with it.
pub data Item { size: Size, can_move: Bool, can_cut: Bool }

// The ways that some options can fill the two fields. Bit s of row b is set if some of them can
// take exactly b bytes of the boot file field and s bytes of the server name field.
data Fillings { rows: [u64; header.boot_file_room] }

// One of those ways.
data Filling { boot_file: Size, server_name: Size }

// An item that the search has tried, and the fillings that there were without it.
data Step { index: Size, size: BootFileSize, earlier: Fillings }

// Returns a spill for each item, such that whole options of at least `excess` bytes leave the
// options field. It finds them if there are any, and prefers the last items.
//
// Taking the first field that has room isn't enough, since that can strand a few bytes in each. So
// this is a subset sum, for both fields at once.
pub fn move_whole(items: [Item], excess: Int, room: Room) -> List<Spill>? {
  var fillings = Fillings { rows: [0; header.boot_file_room] }, steps = List<Step>()
  fillings.rows[0] = 1
  for index, item in reverse items {
    if not item.can_move { continue }
    size = BootFileSize.of(options.written_size(item.size)) else continue
    steps.push(Step { index, size, earlier: fillings })
    fillings = fillings.with_option(size, room)
    if fillings.least_above(excess) is some(filling) { return retrace(items, steps, filling) }
  }

  none
}

fn Fillings.has(self, boot_file: Int, server_name: Int) -> Bool {
  0 <= server_name <= max_in_server_name
    and @rows.get(boot_file) is some(row)
    and ((row >> server_name) & 1) == 1
}

// Returns the fillings that there are once another option can go in either field, or in neither.
fn Fillings.with_option(self, size: BootFileSize, room: Room) -> Fillings {
  var next = self
  for b in size..=room.boot_file { next.rows[b] |= @rows[b - size] }
  if size <= room.server_name {
    // The bits that are shifted or masked away are fillings that would overflow the field.
    within_room = u64.max_value() >> (max_in_server_name - room.server_name)
    for b in 0..=room.boot_file { next.rows[b] |= (@rows[b] <<% size) & within_room }
  }

  next
}

// Returns the smallest filling of at least `excess` bytes. Of those, it's the one that puts the
// most in the boot file field, so that one field is borrowed where one will do.
fn Fillings.least_above(self, excess: Int) -> Filling? {
  var best: Filling? = none
  for boot_file, row in @rows {
    needed = if excess > boot_file { excess - boot_file } else { 0 }
    if needed > max_in_server_name or (row >> needed) == 0 { continue }

    server_name = needed + (row >> needed).trailing_zeros()
    if best is some(other) and other.boot_file + other.server_name < boot_file + server_name {
      continue
    }

    best = Filling { boot_file, server_name }
  }

  best
}

// Works back through the steps to find which items make up a filling.
fn retrace(items: [Item], steps: [Step], filling: Filling) -> List<Spill>? {
  var spills = List.filled(items.size, Spill {})
  var boot_file: Int = filling.boot_file, server_name: Int = filling.server_name
  for step in reverse steps {
    if step.earlier.has(boot_file, server_name) { continue }

    value_size = (try items.get(step.index)).size
    if step.earlier.has(boot_file - step.size, server_name) {
      spills[step.index] = Spill { boot_file: try BootFileSize.of(value_size) }
      boot_file -= step.size
    } else {
      spills[step.index] = Spill { server_name: try ServerNameSize.of(value_size) }
      server_name -= step.size
    }
  }

  spills
}

// Returns a spill for each item, such that at least `excess` bytes leave the options field. It
// fills the spare fields from the last items that can be cut, and wastes at most two bytes of each.
pub fn cut_to_fit(items: [Item], excess: Int, room: Room) -> List<Spill>? {
  var spills = List.filled(items.size, Spill {}), left = room, moved = 0
  for index, item in reverse items {
    if not (item.can_move and item.can_cut) { continue }

    boot_file = piece_for(item.size, left.boot_file)
    left.boot_file -= space_taken(boot_file)

    // The other field is only borrowed if the first wasn't enough.
    is_enough = moved + space_freed(item.size, boot_file) >= excess
    server_name = if is_enough { 0 } else { piece_for(item.size - boot_file, left.server_name) }
    left.server_name -= space_taken(server_name)

    spills[index] = Spill { boot_file, server_name }
    moved += space_freed(item.size, boot_file + server_name)
    if moved >= excess { return spills }
  }

  none
}

// Returns how much of a value fits in a field's room, after the piece's code and size.
fn piece_for(value_size: Size, room: Size) -> Size {
  if room > 2 { min(value_size, room - 2) } else { 0 }
}

fn space_taken(piece_size: Size) -> Int {
  if piece_size == 0 { 0 } else { options.written_size(piece_size) }
}

// Returns the bytes that the options field gains when some of a value is moved out of it.
fn space_freed(value_size: Size, moved: Size) -> Int {
  require moved <= value_size

  space_taken(value_size) - space_taken(value_size - moved)
}
