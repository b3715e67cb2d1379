// Makes room in the options field by moving whole options into the header.
//
// Taking the first field that has room isn't enough, since that can strand a few bytes in each. So
// this is a subset sum, for both spare fields at once.

import ./header
import ./layout {
  BootFileSize, Placed, Room, Spill, field_size, frees, has_same_answers, is_unspilled,
  max_in_server_name,
}

// How many bytes some options take in each spare field.
data Filling { boot_file: Size, server_name: Size }

// The ways that some options can fill the two fields. Bit s of row b is set if some of them can
// take exactly b bytes of the boot file field and s bytes of the server name field.
data Fillings { rows: [u64; header.boot_file_room] = [0; header.boot_file_room] }

// Moves options of at least `excess` bytes out of the options field. It finds them if there are
// any, and prefers the last answers.
pub fn move_whole(unspilled: [Placed], excess: Int, room: Room) -> List<Placed>? {
  proved require is_unspilled(unspilled)
  claim if result is some(placed) { frees(placed, unspilled, excess, room) }

  var fillings = Fillings {}
  fillings.rows[0] = 1

  // Item n has the fillings that the last n answers can make.
  var history: List<Fillings> = [fillings]
  for i, whole in reverse unspilled {
    invariant history.size == unspilled.size - i + 1 and history[history.size - 1] == fillings

    // Every filling fits, and comes from one in the item before, so `retrace` can always step back.
    invariant is_history_of(history, unspilled) and is_inside(fillings, room)

    if movable_size(whole) is some(size) { fillings = fillings.with_option(size, room) }
    history.push(fillings)
    if fillings.least_above(excess) is some(filling) { return retrace(unspilled, history, filling) }
  }

  none
}

// Returns the bytes that an option takes, if it may move and a spare field could hold it.
fn movable_size(whole: Placed) -> BootFileSize? {
  if whole.freedom == :stays { none } else { BootFileSize.of(whole.size_in(:options)) }
}

fn has_bit(row: u64, bit: Int) -> Bool { 0 <= bit < 64 and ((row >> bit) & 1) == 1 }

fn Fillings.has(self, boot_file: Int, server_name: Int) -> Bool {
  @rows.get(boot_file) is some(row) and has_bit(row, server_name)
}

// Returns the fillings that there are once another option can go in either field, or in neither.
fn Fillings.with_option(self, size: BootFileSize, room: Room) -> Fillings {
  proved require is_inside(self, room)
  claim is_inside(result, room) and follows(result, self, size)

  var next = self
  for b in 0..room.boot_file + 1 {
    in_boot_file = if b >= size { @rows[b - size] } else { 0 }
    next.rows[b] = with_both(@rows[b], in_boot_file, shifted(@rows[b], size, room.server_name))
  }

  next
}

fn with_both(row: u64, first: u64, second: u64) -> u64 {
  claim every s in 0..64 {
    has_bit(result, s) == (has_bit(row, s) or has_bit(first, s) or has_bit(second, s))
  }

  row | first | second
}

// Returns a row's fillings with `size` more bytes in the server name field. The bits that are
// shifted or masked away are those that would overflow its room.
fn shifted(row: u64, size: BootFileSize, room: layout.ServerNameSize) -> u64 {
  claim every s in 0..64 { has_bit(result, s) == (s <= room and has_bit(row, s - size)) }

  if size > room {
    0
  } else {
    (row <<% size) & (u64.max_value() >> (max_in_server_name - room))
  }
}

// Returns the smallest filling of at least `excess` bytes. Of those, it's the one that puts the
// most in the boot file field, so that one field is borrowed where one will do.
fn Fillings.least_above(self, excess: Int) -> Filling? {
  claim if result is some(filling) { is_enough(filling, self, excess) }

  var best: Filling? = none
  for boot_file, row in @rows {
    server_name =
      first_bit_from(row, if excess > boot_file { excess - boot_file } else { 0 }) else continue
    if best is some(other) and other.boot_file + other.server_name < boot_file + server_name {
      continue
    }

    best = Filling { boot_file, server_name }
  }

  best
}

fn first_bit_from(row: u64, from: Int) -> layout.ServerNameSize? {
  require from >= 0
  claim if result is some(bit) { bit >= from and has_bit(row, bit) }

  if from > max_in_server_name or (row >> from) == 0 {
    none
  } else {
    from + (row >> from).trailing_zeros()
  }
}

// Works back through the history to find which options make up a filling, and moves those.
fn retrace(unspilled: [Placed], history: [Fillings], filling: Filling) -> List<Placed> {
  require 1 <= history.size <= unspilled.size + 1
  proved require is_unspilled(unspilled) and is_history_of(history, unspilled)
  proved require history[history.size - 1].has(filling.boot_file, filling.server_name)
  claim has_same_answers(result, unspilled)
  claim field_size(result, :boot_file) == filling.boot_file
  claim field_size(result, :server_name) == filling.server_name
  claim field_size(result, :options) + filling.boot_file + filling.server_name
    == field_size(unspilled, :options)

  var placed = copy unspilled, left = filling
  for count in reverse 1..history.size {
    invariant has_same_answers(placed, unspilled)
      and history[count - 1].has(left.boot_file, left.server_name)
    invariant every j in unspilled.size + 1 - count..unspilled.size { placed[j].spill.is_none() }
    invariant field_size(placed, :boot_file) + left.boot_file == filling.boot_file
    invariant field_size(placed, :server_name) + left.server_name == filling.server_name
    invariant field_size(placed, :options) + filling.boot_file + filling.server_name
      == field_size(unspilled, :options) + left.boot_file + left.server_name

    i = unspilled.size - count
    whole = unspilled[i]
    later = history[count - 1]
    size = movable_size(whole) else continue
    if later.has(left.boot_file, left.server_name) { continue }

    if later.has(left.boot_file - size, left.server_name) {
      placed[i] = Placed { ..whole, spill: Spill { boot_file: whole.answer.value.size } }
      left.boot_file -= size
    } else {
      placed[i] = Placed { ..whole, spill: Spill { server_name: whole.answer.value.size } }
      left.server_name -= size
    }
  }

  placed
}

// ## Terms for claims

spec fn is_inside(fillings: Fillings, room: Room) -> Bool {
  every b in 0..128 {
    every s in 0..64 {
      if fillings.has(b, s) { b <= room.boot_file and s <= room.server_name }
    }
  }
}

spec fn is_enough(filling: Filling, fillings: Fillings, excess: Int) -> Bool {
  fillings.has(filling.boot_file, filling.server_name)
    and filling.boot_file + filling.server_name >= excess
}

// Whether each of the next fillings is an earlier one, with or without an option of this size.
spec fn follows(next: Fillings, earlier: Fillings, size: Int) -> Bool {
  every b in 0..128 {
    every s in 0..64 {
      if next.has(b, s) {
        earlier.has(b, s)
          or (size <= b and earlier.has(b - size, s))
          or (size <= s and earlier.has(b, s - size))
      }
    }
  }
}

spec fn is_history_of(history: [Fillings], unspilled: [Placed]) -> Bool {
  1 <= history.size <= unspilled.size + 1
    and (every b in 0..128 {
      every s in 0..64 {
        if history[0].has(b, s) { b == 0 and s == 0 }
      }
    })
    and every count in 1..history.size {
      follows(
        history[count],
        history[count - 1],
        movable_size(unspilled[unspilled.size - count]) else 0,
      )
    }
}
