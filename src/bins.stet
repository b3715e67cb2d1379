// Chooses items to go in two bins, so that together they take at least some number of bytes.
//
// Taking the first bin that has room isn't enough, since that can strand a few bytes in each. So
// this is a subset sum, for both bins at once.

part proofs/bins

import ./layout

// The first bin may stand for both of a header's spare fields, joined. A value that lies across the
// join is in two pieces, so two of their bytes go to the second piece's code and size.
const max_first = layout.max_in_boot_file + layout.max_in_server_name - 2

// A row has a bit for each size up to this one, which just fills a u64.
const max_second = layout.max_in_server_name
const row_count = max_first + 1

pub type FirstSize = Int where 0 <= it <= max_first
pub type SecondSize = Int where 0 <= it <= max_second

// A number of bytes for each bin. An item's says what it would take in either, or 0 for a bin that
// it can't go in.
pub data Sizes { first: FirstSize = 0, second: SecondSize = 0 }

// The ways that some items can fill the two bins. Bit s of row f is set if some of them can take
// exactly f bytes of the first bin and s bytes of the second.
data Fillings { rows: [u64; row_count] = [0; row_count] }

// Returns what each item takes, such that the total is at least `target`. It prefers the last
// items.
pub fn fill(items: [Sizes], room: Sizes, target: Int) -> List<Sizes>? {
  claim if result is some(taken) {
    is_choice(taken, items)
      and first_total(taken) <= room.first
      and second_total(taken) <= room.second
      and first_total(taken) + second_total(taken) >= target
  }

  // It finds a way if there is one.
  claim if target > 0 and can_fill(items, room, target) { result is not none }

  // Most searches that fail have too little to move at all, and this saves building their tables.
  proof takes_at_most_all(items)
  if items.sum(item => max(item.first, item.second)) < target { return none }

  var fillings = Fillings {}
  fillings.rows[0] = 1

  // history[n] has the fillings that the last n items can make.
  var history: List<Fillings> = [fillings]
  for i, item in reverse items {
    invariant history.size == items.size - i + 1 and history[history.size - 1] == fillings
    invariant is_history_of(history, items, room) and are_fillings_of(fillings, items[i..], room)
    invariant target <= 0 or not reaches(fillings, target)

    fillings = fillings.with_item(item, room)
    history.push(fillings)
    if fillings.least_above(target, room) is some(filling) {
      return retrace(items, history, filling, proof_only(room))
    }
  }

  none
}

fn has_bit(row: u64, bit: Int) -> Bool { 0 <= bit < 64 and ((row >> bit) & 1) == 1 }

fn Fillings.has(self, first: Int, second: Int) -> Bool {
  @rows.get(first) is some(row) and has_bit(row, second)
}

// Returns the fillings that there are once another item can go in either bin, or in neither.
fn Fillings.with_item(self, item: Sizes, room: Sizes) -> Fillings {
  proved require is_inside(self, room)
  claim every f in 0..row_count {
    every s in 0..64 {
      result.has(f, s)
        == (f <= room.first
          and s <= room.second
          and (@has(f, s) or @has(f - item.first, s) or @has(f, s - item.second)))
    }
  }

  var next = self
  for f in 0..room.first + 1 {
    in_first = if f >= item.first { @rows[f - item.first] } else { 0 }
    next.rows[f] = with_both(@rows[f], in_first, shifted(@rows[f], item.second, room.second))
  }

  next
}

fn with_both(row: u64, first: u64, second: u64) -> u64 {
  claim every s in 0..64 {
    has_bit(result, s) == (has_bit(row, s) or has_bit(first, s) or has_bit(second, s))
  }

  row | first | second
}

// Returns a row's fillings with `size` more bytes in the second bin. The bits that are shifted or
// masked away are those that would overflow its room.
fn shifted(row: u64, size: SecondSize, room: SecondSize) -> u64 {
  claim every s in 0..64 { has_bit(result, s) == (s <= room and has_bit(row, s - size)) }

  (row <<% size) & (u64.max_value() >> (max_second - room))
}

// Returns the smallest filling of at least `target` bytes. Of those, it's the one that puts the
// most in the first bin, so that one bin is used where one will do.
fn Fillings.least_above(self, target: Int, room: Sizes) -> Sizes? {
  proved require is_inside(self, room)
  claim if result is some(filling) {
    @has(filling.first, filling.second) and filling.first + filling.second >= target
  } else {
    not reaches(self, target)
  }

  var best: Sizes? = none
  lowest = if target > room.second { target - room.second } else { 0 }
  for first in lowest..room.first + 1 {
    second =
      first_bit_from(@rows[first], if target > first { target - first } else { 0 }) else continue
    if best is some(other) and other.first + other.second < first + second { continue }

    best = Sizes { first, second }
  }

  best
}

fn first_bit_from(row: u64, from: Int) -> SecondSize? {
  require from >= 0
  claim if result is some(bit) {
    bit >= from and has_bit(row, bit)
  } else {
    every s in 0..64 { s < from or not has_bit(row, s) }
  }

  if from > max_second or (row >> from) == 0 { none } else { from + (row >> from).trailing_zeros() }
}

// Works back through the history to find which items make up a filling.
fn retrace(
  items: [Sizes],
  history: [Fillings],
  filling: Sizes,
  room: ProofOnly<Sizes>,
) -> List<Sizes> {
  require 1 <= history.size <= items.size + 1
  proved require is_history_of(history, items, room)
  proved require history[history.size - 1].has(filling.first, filling.second)
  claim is_choice(result, items)
  claim first_total(result) == filling.first and second_total(result) == filling.second

  var taken = List.filled(items.size, Sizes {}), left = filling
  for count in reverse 1..history.size {
    invariant is_choice(taken, items) and history[count - 1].has(left.first, left.second)
    invariant every j in items.size + 1 - count..items.size { taken[j] == Sizes {} }
    invariant first_total(taken) + left.first == filling.first
    invariant second_total(taken) + left.second == filling.second

    i = items.size - count
    item = items[i]
    later = history[count - 1]
    if later.has(left.first, left.second) { continue }

    if later.has(left.first - item.first, left.second) {
      taken[i] = Sizes { first: item.first }
      left.first -= item.first
    } else {
      taken[i] = Sizes { second: item.second }
      left.second -= item.second
    }
  }

  taken
}

// ## Terms for claims

// Whether some of the items can take exactly this much of each bin.
pub spec fn can_take(items: [Sizes], first: Int, second: Int) -> Bool {
  claim if result { first >= 0 and second >= 0 }

  item = items.first() else return first == 0 and second == 0
  can_take(items[1..], first, second)
    or can_take(items[1..], first - item.first, second)
    or can_take(items[1..], first, second - item.second)
}

pub spec fn can_fill(items: [Sizes], room: Sizes, target: Int) -> Bool {
  any first in 0..=room.first {
    any second in 0..=room.second { can_take(items, first, second) and first + second >= target }
  }
}

// Whether each item takes its size in one of the bins, or nothing.
pub spec fn is_choice(taken: [Sizes], items: [Sizes]) -> Bool {
  taken.size == items.size and every i, each in taken {
    (each.first == 0 or each.first == items[i].first)
      and (each.second == 0 or each.second == items[i].second)
      and (each.first == 0 or each.second == 0)
  }
}

pub spec fn first_total(taken: [Sizes]) -> Int { taken.sum(each => each.first) }
pub spec fn second_total(taken: [Sizes]) -> Int { taken.sum(each => each.second) }

spec fn is_inside(fillings: Fillings, room: Sizes) -> Bool {
  every f in 0..row_count {
    every s in 0..64 {
      if fillings.has(f, s) { f <= room.first and s <= room.second }
    }
  }
}

spec fn reaches(fillings: Fillings, target: Int) -> Bool {
  any f in 0..row_count {
    any s in 0..64 { fillings.has(f, s) and f + s >= target }
  }
}

// Whether these are all of the ways that the items can fill the room, and no others.
spec fn are_fillings_of(fillings: Fillings, items: [Sizes], room: Sizes) -> Bool {
  every f in 0..row_count {
    every s in 0..64 {
      fillings.has(f, s) == (f <= room.first and s <= room.second and can_take(items, f, s))
    }
  }
}

spec fn is_history_of(history: [Fillings], items: [Sizes], room: Sizes) -> Bool {
  1 <= history.size <= items.size + 1 and every count, fillings in history {
    are_fillings_of(fillings, items[items.size - count..], room)
  }
}
