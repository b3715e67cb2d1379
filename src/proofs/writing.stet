// The terms and lemmas for the proof that a reply reads back.

part of writing

pub spec fn has_sendable_codes(placed: [Placed]) -> Bool {
  (every each in placed { each.answer.code is not 0 | 52 | 255 })
    and (every each in placed { each.answer.code != 82 or each.spill.is_none() })
    and every j in 0..placed.size {
      every i in 0..j { placed[i].answer.code != placed[j].answer.code }
    }
}

pub spec fn is_writable(head: Header, placed: [Placed]) -> Bool {
  header.is_sendable(head)
    and has_sendable_codes(placed)
    and field_size(placed, :boot_file) <= (if head.boot_file.is_empty() { 127 } else { 0 })
    and field_size(placed, :server_name) <= (if head.server_name.is_empty() { 63 } else { 0 })
}

// The bytes that the options field needs, with option 52 and without its end.
pub spec fn main_size(placed: [Placed]) -> Int {
  field_size(placed, :options) + if placed.all(each => each.spill.is_none()) { 0 } else { 3 }
}

// Whether a field has a part of this option.
pub spec fn has_part(placed: [Placed], field: Field, code: u8) -> Bool {
  any each in placed { each.answer.code == code and each.part(field) is not none }
}

spec fn part_value(placed: [Placed], field: Field, code: u8) -> [u8] {
  claim has_part(placed, field, code) or result.size == 0

  last = placed.last() else return []
  earlier = part_value(placed[..placed.size - 1], field, code)
  if last.answer.code == code and last.part(field) is some(part) { earlier + part } else { earlier }
}

spec fn whole_value(placed: [Placed], code: u8) -> [u8] {
  part_value(placed, :options, code)
    + part_value(placed, :boot_file, code)
    + part_value(placed, :server_name, code)
}

proof fn parts_make_the_value(placed: [Placed]) {
  require has_sendable_codes(placed)

  claim every each in placed { whole_value(placed, each.answer.code) == each.answer.value }

  if placed.last() is some(last) {
    earlier = placed[..placed.size - 1]
    parts_make_the_value(earlier)
  }
}

// Whether some bytes read as just the parts that belong in a field, apart from option 52.
spec fn holds_parts(bytes: [u8], placed: [Placed], field: Field) -> Bool {
  every code: u8 {
    code == 52
      or (field_has(bytes, code) == has_part(placed, field, code)
        and field_value(bytes, code) == part_value(placed, field, code))
  }
}

spec fn pass_size(placed: [Placed], field: Field, is_relay: Bool) -> Int {
  placed.sum(each => if (each.answer.code == 82) == is_relay {
    layout.size_in(each, field)
  } else {
    0
  })
}

// Whether a run is an earlier one, followed by what one call of `write_parts` should add.
spec fn adds_parts(
  run: [u8],
  earlier: [u8],
  placed: [Placed],
  field: Field,
  is_relay: Bool,
) -> Bool {
  is_run(run) and run.size == earlier.size + pass_size(placed, field, is_relay) and every code: u8 {
    field_has(run, code)
        == (field_has(earlier, code)
          or ((code == 82) == is_relay and has_part(placed, field, code)))
      and field_value(run, code)
        == field_value(earlier, code)
          + if (code == 82) == is_relay { part_value(placed, field, code) } else { [] }
  }
}

// Where an option comes in a field: in the layout's order, then option 52, and then option 82.
pub spec fn position(placed: [Placed], code: u8) -> Int {
  if code == 82 { return placed.size + 1 }
  placed.find_where(each => each.answer.code == code) else placed.size
}

// Whether a field's options are in the layout's order, and only a long one has two pieces in it.
pub spec fn is_ordered(bytes: [u8], placed: [Placed]) -> Bool {
  every first: u8 {
    every second: u8 {
      if precedes(bytes, first, second) {
        if first == second {
          any each in placed { each.answer.code == first and each.answer.value.size > 255 }
        } else {
          position(placed, first) < position(placed, second)
        }
      }
    }
  }
}

// Whether a field has pieces of just the answers that the layout puts there, in its order.
pub spec fn follows_layout(bytes: [u8], placed: [Placed], field: Field) -> Bool {
  is_ordered(bytes, placed) and every code: u8 {
    code == 52 or field_has(bytes, code) == has_part(placed, field, code)
  }
}
