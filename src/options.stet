// Options as they lie in one field of a message (RFC 2132). Each is a code, a size and that many
// bytes, apart from `pad` and `end`, which are just a code. Options that have the same code are
// pieces of one value (RFC 3396).

import ./format { field_has, field_value, is_field, is_run, precedes }

pub const pad: u8 = 0
pub const end: u8 = 255

// An option that was read, with its whole value.
pub data Option {
  code: u8,
  value: List<u8>,

  // Whether it came in more than one piece, counting empty ones.
  is_in_pieces: Bool = false,
}

// The option with this code runs past the end of its field.
pub data Truncated { code: u8 }

pub fn find(options: [Option], code: u8) -> read Option? {
  options.first_where(option => option.code == code)
}

pub spec fn has(options: [Option], code: u8) -> Bool { find(options, code) is not none }

pub spec fn value_or_empty(options: [Option], code: u8) -> [u8] {
  find(options, code)?.value else []
}

pub spec fn came_in_pieces(options: [Option], code: u8) -> Bool {
  find(options, code) is some(option) and option.is_in_pieces
}

pub spec fn has_each_code_once(options: [Option]) -> Bool {
  every j in 0..options.size {
    every i in 0..j { options[i].code != options[j].code }
  }
}

// Joins pieces into options, which it keeps in the order that their codes first appeared. It isn't
// a Map, since one needs random bytes for its hashes, and a daemon's sandbox may refuse those.
pub type Joiner {
  pub readonly options: List<Option>,

  // Where each code's option is. A request can have 32,000 pieces, too many to search for each.
  places: [Size?; 256],
}
  claim every code: u8 {
    @places[code] == @options.find_where(option => option.code == code)
  }
  claim has_each_code_once(@options)

pub fn Joiner.new() -> Joiner { Joiner { options: [], places: [none; 256] } }

pub fn Joiner.has(self, code: u8) -> Bool { @places[code] is not none }

pub fn Joiner.into_options(take self) -> List<Option> { take @options }

fn Joiner.add(edit self, code: u8, piece: [u8]) {
  claim every other: u8 {
    has(@options, other) == (has(old @options, other) or other == code)
      and value_or_empty(@options, other)
        == value_or_empty(old @options, other) + if other == code { piece } else { [] }
      and came_in_pieces(@options, other)
        == if other == code { has(old @options, code) } else { came_in_pieces(old @options, other) }
  }

  if @places[code] is some(at) {
    @options[at].value.extend(piece)
    @options[at].is_in_pieces = true
  } else {
    @places[code] = @options.size
    @options.push(Option { code, value: piece })
  }
}

// Whether some options are the earlier ones, joined with all of a field's pieces.
pub spec fn adds_field(options: [Option], earlier: [Option], field: [u8]) -> Bool {
  every code: u8 {
    has(options, code) == (has(earlier, code) or field_has(field, code))
      and value_or_empty(options, code) == value_or_empty(earlier, code) + field_value(field, code)
      and came_in_pieces(options, code) == will_be_in_pieces(earlier, field, code)
  }
}

spec fn will_be_in_pieces(earlier: [Option], field: [u8], code: u8) -> Bool {
  came_in_pieces(earlier, code)
    or (has(earlier, code) and field_has(field, code))
    or precedes(field, code, code)
}

// Adds a field's options to `found`, and joins each to any earlier pieces. The field may stop
// without `end`, since some clients leave it out and that has only one meaning.
pub fn read_field(field: [u8], edit found: Joiner) fails Truncated {
  claim succeeds == is_field(field)
  claim if succeeds { adds_field(found.options, old found.options, field) }

  var rest = field
  while rest.first() is some(code) and code != end {
    invariant is_field(rest) == is_field(field)
    invariant every other: u8 {
      (has(found.options, other) or field_has(rest, other))
        == (has(old found.options, other) or field_has(field, other))
    }

    invariant every other: u8 {
      value_or_empty(found.options, other) + field_value(rest, other)
        == value_or_empty(old found.options, other) + field_value(field, other)
    }

    invariant every other: u8 {
      will_be_in_pieces(found.options, rest, other)
        == will_be_in_pieces(old found.options, field, other)
    }

    if code == pad {
      rest = rest[1..]
      continue
    }

    piece = first_piece(rest) else fail Truncated { code }
    found.add(code, piece)
    rest = rest[2 + piece.size..]
  }
}

// Returns the value that follows a code and a size, or none if it isn't all there.
pub fn first_piece(bytes: [u8]) -> [u8]? {
  size = Int(try bytes.get(1))
  bytes.slice(2, 2 + size)
}

// The most that a size byte can say.
pub const max_piece = 255

// Returns how many bytes an option takes in one field, if its value has this size.
pub fn written_size(value_size: Size) -> Int {
  claim result == format.option_size(value_size)

  value_size + 2 * max(1, value_size.ceil_div(max_piece))
}

// Returns how many bytes of a value are in its last piece, if it's all in one field.
pub fn last_piece_size(value_size: Size) -> Size {
  if value_size == 0 { 0 } else { (value_size - 1) % max_piece + 1 }
}

// Whether a run reads as an earlier one did, with `value` added to one option.
pub spec fn adds_to(run: [u8], earlier: [u8], code: u8, value: [u8]) -> Bool {
  is_run(run) and every other: u8 {
    field_has(run, other) == (field_has(earlier, other) or other == code)
      and field_value(run, other)
        == field_value(earlier, other) + if other == code { value } else { [] }
  }
}

// Whether the only new order in a run is that this option follows the earlier ones, or itself if
// it's in pieces.
pub spec fn puts_last(run: [u8], earlier: [u8], code: u8, is_in_pieces: Bool) -> Bool {
  every first: u8 {
    every second: u8 {
      if precedes(run, first, second) {
        precedes(earlier, first, second)
          or (second == code and (field_has(earlier, first) or (first == code and is_in_pieces)))
      }
    }
  }
}

// Appends an option, in as few pieces as its value allows.
pub fn write_option(edit out: List<u8>, code: u8, value: [u8]) {
  proved require is_run(out) and code != pad and code != end
  claim adds_to(out, old out, code, value) and puts_last(out, old out, code, value.size > 255)
  claim out.size == old out.size + format.option_size(value.size)

  var rest = value
  while rest.size > max_piece {
    invariant is_run(out) and rest.size <= value.size and rest == value[value.size - rest.size..]
    invariant out.size + format.option_size(rest.size)
      == old out.size + format.option_size(value.size)
    invariant (rest.size == value.size and out == old out) or value.size > 255
    invariant every other: u8 {
      (other == code or field_has(out, other) == field_has(old out, other))
        and field_value(out, other)
          == field_value(old out, other)
            + if other == code { value[..value.size - rest.size] } else { [] }
    }

    write_piece(edit out, code, rest[..max_piece])
    rest = rest[max_piece..]
  }

  write_piece(edit out, code, rest)
}

fn write_piece(edit out: List<u8>, code: u8, piece: [u8]) {
  require piece.size <= max_piece
  proved require is_run(out) and code != pad and code != end
  claim adds_to(out, old out, code, piece) and puts_last(out, old out, code, false)
  claim out.size == old out.size + 2 + piece.size

  out.push(code)
  out.push(u8(piece.size))
  out.extend(piece)

  spec written = [code, u8(piece.size)] + piece
  proof format.run_then(old out, written)
  proof format.run_precedes(old out, written)
}
