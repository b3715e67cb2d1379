// Options as they lie in one field of a message (RFC 2132). Each is a code, a size and that many
// bytes, apart from `pad` and `end`, which are just a code. Options that have the same code are
// pieces of one value (RFC 3396).

pub const pad: u8 = 0
pub const end: u8 = 255

// Each option's whole value, by its code, in the order that the codes first appeared.
pub type Options = Map<u8, List<u8>>

// The option with this code runs past the end of its field.
pub data Truncated { code: u8 }

// Adds a field's options to `found`, and joins each to any earlier pieces. The field may stop
// without `end`, since some clients leave it out and that has only one meaning.
pub fn read_field(field: [u8], edit found: Options) fails Truncated {
  var rest = field
  while rest.first() is some(code) and code != end {
    if code == pad {
      rest = rest[1..]
      continue
    }

    piece = first_piece(rest) else fail Truncated { code }
    found.get_or_insert(code, []).extend(piece)
    rest = rest[2 + piece.size..]
  }
}

// Returns the value that follows a code and a size, or none if it isn't all there.
pub fn first_piece(bytes: [u8]) -> [u8]? {
  size = Int(try bytes.get(1))
  bytes.slice(2, 2 + size)
}
