// Builds packets by hand, from the figure in section 2 of RFC 2131.

// A request from 52:54:00:12:34:56, through the relay at 10.4.0.1.
pub fn request(options: [u8], file: [u8] = [], sname: [u8] = []) -> List<u8> {
  concat([
    [1, 1, 6, 1, 0xde, 0xad, 0xbe, 0xef, 0, 4, 0x80, 0],
    [10, 4, 0, 7, 10, 4, 0, 8, 10, 4, 0, 9, 10, 4, 0, 1],
    padded([0x52, 0x54, 0, 0x12, 0x34, 0x56], 16),
    padded(sname, 64),
    padded(file, 128),
    [99, 130, 83, 99],
    options,
  ])
}

pub fn padded(bytes: [u8], size: Size) -> List<u8> {
  var field = copy bytes
  field.grow_to(size, 0)
  field
}

pub fn option_pieces(reply: [u8]) -> List<(Int, Int)> { pieces(reply[240..]) }
pub fn boot_file_pieces(reply: [u8]) -> List<(Int, Int)> { pieces(reply[108..236]) }
pub fn server_name_pieces(reply: [u8]) -> List<(Int, Int)> { pieces(reply[44..108]) }

// Returns the code and size of each piece in a field of a reply, which has to be an unbroken run of
// pieces, then the end, and then only padding.
fn pieces(field: [u8]) -> List<(Int, Int)> {
  var found = List<(Int, Int)>(), at = 0
  while field[at] != 255 {
    expect field[at] != 0
    found.push((Int(field[at]), Int(field[at + 1])))
    at += 2 + Int(field[at + 1])
  }

  expect field[at + 1..].all(byte => byte == 0)
  found
}

pub fn option_codes(reply: [u8]) -> List<Int> { option_pieces(reply).map(piece => piece.0) }
