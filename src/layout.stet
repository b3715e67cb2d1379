// A layout is a list of answers, each with how much of its value goes in each field of a reply.

import ./format
import ./header
import ./options

// An option that the daemon wants to send. Its value may be of any size.
pub data Answer { code: u8, value: [u8], is_required: Bool = false }

// The fields that can hold options, in the order that a client joins them.
pub type Field = options | boot_file | server_name

// Each field keeps one byte for its end.
pub const max_in_boot_file = header.boot_file_room - 1
pub const max_in_server_name = header.server_name_room - 1

pub type BootFileSize = Int where 0 <= it <= max_in_boot_file
pub type ServerNameSize = Int where 0 <= it <= max_in_server_name

// Option 52 takes a code, a size and one byte.
pub const overload_size = 3

// How many bytes have to leave the options field, for the rest to fit there beside option 52.
// Nothing is searched for unless the answers' total fits in the three fields, which bounds this.
pub type Excess = Int where 0 < it <= max_in_boot_file + max_in_server_name + overload_size

// How many bytes of options each field can take, before its end. That's 0 if it holds a name.
pub data Room { options: u16, boot_file: BootFileSize, server_name: ServerNameSize }

// How many bytes of one value go in each of the header's fields.
pub data Spill { boot_file: BootFileSize = 0, server_name: ServerNameSize = 0 }

pub fn Spill.is_none(self) -> Bool { @boot_file == 0 and @server_name == 0 }

// Whether a value may leave the options field, and if so whether it has to go in one piece.
pub type Freedom = stays | moves_whole | can_be_cut

// An answer, and where its value goes.
pub data Placed { answer: Answer, freedom: Freedom, spill: Spill = Spill {} }
  where is_allowed(spill, freedom, answer.value.size)

// An empty value always stays, since it has no bytes to move.
fn is_allowed(spill: Spill, freedom: Freedom, value_size: Size) -> Bool {
  moved = spill.boot_file + spill.server_name
  is_whole = moved == value_size and (spill.boot_file == 0 or spill.server_name == 0)
  match freedom {
    :stays => moved == 0
    :moves_whole => value_size > 0 and (moved == 0 or is_whole)
    :can_be_cut => value_size > 0 and moved <= value_size
  }
}

// Returns the part of the value that's in a field, or none if the field has no piece of it.
pub fn Placed.part(self, field: Field) -> [u8]? {
  value = @answer.value
  if @spill.is_none() {
    return if field == :options { value } else { none }
  }

  server_name_from = value.size - @spill.server_name
  boot_file_from = server_name_from - @spill.boot_file
  part = match field {
    :options => value[..boot_file_from]
    :boot_file => value[boot_file_from..server_name_from]
    :server_name => value[server_name_from..]
  }

  if part.is_empty() { none } else { part }
}

// Returns how many bytes the answer takes in a field.
pub fn Placed.size_in(self, field: Field) -> Int {
  claim result == size_in(self, field)

  if @part(field) is some(part) { options.written_size(part.size) } else { 0 }
}

pub fn borrowed(layout: [Placed]) -> header.Borrowed {
  header.Borrowed {
    boot_file: layout.any(placed => placed.spill.boot_file > 0),
    server_name: layout.any(placed => placed.spill.server_name > 0),
  }
}

// ## Terms for claims

pub spec fn size_in(placed: Placed, field: Field) -> Int {
  claim result >= 0

  if placed.part(field) is some(part) { format.option_size(part.size) } else { 0 }
}

pub spec fn field_size(layout: [Placed], field: Field) -> Int {
  layout.sum(placed => size_in(placed, field))
}

pub spec fn is_unspilled(layout: [Placed]) -> Bool {
  every placed in layout { placed.spill.is_none() }
}

pub spec fn is_within(layout: [Placed], room: Room) -> Bool {
  field_size(layout, :options) + (if is_unspilled(layout) { 0 } else { 3 }) <= room.options
    and field_size(layout, :boot_file) <= room.boot_file
    and field_size(layout, :server_name) <= room.server_name
}

// Whether two layouts differ only in their spills.
pub spec fn has_same_answers(layout: [Placed], other: [Placed]) -> Bool {
  layout.size == other.size and every i in 0..layout.size {
    layout[i].answer == other[i].answer and layout[i].freedom == other[i].freedom
  }
}

// Whether `after` has moved at least `excess` bytes out of the options field, and has used no more
// than `room` of the others.
pub spec fn frees(after: [Placed], before: [Placed], excess: Int, room: Room) -> Bool {
  has_same_answers(after, before)
    and field_size(after, :options) + excess <= field_size(before, :options)
    and field_size(after, :boot_file) <= field_size(before, :boot_file) + room.boot_file
    and field_size(after, :server_name) <= field_size(before, :server_name) + room.server_name
}
