// Decides which field of a reply each answer goes in.

import ./codes
import ./format
import ./header
import ./options
import ./spill { Spill }

// An option that the daemon wants to send. Its value may be of any size.
pub data Answer { code: u8, value: [u8], is_required: Bool = false }

// The fields that can hold options, in the order that a client joins them.
pub type Field = options | boot_file | server_name

// How many bytes of options each field can take, before its end, and whether a short value may be
// cut to use them.
pub data Room { options: u16, spare: spill.Room, may_cut_short: Bool }

// An answer, and how much of its value is in each of the header's fields.
pub data Placed { answer: Answer, spill: Spill }
  where spill.boot_file + spill.server_name <= answer.value.size

// Option 52 takes a code, a size and one byte.
const overload_size = 3

// Returns the part of the value that's in a field, or none if the field has no piece of it.
pub fn Placed.part(self, field: Field) -> [u8]? {
  value = @answer.value
  if @spill.is_none() {
    return if field == :options { value } else { none }
  }

  server_name_from = value.size - @spill.server_name
  boot_file_from = server_name_from - @spill.boot_file
  part = match field {
    :options => value[..boot_file_from]
    :boot_file => value[boot_file_from..server_name_from]
    :server_name => value[server_name_from..]
  }

  if part.is_empty() { none } else { part }
}

pub fn borrowed(layout: [Placed]) -> header.Borrowed {
  header.Borrowed {
    boot_file: layout.any(placed => placed.spill.boot_file > 0),
    server_name: layout.any(placed => placed.spill.server_name > 0),
  }
}

pub spec fn size_in(placed: Placed, field: Field) -> Int {
  claim result >= 0

  if placed.part(field) is some(part) { format.option_size(part.size) } else { 0 }
}

pub spec fn field_size(layout: [Placed], field: Field) -> Int {
  layout.sum(placed => size_in(placed, field))
}

pub spec fn is_within(layout: [Placed], room: Room) -> Bool {
  overload = if layout.all(placed => placed.spill.is_none()) { 0 } else { 3 }
  field_size(layout, :options) + overload <= room.options
    and field_size(layout, :boot_file) <= room.spare.boot_file
    and field_size(layout, :server_name) <= room.spare.server_name
}

// Whether a layout has just these answers, fits, and moves none that have to stay.
pub spec fn is_layout_of(layout: [Placed], answers: [Answer], room: Room) -> Bool {
  layout.size == answers.size
    and (every i in 0..layout.size { layout[i].answer == answers[i] })
    and (every placed in layout { placed.spill.is_none() or can_spill(placed.answer) })
    and is_within(layout, room)
}

// Finds a place for every one of the answers, which come most important first. Returns none if they
// don't all fit.
pub fn arrange(answers: [Answer], room: Room) -> List<Placed>? {
  claim if result is some(layout) { is_layout_of(layout, answers, room) }

  capacity = Int(room.options) + room.spare.boot_file + room.spare.server_name
  var total = 0, required_total = 0
  for answer in answers {
    size = options.written_size(answer.value.size)
    total += size
    if total > capacity { return none }
    if answer.is_required { required_total += size }
  }

  if total <= room.options {
    return place(answers, List.filled(answers.size, Spill {}), room)
  }

  // Some clients never look in the header, so required answers don't go there for an optional
  // one's sake.
  may_move_required = required_total > room.options
  items = answers.map(answer => spill.Item {
    size: answer.value.size,
    can_move: can_spill(answer) and (may_move_required or not answer.is_required),
    can_cut: can_cut(answer, room),
  })

  excess = total + overload_size - room.options
  spills =
    spill.move_whole(items, excess, room.spare) else spill.cut_to_fit(items, excess, room.spare)
  place(answers, try spills, room)
}

// Relays and switches only look for the message type and relay information in the options field,
// and the subnet mask has to stay ahead of the routers (RFC 2132, section 3.3). An empty value has
// no bytes to move.
fn can_spill(answer: Answer) -> Bool {
  answer.code is not codes.subnet_mask | codes.message_type | codes.relay_information
    and not answer.value.is_empty()
}

// A long value has to go in pieces anyway. A client that doesn't join them would take part of a
// short one for all of it.
fn can_cut(answer: Answer, room: Room) -> Bool {
  room.may_cut_short or answer.value.size > options.max_piece
}

// Returns the layout that a search proposed, if it keeps the rules. So the packet's safety doesn't
// depend on any search.
fn place(answers: [Answer], spills: [Spill], room: Room) -> List<Placed>? {
  claim if result is some(layout) { is_layout_of(layout, answers, room) }

  if spills.size != answers.size { return none }

  var layout = List<Placed>()
  for i, answer in answers {
    spill = spills[i]
    if spill.boot_file + spill.server_name > answer.value.size { return none }
    if not spill.is_none() and not can_spill(answer) { return none }
    if spill.cuts(answer.value.size) and not can_cut(answer, room) { return none }
    layout.push(Placed { answer, spill })
  }

  if fits(layout, room) { layout } else { none }
}

fn fits(layout: [Placed], room: Room) -> Bool {
  overload = if borrowed(layout).is_none() { 0 } else { overload_size }
  fits_field(layout, :options, Int(room.options) - overload)
    and fits_field(layout, :boot_file, room.spare.boot_file)
    and fits_field(layout, :server_name, room.spare.server_name)
}

fn fits_field(layout: [Placed], field: Field, room: Int) -> Bool {
  claim result == (field_size(layout, field) <= room)

  var left = room
  for i, placed in layout {
    invariant left == room - field_size(layout[..i], field)

    if left < 0 { return false }
    if placed.part(field) is some(part) { left -= options.written_size(part.size) }
  }

  left >= 0
}
