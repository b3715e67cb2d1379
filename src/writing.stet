// Turns a header and a layout of answers into a packet.

part proofs/writing

import ./codes
import ./format { field_has, field_value, is_field, is_run, precedes }
import ./header { Borrowed, Header }
import ./layout { Field, Placed, field_size }
import ./options

// BOOTP's relays and clients may drop a message that's shorter than this (RFC 1542, section 2.1).
export const min_packet_size = 300

pub fn write_reply(head: Header, placed: [Placed]) -> List<u8> {
  proved require is_writable(head, placed)
  claim result.size == max(300, 241 + main_size(placed))
  claim format.is_message(result, 2) and format.has_ends(result)
  claim header.is_header_of(head, result)
  claim every code: u8 {
    format.has_option(result, code) == placed.any(each => each.answer.code == code)
  }

  claim every each in placed {
    format.option_value(result, each.answer.code) == each.answer.value
  }

  claim follows_layout(format.main_options(result), placed, :options)
  claim follows_layout(format.boot_file_options(result), placed, :boot_file)
  claim follows_layout(format.server_name_options(result), placed, :server_name)
  claim (format.overload_of(result) == 0) == layout.is_unspilled(placed)

  borrowed = layout.borrowed(placed)
  var packet = header.write_fixed_fields(head)
  packet.append(
    if borrowed.server_name {
      borrowed_field(placed, :server_name, header.server_name_room)
    } else {
      padded(head.server_name, header.server_name_room)
    }
  )

  packet.append(
    if borrowed.boot_file {
      borrowed_field(placed, :boot_file, header.boot_file_room)
    } else {
      padded(head.boot_file, header.boot_file_room)
    }
  )

  packet.extend(header.cookie)
  packet.append(options_field(placed, borrowed))
  prove every code: u8 {
    code == 52 or format.option_value(packet, code) == whole_value(placed, code)
  }

  proof parts_make_the_value(placed)
  packet
}

fn borrowed_field(placed: [Placed], field: Field, size: Size) -> List<u8> {
  proved require has_sendable_codes(placed) and field != :options
  claim result.size == max(size, field_size(placed, field) + 1)
  claim format.is_borrowed_field(result) and holds_parts(result, placed, field)
  claim follows_layout(result, placed, field) and format.has_end(result)

  var out = List<u8>()
  write_parts(edit out, placed, field, is_relay: false)
  close(out, size)
}

fn options_field(placed: [Placed], borrowed: Borrowed) -> List<u8> {
  proved require has_sendable_codes(placed)
  claim result.size
    == max(60, field_size(placed, :options) + if borrowed.is_none() { 1 } else { 4 })
  claim is_field(result) and holds_parts(result, placed, :options)
  claim follows_layout(result, placed, :options) and format.has_end(result)
  claim field_has(result, 52) == not borrowed.is_none()
  claim borrowed.is_none() or field_value(result, 52) == [overload(borrowed)]

  var out = List<u8>()
  write_parts(edit out, placed, :options, is_relay: false)
  if not borrowed.is_none() {
    options.write_option(edit out, codes.overload, [overload(borrowed)])
  }

  // A relay looks for its own information at the end (RFC 3046, section 2.2).
  write_parts(edit out, placed, :options, is_relay: true)
  close(out, min_packet_size - header.options_at)
}

fn overload(borrowed: Borrowed) -> u8 {
  (if borrowed.boot_file { 1 } else { 0 }) + (if borrowed.server_name { 2 } else { 0 })
}

// Appends what a field has of the relay's information, or else of all the other answers.
fn write_parts(edit out: List<u8>, placed: [Placed], field: Field, is_relay: Bool) {
  proved require is_run(out) and has_sendable_codes(placed)
  proved require is_ordered(out, placed)
  proved require every code: u8 {
    if field_has(out, code) { is_relay and position(placed, code) <= placed.size }
  }

  claim adds_parts(out, old out, placed, field, is_relay) and is_ordered(out, placed)

  for i, each in placed {
    invariant adds_parts(out, old out, placed[..i], field, is_relay)

    code = each.answer.code

    if (code == codes.relay_information) == is_relay and each.part(field) is some(part) {
      options.write_option(edit out, code, part)
    }
  }
}

fn close(take run: List<u8>, min_size: Size) -> List<u8> {
  proved require is_run(run)
  claim result.size == max(min_size, old run.size + 1)
    and is_field(result)
    and format.has_end(result)
  claim every code: u8 {
    field_has(result, code) == field_has(old run, code)
      and field_value(result, code) == field_value(old run, code)
  }

  claim every first: u8 {
    every second: u8 {
      precedes(result, first, second) == precedes(old run, first, second)
    }
  }

  spec pieces = run
  run.push(options.end)
  field = padded(run, min_size)
  proof format.run_then(pieces, field[pieces.size..])
  proof format.run_precedes(pieces, field[pieces.size..])
  field
}

fn padded(take bytes: List<u8>, min_size: Size) -> List<u8> {
  bytes.grow_to(min_size, 0)
  bytes
}
