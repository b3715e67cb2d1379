// Turns a header and a layout of answers into a packet.

import ./codes
import ./header { Borrowed, Header }
import ./layout { Field, Placed }
import ./options

// BOOTP's relays and clients may drop a message that's shorter than this (RFC 1542, section 2.1).
export const min_packet_size = 300

pub fn write_reply(head: Header, placed: [Placed]) -> List<u8> {
  borrowed = layout.borrowed(placed)
  var packet = header.write_fixed_fields(head)
  packet.append(
    if borrowed.server_name {
      borrowed_field(placed, :server_name, header.server_name_room)
    } else {
      padded(head.server_name, header.server_name_room)
    }
  )

  packet.append(
    if borrowed.boot_file {
      borrowed_field(placed, :boot_file, header.boot_file_room)
    } else {
      padded(head.boot_file, header.boot_file_room)
    }
  )

  packet.extend(header.cookie)
  packet.append(options_field(placed, borrowed))
  packet
}

fn borrowed_field(placed: [Placed], field: Field, size: Size) -> List<u8> {
  var out = List<u8>()
  write_parts(edit out, placed, field, is_relay: false)
  close(out, size)
}

fn options_field(placed: [Placed], borrowed: Borrowed) -> List<u8> {
  var out = List<u8>()
  write_parts(edit out, placed, :options, is_relay: false)
  if not borrowed.is_none() {
    options.write_option(edit out, codes.overload, [overload(borrowed)])
  }

  // A relay looks for its own information at the end (RFC 3046, section 2.2).
  write_parts(edit out, placed, :options, is_relay: true)
  close(out, min_packet_size - header.options_at)
}

fn overload(borrowed: Borrowed) -> u8 {
  (if borrowed.boot_file { 1 } else { 0 }) + (if borrowed.server_name { 2 } else { 0 })
}

// Appends what a field has of the relay's information, or else of all the other answers.
fn write_parts(edit out: List<u8>, placed: [Placed], field: Field, is_relay: Bool) {
  for each in placed {
    code = each.answer.code
    if (code == codes.relay_information) == is_relay and each.part(field) is some(part) {
      options.write_option(edit out, code, part)
    }
  }
}

fn close(take run: List<u8>, min_size: Size) -> List<u8> {
  run.push(options.end)
  padded(run, min_size)
}

fn padded(take bytes: List<u8>, min_size: Size) -> List<u8> {
  bytes.grow_to(min_size, 0)
  bytes
}
