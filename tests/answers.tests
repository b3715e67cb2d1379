// The clients, headers and answers that the tests share. Only the size of most answers matters.

import /dhcp { pack_reply, read_reply }
import /src/calls { Client }
import /src/header { Header }
import /src/layout { Answer }

// Every client takes this much. It leaves 307 bytes for options, after the header and the end.
pub const smallest = Client { size_limit: 548 }
pub const joiner = Client { ..smallest, joins_pieces: true }

// This leaves only the server name field to borrow.
pub const pxelinux_header = Header { boot_file: copy "pxelinux.0".bytes }

pub const offer = Answer { code: 53, value: [2], is_required: true }
pub const pxelinux = Answer { code: 67, value: "pxelinux.0" }

// Each code's value starts at its own place in these bytes, so a mix-up or a slip shows.
const noise: List<u8> = List.filled_by(70_000, i => u8((i * 7 + i / 256) % 256))

pub fn optional(code: u8, size: Size) -> Answer {
  Answer { code, value: noise[code..Int(code) + size] }
}

pub fn required(code: u8, size: Size) -> Answer {
  Answer { ..optional(code, size), is_required: true }
}

// Returns a reply that has all of the answers, and checks that it reads back.
pub fn packed_whole(answers: [Answer], client: Client = smallest) -> List<u8> {
  packed = pack_reply(Header {}, answers, client)
  expect packed.left_out == []
  message = read_reply(packed.packet)
  expect message.header == Header {} and message.options.size == answers.size
  for answer in answers { expect message.value_of(answer.code) == answer.value }
  packed.packet
}
