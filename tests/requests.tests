// Makes requests, and answers them as a daemon on Ethernet would.

import /dhcp { answer_request, read_reply, read_request }
import /src/calls { Answered }
import /src/header { Header }
import /src/layout { Answer }
import /src/message { Message }
import ./packets { request }

// Returns a request with these options. A long value goes in pieces.
pub fn request_with(options: [Answer]) -> Message {
  var bytes = List<u8>()
  for option in options {
    if option.value.is_empty() { bytes.extend([option.code, 0]) }
    for piece in option.value.chunks(255) {
      bytes += concat([[option.code, u8(piece.size)], piece])
    }
  }

  read_request(request(bytes))
}

pub const takes_1500 = Answer { code: 57, value: [5, 220] }

pub fn listing(codes: [u8]) -> Answer { Answer { code: 55, value: codes } }

// Answers a request that has these options. The header has no names unless one is given.
pub fn answered(
  options: [Answer],
  answers: [Answer],
  head: Header = Header {},
  send_anyway: [u8] = [],
  max_payload: u16 = 1472,
  joins_pieces: Bool = false,
) -> Answered {
  answer_request(request_with(options), head, answers, send_anyway, max_payload, joins_pieces)
}

pub fn has_everything(reply: Answered) -> Bool {
  reply.left_out == [] and reply.not_asked_for == []
}

pub fn header_in(reply: Answered) -> Header { read_reply(reply.packet).header }
