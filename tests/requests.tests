// Makes requests, and answers them as a daemon on Ethernet would.

import /dhcp { answer_request, read_request }
import /src/answering { Answered }
import /src/layout { Answer }
import /src/message { Message }
import ./answers { pxelinux_header }
import ./packets { request }

// Returns a request with these options. A long value goes in pieces.
pub fn request_with(options: [Answer]) -> Message {
  var bytes = List<u8>()
  for option in options {
    if option.value.is_empty() { bytes.extend([option.code, 0]) }
    for piece in option.value.chunks(255) {
      bytes += concat([[option.code, u8(piece.size)], piece])
    }
  }

  read_request(request(bytes))
}

pub fn listing(codes: [u8]) -> Answer { Answer { code: 55, value: codes } }

pub fn answered(
  options: [Answer],
  answers: [Answer],
  send_anyway: [u8] = [],
  max_payload: u16 = 1472,
  joins_pieces: Bool = false,
) -> Answered {
  head = pxelinux_header
  answer_request(request_with(options), head, answers, send_anyway, max_payload, joins_pieces)
}
