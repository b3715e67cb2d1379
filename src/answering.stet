// Answers a request from the daemon's whole table, by choosing what to give the packer.

import ./codes
import ./header { Header }
import ./layout { Answer }
import ./message { Message }
import ./reply { Client, Packed, Refusal }

// A reply that's ready to send, and the codes of what isn't in it.
pub data Answered {
  // The UDP payload.
  packet: List<u8>,

  // What was wanted but had no room, or would need pieces that the client may not join. Relay
  // information (82) comes first, then the client identifier (61), and then the order given.
  left_out: List<u8>,

  // The optional answers that weren't wanted, in the order given.
  not_asked_for: List<u8>,
}

pub fn answer(
  request: Message,
  head: Header,
  answers: [Answer],
  send_anyway: [u8],
  client: Client,
) -> Answered fails Refusal {
  // The whole table is checked, so that a bad one fails for every client alike.
  reply.check_call(head, answers, client, also_reserved: [
    codes.client_identifier,
    codes.relay_information,
  ])
  message_type =
    answers.first_where(answer => answer.code == codes.message_type) else fail :no_message_type
  if message_type.value.size != 1 { fail :no_message_type }

  asked: [u8] = request.options.get(codes.request_list) else []
  var wanted: List<Answer> = [Answer { ..message_type, is_required: true }]
  if request.options.get(codes.client_identifier) is some(value) {
    wanted.push(Answer { code: codes.client_identifier, value })
  }

  var not_asked_for = List<u8>()
  for answer in answers {
    if answer.code == codes.message_type { continue }

    if is_wanted(answer, asked, send_anyway) {
      wanted.push(answer)
    } else {
      not_asked_for.push(answer.code)
    }
  }

  relay = request.options.get(codes.relay_information)
  packed = pack_with_relay(head, wanted, relay, client, [codes.client_identifier] + asked)
  Answered { packet: packed.packet, left_out: packed.left_out, not_asked_for }
}

// Relay information counts as required, but a reply without it is better than none (RFC 3046,
// section 2.2).
fn pack_with_relay(
  head: Header,
  wanted: [Answer],
  relay: [u8]?,
  client: Client,
  preferred: [u8],
) -> Packed fails Refusal {
  value = relay else return reply.pack(head, wanted, client, preferred)
  echo = Answer { code: codes.relay_information, value, is_required: true }
  reply.pack(head, wanted + [echo], client, preferred) catch :no_room {
    without = reply.pack(head, wanted, client, preferred)
    Packed { packet: without.packet, left_out: [echo.code] + without.left_out }
  }
}

fn is_wanted(answer: Answer, asked: [u8], send_anyway: [u8]) -> Bool {
  answer.is_required or asked.is_empty() or asked.has(answer.code) or send_anyway.has(answer.code)
}
