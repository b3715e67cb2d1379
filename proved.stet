// Laws about packing a reply and then reading it, which call the exports as a daemon would.

import ./dhcp { find_option, pack_reply, read_reply }
import ./src/header { Header }
import ./src/layout { Answer }
import ./src/reply { Client }

// Decoding a reply gives back exactly the included values, whichever option is asked for.
pub fn options_read_back(head: Header, answers: [Answer], client: Client, code: u8) -> Bool {
  claim result

  packed = pack_reply(head, answers, client) catch _ { return true }
  message = read_reply(packed.packet) catch _ { return false }
  found = find_option(message, code)
  answer = answers.first_where(answer => answer.code == code) else return found is none
  if packed.left_out.has(code) {
    found is none and not answer.is_required
  } else {
    found == answer.value
  }
}

// Decoding a reply gives back its header, with the boot file and the server name.
pub fn header_reads_back(head: Header, answers: [Answer], client: Client) -> Bool {
  claim result

  packed = pack_reply(head, answers, client) catch _ { return true }
  message = read_reply(packed.packet) catch _ { return false }
  message.header == head
}

// Optional answers never cost a client its reply.
pub fn optional_answers_do_no_harm(head: Header, answers: [Answer], client: Client) -> Bool {
  claim result

  _ = pack_reply(head, answers.filter(answer => answer.is_required), client) catch _ { return true }
  _ = pack_reply(head, answers, client) catch e { return e != :no_room }
  true
}
