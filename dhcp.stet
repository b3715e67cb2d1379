// Reads DHCP requests and packs replies, for a daemon in C that keeps the sockets and the
// addresses.

// A panic would end the daemon, and anyone on the network can send it a packet.
must not panic

import ./src/header
import ./src/message { Malformed, Message }
import ./src/nested { BadNesting, Nesting, SubOption }

// Reads a client's request, which is the payload of a UDP packet.
export fn read_request(packet: [u8]) -> Message fails Malformed {
  message.read_message(packet, header.request_op)
}

// Reads a server's reply, as a client would.
export fn read_reply(packet: [u8]) -> Message fails Malformed {
  message.read_message(packet, header.reply_op)
}

// Returns an option's whole value, which is borrowed from the message, or none if it wasn't sent.
export fn find_option(message: Message, code: u8) -> [u8]? { try message.options.get(code) }

// Returns the sub-options of option 43, 82, 125 or 175, which are borrowed from the message. There
// are none if the option wasn't sent. A vendor may fill 43 with anything, so a failure here doesn't
// mean that the rest of the message is bad.
export fn sub_options(message: Message, code: u8) -> List<SubOption> fails BadNesting {
  nesting = nested.nesting_of(code) else fail :unknown
  value = message.options.get(code) else return []
  nested.read_nested(value, nesting)
}

// Returns the sub-options in any value, such as a site's own option or another sub-option.
export fn read_nested(value: [u8], nesting: Nesting) -> List<SubOption> fails BadNesting {
  nested.read_nested(value, nesting)
}
