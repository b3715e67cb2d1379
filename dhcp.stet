// Reads DHCP requests and packs replies, for a daemon in C that keeps the sockets and the
// addresses.

// A panic would end the daemon, and anyone on the network can send it a packet.
must not panic

import ./src/header
import ./src/message { Malformed, Message }

// Reads a client's request, which is the payload of a UDP packet.
export fn read_request(packet: [u8]) -> Message fails Malformed {
  message.read_message(packet, header.request_op)
}

// Reads a server's reply, as a client would.
export fn read_reply(packet: [u8]) -> Message fails Malformed {
  message.read_message(packet, header.reply_op)
}

// Returns an option's whole value, which is borrowed from the message, or none if it wasn't sent.
export fn find_option(message: Message, code: u8) -> [u8]? { try message.options.get(code) }
