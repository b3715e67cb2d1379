// Reads DHCP requests and packs replies, for a daemon in C that keeps the sockets and the
// addresses.

// A panic would end the daemon, and anyone on the network can send it a packet.
must not panic

import ./src/answering
import ./src/answering_rules
import ./src/calls { Answered, Client, Packed, Refusal }
import ./src/checking
import ./src/codes
import ./src/format
import ./src/header { Header }
import ./src/layout { Answer }
import ./src/message { Malformed, Message }
import ./src/nested { BadNesting, Nesting, SubOption }
import ./src/options
import ./src/reply
import ./src/rules

// Reads a client's request, which is the payload of a UDP packet.
export fn read_request(packet: [u8]) -> Message fails Malformed {
  // Every well-formed request is accepted, and nothing else is.
  claim succeeds == format.is_message(packet, 1)

  // A failure names something that's really wrong with the packet.
  claim if fails Malformed(reason) { message.is_reason(reason, packet, 1) }

  // The header is the packet's, with no name in a field that holds options.
  claim if succeeds { header.is_header_of(result.header, packet) }

  // Each option is listed once, as one value with its pieces in order.
  claim if succeeds { message.has_options_of(result, packet) }
  claim terminates

  message.read_message(packet, header.request_op)
}

// Reads a server's reply, as a client would.
export fn read_reply(packet: [u8]) -> Message fails Malformed {
  claim succeeds == format.is_message(packet, 2)
  claim if fails Malformed(reason) { message.is_reason(reason, packet, 2) }
  claim if succeeds { header.is_header_of(result.header, packet) }
  claim if succeeds { message.has_options_of(result, packet) }
  claim terminates

  message.read_message(packet, header.reply_op)
}

// Returns an option's whole value, which is borrowed from the message, or none if it wasn't sent.
export fn find_option(message: Message, code: u8) -> [u8]? { message.value_of(code) }

// Returns the sub-options of option 43, 82, 125 or 175, which are borrowed from the message. There
// are none if the option wasn't sent. A vendor may fill 43 with anything, so a failure here doesn't
// mean that the rest of the message is bad. An 82 that came in more than one piece always fails.
export fn sub_options(message: Message, code: u8) -> List<SubOption> fails BadNesting {
  spec whole = find_option(message, code) else []
  spec kind = match code {
    82 => Nesting.plain
    125 => Nesting.by_enterprise
    else => Nesting.padded
  }

  // They're read from the option's whole value, in the nesting that its code calls for.
  claim if code is not 43 | 82 | 125 | 175 {
    fails :unknown
  } else if code == 82 and options.came_in_pieces(message.options, 82) {
    fails :in_pieces
  } else if nested.is_nested(whole, kind) {
    succeeds and nested.are_sub_options_of(result, whole, kind)
  } else {
    fails :truncated
  }

  claim terminates

  nesting = nested.nesting_of(code) else fail :unknown
  option = options.find(message.options, code) else return []

  // A client's own 82 followed by its relay's looks just like one long value from the relay.
  if code == codes.relay_information and option.is_in_pieces { fail :in_pieces }
  nested.read_nested(option.value, nesting)
}

// Returns the sub-options in any value, such as a site's own option or another sub-option.
export fn read_nested(value: [u8], nesting: Nesting) -> List<SubOption> fails BadNesting {
  // Every well-formed value is accepted, and nothing else is.
  claim if nested.is_nested(value, nesting) { succeeds } else { fails :truncated }

  // Each sub-option has its enterprise number, its code and its value, and they're in order.
  claim if succeeds { nested.are_sub_options_of(result, value, nesting) }
  claim terminates

  nested.read_nested(value, nesting)
}

// Every client has to take an IP packet of this size (RFC 2131, section 2).
const min_ip_packet_size = 576
const ip_and_udp_headers_size = 28

// Returns the largest UDP payload that the client takes, by its option 57. That's 548 if the option
// is missing or isn't legal. Lower it to what your network carries in one piece.
export fn size_limit(request: Message) -> u16 {
  claim result
    == if find_option(request, 57) is some([high, low]) {
      max(high * 256 + low - 28, 548)
    } else {
      548
    }

  var largest: u16 = min_ip_packet_size
  if find_option(request, codes.max_message_size) is some(value) and value.size == 2 {
    largest = max(largest, value.load_be16(0))
  }

  largest - ip_and_udp_headers_size
}

// Returns a header with the fields that a reply copies from its request (RFC 2131, table 3). The
// others are zero or empty, so there's nothing in it to free.
export fn reply_header(request: Message) -> Header {
  Header {
    hardware_type: request.header.hardware_type,
    hardware_size: request.header.hardware_size,
    transaction: request.header.transaction,
    flags: request.header.flags,
    relay_address: request.header.relay_address,
    hardware_address: request.header.hardware_address,
  }
}

// Answers a request from the daemon's whole table, which comes most important first. The reply fits
// both the client's limit and `max_payload`, the largest UDP payload that the network carries.
//
// It sends the required answers, which always include the message type (53), and the optional ones
// whose codes are in the request list (55) or in `send_anyway`. If the request lists nothing, it
// sends them all. They get room as in pack_reply, and then go in the client's order.
//
// It echoes the request's client identifier (61) as the first optional answer, and its relay
// information (82) unless the required answers would then have no room. The table can't have
// either.
//
// If the header has no boot file, a wanted option 67 goes there as well, so long as it has 1 to 127
// bytes and none is zero. It isn't copied if the required answers or the relay information could
// then no longer be sent. If 67 is wanted and the reply's header still has no boot file, the result
// says so.
//
// A refusal (DHCPNAK), whose message type is 6, gets the broadcast flag if the header has a relay
// address.
export fn answer_request(
  request: Message,
  head: Header,
  answers: [Answer],
  send_anyway: [u8],
  max_payload: u16,
  joins_pieces: Bool,
) -> Answered fails Refusal {
  spec takes = Client { size_limit: min(size_limit(request), max_payload), joins_pieces }
  spec free = rules.free_bytes(head, Int(takes.size_limit))

  // Nothing that a request lists or carries can cost it its reply. Apart from its size limit, only
  // the daemon's own header and table decide whether there is one, and which refusal there is if
  // not.
  claim if not answering_rules.is_well_formed(head, answers, takes) {
    fails Refusal(reason) and answering_rules.is_mistake(reason, head, answers, takes)
  } else if not answering_rules.has_message_type(answers) {
    fails :no_message_type
  } else if rules.first_required_too_long(answers, joins_pieces) is some(answer) {
    fails :needs_pieces(code) and code == answer.code
  } else if rules.has_room(answering_rules.own_required(answers), free, joins_pieces) {
    succeeds
  } else {
    fails :no_room
  }

  spec without_relay = answering_rules.wanted(request, answers, send_anyway)
  spec with_relay = answering_rules.echo(request, 82) + without_relay
  spec relay_fits = rules.has_room(rules.required(with_relay), free, joins_pieces)
  spec offered = if relay_fits { with_relay } else { without_relay }
  spec sent_head = answering_rules.sent_header(head, offered, takes)

  // A reply is never larger than the client's limit or the network's.
  claim if succeeds { result.packet.size <= takes.size_limit }

  // It's well formed, and has the header that was given, with any boot file that's copied and any
  // flag that's set. So no name is overwritten.
  claim if succeeds { rules.is_reply_with(result.packet, sent_head) }

  // A client that may not join pieces gets each option in one.
  claim if succeeds and not joins_pieces { rules.needs_no_joining(result.packet) }

  // The routers never come before the subnet mask.
  claim if succeeds { rules.keeps_mask_before_routers(result.packet) }

  // The server's address and the lease time are never in a borrowed field.
  claim if succeeds { rules.keeps_lease_in_options_field(result.packet) }

  // A refusal (DHCPNAK) that goes to a relay has the broadcast flag, and no other flag is changed.
  claim if succeeds {
    if format.option_value(result.packet, 53) == [6] and result.packet[24..28] != [0, 0, 0, 0] {
      big_endian(result.packet[10..12]) == 0x8000 + head.flags % 0x8000
    } else {
      big_endian(result.packet[10..12]) == head.flags
    }
  }

  // A boot file that the daemon put in the header is never changed.
  claim if succeeds and head.boot_file.size > 0 {
    header.is_boot_file_of(head.boot_file, result.packet)
  }

  // The only name that the header ever gains is the whole value of a wanted option 67.
  claim if succeeds and not header.is_boot_file_of(head.boot_file, result.packet) {
    not result.not_asked_for.has(67) and any answer in answers {
      answer.code == 67 and header.is_boot_file_of(answer.value, result.packet)
    }
  }

  // The daemon is told exactly when option 67 is wanted and the boot file field is blank or holds
  // options.
  claim if succeeds {
    result.boot_file_not_in_header
      == (answers.any(answer => answer.code == 67)
        and not result.not_asked_for.has(67)
        and (result.packet[108] == 0 or format.overload_of(result.packet) is 1 | 3))
  }

  // Each answer and each echo is in it whole, or on exactly one of the two lists.
  claim if succeeds { answering_rules.accounts_for(result, request, answers) }

  // The required answers and the message type are always in it.
  claim if succeeds {
    rules.has_required(result.packet, answers) and format.has_option(result.packet, 53)
  }

  // The unwanted answers are the ones that are listed as not asked for, so none of them is sent.
  claim if succeeds {
    result.not_asked_for == answering_rules.unwanted_codes(request, answers, send_anyway)
  }

  // The left-out list has 82, then 61, and then the others in the order given.
  claim if succeeds { rules.is_in_given_order(result.left_out, with_relay) }

  // Relay information is left out exactly when there's no way to send it with the required answers.
  claim if succeeds { result.left_out.has(82) == not relay_fits }

  spec preferred = answering_rules.preferred(request)

  // A wanted answer is only left out as pack_reply would, for its length or for a lack of room.
  claim if succeeds {
    rules.is_chosen_rightly(result.left_out, sent_head, offered, takes)
  }

  // The answers are moved and cut by pack_reply's rules, and each field is in the client's order.
  claim if succeeds {
    rules.is_laid_out_rightly(result.packet, result.left_out, sent_head, offered, takes, preferred)
  }

  claim terminates

  client = Client { size_limit: min(size_limit(request), max_payload), joins_pieces }
  checking.check_table(head, answers, client)
  proof answering.wanted_are_valid(request, answers, send_anyway, joins_pieces)
  proof answering.boot_file_is_from_table(request, answers, send_anyway)

  wanted = answering.wanted(request, answers, send_anyway)
  sent = answering.pack(request, head, wanted, client) else fail :no_room
  answered = Answered {
    packet: sent.packed.packet,
    left_out: sent.packed.left_out,
    not_asked_for: answering.not_asked_for(request, answers, send_anyway),
    boot_file_not_in_header: sent.boot_file_not_in_header,
  }

  proof answering.table_is_accounted_for(answered, request, answers, send_anyway)
  answered
}

// Packs a reply. The required answers get room first. Each of the others, in the order given, is
// then included if there's still room for all of it, and is otherwise listed as left out.
//
// A value of over 255 bytes needs a client that joins pieces, unless it's relay information (82).
// For any other client it's left out and takes no room, or if it's required, there's no reply.
export fn pack_reply(head: Header, answers: [Answer], client: Client) -> Packed fails Refusal {
  // A reply is never larger than the client's limit.
  claim if succeeds { result.packet.size <= client.size_limit }

  // It's well formed, and has the header that was given, so no name is overwritten.
  claim if succeeds { rules.is_reply_with(result.packet, head) }

  // A client that may not join pieces gets each option in one.
  claim if succeeds and not client.joins_pieces { rules.needs_no_joining(result.packet) }

  // The routers never come before the subnet mask.
  claim if succeeds { rules.keeps_mask_before_routers(result.packet) }

  // The server's address and the lease time are never in a borrowed field.
  claim if succeeds { rules.keeps_lease_in_options_field(result.packet) }

  // Each answer is in it whole, or is listed as left out.
  claim if succeeds { rules.accounts_for(result.packet, result.left_out, answers) }

  // That list is in the order given, with no code twice.
  claim if succeeds { rules.is_in_given_order(result.left_out, answers) }

  // A required answer is never left out.
  claim if succeeds { rules.has_required(result.packet, answers) }

  // An optional answer is left out exactly when it's too long for the client, or there's no way to
  // send it beside the required answers and the earlier ones that were included.
  claim if succeeds {
    rules.is_chosen_rightly(result.left_out, head, answers, client)
  }

  // Required answers stay in the options field if they fit there, and so do the few options that
  // always have to. No field is borrowed without need, and each has its required answers first.
  claim if succeeds {
    rules.is_laid_out_rightly(result.packet, result.left_out, head, answers, client, [])
  }

  // A valid call is only refused for a required answer that needs pieces, or for a lack of room.
  claim (succeeds or fails :no_room or fails :needs_pieces(_))
    == rules.is_valid_call(head, answers, client)

  // A refusal names something that's really wrong with the call.
  claim if fails Refusal(reason) { rules.is_reason(reason, head, answers, client) }

  spec free = rules.free_bytes(head, Int(client.size_limit))

  // A valid call is refused for the first required answer that's too long for the client. If
  // there's none, it gets a reply exactly when there's a way to send its required answers.
  claim if rules.is_valid_call(head, answers, client) {
    if rules.first_required_too_long(answers, client.joins_pieces) is some(answer) {
      fails :needs_pieces(code) and code == answer.code
    } else {
      succeeds == rules.has_room(rules.required(answers), free, client.joins_pieces)
    }
  }

  claim terminates

  checking.check_call(head, answers, client)
  reply.pack(head, answers, client) else fail :no_room
}
