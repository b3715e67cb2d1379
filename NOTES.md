# Notes

## Rules that must always hold
1. No packet from the network can crash or hang the daemon, even where random bytes are refused.
2. An option that was sent in pieces is read as one value, with its pieces in order.
3. A reply is never larger than the client's limit, or the network's if that's given.
4. A boot file name or a server name is never overwritten by options.
5. Each answer and each echo is in the reply, whole, or on exactly one list: left out, or not asked for. Decoding the reply gives back exactly the included values.
6. A required option is never left out, and never loses its room to an optional one. Echoed relay information (82) counts as required, but gives way to the daemon's own required answers.
7. A client that isn't known to join pieces never gets any option but relay information (82) in more than one piece.
8. Apart from the values of over 255 bytes that rule 7 keeps out, an answer is left out, or a valid call refused, only when there's no room for it in the fields that it may use, however it and the required and earlier options are moved or cut.
9. The routers never come before the subnet mask.
10. Nothing that a request lists, or carries to be echoed, can cost the client its reply. A valid call gets one whenever the daemon's own required answers can be sent within the limit.
11. No unwanted answer is sent, or changes the packet.
12. A boot file that the daemon put in the header is never changed, whatever option 67 says.
13. A name that's copied to the header is the whole value of option 67, never a part of it.
14. The sub-options that a message gives for relay information (82) never come from more than one piece.
15. The server's address (54) and the lease time (51) are never in a borrowed field, whole or in part.

## Other rules
- "Required ones are placed first" means both room and order. They get room before any other, and come first in each field, with two exceptions. Relay information (82) is last, as RFC 3046 asks, and even an optional subnet mask (1) goes before the routers (3), as RFC 2132 does.
- If the required answers fit in the options field they stay there, even where moving one would make room for an optional one, since some clients never read borrowed fields. Once they overflow it by themselves, an optional answer may move more of them into the header.
- If the daemon's required answers don't all fit, there's no reply.
- The subnet mask (1), the lease time (51), the message type (53), the server's address (54), relay information (82) and empty values are never put in a borrowed field. That doesn't make them required. So an optional mask can be left out while the routers are sent, and a required 51, 54 or empty option can cost relay information, or a reply, that another option would have left room for.
- Options 66 and 67 don't reserve a header field. Only a name in the field does, including one that `answer_request` copies there.
- A value of up to 255 bytes is only cut if the daemon sets `joins_pieces`.
- Without `joins_pieces`, an optional answer of over 255 bytes is listed as left out, and the packet is the same as if it hadn't been given. A required one gets the refusal `needs_pieces`, which names the first given. That comes before `no_room`, and after every other refusal. Relay information (82) is exempt at any size, since the client never sees it.
- The client's size limit (57) counts the IP and UDP headers. A limit under 576 isn't legal, and counts as 576.
- No field is borrowed while everything fits in the options field. No value is cut across fields if moving whole ones is enough. Given that, each answer in turn, required ones first, stays in the options field if the later ones can make the room.
- A reply is padded to 300 bytes, and a size limit under that is refused.
- Answers are refused if two have the same code, or one has code 0, 52 or 255.
- A reply's names have to leave room for a zero byte. A request's may fill their fields.
- A request may leave out the end option. It's refused if it has no magic cookie, if an option runs past the end of its field, if its hardware address is said to be over 16 bytes, if option 52 isn't one byte from 0 to 3, or if option 52 or 82 is in a borrowed field.
- Bad sub-options don't spoil a request, and are reported when they're asked for. Sub-options with the same code aren't joined.
- Asking a message for the sub-options of an 82 that came in more than one piece fails with `in_pieces`. That goes for pieces of any size, even empty ones, and comes before `truncated`. The request is still read and answered, and the joined value can be fetched, decoded by itself and echoed.

These are for `answer_request`, which applies the rules above to the echoes and the wanted answers.
- The message type (53) counts as required, and as given first, however it's marked.
- An optional answer is wanted if its code is in the request list (55) or the send-anyway list, or if the request list is missing or empty. The rest are listed as not asked for, in the order given, whatever their size. Listed codes that have no answer are ignored.
- If the header has no boot file, a wanted option 67 is copied there, so long as it has 1 to 127 bytes and none is zero. The reply and both lists are then as if the daemon had put the name there. So it can take the room of optional answers, even 61, earlier ones or 67 itself, and stays in the header if 67 is left out.
- The name isn't copied if the required answers need its field, or if relay information (82) would be sent without the name and left out with it. That goes for a required 67 too. The reply is then packed with no boot file in its header.
- `boot_file_not_in_header` is true exactly when 67 is wanted and the reply's header has no boot file, whatever the reason. Neither list says so.
- If the table's message type is 6 (DHCPNAK) and the given header's relay address isn't 0.0.0.0, the reply has the broadcast flag (0x8000) set. Every other flag is as given, and `pack_reply` changes none. What a refusal carries is the daemon's choice.
- The client identifier (61) and relay information (82) go back byte for byte, asked for or not, even if empty or badly nested. 61 counts as the first optional answer. 82 counts as required, so it can move required answers into the header. If there's no room for them even so, the reply is packed as if the request had no 82.
- Room goes by the daemon's order. The left-out list has 82, then 61, then the others in the order given.
- Each field has the required answers as given, then 61, then the optional answers in the request list by first mention, then the other optional ones as given, then 52 and then 82. The subnet mask still moves up to just before the routers.
- 61 and 82 are reserved codes too. Reserved and repeated codes are refused even in answers that aren't wanted. If there are several, the refusal names the first in the table as it was passed.
- A table with no message type of exactly one byte gets `no_message_type`. That comes after the refusals for codes, and before those for pieces and room.
