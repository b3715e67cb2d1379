# Notes

## Rules that must always hold
1. No packet from the network can crash or hang the daemon, even where random bytes are refused.
2. An option that was sent in pieces is read as one value, with its pieces in order.
3. The sub-options that a message gives for relay information (82) never come from more than one piece. Pieces of any size count, even empty ones, and the failure `in_pieces` comes before `truncated`.
4. A reply is never larger than the client's limit, or the network's if that's given.
5. A boot file or a server name that the daemon put in the header is never changed or overwritten, by options or by option 67. A name that's copied there is the whole value of option 67, and isn't overwritten either.
6. Each answer and each echo is in the reply, whole, or on exactly one list: left out, or not asked for. Decoding the reply gives back exactly the included values.
7. No unwanted answer is sent, or changes the packet.
8. A required option is never left out, and never loses its room to an optional one. Echoed relay information counts as required, but gives way to the daemon's own required answers.
9. A client that isn't known to join pieces never gets any option but relay information in more than one piece.
10. Apart from the values of over 255 bytes that rule 9 keeps out, an answer is left out, or a valid call refused, only when there's no room for it in the fields that it may use, however it and the required and earlier options are moved or cut. So nothing that a request lists, or carries to be echoed, can cost the client its reply.
11. The routers never come before the subnet mask.
12. The server's address (54) and the lease time (51) are never in a borrowed field, whole or in part. Nor are the subnet mask (1), the message type (53), relay information or empty values.

## Other rules

### Reading
- A request may leave out the end option, and its names may fill their fields.
- A request is refused if an option runs past the end of its field, if its hardware address is said to be over 16 bytes, if option 52 isn't one byte from 0 to 3, or if option 52 or 82 is in a borrowed field.
- Bad sub-options, or an 82 in pieces, don't spoil a request, and are only reported when the sub-options are asked for. Sub-options with the same code aren't joined.
- A size limit (57) that's sent twice is joined like any option. It's then not two bytes, so it's ignored.

### Refusals
- A reply is padded to 300 bytes, and a size limit under that is refused.
- A reply's names have to leave room for a zero byte, and can't contain one.
- Of several faults, the one that's named is the limit, then the hardware address's size, the server name, the boot file, and then the first reserved or repeated code in the table as it was passed.

### Answering
- An empty request list counts as none, and listed codes that have no answer are ignored.
- An unwanted answer is listed as not asked for, whatever its size.
- The client identifier (61) and relay information go back whether or not they're asked for, and even if they're empty or badly nested.

### Room
- No value is cut across fields if moving whole ones is enough. Given that, each answer in turn, required ones first, stays in the options field if the later ones can make the room. Otherwise even the last optional answer can move earlier ones into the header.
- Required answers that fit in the options field stay there even where moving one would make room for an optional one, since some clients never read borrowed fields. Once they overflow it by themselves, an optional answer may move more of them. So a client with a larger limit can get fewer answers.
- The options that rule 12 keeps in place aren't required for that reason. If one is required, it can cost relay information, or a reply, that another option would have left room for.
