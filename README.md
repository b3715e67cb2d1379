# dhcp

A library for a DHCP daemon in C that boots diskless computers. It reads requests, joins options that were sent in pieces, and decodes nested ones. It picks what the client asked for from the daemon's table of answers, packs that into the client's size limit, borrows the header's unused `file` and `sname` fields when room runs out, and lists what it left out. The daemon keeps the sockets and the addresses.

## Build it, and try the demo

    stet release dhcp.stet --lib c -o out
    cc -O2 -iquote out hosts/c/offer.c out/libdhcp.a -o out/offer
    out/offer < hosts/c/discover.hex

The demo reads a boot ROM's request and answers it from a table that's too large for it. The domain name (15) goes in the server name field. Option 209 is to be sent though the ROM doesn't ask for it, but has no room and is left out.

## Call it

`dhcp_answer_request` answers a request from the site's whole table. It follows the client's request list (55), echoes options 61 and 82, and works out the size limit.

```c
#include <stdio.h>
#include "dhcp.h"

void answer(dhcp_Bytes received, void send_reply(const uint8_t *data, size_t size)) {
  dhcp_MessageOrMalformed request = dhcp_read_request(received);
  if (request.kind == dhcp_MessageOrMalformed_failed) return;

  dhcp_Header header = dhcp_reply_header(&request.ok);
  header.your_address = (dhcp_U8Array4){{10, 4, 0, 50}};
  header.boot_file = (dhcp_U8List){(uint8_t *)"pxelinux.0", 10, 0};
  dhcp_Answer answers[] = {
    {.code = 53, .value = {(const uint8_t[]){2}, 1}, .is_required = true},
    {.code = 54, .value = {(const uint8_t[]){10, 0, 0, 1}, 4}, .is_required = true},
    {.code = 51, .value = {(const uint8_t[]){0, 0, 0x70, 0x80}, 4}, .is_required = true},  // 8 hours.
    {.code = 6, .value = {(const uint8_t[]){10, 0, 0, 3}, 4}},
    {.code = 209, .value = {(const uint8_t *)"pxelinux.cfg/lab", 16}},
  };

  dhcp_Bytes send_anyway = {(const uint8_t[]){209}, 1};
  uint16_t max_payload = 1472;  // One Ethernet frame.
  bool joins_pieces = false;
  dhcp_AnsweredOrRefusal reply = dhcp_answer_request(
      &request.ok, &header, (dhcp_AnswerSlice){answers, 5}, send_anyway, max_payload, joins_pieces);
  dhcp_drop_Message(&request.ok);
  if (reply.kind == dhcp_AnsweredOrRefusal_failed) {
    fprintf(stderr, "no reply (reason %d)\n", reply.failed.kind);
    return;
  }

  send_reply(reply.ok.packet.data, reply.ok.packet.size);
  for (size_t i = 0; i < reply.ok.left_out.size; i++) {
    fprintf(stderr, "left out option %d\n", reply.ok.left_out.data[i]);
  }
  if (reply.ok.boot_file_not_in_header) fputs("the boot file isn't in the header\n", stderr);
  dhcp_drop_Answered(&reply.ok);
}
```

| Call | What it gives | Free it with |
|-|-|-|
| `dhcp_answer_request` | The packet, the codes that were left out, those that weren't asked for, and `boot_file_not_in_header` | `dhcp_drop_Answered` |
| `dhcp_read_request`, `dhcp_read_reply` | The header, and a list of the options, each with its `code` and its whole `value` | `dhcp_drop_Message` |
| `dhcp_find_option` | One value, borrowed from the message | |
| `dhcp_sub_options` | The options nested in 43, 82, 125 or 175, borrowed from the message | `dhcp_drop_SubOptionList` |
| `dhcp_read_nested` | The same for any value, in the nesting that you name | `dhcp_drop_SubOptionList` |
| `dhcp_size_limit` | The largest UDP payload that the client takes | |
| `dhcp_reply_header` | The fields that a reply copies from its request | |
| `dhcp_pack_reply` | A packet of just the answers and the limit that you give, and the codes that were left out | `dhcp_drop_Packed` |

out/dhcp.h explains each type and each failure.

- List the answers most important first, since room goes by that order. The table needs a message type (53) of one byte, and can't have 61 or 82.
- The library doesn't choose answers by the kind of reply. A refusal (DHCPNAK) needs its own table, of 53, 54 and perhaps a message (56), and a header with no address for the client and no boot file. The reply to a DHCPINFORM mustn't have a lease time (51).
- If the message type is 6 (DHCPNAK) and the header has a relay address, `dhcp_answer_request` sets the broadcast flag (0x8000), so that the relay can reach the client.
- An optional answer is only wanted if the client lists it, it's in `send_anyway`, or the client lists nothing.
- The server's address (54) and the lease time (51) never go in a borrowed field. They're only required if you mark them so.
- The client identifier (61) is echoed as the first optional answer. Relay information (82) is echoed unless the required answers would then have no room. It's then listed as left out, which is worth logging, since a relay may drop a reply without it.
- `dhcp_sub_options` fails with `in_pieces` for an 82 that came in more than one piece, as any of over 255 bytes does, since the client may have written a part of it. The joined value is still echoed, and you can fetch it and give it to `dhcp_read_nested`, but don't take it for the relay's word. An 82 in one piece is only as trustworthy as the relay: the client may have written all of it, if there's no relay or the relay passes it on in place of its own.
- `dhcp_pack_reply` doesn't see the request, and adds only option 52. With it, it's for the daemon to follow the request list, echo 61 and 82, set a refusal's broadcast flag, and pass the client's real limit.
- Older boot ROMs only read the boot file from the header. If yours has none, `dhcp_answer_request` copies a wanted option 67 there, so long as it has 1 to 127 bytes and none is zero. So don't count a string's final zero in its size, and put 67 in `send_anyway` for a ROM that doesn't list it. Optional answers then can't borrow that field.
- The name isn't copied if the required answers or the relay information need its field, even if 67 is required. To have the name whatever it costs, put it in the header yourself.
- `boot_file_not_in_header` is true when 67 is wanted and the reply's header has no boot file, for any of those reasons. Log it, since an older ROM won't boot from that reply and neither list says so.
- `dhcp_pack_reply` copies no name, and neither call copies option 66. A field with no name in it may be borrowed, even if option 66 or 67 is among the answers.
- Set `joins_pieces` for a client that you know follows RFC 3396. Values can then be over 255 bytes, and can be cut to fit. Without it, a value of over 255 bytes is left out, or if it's required, the call is refused with `needs_pieces` and its code. Relay information (82) may be that long for any client.
- The library keeps no state between calls. Running out of memory, or passing a `dhcp_Nesting` that isn't one of the three, aborts the process unless the call is inside `dhcp_TRY`.
- It asks the system for nothing but memory, so it works in a sandbox that refuses random bytes.

An ordinary reply takes 3 to 30 µs to pack, and one that's offered all 253 codes about 2 ms. The slowest that we found take about 8 ms, when half of those codes each miss by a few bytes and `joins_pieces` is set. The largest request takes about half a millisecond to read, and the longest request list adds about as much to answering it.

## What's proved

These hold for every input. src/format.stet says what a well-formed packet is and what it means, src/rules.stet says where an answer may go and what counts as room, and src/answering_rules.stet says what a request should get from a table. The claims are in dhcp.stet and proved.stet.

An option in a borrowed field counts as sent, and that field counts as having no name. A client that ignores option 52 misses such an option, and may take its bytes for a name.

- No call panics, and reading, packing and answering always finish.
- Every well-formed message is accepted, and nothing else is. Each option is read as one value, with its pieces from all three fields in order, and `dhcp_find_option` gives that value.
- When a packet or a call is refused, it really has the fault that the failure names.
- Every well-formed nested value is accepted, and nothing else is. Its sub-options come in order, each with its code, its value and its enterprise number. `dhcp_sub_options` reads 43 and 175 as padded, 82 as plain and 125 by enterprise.
- The one exception is an 82 that came in more than one piece, for which `dhcp_sub_options` always fails with `in_pieces`. So the sub-options that it gives for relay information never come from more than one piece.
- `dhcp_size_limit` gives the client's option 57 less 28 bytes, but never under 548. Without a two-byte 57 it gives 548.

Of `dhcp_pack_reply`:

- A reply is well formed, has an end option in each field that holds options, and is never larger than the size limit that was passed in.
- A reply that's packed with the header from `dhcp_reply_header` has the request's transaction, flags, relay address and hardware address, and zeros for its other numbers and addresses.
- Decoding a reply gives back its header, so a boot file or a server name is never overwritten.
- Each answer is either in the reply, whole, or listed as left out, once and in the order given. Decoding gives back exactly the included values.
- Unless `joins_pieces` is set, every option is in one piece, except relay information (82) of over 255 bytes. Any other value of over 255 bytes is then too long for the client.
- A required answer is never left out. If any is too long for the client, a call that's otherwise valid is refused with `needs_pieces`, which names the first. If none is, it gets a reply exactly when there's a way to send its required answers, whatever the optional ones are.
- An optional answer is left out exactly when it's too long for the client, or there's no way to send it beside the required answers and the earlier ones that were included. That counts every permitted way to move and cut them, to the last byte.
- In each field, required answers come first, then the others, then option 52 and then relay information (82). Each group is in the order given. The one exception is the subnet mask (1), which moves up to just before the routers (3) if it would follow them.
- If both are sent, the routers never come before the subnet mask. An optional mask can still be left out while the routers are sent.
- Required answers stay in the options field if they all fit there. Options 1, 51, 53, 54 and 82 and empty values always do. No field is borrowed if what's included fits without it.

Of `dhcp_answer_request`:

- A reply is well formed, has its header (with any boot file that's copied and any flag that's set) and its end options, and is no larger than `dhcp_size_limit` or `max_payload`. Its routers never come before its subnet mask, and unless `joins_pieces` is set, every option but 82 is in one piece.
- A reply of type 6 with a relay address has the broadcast flag. Apart from that, a reply's flags are as given.
- Nothing that a request lists or carries to be echoed can cost it its reply. A bad limit, header or code is refused first, even in an unwanted answer, then a table with no one-byte message type, and then the first required answer that's too long for the client. Any other call gets a reply exactly when there's a way to send the daemon's own required answers.
- Each answer and each echo is in the reply, byte for byte, or on exactly one of the two lists, and there's no other option but 52. The required answers and the message type are always in the reply.
- The not-asked-for list is just the unwanted answers, in the order given. Taking them out of the table leaves the packet the same.
- Relay information is left out exactly when there's no way to send it with the required answers. The left-out list has 82, then 61, and then the others in the order given.
- A boot file that the daemon put in the header is never changed. The only name that's ever added is the whole value of a wanted option 67.
- If the header has no boot file, a wanted 67 is copied there exactly when it has 1 to 127 bytes, none is zero, and the name wouldn't cost the client its reply or its relay information. It can cost optional answers, and 61.
- `boot_file_not_in_header` is true exactly when 67 is wanted and the reply's header has no boot file.
- When the name is copied, the packet and both lists are the same as if the daemon had put it in the header itself.
- The rules of `dhcp_pack_reply` for what's left out, moved and cut hold of the echoes and the wanted answers. 53 counts as the first required answer, and 61 as the first optional one.
- Relay information that's sent counts as required too. So it can push the daemon's required answers, such as the root path (17), into a borrowed field, even if they'd fit in the options field without it. But no part of the server's address (54) or the lease time (51) is ever in one.
- Each field has the required answers, then 61, then the optional ones that the client listed by first mention, then the rest as given, then 52 and then 82. Only the subnet mask moves up.

The proofs stop at the C interface, and don't cover running out of memory, what the library asks of the system, or how long a call takes. No rule relies on a check at run time.

## What's only tested

- That src/rules.stet matches NOTES.md. A slow model, written separately, tries every arrangement of replies that are nearly full, with any codes, and has to leave out the same answers.
- Which arrangement is chosen when several would do. The model checks that no value is cut across fields if whole ones can move, and that an answer only moves if later ones can't make the room.
- That src/answering_rules.stet matches NOTES.md, and that `dhcp_answer_request` picks the same arrangement as `dhcp_pack_reply` would. A second model checks both on random tables and requests.
- That a value that's too long for the client leaves the packet the same, byte for byte, as if it hadn't been given.
- Which of the other faults is named when there are several, the code that comes with `truncated`, and that src/format.stet matches the RFCs. These have examples that were worked by hand.
- The C interface, on the largest inputs and on damaged packets, with valgrind if it's installed.
- That a message lists its options in the order that their codes first appeared.
- That the library needs no random bytes. A script checks which of the system's functions it imports, and runs a caller that's refused them.
- That the demo's routes (121) are well formed, and end with a default route.

It hasn't been tried against real boot ROMs.
