# dhcp

This is a library for a DHCP daemon in C that boots diskless computers. Their replies carry many options, which are numbered settings such as routes and boot servers, and a reply may have to fit in 548 bytes. The library reads a request, picks what the client wants from your table of answers, packs as much of that as will fit, and lists what it left out. Your daemon keeps the sockets and assigns the addresses.

Two terms come up throughout.

- Options normally go in a packet's options field. When that's full, they can also go in the header's boot file (`file`) or server name (`sname`) field, if it holds no name. That field is then a **borrowed field**, and option 52 tells the client so.
- An option holds at most 255 bytes. A value that's longer, or is cut to fit across fields, is sent as several options with the same code. Those are its **pieces**, and the reader has to join them (RFC 3396). Many boot ROMs don't.

## Answer a request

Build the library, which writes out/dhcp.h and out/libdhcp.a:

    stet release dhcp.stet --lib c -o out

Save this program as out/example.c:

```c
#include <stdio.h>
#include "dhcp.h"

// A daemon would get this from its socket.
static const uint8_t received[] = {
  1, 1, 6,                  // A request from a client on Ethernet.
  [236] = 99, 130, 83, 99,  // The magic cookie.
  53, 1, 1,                 // It's a DHCPDISCOVER.
  55, 2, 1, 67,             // It asks for the subnet mask and the boot file.
  255,
};

static void print_codes(const char *label, dhcp_U8List codes) {
  for (size_t i = 0; i < codes.size; i++) printf("%s: option %d\n", label, codes.data[i]);
}

int main(void) {
  dhcp_MessageOrMalformed request = dhcp_read_request((dhcp_Bytes){received, sizeof received});
  if (request.kind == dhcp_MessageOrMalformed_failed) return 1;

  dhcp_Header header = dhcp_reply_header(&request.ok);
  header.your_address = (dhcp_U8Array4){{10, 4, 0, 50}};
  dhcp_Answer answers[] = {
    {.code = 53, .value = {(const uint8_t[]){2}, 1}, .is_required = true},  // A DHCPOFFER.
    {.code = 54, .value = {(const uint8_t[]){10, 0, 0, 1}, 4}, .is_required = true},
    {.code = 51, .value = {(const uint8_t[]){0, 0, 0x70, 0x80}, 4}, .is_required = true},  // 8 hours.
    {.code = 1, .value = {(const uint8_t[]){255, 255, 0, 0}, 4}},
    {.code = 67, .value = {(const uint8_t *)"pxelinux.0", 10}},
    {.code = 6, .value = {(const uint8_t[]){10, 0, 0, 3}, 4}},
    {.code = 209, .value = {(const uint8_t *)"pxelinux.cfg/lab", 16}},
  };

  dhcp_AnswerSlice table = {answers, sizeof answers / sizeof *answers};
  dhcp_Bytes send_anyway = {(const uint8_t[]){209}, 1};
  uint16_t max_payload = 1472;  // One Ethernet frame.
  bool joins_pieces = false;
  dhcp_AnsweredOrRefusal reply =
      dhcp_answer_request(&request.ok, &header, table, send_anyway, max_payload, joins_pieces);
  dhcp_drop_Message(&request.ok);
  if (reply.kind == dhcp_AnsweredOrRefusal_failed) {
    fprintf(stderr, "no reply (reason %d)\n", reply.failed.kind);
    return 1;
  }

  // A daemon would now send reply.ok.packet, and log the rest.
  printf("a reply of %zu bytes\n", reply.ok.packet.size);
  print_codes("left out", reply.ok.left_out);
  print_codes("not asked for", reply.ok.not_asked_for);
  if (reply.ok.boot_file_not_in_header) puts("the boot file isn't in the header");
  dhcp_drop_Answered(&reply.ok);
}
```

Compile it and run it:

    cc -O2 -iquote out out/example.c out/libdhcp.a -o out/example
    out/example

It prints:

```text
a reply of 300 bytes
not asked for: option 6
```

The demo in hosts/c goes further. It answers a boot ROM's request from a table that's too large for it, so the domain name (15) goes in the server name field, and option 209 is left out.

    cc -O2 -iquote out hosts/c/offer.c out/libdhcp.a -o out/offer
    out/offer < hosts/c/discover.hex

## What your daemon has to do

1. **List the answers most important first,** since room goes by that order. The table needs a message type (53) of one byte. It can't repeat a code, or have 0, 52, 61, 82 or 255.
2. **Mark what the client can't do without as required.** That includes the server's address (54) and the lease time (51), which are only required if you say so. Required answers and the message type are always *wanted*. Any other answer is only wanted if the client lists it in option 55, it's in `send_anyway`, or the client lists nothing.
3. **Use the right table for each kind of reply,** because the library doesn't choose by kind. A DHCPNAK needs its own table, of 53, 54 and perhaps a message (56), and a header with no address for the client and no boot file. The reply to a DHCPINFORM mustn't have a lease time.
4. **Get the boot file into the header,** which is the only place where older ROMs read it. The library copies option 67 there when it can, so don't count the string's final zero in its size, and put 67 in `send_anyway` for a ROM that doesn't list it. To have the name whatever it costs, put it in the header yourself.
5. **Set `joins_pieces` only for a client that you know joins them.** Values can then be over 255 bytes, and can be cut to fit.
6. **Log `left_out` and `boot_file_not_in_header`.** A relay may drop a reply that lacks its relay information (82). An older ROM won't boot if the header has no boot file, and neither list says so.
7. **Be careful what you trust in relay information.** If it came in pieces, the client may have written a part of it. You can still fetch the joined value and give it to `dhcp_read_nested`, but don't take it for the relay's word. An 82 in one piece is only as trustworthy as the relay: the client may have written all of it, if there's no relay or the relay passes it on in place of its own.
8. **Do the rest yourself if you call `dhcp_pack_reply`.** It doesn't see the request, adds only option 52, and copies no name. So it's for you to follow the request list, echo 61 and 82, set a DHCPNAK's broadcast flag, and pass the client's real limit.

## The calls

out/dhcp.h explains each type and each failure.

| Call | What it gives | Free it with |
|-|-|-|
| `dhcp_answer_request` | The packet, the codes that were left out, those that weren't asked for, and `boot_file_not_in_header` | `dhcp_drop_Answered` |
| `dhcp_read_request`, `dhcp_read_reply` | The header, and a list of the options, each with its `code` and its whole `value` | `dhcp_drop_Message` |
| `dhcp_find_option` | One value, which points into the message | |
| `dhcp_sub_options` | The options nested in 43, 82, 125 or 175, which point into the message | `dhcp_drop_SubOptionList` |
| `dhcp_read_nested` | The same for any value, in the nesting that you name | `dhcp_drop_SubOptionList` |
| `dhcp_size_limit` | The largest UDP payload that the client takes | |
| `dhcp_reply_header` | The fields that a reply copies from its request | |
| `dhcp_pack_reply` | A packet of just the answers and the limit that you give, and the codes that were left out | `dhcp_drop_Packed` |

## Limits

- The library hasn't been tried against real boot ROMs.
- A ROM that speaks only BOOTP may not be served. A request with no magic cookie is refused as `not_dhcp`, and one that has the cookie gets a DHCP reply, which may be longer than BOOTP's 300 bytes.
- An option in a borrowed field counts as sent, and that field counts as having no name. A client that ignores option 52 misses such an option, and may take its bytes for a name. A field with no name in it may be borrowed even if option 66 or 67 is among the answers, and 66 is never copied to the header.
- Long relay information isn't echoed in the pieces that it came in. Pieces of 204 and 102 bytes go back as 255 and 51, so a relay that reads each piece by itself would find a sub-option cut short.
- Running out of memory, or passing a `dhcp_Nesting` that isn't one of the three, aborts the process unless the call is inside `dhcp_TRY`. The library keeps no state between calls.
- An ordinary reply takes 3 to 30 µs to pack, and one that's offered all 253 codes about 2 ms. The slowest that we found take about 8 ms, when half of those codes each miss by a few bytes and `joins_pieces` is set. The largest request takes about half a millisecond to read, and the longest request list adds about as much to answering it.

## What's proved

Everything in this section is proved for every input, and none of it relies on a check at run time. The proofs stop at the C interface. They don't cover running out of memory, what the library asks of the system, or how long a call takes.

No call panics, and reading, packing and answering always finish. When a packet or a call is refused, it really has the fault that the failure names.

### Reading

- Every well-formed message is accepted, and nothing else is. Each option is read as one value, with its pieces from all three fields in order, and `dhcp_find_option` gives that value.
- Every well-formed nested value is accepted, and nothing else is. Its sub-options come in order, each with its code, its value and its enterprise number.
- `dhcp_sub_options` reads 43 and 175 as padded, 82 as plain and 125 by enterprise. It always fails with `in_pieces` for an 82 that came in more than one piece, as any of over 255 bytes does.
- `dhcp_size_limit` gives the client's option 57 less 28 bytes, but never under 548. Without a two-byte 57 it gives 548.

### Whether there's a reply

From here on, a rule holds of both `dhcp_pack_reply` and `dhcp_answer_request` unless it names one. For the second, the answers are the wanted ones and the echoes, and the message type counts as the first required answer.

- A bad limit, header or code is refused first. `dhcp_answer_request` checks the codes of unwanted answers too, and then refuses a table with no one-byte message type.
- Without `joins_pieces`, a value of over 255 bytes is *too long*, unless it's relay information. If any required answer is too long, the call is refused with `needs_pieces`, which names the first.
- Any other call gets a reply exactly when there's a way to send your required answers. So no optional answer, and nothing that a request lists or carries to be echoed, can cost a client its reply.

### What's in a reply

- A reply is well formed, and has an end option in each field that holds options. It's never larger than the limit, which for `dhcp_answer_request` is the smaller of `dhcp_size_limit` and `max_payload`.
- Each answer, wanted or not, and each echo is in the reply, byte for byte, or on exactly one list, and the reply has no other option but 52. Decoding it gives back exactly the included values.
- Your required answers are never left out.
- An optional answer is left out exactly when it's too long, or there's no way to send it beside the required answers and the earlier ones that were included. That counts every permitted way to move and cut them, to the last byte. The left-out list is in the order given, with no code twice.
- The not-asked-for list is just the unwanted answers, in the order given. Taking them out of the table leaves the packet the same.

### Where the options go

- No field is borrowed if what's included fits without it, and required answers stay in the options field if they all fit there.
- No part of the subnet mask (1), the lease time (51), the message type (53), the server's address (54), relay information (82) or an empty value is ever in a borrowed field.
- Without `joins_pieces`, every option is in one piece, except relay information of over 255 bytes.
- Each field has the required answers, then the optional ones, then 52 and then 82. Each group is in the order given, except that `dhcp_answer_request` starts the optional ones with 61, and then those that the client listed, by first mention.
- The subnet mask moves up to just before the routers (3) if it would follow them, so the routers never come first. An optional mask can still be left out while the routers are sent.

### Echoes

- `dhcp_answer_request` echoes the client identifier (61) as the first optional answer.
- It echoes relay information (82) as a required answer. That can push your own required answers, such as the root path (17), into a borrowed field, even if they'd fit in the options field without it.
- Relay information is left out exactly when there's no way to send it with your required answers, and the reply is then packed by the same rules without it. On the left-out list, 82 and then 61 come ahead of the table's answers.

### The header and the boot file

- A reply has the header that you gave, apart from the flag and the name below, so a boot file or a server name of yours is never changed or overwritten.
- The header from `dhcp_reply_header` has the request's transaction, flags, relay address and hardware address, and zeros for its other numbers and addresses.
- If the message type is 6 (DHCPNAK) and the header has a relay address, `dhcp_answer_request` sets the broadcast flag (0x8000), so that the relay can reach the client.
- If the header has no boot file, `dhcp_answer_request` copies the whole of a wanted option 67 there exactly when it has 1 to 127 bytes, none is zero, and the name wouldn't cost the client its reply or its relay information. That goes for a required 67 too.
- When the name is copied, the packet and both lists are the same as if you had put it in the header yourself. Its field can't then be borrowed, so it can cost optional answers, even 61 or 67 itself.
- `boot_file_not_in_header` is true exactly when 67 is wanted and the reply's header has no boot file.

## What's only tested

- The proofs rest on written definitions of a packet and of the rules, and it's only tested that those say what's meant. The packet's is checked against the RFCs by examples that were worked by hand. The rules are checked by two slow models, written separately. One tries every arrangement of replies that are nearly full, and the other answers random requests from random tables.
- The models check which arrangement is chosen when several would do, as NOTES.md gives it, and that both calls choose the same one.
- They also check that a value that's too long leaves the packet the same, byte for byte, as if it hadn't been given.
- Examples check which fault is named when there are several, beyond the order given above, and the code that comes with `truncated`. They also check that a message lists its options in the order that their codes first appeared.
- The library asks the system for nothing but memory, so it works in a sandbox that refuses random bytes. A script checks which of the system's functions it imports, and runs a caller that's refused them.
- The C interface is run on the largest inputs and on damaged packets, with valgrind if it's installed. The same script runs the example above, and checks that the demo's routes (121) are well formed and end with a default route.

## Where things are

To check a change, run `stet prove --thorough` and then `stet test --thorough --scripts`. NOTES.md has the rules that must always hold, and the finer ones that aren't given here.

| Files | What they hold |
|-|-|
| dhcp.stet, proved.stet | The calls with their claims, and the claims about several calls together |
| src/format.stet, src/rules.stet, src/answering_rules.stet | The definitions that the claims use: what a packet means, what a reply promises, and what a request should get from a table |
| src/message.stet, src/nested.stet | Reading a message and its nested options |
| src/checking.stet, src/answering.stet | Checking a call, and working out what a request gets |
| src/reply.stet | Packing, which goes through choosing.stet, ordering.stet and writing.stet |
| src/arranging.stet | The search for room, which uses moving.stet, cutting.stet, squeezing.stet and bins.stet |
| tests/, test/ | The tests in Stet with the two models, and the tests in C with their script |
