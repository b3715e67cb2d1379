# Reviews

## 2027-01-07, at 8d5b184

No bug was found.

### For the owner to decide
These all follow NOTES.md, but could hurt a user. Each was seen in the release build. "17 (60)" is option 17 with 60 bytes. Unless one says otherwise, the call is `answer_request`, the limit is 548, the client lists nothing and doesn't join pieces, the table starts with 53 (1), and 67 is "pxelinux.0".

1. **An older ROM can lose its boot file, and the daemon isn't told.** This is the open question in NOTES.md. The header has the server name "boot", and 54 (4), 51 (4), 67, 121 (208) and 17 (60) are required. A direct request gets the name in its header. The same request with 82 (13) gets option 17 in the boot file field, and both lists are empty. So the same computer would boot on one network and not behind a relay. The ticket's rule gives the name, and lists 82 as left out. Should the daemon at least be told?
2. **A boot file field that's borrowed doesn't look empty to such a ROM.** In the reply above it starts with the bytes 17, 60 and then the root path, which a ROM that ignores option 52 would take for a file's name. The same happens with a 67 that counts its final zero, and optional 121 (250) and 17 (70). Both lists are empty there too.
3. **A relay can move the lease time and the server's address out of the options field.** The header has a boot file, and 121 (208), 17 (70), 54 (4) and 51 (4) are required. They all stay in the options field for a direct request. With 82 (13), 54 and 51 go in the server name field, and both lists are empty. A client that never reads borrowed fields can't use that offer. An earlier ticket asked for this. Should 54 and 51 always stay, as 53 does?
4. **The routers can be sent without the more important subnet mask.** The header has a boot file, 121 (250) and 17 (45) are required, and then 1 (4) and 3 (4) are optional. 1 is left out, and 3 goes in the server name field.
5. **Copying the name can cost the client its identifier,** which RFC 6842 says has to be echoed. The header has the server name "boot", 121 (250) and 17 (45) are required, and the request has 61 (7). 61 is sent, but once the table has an optional 67 it's listed as left out.
6. **A reply can lack what every offer needs, unless the daemon marks it required.** An optional 54 and 51 aren't sent to a client that lists only 1 and 3. `pack_reply` leaves out an optional 53 that follows required 121 (250) and 17 (52). The lists do say so. README.md's example has no lease time (51) at all, and people may copy it.
7. **An empty value can cost a reply.** With a boot file in the header, required 121 (227), 17 (70), 6 (8) and 80 (0) get `no_room`. With 80 (1) there's a reply.

### What was tried
All of it used the release build through its C interface, from callers that aren't committed.
- The ticket's seven cases, and README.md's build commands. Its example compiles.
- 387,000 random tables and requests, many within a few bytes of a limit, against a new model that tries every way to move and cut the values. They agreed on refusals, both lists, the copied name, each value, the order in each field, which answers move and whether any is cut. The name was copied in 56,000 and held back in 13,500.
- 300,000 requests and as many nested values, with pieces, padding, borrowed fields and damage, against a separate reader. They agreed, down to the fault and its code.
- Eight threads at once from the first call, null pointers for empty values, names in the caller's own memory, and running out of memory inside `dhcp_TRY`. Valgrind found nothing.
- A search for slow tables. The worst took about 12 ms on a busy machine, where README.md's worst took 8.

No real boot ROM or relay was tried.

## 2027-01-07, at dfacaa5

One bug was found, in a sandboxed daemon. None was found in what's read or packed.

### Bug
1. **Where `getrandom` is denied, the daemon runs until some packet has nine different options, and then aborts.**
   - Input: a caller reads one request of six options, and then installs a seccomp filter that fails `getrandom` with EPERM. It then calls `dhcp_read_request` on a 267-byte request with options 60 to 68, of one byte each.
   - Right answer: the request is read. README.md says that reading asks for random bytes once, and that without them "the first request aborts the process". So a daemon that has read a request should be safe, whether it did so before entering its sandbox or inside it. By NOTES.md's rule 1, no packet can crash it.
   - What happened: `dhcp: Entropy`, and SIGABRT. Requests of up to eight options are read even if random bytes are refused from the start. So the sandbox passes a trial with the demo's request, which has six, and then anyone on the network can end the daemon with one packet. A daemon that allows `getrandom`, as README.md advises, isn't affected. Nor is one whose first request had nine options.

### For the owner to decide
These are new, and none breaks NOTES.md. The notation and the defaults are those of the review above.

1. **A client's own option 82 is joined to the relay's, and can hide it.** The options field has an 82 of `01 07 "staff/1" 09 0d`, and then the relay's, of `01 06 "lab4/7" 02 03 "sw4"`. `dhcp_sub_options` gives circuit "staff/1" and a sub-option 9, with no failure, so a daemon that goes by the circuit is fooled. It takes a relay that adds its 82 without dropping such a request, as RFC 3046 says it should. An 82 in a borrowed field is refused for this very reason. Should one be refused if it's in pieces though it would fit in one?
2. **The least important answer can push the routers out of the options field.** The header has a boot file, 54 (4) and 51 (4) are required, and 1 (4), 3 (4), 6 (8), 17 (34) and 119 (150) are optional. All are in the options field. Add an optional 121 (125) at the end, and 3, 6 and 17 move to the server name field, with both lists empty. A client that never reads borrowed fields loses its routers and its root path. Marking them required prevents it.
3. **A refusal (DHCPNAK) is packed like an offer.** With 53 set to 6, required 54 (4) and 51 (4), and optional 1 (4) and 67, all are sent and the boot file is copied to the header. Behind a relay, the broadcast flag stays as the client had it. RFC 2131 forbids those options in a DHCPNAK and requires the flag, without which the client may never get it. A DHCPINFORM likewise gets a required 51. The daemon has to use another table and set the flag, and README.md doesn't say so.
4. **A ROM that only speaks BOOTP may not be served.** A 300-byte request with no magic cookie is refused as `not_dhcp`. One with the cookie and no 53, given optional 121 (200) and 67, gets a DHCP reply of 458 bytes, where BOOTP's have 300.
5. **A limit that's sent twice, or is too small, counts as 576.** With required 121 (250), 17 (100) and 119 (200), a 57 of 1500 gets a reply, and the same 57 twice gets `no_room`, since the two are joined. A client whose 57 is 400 gets 496 bytes for an optional 121 (250). The daemon isn't told of either.
6. **A client that takes more can get less.** 121 (140), 17 (110) and 43 (50) are required, and 119 (130) is optional. 119 is sent if 57 is 577, is listed as left out at 578 and at 709, and is sent again at 710.
7. **Long relay information doesn't go back in the pieces that it came in.** With a 57 of 1500, pieces of 204 and 102 bytes, each of whole sub-options, go back as 255 and 51. A relay that reads each piece by itself would find a sub-option cut short.

### What was tried
All of it used the release build through its C interface, from callers that aren't committed. Apart from the above, nothing went wrong.
- Other kinds of message, repeated options, iPXE's 175, a 125 in pieces, and option 52 at every place among up to 253 other codes.
- 60,000 tables, each with one thing changed: a byte more room, `joins_pieces`, the request list shuffled or sent in pieces in a borrowed field, and the left-out answers other than 67 removed.
- A million requests, with the packet, the table and each value against an unreadable page. The heap didn't grow over 200,000. Values of 64 KB to 16 GB were left out or refused rightly.
- A 32 KB stack, a message that outlives its thread or crosses a `fork`, and random bytes refused inside and outside `dhcp_TRY`.
- The demo and hosts/c/checks.c built in eleven ways, including C99, static, link-time optimization and sanitizers. The header also works from C++. The demo was given hex in other forms.

No real boot ROM or relay was tried, and what the RFCs say is from memory.
