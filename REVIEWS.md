# Reviews

## 2027-01-07, at 8d5b184

No bug was found.

### For the owner to decide
These all follow NOTES.md, but could hurt a user. Each was seen in the release build. "17 (60)" is option 17 with 60 bytes. Unless one says otherwise, the call is `answer_request`, the limit is 548, the client lists nothing and doesn't join pieces, the table starts with 53 (1), and 67 is "pxelinux.0".

1. **An older ROM can lose its boot file, and the daemon isn't told.** This is the open question in NOTES.md. The header has the server name "boot", and 54 (4), 51 (4), 67, 121 (208) and 17 (60) are required. A direct request gets the name in its header. The same request with 82 (13) gets option 17 in the boot file field, and both lists are empty. So the same computer would boot on one network and not behind a relay. The ticket's rule gives the name, and lists 82 as left out. Should the daemon at least be told?
2. **A boot file field that's borrowed doesn't look empty to such a ROM.** In the reply above it starts with the bytes 17, 60 and then the root path, which a ROM that ignores option 52 would take for a file's name. The same happens with a 67 that counts its final zero, and optional 121 (250) and 17 (70). Both lists are empty there too.
3. **A relay can move the lease time and the server's address out of the options field.** The header has a boot file, and 121 (208), 17 (70), 54 (4) and 51 (4) are required. They all stay in the options field for a direct request. With 82 (13), 54 and 51 go in the server name field, and both lists are empty. A client that never reads borrowed fields can't use that offer. An earlier ticket asked for this. Should 54 and 51 always stay, as 53 does?
4. **The routers can be sent without the more important subnet mask.** The header has a boot file, 121 (250) and 17 (45) are required, and then 1 (4) and 3 (4) are optional. 1 is left out, and 3 goes in the server name field.
5. **Copying the name can cost the client its identifier,** which RFC 6842 says has to be echoed. The header has the server name "boot", 121 (250) and 17 (45) are required, and the request has 61 (7). 61 is sent, but once the table has an optional 67 it's listed as left out.
6. **A reply can lack what every offer needs, unless the daemon marks it required.** An optional 54 and 51 aren't sent to a client that lists only 1 and 3. `pack_reply` leaves out an optional 53 that follows required 121 (250) and 17 (52). The lists do say so. README.md's example has no lease time (51) at all, and people may copy it.
7. **An empty value can cost a reply.** With a boot file in the header, required 121 (227), 17 (70), 6 (8) and 80 (0) get `no_room`. With 80 (1) there's a reply.

### What was tried
All of it used the release build through its C interface, from callers that aren't committed.
- The ticket's seven cases, and README.md's build commands. Its example compiles.
- 387,000 random tables and requests, many within a few bytes of a limit, against a new model that tries every way to move and cut the values. They agreed on refusals, both lists, the copied name, each value, the order in each field, which answers move and whether any is cut. The name was copied in 56,000 and held back in 13,500.
- 300,000 requests and as many nested values, with pieces, padding, borrowed fields and damage, against a separate reader. They agreed, down to the fault and its code.
- Eight threads at once from the first call, null pointers for empty values, names in the caller's own memory, and running out of memory inside `dhcp_TRY`. Valgrind found nothing.
- A search for slow tables. The worst took about 12 ms on a busy machine, where README.md's worst took 8.

No real boot ROM or relay was tried.
