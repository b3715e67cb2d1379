# Notes

## Open questions
- **Does "required ones are placed first" mean room or order?** Both, as far as they can. Required options get room before any other, and come first in each field. The exception is relay agent information (82), which RFC 3046 puts last.
- **May a short option be cut to make it fit?** Many boot ROMs don't join pieces, and would take half a value for all of it. So an option of up to 255 bytes is only cut for a client that's known to join them, as RFC 3396 advises.
- **Does the client's size limit (57) count the IP and UDP headers?** Clients disagree. We take it that it does, since a reply that's 28 bytes shorter suits both kinds.

## Rules that must always hold
1. No packet from the network can crash or hang the daemon.
2. An option that was sent in pieces is read as one value, with its pieces in order.
3. A reply is never larger than the client's limit.
4. A boot file name or a server name is never overwritten by options.
5. Each answer is either in the reply, whole, or listed as left out. Decoding the reply gives back exactly the included values.
6. A required option is never left out, and never loses its room to an optional one.
7. An option is only left out when there's no room for it.
