# dhcp

A library for a DHCP daemon in C. It reads requests, and packs replies for diskless computers.
