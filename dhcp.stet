// Reads DHCP requests and packs replies, for a daemon in C that keeps the sockets and the addresses.
