// Reads DHCP requests and packs replies, for a daemon in C that keeps the sockets and the
// addresses.

// A panic would end the daemon, and anyone on the network can send it a packet.
must not panic
