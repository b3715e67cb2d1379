// Stands in for a daemon's socket.
#pragma once
#include <stdio.h>
#include "dhcp.h"

// Reads one packet in hex from standard input. Returns false if there's anything else there.
static bool read_hex_packet(dhcp_Bytes *packet) {
  static uint8_t bytes[65535];
  size_t size = 0;
  while (size < sizeof bytes && scanf("%2hhx", &bytes[size]) == 1) size++;
  *packet = (dhcp_Bytes){bytes, size};
  return scanf(" %*c") == EOF;
}
