// The demo's site: the header and the table of answers that its computers are offered.
#pragma once
#include "dhcp.h"

#define BYTES(...) {(const uint8_t[]){__VA_ARGS__}, sizeof (const uint8_t[]){__VA_ARGS__}}
#define TEXT(text) {(const uint8_t *)(text), sizeof(text) - 1}
#define COUNT(array) (sizeof(array) / sizeof *(array))

// Boot ROMs can't put IP fragments together, so a reply has to fit in one Ethernet frame.
enum { FRAME_PAYLOAD = 1472, BUILDINGS = 29 };

static dhcp_AnsweredOrRefusal make_offer(const dhcp_Message *request) {
  static char boot_file[] = "pxelinux.0";
  dhcp_Header header = dhcp_reply_header(request);
  header.your_address = (dhcp_U8Array4){{10, 4, 0, 50}};
  header.next_server = (dhcp_U8Array4){{10, 0, 0, 2}};
  header.boot_file = (dhcp_U8List){(uint8_t *)boot_file, sizeof boot_file - 1, 0};

  // A route to each building's network, 10.N.0.0/16, through 10.4.0.1. The default route comes last,
  // since a client that takes these ignores option 3 (RFC 3442).
  uint8_t routes[BUILDINGS * 7 + 5] = {[BUILDINGS * 7] = 0, 10, 4, 0, 1};
  for (size_t i = 0; i < BUILDINGS * 7; i++) {
    routes[i] = (uint8_t[]){16, 10, (uint8_t)(100 + i / 7), 10, 4, 0, 1}[i % 7];
  }

  // These are in order of importance.
  dhcp_Answer answers[] = {
    {.code = 53, .value = BYTES(2), .is_required = true},
    {.code = 54, .value = BYTES(10, 0, 0, 1), .is_required = true},
    {.code = 51, .value = BYTES(0, 0, 0x70, 0x80), .is_required = true},
    {.code = 1, .value = BYTES(255, 255, 0, 0), .is_required = true},
    {.code = 3, .value = BYTES(10, 4, 0, 1), .is_required = true},
    {.code = 17, .value = TEXT("10.0.0.2:/srv/labs/amharic-desktop"), .is_required = true},
    {.code = 6, .value = BYTES(10, 0, 0, 3, 10, 0, 0, 4)},
    {.code = 121, .value = {routes, sizeof routes}},
    {.code = 15, .value = TEXT("labs.university.example")},
    {.code = 209, .value = TEXT("pxelinux.cfg/main-campus/engineering/computer-lab-4/default-with-amharic-menu")},
  };

  // PXELINUX reads its settings' path (209) from the ROM's reply, but the ROM doesn't ask for it.
  dhcp_Bytes send_anyway = BYTES(209);
  bool joins_pieces = false;
  return dhcp_answer_request(request, &header, (dhcp_AnswerSlice){answers, COUNT(answers)}, send_anyway,
                             FRAME_PAYLOAD, joins_pieces);
}
