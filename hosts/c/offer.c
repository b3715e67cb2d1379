// Offers a lab computer an address. It reads one request in hex from standard input, and shows the
// reply as the client would decode it. A daemon would use its socket and its leases instead.
#include <stdio.h>
#include "dhcp.h"

#define BYTES(...) {(const uint8_t[]){__VA_ARGS__}, sizeof (const uint8_t[]){__VA_ARGS__}}
#define TEXT(text) {(const uint8_t *)(text), sizeof(text) - 1}
#define COUNT(array) (sizeof(array) / sizeof *(array))

// Boot ROMs can't put IP fragments together, so a reply has to fit in one Ethernet frame.
enum { FRAME_PAYLOAD = 1472, BUILDINGS = 29 };

static void show_request(const dhcp_Message *request) {
  printf("request %08x\n", request->header.transaction);
  for (size_t i = 0; i < request->options.size; i++) {
    uint8_t code = request->options.data[i].code;
    printf("  option %d: size %zu\n", code, request->options.data[i].value.size);

    dhcp_SubOptionListOrBadNesting nested = dhcp_sub_options(request, code);
    if (nested.kind == dhcp_SubOptionListOrBadNesting_failed) {
      if (nested.failed != dhcp_BadNesting_unknown) puts("    its sub-options can't be read");
      continue;
    }
    for (size_t j = 0; j < nested.ok.size; j++) {
      printf("    sub-option %d: size %zu\n", nested.ok.data[j].code, nested.ok.data[j].value.size);
    }
    dhcp_drop_SubOptionList(&nested.ok);
  }
}

static dhcp_AnsweredOrRefusal make_offer(const dhcp_Message *request) {
  static char boot_file[] = "pxelinux.0";
  dhcp_Header header = dhcp_reply_header(request);
  header.your_address = (dhcp_U8Array4){{10, 4, 0, 50}};
  header.next_server = (dhcp_U8Array4){{10, 0, 0, 2}};
  header.boot_file = (dhcp_U8List){(uint8_t *)boot_file, sizeof boot_file - 1, 0};

  // A route to each building's network, 10.N.0.0/16, through 10.4.0.1. The default route comes last,
  // since a client that takes these ignores option 3 (RFC 3442).
  uint8_t routes[BUILDINGS * 7 + 5] = {[BUILDINGS * 7] = 0, 10, 4, 0, 1};
  for (size_t i = 0; i < BUILDINGS * 7; i++) {
    routes[i] = (uint8_t[]){16, 10, (uint8_t)(100 + i / 7), 10, 4, 0, 1}[i % 7];
  }

  // These are in order of importance.
  dhcp_Answer answers[] = {
    {.code = 53, .value = BYTES(2), .is_required = true},
    {.code = 54, .value = BYTES(10, 0, 0, 1), .is_required = true},
    {.code = 51, .value = BYTES(0, 0, 0x70, 0x80), .is_required = true},
    {.code = 1, .value = BYTES(255, 255, 0, 0), .is_required = true},
    {.code = 3, .value = BYTES(10, 4, 0, 1), .is_required = true},
    {.code = 17, .value = TEXT("10.0.0.2:/srv/labs/amharic-desktop"), .is_required = true},
    {.code = 6, .value = BYTES(10, 0, 0, 3, 10, 0, 0, 4)},
    {.code = 121, .value = {routes, sizeof routes}},
    {.code = 15, .value = TEXT("labs.university.example")},
    {.code = 209, .value = TEXT("pxelinux.cfg/main-campus/engineering/computer-lab-4/default-with-amharic-menu")},
  };

  // PXELINUX reads its settings' path (209) from the ROM's reply, but the ROM doesn't ask for it.
  dhcp_Bytes send_anyway = BYTES(209);
  bool joins_pieces = false;
  return dhcp_answer_request(request, &header, (dhcp_AnswerSlice){answers, COUNT(answers)}, send_anyway,
                             FRAME_PAYLOAD, joins_pieces);
}

static bool show_reply(const dhcp_Answered *offer) {
  dhcp_Bytes packet = {offer->packet.data, offer->packet.size};
  dhcp_MessageOrMalformed reply = dhcp_read_reply(packet);
  if (reply.kind == dhcp_MessageOrMalformed_failed) return false;

  dhcp_U8List boot_file = reply.ok.header.boot_file;
  printf("reply of %zu bytes, to boot %.*s\n", packet.size, (int)boot_file.size, boot_file.data);
  for (size_t i = 0; i < reply.ok.options.size; i++) {
    printf("  option %d: size %zu\n", reply.ok.options.data[i].code, reply.ok.options.data[i].value.size);
  }
  for (size_t i = 0; i < offer->left_out.size; i++) printf("  left out: %d\n", offer->left_out.data[i]);
  for (size_t i = 0; i < offer->not_asked_for.size; i++) {
    printf("  not asked for: %d\n", offer->not_asked_for.data[i]);
  }
  if (offer->boot_file_not_in_header) puts("  the boot file isn't in the header");
  dhcp_drop_Message(&reply.ok);
  return true;
}

int main(void) {
  static uint8_t packet[65535];
  size_t size = 0;
  while (size < sizeof packet && scanf("%2hhx", &packet[size]) == 1) size++;
  if (scanf(" %*c") != EOF) {
    fputs("the input isn't one packet in hex\n", stderr);
    return 2;
  }

  dhcp_MessageOrMalformed request = dhcp_read_request((dhcp_Bytes){packet, size});
  if (request.kind == dhcp_MessageOrMalformed_failed) {
    fprintf(stderr, "the request is malformed (reason %d)\n", request.failed.kind);
    return 1;
  }

  show_request(&request.ok);
  dhcp_AnsweredOrRefusal offer = make_offer(&request.ok);
  dhcp_drop_Message(&request.ok);
  if (offer.kind == dhcp_AnsweredOrRefusal_failed) {
    fprintf(stderr, "there's no reply (reason %d)\n", offer.failed.kind);
    return 1;
  }

  bool is_shown = show_reply(&offer.ok);
  dhcp_drop_Answered(&offer.ok);
  return is_shown ? 0 : 1;
}
