// Offers a lab computer an address. It reads one request in hex from standard input, and shows the
// reply as the client would decode it. A daemon would use its socket and its leases instead.
#include <stdio.h>
#include "dhcp.h"
#include "hex.h"
#include "site.h"

static void show_request(const dhcp_Message *request) {
  printf("request %08x\n", request->header.transaction);
  for (size_t i = 0; i < request->options.size; i++) {
    uint8_t code = request->options.data[i].code;
    printf("  option %d: size %zu\n", code, request->options.data[i].value.size);

    dhcp_SubOptionListOrBadNesting nested = dhcp_sub_options(request, code);
    if (nested.kind == dhcp_SubOptionListOrBadNesting_failed) {
      if (nested.failed != dhcp_BadNesting_unknown) puts("    its sub-options can't be read");
      continue;
    }
    for (size_t j = 0; j < nested.ok.size; j++) {
      printf("    sub-option %d: size %zu\n", nested.ok.data[j].code, nested.ok.data[j].value.size);
    }
    dhcp_drop_SubOptionList(&nested.ok);
  }
}

static bool show_reply(const dhcp_Answered *offer) {
  dhcp_Bytes packet = {offer->packet.data, offer->packet.size};
  dhcp_MessageOrMalformed reply = dhcp_read_reply(packet);
  if (reply.kind == dhcp_MessageOrMalformed_failed) return false;

  dhcp_U8List boot_file = reply.ok.header.boot_file;
  printf("reply of %zu bytes, to boot %.*s\n", packet.size, (int)boot_file.size, boot_file.data);
  for (size_t i = 0; i < reply.ok.options.size; i++) {
    printf("  option %d: size %zu\n", reply.ok.options.data[i].code, reply.ok.options.data[i].value.size);
  }
  for (size_t i = 0; i < offer->left_out.size; i++) printf("  left out: %d\n", offer->left_out.data[i]);
  for (size_t i = 0; i < offer->not_asked_for.size; i++) {
    printf("  not asked for: %d\n", offer->not_asked_for.data[i]);
  }
  if (offer->boot_file_not_in_header) puts("  the boot file isn't in the header");
  dhcp_drop_Message(&reply.ok);
  return true;
}

int main(void) {
  dhcp_Bytes packet;
  if (!read_hex_packet(&packet)) {
    fputs("the input isn't one packet in hex\n", stderr);
    return 2;
  }

  dhcp_MessageOrMalformed request = dhcp_read_request(packet);
  if (request.kind == dhcp_MessageOrMalformed_failed) {
    fprintf(stderr, "the request is malformed (reason %d)\n", request.failed.kind);
    return 1;
  }

  show_request(&request.ok);
  dhcp_AnsweredOrRefusal offer = make_offer(&request.ok);
  dhcp_drop_Message(&request.ok);
  if (offer.kind == dhcp_AnsweredOrRefusal_failed) {
    fprintf(stderr, "there's no reply (reason %d)\n", offer.failed.kind);
    return 1;
  }

  bool is_shown = show_reply(&offer.ok);
  dhcp_drop_Answered(&offer.ok);
  return is_shown ? 0 : 1;
}
