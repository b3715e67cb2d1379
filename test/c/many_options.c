// Tests requests that have many different options. It prints the reply that it gets, so that a run
// with random bytes can be compared with one that's refused them.
#include <stdio.h>
#include "dhcp.h"
#include "expect.h"

enum { OPTIONS_AT = 240 };

// Checks that a message has just these codes, apart from 52, and that each is its own value.
static void expect_codes(const dhcp_Message *message, int first, int last) {
  for (int code = 0; code <= 255; code++) {
    dhcp_BytesOrNone found = dhcp_find_option(message, (uint8_t)code);
    EXPECT(found.is_some == (first <= code && code <= last && code != 52));
    EXPECT(!found.is_some || (found.value.size == 1 && found.value.data[0] == code));
  }
}

// Reads a request that has such options, and no end option.
static dhcp_Message request_with_codes(int first, int last) {
  uint8_t packet[OPTIONS_AT + 3 * 255] = {1, [236] = 99, 130, 83, 99};
  size_t size = OPTIONS_AT;
  for (int code = first; code <= last; code++) {
    if (code == 52) continue;
    packet[size++] = (uint8_t)code;
    packet[size++] = 1;
    packet[size++] = (uint8_t)code;
  }

  dhcp_MessageOrMalformed request = dhcp_read_request((dhcp_Bytes){packet, size});
  EXPECT(request.kind == dhcp_MessageOrMalformed_ok);
  expect_codes(&request.ok, first, last);
  return request.ok;
}

// The table has every code that it may, and all are sent anyway. They overflow the options field.
static void answer_with_every_code(const dhcp_Message *request) {
  uint8_t codes[254];
  dhcp_Answer answers[254];
  size_t count = 0;
  for (int code = 1; code <= 254; code++) {
    if (code == 52 || code == 61 || code == 82) continue;
    codes[count] = (uint8_t)code;
    answers[count] = (dhcp_Answer){(uint8_t)code, {codes + count, 1}, false};
    count++;
  }

  dhcp_Header header = dhcp_reply_header(request);
  header.boot_file = (dhcp_U8List){(uint8_t *)"pxelinux.0", 10, 0};
  dhcp_AnsweredOrRefusal answered = dhcp_answer_request(
      request, &header, (dhcp_AnswerSlice){answers, count}, (dhcp_Bytes){codes, count}, 1472, false);
  EXPECT(answered.kind == dhcp_AnsweredOrRefusal_ok && answered.ok.not_asked_for.size == 0);

  // The options field holds 101 and the server name field 21, which are the codes up to 123.
  dhcp_Bytes packet = {answered.ok.packet.data, answered.ok.packet.size};
  dhcp_MessageOrMalformed reply = dhcp_read_reply(packet);
  EXPECT(reply.kind == dhcp_MessageOrMalformed_ok && answered.ok.left_out.size == 254 - 123);
  expect_codes(&reply.ok, 1, 123);
  for (size_t i = 0; i < packet.size; i++) printf("%02x\n", packet.data[i]);
  dhcp_drop_Message(&reply.ok);
  dhcp_drop_Answered(&answered.ok);
}

int main(void) {
  dhcp_Message nine = request_with_codes(60, 68);
  dhcp_drop_Message(&nine);

  dhcp_Message all = request_with_codes(1, 254);
  answer_with_every_code(&all);
  dhcp_drop_Message(&all);
}
