// Tests the built library from C: its failures, its largest inputs and damaged packets. It prints
// how long the calls take.
#include <stdio.h>
#include <stdlib.h>
#include <string.h>
#include <time.h>
#include "dhcp.h"
#include "expect.h"

enum { OPTIONS_AT = 240, MAX_PAYLOAD = 65507, CODES = 253 };

static uint8_t noise[MAX_PAYLOAD + 256];

static double microseconds(void) { return clock() * 1e6 / CLOCKS_PER_SEC; }

// Returns the nth of the codes that an answer may have, which are all but 0, 52 and 255.
static uint8_t nth_code(size_t n) { return (uint8_t)(n < 51 ? n + 1 : n + 2); }

static dhcp_Packed pack(dhcp_AnswerSlice answers, dhcp_Client client) {
  dhcp_PackedOrRefusal packed = dhcp_pack_reply(&(dhcp_Header){0}, answers, &client);
  EXPECT(packed.kind == dhcp_PackedOrRefusal_ok && packed.ok.packet.size <= client.size_limit);
  return packed.ok;
}

static void expect_reads_back(const dhcp_Packed *packed, dhcp_AnswerSlice answers) {
  dhcp_MessageOrMalformed reply = dhcp_read_reply((dhcp_Bytes){packed->packet.data, packed->packet.size});
  EXPECT(reply.kind == dhcp_MessageOrMalformed_ok);
  EXPECT(reply.ok.options.size + packed->left_out.size == answers.size);

  size_t left_out = 0;
  for (size_t i = 0; i < answers.size; i++) {
    dhcp_Answer answer = answers.data[i];
    dhcp_BytesOrNone found = dhcp_find_option(&reply.ok, answer.code);
    if (found.is_some) {
      EXPECT(found.value.size == answer.value.size);
      EXPECT(memcmp(found.value.data, answer.value.data, answer.value.size) == 0);
    } else {
      EXPECT(left_out < packed->left_out.size && packed->left_out.data[left_out++] == answer.code);
    }
  }
  dhcp_drop_Message(&reply.ok);
}

static void check_packing(const char *name, size_t count, size_t size, dhcp_Client client, size_t included) {
  dhcp_Answer answers[CODES];

  // The codes count down, since code 1 is one of those that can't use a borrowed field.
  for (size_t i = 0; i < count; i++) {
    answers[i] = (dhcp_Answer){nth_code(CODES - 1 - i), {noise + i, size}, false};
  }

  dhcp_AnswerSlice all = {answers, count};
  int rounds = count > 100 ? 5 : 200;
  double start = microseconds();
  for (int round = 0; round < rounds; round++) {
    dhcp_Packed packed = pack(all, client);
    EXPECT(count - packed.left_out.size == included);
    if (round == 0) expect_reads_back(&packed, all);
    dhcp_drop_Packed(&packed);
  }
  printf("%9.1f us to pack %s\n", (microseconds() - start) / rounds, name);
}

static void check_refusals(void) {
  dhcp_Client client = {.size_limit = 548, .joins_pieces = true};
  dhcp_Answer answers[] = {{17, {noise, 600}, true}, {17, {NULL, 0}, false}};
  dhcp_PackedOrRefusal packed = dhcp_pack_reply(&(dhcp_Header){0}, (dhcp_AnswerSlice){answers, 1}, &client);
  EXPECT(packed.kind == dhcp_PackedOrRefusal_failed && packed.failed.kind == dhcp_Refusal_no_room);

  client.joins_pieces = false;
  packed = dhcp_pack_reply(&(dhcp_Header){0}, (dhcp_AnswerSlice){answers, 1}, &client);
  EXPECT(packed.kind == dhcp_PackedOrRefusal_failed && packed.failed.kind == dhcp_Refusal_needs_pieces);
  EXPECT(packed.failed.needs_pieces == 17);

  // Daemons log these numbers, so a new refusal mustn't change them.
  EXPECT(dhcp_Refusal_no_room == 6 && dhcp_Refusal_needs_pieces == 7 && dhcp_Refusal_no_message_type == 8);

  packed = dhcp_pack_reply(&(dhcp_Header){0}, (dhcp_AnswerSlice){answers, 2}, &client);
  EXPECT(packed.kind == dhcp_PackedOrRefusal_failed && packed.failed.kind == dhcp_Refusal_repeated_code);
  EXPECT(packed.failed.repeated_code == 17);

  dhcp_MessageOrMalformed request = dhcp_read_request((dhcp_Bytes){NULL, 0});
  EXPECT(request.kind == dhcp_MessageOrMalformed_failed && request.failed.kind == dhcp_Malformed_too_short);
}

// Returns a request that's as large as UDP allows, and takes the largest reply. It's filled with one
// option, whose value is a run of zeros and then every other code, counting down.
static dhcp_Message request_filled_with(uint8_t code) {
  static uint8_t packet[MAX_PAYLOAD] = {1, [236] = 99, 130, 83, 99, 57, 2, 255, 255};
  size_t at = OPTIONS_AT + 4;
  for (; at + 257 <= sizeof packet; at += 257) memcpy(packet + at, (uint8_t[]){code, 255}, 2);
  for (size_t i = 0; i < 255; i++) packet[at - 255 + i] = (uint8_t)(255 - i);

  dhcp_MessageOrMalformed request = dhcp_read_request((dhcp_Bytes){packet, at});
  EXPECT(request.kind == dhcp_MessageOrMalformed_ok);
  return request.ok;
}

static void check_longest_relay_information(void) {
  dhcp_Message request = request_filled_with(82);
  dhcp_SubOptionListOrBadNesting nested = dhcp_sub_options(&request, 82);
  EXPECT(nested.kind == dhcp_SubOptionListOrBadNesting_failed && nested.failed == dhcp_BadNesting_in_pieces);
  EXPECT(dhcp_BadNesting_truncated == 1 && dhcp_BadNesting_in_pieces == 2);
  dhcp_drop_Message(&request);
}

// Adds every code that a table may have and that this one lacks, with values of this size. Returns
// the table's new size. An option 67 that's added is all zeros, so it can't be a name.
static size_t add_other_codes(dhcp_Answer answers[CODES], size_t count, size_t size, bool is_required) {
  static const uint8_t zeros[255];
  bool is_taken[256] = {[61] = true, [82] = true};
  for (size_t i = 0; i < count; i++) is_taken[answers[i].code] = true;

  for (size_t i = 0; i < CODES; i++) {
    uint8_t code = nth_code(i);
    dhcp_Bytes value = {code == 67 ? zeros : noise + i, size};
    if (!is_taken[code]) answers[count++] = (dhcp_Answer){code, value, is_required};
  }
  return count;
}

// What a call gave, and its packet as a client reads it.
typedef struct {
  dhcp_Answered answered;
  dhcp_Message message;
} Reply;

// Answers a request that's filled with one option, and checks that the reply fits and can be read.
static Reply expect_reply(const char *name, uint8_t filler, dhcp_AnswerSlice table, uint16_t max_payload) {
  dhcp_Header header = {0};
  dhcp_Message request = request_filled_with(filler);
  double start = microseconds();
  dhcp_AnsweredOrRefusal answered =
      dhcp_answer_request(&request, &header, table, (dhcp_Bytes){NULL, 0}, max_payload, true);
  printf("%9.1f us to answer %s\n", microseconds() - start, name);
  EXPECT(answered.kind == dhcp_AnsweredOrRefusal_ok && answered.ok.packet.size <= max_payload);
  dhcp_drop_Message(&request);

  // The daemon may use its header again for another client.
  EXPECT(header.boot_file.size == 0);

  dhcp_MessageOrMalformed read = dhcp_read_reply((dhcp_Bytes){answered.ok.packet.data, answered.ok.packet.size});
  EXPECT(read.kind == dhcp_MessageOrMalformed_ok);
  return (Reply){answered.ok, read.ok};
}

static void drop_reply(Reply *reply) {
  dhcp_drop_Answered(&reply->answered);
  dhcp_drop_Message(&reply->message);
}

// The table has the message type, and then every other code that it may, with values of this size.
// No name is copied, so both of the header's fields can be borrowed.
static void check_included(const char *name, uint8_t filler, size_t size, uint16_t max_payload, size_t included) {
  dhcp_Answer answers[CODES] = {{53, {noise, 1}, true}};
  size_t count = add_other_codes(answers, 1, size, false);

  Reply reply = expect_reply(name, filler, (dhcp_AnswerSlice){answers, count}, max_payload);
  EXPECT(reply.message.options.size == included);
  EXPECT(included + reply.answered.left_out.size == count + (filler != 55));
  EXPECT(reply.answered.not_asked_for.size == 0);
  drop_reply(&reply);
}

// The table has the longest name as option 67, and every other code that it may, with 16 bytes. All
// but 67 are required, and take 4,485 bytes of the options field.
static void check_boot_file(const char *name, uint8_t filler, uint16_t max_payload, bool is_copied) {
  uint8_t boot_file[127];
  memset(boot_file, 'a', sizeof boot_file);
  dhcp_Answer answers[CODES] = {{53, {noise, 1}, true}, {67, {boot_file, sizeof boot_file}, false}};
  size_t count = add_other_codes(answers, 2, 16, true);

  Reply reply = expect_reply(name, filler, (dhcp_AnswerSlice){answers, count}, max_payload);
  dhcp_U8List sent = reply.message.header.boot_file;
  EXPECT(reply.answered.boot_file_not_in_header == !is_copied);
  EXPECT(sent.size == (is_copied ? sizeof boot_file : 0));
  EXPECT(!is_copied || memcmp(sent.data, boot_file, sizeof boot_file) == 0);
  drop_reply(&reply);
}

// The request is as large as UDP allows, and each of its pieces has one byte.
static void check_largest_request(void) {
  static uint8_t packet[MAX_PAYLOAD] = {1, [236] = 99, 130, 83, 99};
  size_t pieces = (MAX_PAYLOAD - OPTIONS_AT) / 3;
  for (size_t i = 0; i < pieces; i++) {
    memcpy(packet + OPTIONS_AT + 3 * i, (uint8_t[]){nth_code(i % CODES), 1, noise[i]}, 3);
  }

  double start = microseconds();
  dhcp_MessageOrMalformed request = dhcp_read_request((dhcp_Bytes){packet, sizeof packet});
  printf("%9.1f us to read a request of %zu pieces\n", microseconds() - start, pieces);

  EXPECT(request.kind == dhcp_MessageOrMalformed_ok && request.ok.options.size == CODES);
  for (size_t i = 0; i < pieces; i++) {
    dhcp_BytesOrNone found = dhcp_find_option(&request.ok, nth_code(i % CODES));
    EXPECT(found.is_some && i / CODES < found.value.size && found.value.data[i / CODES] == noise[i]);
  }
  dhcp_drop_Message(&request.ok);
}

// Any request that can be read can have its options echoed in a reply.
static void echo(const dhcp_Message *request) {
  dhcp_Answer answers[CODES];
  for (size_t i = 0; i < request->options.size; i++) {
    dhcp_Option option = request->options.data[i];
    answers[i] = (dhcp_Answer){option.code, {option.value.data, option.value.size}, false};
    dhcp_SubOptionListOrBadNesting nested = dhcp_read_nested(answers[i].value, (dhcp_Nesting)(rand() % 3));
    if (nested.kind == dhcp_SubOptionListOrBadNesting_ok) dhcp_drop_SubOptionList(&nested.ok);
  }

  dhcp_AnswerSlice all = {answers, request->options.size};
  dhcp_Packed packed = pack(all, (dhcp_Client){dhcp_size_limit(request), rand() % 2});
  expect_reads_back(&packed, all);
  dhcp_drop_Packed(&packed);
}

// The sample is a packet that uses all three fields.
static void check_damaged_requests(void) {
  dhcp_Answer answers[24];
  for (size_t i = 0; i < 24; i++) answers[i] = (dhcp_Answer){nth_code(40 + i), {noise + i, 18}, false};
  dhcp_Packed sample = pack((dhcp_AnswerSlice){answers, 24}, (dhcp_Client){.size_limit = 548});
  sample.packet.data[0] = 1;

  int rounds = 20000, accepted = 0;
  for (int round = 0; round < rounds; round++) {
    size_t size = rand() % 4 ? sample.packet.size : 1 + rand() % sample.packet.size;
    uint8_t *packet = memcpy(malloc(size), sample.packet.data, size);
    for (int hits = rand() % 12; hits > 0; hits--) packet[rand() % size] = (uint8_t)rand();

    dhcp_MessageOrMalformed request = dhcp_read_request((dhcp_Bytes){packet, size});
    free(packet);
    if (request.kind == dhcp_MessageOrMalformed_failed) continue;
    accepted++;
    echo(&request.ok);
    dhcp_drop_Message(&request.ok);
  }
  EXPECT(accepted > rounds / 10 && accepted < rounds);
  dhcp_drop_Packed(&sample);
}

int main(void) {
  for (size_t i = 0; i < sizeof noise; i++) noise[i] = (uint8_t)rand();

  check_refusals();
  check_largest_request();
  check_longest_relay_information();
  check_damaged_requests();

  dhcp_Client smallest = {.size_limit = 548}, largest = {.size_limit = MAX_PAYLOAD, .joins_pieces = true};
  check_packing("20 answers that fit", 20, 10, smallest, 20);
  check_packing("30 answers that overflow", 30, 18, smallest, 24);
  check_packing("every code in 548 bytes", CODES, 1, smallest, 164);
  check_packing("every code in the largest reply", CODES, 256, largest, 251);

  // Each of the last 128 answers would need 187 bytes of the borrowed fields, so every search is tried.
  check_packing("every code, when half just miss", CODES, 18, (dhcp_Client){2577, true}, 125);

  // The options field takes 64,755 bytes in 254 pieces, and the borrowed fields 125 and 61.
  check_packing("the largest value", 1, 64941, largest, 1);
  check_packing("a value that's a byte too large", 1, 64942, largest, 0);

  // For a client that may not join pieces, only relay information can be over 255 bytes.
  largest.joins_pieces = false;
  check_packing("every code in one piece", CODES, 255, largest, CODES);
  check_packing("every code, when each would need pieces", CODES, 256, largest, 1);

  check_included("the longest request list", 55, 255, MAX_PAYLOAD, 251);
  check_included("the longest request list, when half just miss", 55, 18, 2560, 125);

  // An echo takes 65,021 bytes. That leaves 242 and the borrowed fields, which hold one more answer.
  check_included("the longest identifier", 61, 255, MAX_PAYLOAD, 3);
  check_included("the longest relay information", 82, 255, MAX_PAYLOAD, 3);
  check_included("the longest relay information, on Ethernet", 82, 255, 1472, 6);

  check_boot_file("the longest request list, with a boot file", 55, MAX_PAYLOAD, true);
  check_boot_file("the longest relay information, with a boot file", 82, MAX_PAYLOAD, true);

  // The server name field can take 61 bytes off the options field, which also needs 3 for option 52.
  check_boot_file("with a boot file that just has room", 55, 241 + 4485 + 3 - 61, true);
  check_boot_file("with a boot file whose field is needed", 55, 241 + 4485 + 3 - 62, false);
}
