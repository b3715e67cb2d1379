// The broadcast flag, without which a relay may not get a refusal (DHCPNAK) to its client.

import /dhcp { pack_reply, read_reply }
import /src/header { Header }
import /src/layout { Answer }
import ./answers { optional, pxelinux, required, smallest }
import ./packets { option_codes }
import ./requests { answered, has_everything, header_in }

const relayed = Header { relay_address: [10, 4, 0, 1] }

fn table_for(message_type: [u8]) -> List<Answer> {
  [Answer { code: 53, value: message_type, is_required: true }, required(54, 4)]
}

// Each request's own header has a relay address and the broadcast flag, and neither should count.
fn expect_flags(flags: u16, head: Header, table: [Answer]) {
  reply = answered([], table, head)
  expect option_codes(reply.packet) == [53, 54] and has_everything(reply)
  expect header_in(reply) == Header { ..head, flags }
}

test "a refusal behind a relay is broadcast, and keeps its other flags" {
  cases: List<(u16, u16)> = [(0, 0x8000), (1, 0x8001), (0x8000, 0x8000), (0x7fff, 0xffff)]
  for (given, sent) in cases {
    expect_flags(sent, Header { ..relayed, flags: given }, table_for([6]))
  }
}

test "that goes for any relay, and wherever the table has its message type" {
  var head = Header {}
  head.relay_address[each(0..4)] = 1
  expect_flags(0x8000, head, [required(54, 4), Answer { code: 53, value: [6] }])
}

test "a refusal gets its flag, its echoes and a copied boot file together" {
  reply = answered([optional(61, 7), optional(82, 13)], table_for([6]) + [pxelinux], relayed)
  expect reply.packet.size == 300 and option_codes(reply.packet) == [53, 54, 61, 67, 82]
  expect header_in(reply) == Header { ..relayed, flags: 0x8000, boot_file: pxelinux.value }
  expect has_everything(reply)
}

test "any other reply keeps its flags" {
  flags = each(u16(0), 0x8000)
  expect_flags(flags, Header { flags }, table_for([6]))
  expect_flags(flags, Header { ..relayed, flags }, table_for([each(u8(2), 5)]))
}

test "pack_reply changes no flag" {
  packed = pack_reply(relayed, table_for([6]), smallest)
  expect read_reply(packed.packet).header == relayed
}
