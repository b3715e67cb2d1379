// Tests the demo's routes (121), since people copy them. It reads the demo's request in hex from
// standard input, and decodes the routes in the demo's reply as a client would (RFC 3442).
#include <string.h>
#include "../../hosts/c/hex.h"
#include "../../hosts/c/site.h"
#include "dhcp.h"
#include "expect.h"

typedef struct {
  uint8_t network[4], width, router[4];
} Route;

// A route is the width of its mask, the bytes of its network that the mask reaches, and its router.
static Route read_route(dhcp_Bytes *rest) {
  EXPECT(rest->size > 0 && rest->data[0] <= 32);
  Route route = {.width = rest->data[0]};
  size_t network_size = (route.width + 7) / 8, size = 1 + network_size + 4;
  EXPECT(size <= rest->size);

  memcpy(route.network, rest->data + 1, network_size);
  memcpy(route.router, rest->data + 1 + network_size, 4);
  *rest = (dhcp_Bytes){rest->data + size, rest->size - size};
  return route;
}

static bool is_same(Route route, Route other) { return memcmp(&route, &other, sizeof route) == 0; }

int main(void) {
  dhcp_Bytes packet;
  EXPECT(read_hex_packet(&packet));

  dhcp_MessageOrMalformed request = dhcp_read_request(packet);
  EXPECT(request.kind == dhcp_MessageOrMalformed_ok);
  dhcp_AnsweredOrRefusal offer = make_offer(&request.ok);
  EXPECT(offer.kind == dhcp_AnsweredOrRefusal_ok);
  dhcp_MessageOrMalformed reply = dhcp_read_reply((dhcp_Bytes){offer.ok.packet.data, offer.ok.packet.size});
  EXPECT(reply.kind == dhcp_MessageOrMalformed_ok);
  dhcp_BytesOrNone routes = dhcp_find_option(&reply.ok, 121);
  EXPECT(routes.is_some);

  dhcp_Bytes rest = routes.value;
  for (uint8_t building = 100; building <= 128; building++) {
    EXPECT(is_same(read_route(&rest), (Route){{10, building, 0, 0}, 16, {10, 4, 0, 1}}));
  }
  EXPECT(is_same(read_route(&rest), (Route){{0, 0, 0, 0}, 0, {10, 4, 0, 1}}));
  EXPECT(rest.size == 0);

  dhcp_drop_Message(&reply.ok);
  dhcp_drop_Answered(&offer.ok);
  dhcp_drop_Message(&request.ok);
}
