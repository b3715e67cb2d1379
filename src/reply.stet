// Packs a reply, by choosing its answers, ordering them and writing them out.

part proofs/reply

import ./arranging
import ./calls { Client, Packed }
import ./choosing
import ./format
import ./header { Header }
import ./layout { Answer, Placed, Room }
import ./ordering
import ./rules
import ./writing

// Returns none if the required answers have no room. Room goes by the order of the answers. Within
// each field, the optional ones whose codes are in `preferred` come ahead of the other optional
// ones, by each code's first mention there.
pub fn pack(head: Header, answers: [Answer], client: Client, preferred: [u8] = []) -> Packed? {
  proved require rules.is_valid_call(head, answers, client)
  proved require rules.first_required_too_long(answers, client.joins_pieces) is none

  spec free = rules.free_bytes(head, Int(client.size_limit))
  claim (result is not none) == rules.has_room(rules.required(answers), free, client.joins_pieces)
  claim if result is some(packed) {
    rules.is_packed_from(packed, head, answers, client, preferred)
      and rules.accounts_for(packed.packet, packed.left_out, answers)
      and rules.is_in_given_order(packed.left_out, answers)
  }

  choice = try choosing.choose(answers, room_for(head, client.size_limit), client.joins_pieces)
  spec as_chosen = choice.placed
  sorted = ordering.with_preferred_first(choice.placed, preferred, proof_only(answers))
  placed = ordering.with_mask_before_routers(sorted, proof_only(answers), proof_only(preferred))
  prove ordering.is_reordering(placed, as_chosen)
  packet = writing.write_reply(head, placed)

  spec required_fit = rules.required_size(answers) <= free.options
  proof fields_are_in_order(packet, placed, answers, preferred)
  proof cuts_follow_layout(packet, placed)
  proof answers_stay_if_they_must(packet, placed, answers, required_fit, client.joins_pieces)
  packed = Packed { packet, left_out: choice.left_out }
  proof all_are_accounted_for(packed, as_chosen, answers)
  packed
}

fn room_for(head: Header, size_limit: u16) -> Room {
  require size_limit >= writing.min_packet_size

  Room {
    options: size_limit - header.options_at - 1,  // One byte is kept for the end.
    boot_file: if head.boot_file.is_empty() { layout.max_in_boot_file } else { 0 },
    server_name: if head.server_name.is_empty() { layout.max_in_server_name } else { 0 },
  }
}
