// Packs a reply, by choosing its answers, ordering them and writing them out.

part proofs/reply

import ./arranging
import ./calls { Client, Packed }
import ./choosing
import ./format
import ./header { Header }
import ./layout { Answer, Placed, Room }
import ./ordering
import ./rules { total_size }
import ./writing

// Returns none if the required answers have no room. Room goes by the order of the answers. Within
// each field, the optional ones whose codes are in `preferred` come ahead of the other optional
// ones, by each code's first mention there.
pub fn pack(head: Header, answers: [Answer], client: Client, preferred: [u8] = []) -> Packed? {
  proved require rules.is_valid_call(head, answers, client)
  proved require rules.first_required_too_long(answers, client.joins_pieces) is none
  claim if result is some(packed) { 300 <= packed.packet.size <= client.size_limit }
  claim if result is some(packed) {
    format.is_message(packed.packet, 2) and header.is_header_of(head, packed.packet)
  }

  claim if result is some(packed) { format.has_ends(packed.packet) }
  claim if result is some(packed) { rules.accounts_for(packed, answers) }
  claim if result is some(packed) { rules.is_in_given_order(packed.left_out, answers) }

  claim if result is some(packed) {
    rules.is_in_order(format.main_options(packed.packet), answers, preferred)
      and rules.is_in_order(format.boot_file_options(packed.packet), answers, preferred)
      and rules.is_in_order(format.server_name_options(packed.packet), answers, preferred)
  }

  claim if result is some(packed) and not client.joins_pieces {
    every code: u8 { code == 82 or not format.is_cut(packed.packet, code) }
  }

  spec required_fit = 241 + rules.required_size(answers) <= client.size_limit
  claim if result is some(packed) {
    every answer in answers {
      (if rules.must_stay(answer, required_fit) { not format.is_moved(packed.packet, answer.code) })
        and (if format.is_cut(packed.packet, answer.code) {
          rules.may_be_cut(answer, client.joins_pieces)
        })
    }
  }

  claim if result is some(packed) and format.overload_of(packed.packet) != 0 {
    241 + total_size(rules.included(answers, answers.size, packed.left_out)) > client.size_limit
  }

  spec free = rules.free_bytes(head, Int(client.size_limit))
  claim (result is not none) == rules.has_room(rules.required(answers), free, client.joins_pieces)
  claim if result is some(packed) {
    every i in 0..answers.size {
      rules.is_decided_rightly(i, packed.left_out, answers, free, client.joins_pieces)
    }
  }

  choice = try choosing.choose(answers, room_for(head, client.size_limit), client.joins_pieces)
  spec as_chosen = choice.placed
  sorted = ordering.with_preferred_first(choice.placed, preferred, proof_only(answers))
  placed = ordering.with_mask_before_routers(sorted, proof_only(answers), proof_only(preferred))
  prove ordering.is_reordering(placed, as_chosen)
  packet = writing.write_reply(head, placed)
  proof ordering.field_is_in_order(
    format.main_options(packet),
    placed,
    :options,
    answers,
    preferred,
  )
  proof ordering.field_is_in_order(
    format.boot_file_options(packet),
    placed,
    :boot_file,
    answers,
    preferred,
  )
  proof ordering.field_is_in_order(
    format.server_name_options(packet),
    placed,
    :server_name,
    answers,
    preferred,
  )
  proof cuts_follow_layout(packet, placed)
  proof pinned_answers_stay(packet, placed, answers, required_fit, client.joins_pieces)
  packed = Packed { packet, left_out: choice.left_out }
  proof all_are_accounted_for(packed, as_chosen, answers)
  packed
}

// Returns whether there's any way to send all of these answers with this header.
pub fn has_room(head: Header, answers: [Answer], client: Client) -> Bool {
  require client.size_limit >= writing.min_packet_size
  claim result
    == rules.has_room(answers, rules.free_bytes(head, Int(client.size_limit)), client.joins_pieces)

  room = room_for(head, client.size_limit)
  placed = arranging.arrange(answers, room, client.joins_pieces) else return false
  proof arranging.layout_has_room(placed, answers, room, client.joins_pieces)
  true
}

fn room_for(head: Header, size_limit: u16) -> Room {
  require size_limit >= writing.min_packet_size

  Room {
    options: size_limit - header.options_at - 1,  // One byte is kept for the end.
    boot_file: if head.boot_file.is_empty() { layout.max_in_boot_file } else { 0 },
    server_name: if head.server_name.is_empty() { layout.max_in_server_name } else { 0 },
  }
}
