// Chooses which of the daemon's answers go in a reply.

part proofs/choosing

import ./arranging
import ./checking
import ./layout { Answer, Placed, Room }
import ./ordering
import ./rules
import ./writing

// The answers that are included, and the codes of the rest.
pub data Choice { placed: List<Placed>, left_out: List<u8> }

// Returns none if the required answers don't fit. It's inlined in its one caller, since the largest
// tables otherwise take a tenth longer, and a call takes 2 KB more stack.
pub inline fn choose(answers: [Answer], room: Room, joins_pieces: Bool) -> Choice? {
  proved require rules.has_valid_codes(answers)
  proved require rules.first_required_too_long(answers, joins_pieces) is none
  claim if result is some(choice) {
    layout.is_within(choice.placed, room) and writing.has_sendable_codes(choice.placed)
  }

  claim if result is some(choice) {
    is_split(answers, answers.size, choice.placed.map(each => each.answer), choice.left_out)
  }

  claim if result is some(choice) {
    all = rules.included(answers, answers.size, choice.left_out)
    arranging.is_layout_of(choice.placed, all, room, joins_pieces)
      and rules.required(all) == rules.required(answers)
      and ordering.is_ranked(all, answers, [])
  }

  claim if result is some(choice) { rules.is_in_given_order(choice.left_out, answers) }
  claim if result is some(choice) {
    every each in choice.placed { not rules.is_too_long(each.answer, joins_pieces) }
  }

  spec free = arranging.free_in(room)
  claim (result is not none) == rules.has_room(rules.required(answers), free, joins_pieces)
  claim if result is some(choice) {
    every i in 0..answers.size {
      rules.is_decided_rightly(i, choice.left_out, answers, free, joins_pieces)
    }
  }

  proof required_are_ranked(answers, answers.size)
  var chosen = answers.filter(answer => answer.is_required), left_out = List<u8>()
  var placed = try arranging.arrange(chosen, room, joins_pieces)
  proof arranging.layout_has_room(placed, chosen, room, joins_pieces)
  for i, answer in answers {
    invariant arranging.is_layout_of(placed, chosen, room, joins_pieces)
    invariant rules.has_valid_codes(chosen) and ordering.is_ranked(chosen, answers, [])
    invariant chosen == rules.included(answers, i, left_out)
    invariant rules.required(chosen) == rules.required(answers)
    invariant every other in chosen { not rules.is_too_long(other, joins_pieces) }
    invariant is_split(answers, i, chosen, left_out)
    invariant rules.is_in_given_order(left_out, answers)
    invariant every code in left_out { rules.position(answers, code) < i }
    invariant every j in 0..i {
      rules.is_decided_rightly(j, left_out, answers, free, joins_pieces)
    }

    if answer.is_required { continue }

    // Everything is arranged afresh, so that no answer is left out because of where others went.
    prove every other in chosen { other.code != answer.code }
    chosen.push(answer)
    if not checking.is_too_long(answer, joins_pieces)
        and arranging.arrange(chosen, room, joins_pieces) is some(larger) {
      placed = larger
      proof arranging.layout_has_room(placed, chosen, room, joins_pieces)
    } else {
      _ = chosen.pop()
      proof earlier_choices_stand(answers, i, left_out)
      left_out.push(answer.code)
    }
  }

  placed = arranging.keep_earliest(placed, room)
  prove placed.map(each => each.answer) == chosen
  Choice { placed, left_out }
}

// ## Terms for claims

// Whether the required answers are chosen, and each of the first few others is chosen or left out.
pub spec fn is_split(answers: [Answer], done: Int, chosen: [Answer], left_out: [u8]) -> Bool {
  (every i, answer in answers {
    if answer.is_required {
      chosen.has(answer) and not left_out.has(answer.code)
    } else if i < done {
      chosen.has(answer) != left_out.has(answer.code)
    } else {
      not chosen.has(answer) and not left_out.has(answer.code)
    }
  })
    and (every answer in chosen { answers.has(answer) })
    and every code in left_out {
      any answer in answers { answer.code == code }
    }
}
