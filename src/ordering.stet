// Puts the chosen answers in the order that a client should read them.

import ./codes
import ./layout { Answer, Placed }
import ./rules
import ./writing

// Moves the optional answers with preferred codes ahead of the other optional ones. The sort is
// stable, so the required answers keep their order, and so do those that aren't preferred.
pub fn with_preferred_first(
  take placed: List<Placed>,
  preferred: [u8],
  answers: ProofOnly<[Answer]>,
) -> List<Placed> {
  proved require writing.has_sendable_codes(placed) and rules.has_valid_codes(answers)
  proved require every each in placed { answers.has(each.answer) }
  proved require is_ranked(placed.map(each => each.answer), answers, [])
  claim writing.has_sendable_codes(result) and is_reordering(result, old placed)
  claim is_ranked(result.map(each => each.answer), answers, preferred)

  if preferred.is_empty() { return placed }

  mentions = first_mentions(preferred)
  placed.sort_by_int(each => if each.answer.is_required { -1 } else { mentions[each.answer.code] })
  placed
}

// Returns where each code first comes in a list, or else the list's size. A client can send a list
// of 64 KB, which is too long to search at each step of a sort.
fn first_mentions(list: [u8]) -> [Int; 256] {
  claim every code: u8 {
    result[code] == (list.find_where(other => other == code) else list.size)
  }

  var mentions = [Int(list.size); 256]
  for i, code in reverse list {
    invariant every other: u8 {
      i <= mentions[other] <= list.size
        and (mentions[other] == list.size or list[mentions[other]] == other)
        and every j in i..mentions[other] { list[j] != other }
    }

    mentions[code] = i
  }

  mentions
}

// A client has to read its subnet mask before its routers (RFC 2132, section 3.3), whichever is the
// more important. The mask is always in the options field, which is read first.
pub fn with_mask_before_routers(
  placed: [Placed],
  answers: ProofOnly<[Answer]>,
  preferred: ProofOnly<[u8]>,
) -> List<Placed> {
  proved require writing.has_sendable_codes(placed)
  proved require is_ranked(placed.map(each => each.answer), answers, preferred)
  claim writing.has_sendable_codes(result) and is_in_sending_order(result, answers, preferred)
  claim is_reordering(result, placed)

  var ordered = copy placed
  mask = placed.find_where(each => each.answer.code == codes.subnet_mask) else return ordered
  routers = placed.find_where(each => each.answer.code == codes.routers) else return ordered
  if routers < mask and placed[routers].part(:options) is not none {
    ordered.insert(routers, ordered.remove(mask))
  }

  ordered
}

// ## Terms for claims

// Whether some of the answers are in order of rank, apart from option 82.
pub spec fn is_ranked(chosen: [Answer], answers: [Answer], preferred: [u8]) -> Bool {
  every j in 0..chosen.size {
    every i in 0..j {
      chosen[i].code == 82
        or rules.rank(answers, chosen[i].code, preferred)
          < rules.rank(answers, chosen[j].code, preferred)
    }
  }
}

// Whether a layout is in the order that its options field should have, apart from option 82.
pub spec fn is_in_sending_order(placed: [Placed], answers: [Answer], preferred: [u8]) -> Bool {
  has_routers = writing.has_part(placed, :options, 3)
  every j in 0..placed.size {
    every i in 0..j {
      placed[i].answer.code == 82
        or rules.rank_in_field(answers, placed[i].answer.code, has_routers, preferred)
          < rules.rank_in_field(answers, placed[j].answer.code, has_routers, preferred)
    }
  }
}

// Whether two layouts differ only in their order.
pub spec fn is_reordering(after: [Placed], before: [Placed]) -> Bool {
  (every each in after { before.has(each) })
    and (every each in before { after.has(each) })
    and (every code: u8 {
      after.any(each => each.answer.code == code) == before.any(each => each.answer.code == code)
    })
    and every field: layout.Field {
      layout.field_size(after, field) == layout.field_size(before, field)
    }
}
