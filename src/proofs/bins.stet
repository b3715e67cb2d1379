// A lemma for callers that need to show that `fill` will succeed.

part of bins

// The bytes that some other choice takes of each bin, for one item.
pub spec data Use { first: Int, second: Int }

// Whether an item can stand in for a use, by taking just as much of that bin, or all of it.
pub spec fn can_serve(item: Sizes, use: Use, room: Sizes) -> Bool {
  (use.first == 0 or use.second == 0)
    and (use.first == 0
      or (use.first > 0 and (item.first == use.first or item.first == room.first)))
    and (use.second == 0
      or (use.second > 0 and (item.second == use.second or item.second == room.second)))
}

// If each item can serve its use, and the uses fit, the items can fill as much as they do.
pub proof fn fills_as_much(items: [Sizes], uses: [Use], room: Sizes, target: Int) {
  require uses.size == items.size and every i, use in uses { can_serve(items[i], use, room) }
  require uses.sum(use => use.first) <= room.first and uses.sum(use => use.second) <= room.second
  require uses.sum(use => use.first) + uses.sum(use => use.second) >= target

  claim can_fill(items, room, target)

  takes_as_much_or_all(items, uses, room)
}

proof fn takes_as_much_or_all(items: [Sizes], uses: [Use], room: Sizes) {
  require uses.size == items.size and every i, use in uses { can_serve(items[i], use, room) }

  spec first = uses.sum(use => use.first)
  spec second = uses.sum(use => use.second)
  claim can_take_either(items, first, second)
    or can_take_either(items, room.first, second)
    or can_take_either(items, first, room.second)
    or can_take_either(items, room.first, room.second)

  if items.size > 0 { takes_as_much_or_all(items[1..], uses[1..], room) }
}

// An item that fills a bin replaces the others in it, so the induction needs each bin alone too.
spec fn can_take_either(items: [Sizes], first: Int, second: Int) -> Bool {
  can_take(items, first, second)
    and can_take(items, first, 0)
    and can_take(items, 0, second)
    and can_take(items, 0, 0)
}

proof fn takes_at_most_all(items: [Sizes]) {
  claim every first: Int {
    every second: Int {
      if can_take(items, first, second) {
        first + second <= items.sum(item => max(item.first, item.second))
      }
    }
  }

  if items.size > 0 { takes_at_most_all(items[1..]) }
}
