// The proof that `arrange` finds room if there is any.
//
// Take any splits that fit. Each wastes 0, 2 or 4 bytes, which it uses in the header and doesn't
// free in the options field. If they waste two for each borrowed field, plain cutting does as well.
// If not, at most one is wasteful, and one of the searches in squeezing.stet covers it.

part of arranging

spec fn moved(split: ByField) -> Int { split.boot_file + split.server_name }
spec fn used(split: ByField) -> Int { cost(split).boot_file + cost(split).server_name }

spec fn freed(split: ByField) -> Int {
  format.option_size(split.options + moved(split)) - cost(split).options
}

spec fn waste(split: ByField) -> Int { used(split) - freed(split) }

spec fn suits(split: ByField, whole: Placed) -> Bool {
  size = whole.answer.value.size
  rules.is_split_of(split, size) and whole.spill.is_none() and match whole.freedom {
    :stays => split.options == size
    :moves_whole => rules.is_whole(split, size)
    :can_be_cut => true
  }
}

spec fn all_suit(splits: [ByField], unspilled: [Placed]) -> Bool {
  splits.size == unspilled.size and every i, split in splits { suits(split, unspilled[i]) }
}

// Whether some splits do the job that the searches are given.
spec fn is_rival(splits: [ByField], unspilled: [Placed], excess: Int, room: Room) -> Bool {
  all_suit(splits, unspilled)
    and splits.sum(split => freed(split)) >= excess > 0
    and splits.sum(split => cost(split).boot_file) <= room.boot_file
    and splits.sum(split => cost(split).server_name) <= room.server_name
}

// Either every value that may move may be cut, or none may.
spec fn is_for_one_client(unspilled: [Placed]) -> Bool {
  (every whole in unspilled { whole.freedom != :moves_whole })
    or every whole in unspilled { whole.freedom != :can_be_cut }
}

// Whether a split takes all of a value's last piece out of the options field.
spec fn moves_last_piece(split: ByField, whole: Placed) -> Bool {
  moved(split) > 0 and moved(split) >= options.last_piece_size(whole.answer.value.size)
}

// A split frees the bytes that it moves, and two more if they include the value's last piece.
spec fn are_measured(splits: [ByField], unspilled: [Placed]) -> Bool {
  splits.size == unspilled.size and every i, split in splits {
    used(split) <= 190
      and freed(split) == moved(split) + if moves_last_piece(split, unspilled[i]) { 2 } else { 0 }
  }
}

proof fn measure(splits: [ByField], unspilled: [Placed], excess: Int, room: Room) {
  require is_rival(splits, unspilled, excess, room)

  claim are_measured(splits, unspilled)
  claim every split in splits { waste(split) is 0 | 2 | 4 and freed(split) >= 0 }
  claim splits.sum(split => freed(split)) + splits.sum(split => waste(split))
    == splits.sum(split => cost(split).boot_file) + splits.sum(split => cost(split).server_name)
  claim excess <= room.boot_file + room.server_name

  prove every split in splits { cost(split).boot_file <= room.boot_file }
}

// If anything may be cut, there's enough of it.
proof fn enough_to_cut(splits: [ByField], unspilled: [Placed], excess: Int, room: Room) {
  require is_rival(splits, unspilled, excess, room) and is_for_one_client(unspilled)
  require unspilled.any(whole => whole.freedom == :can_be_cut)

  claim excess <= cuttable_size(unspilled)

  measure(splits, unspilled, excess, room)
}

// Where splits waste nothing in the fields that `within` has room in, `move` does as well there.
proof fn move_matches(
  splits: [ByField],
  unspilled: [Placed],
  target: Int,
  within: Room,
  movable: Movable,
) {
  spec in_boot_file = if within.boot_file > 0 {
    splits.sum(split => cost(split).boot_file)
  } else {
    0
  }

  spec in_server_name = if within.server_name > 0 {
    splits.sum(split => cost(split).server_name)
  } else {
    0
  }

  require all_suit(splits, unspilled) and are_measured(splits, unspilled)
  require in_boot_file <= within.boot_file and in_server_name <= within.server_name
  require in_boot_file + in_server_name >= target
  require every i, split in splits {
    if (within.boot_file > 0 and split.boot_file > 0)
        or (within.server_name > 0 and split.server_name > 0) {
      waste(split) == 0 and (movable == :whole_or_end or unspilled[i].answer.value.size <= 255)
    }
  }

  claim moving.can_move(unspilled, target, within, movable)

  uses = splits.map(split => bins.Use {
    first: if within.boot_file > 0 { cost(split).boot_file } else { 0 },
    second: if within.server_name > 0 { cost(split).server_name } else { 0 },
  })

  bins.fills_as_much(
    moving.items_to_move(unspilled, within, movable),
    uses,
    bins.Sizes { first: within.boot_file, second: within.server_name },
    target,
  )
}

// A long value can fill the joined fields by itself, if they'd hold its last piece.
proof fn long_value_straddles(unspilled: [Placed], at: Int, excess: Int, joined: bins.FirstSize) {
  require 0 <= at < unspilled.size and 0 < excess <= joined
  require unspilled[at].freedom == :can_be_cut and unspilled[at].answer.value.size > 255
  require options.last_piece_size(unspilled[at].answer.value.size) + 2 <= joined

  claim squeezing.can_straddle(unspilled, excess, joined)

  uses = unspilled
    .map(_ => bins.Use { first: 0, second: 0 })
    .with_item_at(at, bins.Use { first: joined, second: 0 })
  bins.fills_as_much(
    squeezing.items_across(unspilled, joined),
    uses,
    bins.Sizes { first: joined },
    excess,
  )
}

// So can short values that leave the options field altogether.
proof fn short_values_straddle(
  splits: [ByField],
  unspilled: [Placed],
  excess: Int,
  joined: bins.FirstSize,
) {
  require all_suit(splits, unspilled) and 0 < excess <= splits.sum(split => freed(split)) <= joined
  require every i, split in splits {
    moved(split) == 0
      or (split.options == 0 and moved(split) <= 255 and unspilled[i].freedom == :can_be_cut)
  }

  claim squeezing.can_straddle(unspilled, excess, joined)

  uses = splits.map(split => bins.Use { first: freed(split), second: 0 })
  bins.fills_as_much(
    squeezing.items_across(unspilled, joined),
    uses,
    bins.Sizes { first: joined },
    excess,
  )
}

// This is the case where one split wastes two bytes, and plain cutting might waste four.
proof fn one_wasteful_split(
  splits: [ByField],
  unspilled: [Placed],
  at: Int,
  excess: Int,
  room: Room,
) {
  require is_rival(splits, unspilled, excess, room) and is_for_one_client(unspilled)
  require 0 <= at < splits.size and waste(splits[at]) > 0 and excess > sure_to_free(room)

  claim squeezing.can_squeeze(unspilled, excess, room)

  measure(splits, unspilled, excess, room)
  prove unspilled[at].freedom == :can_be_cut
  enough_to_cut(splits, unspilled, excess, room)
  sum_without(splits, at, split => waste(split))
  prove room.boot_file > 2 or splits.sum(split => cost(split).boot_file) == 0 by {
    prove every split in splits { cost(split).boot_file <= room.boot_file }
  }

  prove room.server_name > 2 or splits.sum(split => cost(split).server_name) == 0 by {
    prove every split in splits { cost(split).server_name <= room.server_name }
  }

  prove room.boot_file > 2 and room.server_name > 2 and splits.sum(split => waste(split)) <= 3
  prove waste(splits[at]) == 2
  prove every split in splits.without(at) { waste(split) == 0 }
  prove every i, split in splits { i == at or waste(split) == 0 }

  joined = room.boot_file + room.server_name - 2
  prove every split in splits { freed(split) <= joined }
  long = range_list(0, splits.size).first_where(
    i => unspilled[i].answer.value.size > 255 and moves_last_piece(splits[i], unspilled[i])
  )
  if long is some(i) {
    long_value_straddles(unspilled, i, excess, joined)
  } else if splits[at].boot_file == 0 {
    move_matches(
      splits,
      unspilled,
      excess - (room.server_name - 2),
      Room { ..room, server_name: 0 },
      :whole,
    )
  } else if splits[at].server_name == 0 {
    move_matches(
      splits,
      unspilled,
      excess - (room.boot_file - 2),
      Room { ..room, boot_file: 0 },
      :whole,
    )
  } else {
    prove every whole in unspilled { whole.freedom != :moves_whole }
    short_values_straddle(splits, unspilled, excess, joined)
  }
}

spec fn is_solvable(unspilled: [Placed], excess: Int, room: Room) -> Bool {
  moving.can_move(unspilled, excess, room, :whole)
    or (excess <= cuttable_size(unspilled) and excess <= sure_to_free(room))
    or squeezing.can_squeeze(unspilled, excess, room)
}

proof fn searches_match_any_rival(splits: [ByField], unspilled: [Placed], excess: Int, room: Room) {
  require is_rival(splits, unspilled, excess, room) and is_for_one_client(unspilled)

  claim is_solvable(unspilled, excess, room)

  measure(splits, unspilled, excess, room)
  if not unspilled.any(whole => whole.freedom == :can_be_cut) {
    move_matches(splits, unspilled, excess, room, :whole)
  } else if excess <= sure_to_free(room) {
    enough_to_cut(splits, unspilled, excess, room)
  } else if splits.find_where(split => waste(split) > 0) is some(at) {
    one_wasteful_split(splits, unspilled, at, excess, room)
  } else {
    // Nothing is wasted, so each split moves a whole value or a long one's end.
    move_matches(splits, unspilled, excess, room, :whole_or_end)
  }
}

// ## From the rules to the searches, and back

proof fn sizes_add_up(splits: [ByField], answers: [Answer]) {
  require splits.size == answers.size
  require every i, split in splits { rules.is_split_of(split, answers[i].value.size) }

  claim splits.sum(split => freed(split)) + splits.sum(split => cost(split).options)
    == total_size(answers)

  if splits.size > 0 { sizes_add_up(splits[1..], answers[1..]) }
}

proof fn room_needs_capacity(answers: [Answer], room: Room, joins_pieces: Bool) {
  claim every splits: List<ByField> {
    if rules.is_arrangement(splits, answers, free_in(room), joins_pieces) {
      total_size(answers) <= room.options + room.boot_file + room.server_name
    }
  } by {
    sizes_add_up(splits, answers)

    prove every split in splits { freed(split) <= used(split) }
    prove splits.sum(split => freed(split))
      <= splits.sum(split => cost(split).boot_file) + splits.sum(split => cost(split).server_name)
  }
}

proof fn room_is_found(unspilled: [Placed], answers: [Answer], room: Room, joins_pieces: Bool) {
  require is_for(unspilled, answers, room, joins_pieces) and layout.is_unspilled(unspilled)
  require total_size(answers) > room.options

  spec excess = total_size(answers) + 3 - room.options
  claim every splits: List<ByField> {
    if rules.is_arrangement(splits, answers, free_in(room), joins_pieces) {
      is_solvable(unspilled, excess, room)
    }
  } by {
    sizes_add_up(splits, answers)
    searches_match_any_rival(splits, unspilled, excess, room)
  }
}

spec fn split_of(placed: Placed) -> ByField {
  ByField {
    options: placed.answer.value.size - placed.spill.boot_file - placed.spill.server_name,
    boot_file: placed.spill.boot_file,
    server_name: placed.spill.server_name,
  }
}

// The rules permit whatever `arrange` does, so `has_room` can't be too strict.
pub proof fn layout_has_room(placed: [Placed], answers: [Answer], room: Room, joins_pieces: Bool) {
  require is_layout_of(placed, answers, room, joins_pieces)

  claim rules.has_room(answers, free_in(room), joins_pieces)

  splits = placed.map(each => split_of(each))
  prove splits.sum(split => cost(split).options) == field_size(placed, :options)
  prove splits.sum(split => cost(split).boot_file) == field_size(placed, :boot_file)
  prove splits.sum(split => cost(split).server_name) == field_size(placed, :server_name)
  if layout.is_unspilled(placed) {
    sizes_add_up(splits, answers)
    prove splits.sum(split => freed(split)) == 0
  } else {
    prove rules.is_arrangement(splits, answers, free_in(room), joins_pieces)
  }
}

// ## Keeping the earliest answers

// Whether a trial has a layout's answers, each either held in place or as free as it was.
spec fn is_trial_of(trial: [Placed], placed: [Placed]) -> Bool {
  trial.size == placed.size and every i, each in trial {
    each.answer == placed[i].answer
      and (each.freedom == :stays or each.freedom == placed[i].freedom)
  }
}

proof fn spilling_saves_nothing(placed: [Placed], unspilled: [Placed]) {
  require layout.has_same_answers(unspilled, placed) and layout.is_unspilled(unspilled)

  claim field_size(unspilled, :options)
    <= field_size(placed, :options)
      + field_size(placed, :boot_file)
      + field_size(placed, :server_name)

  if placed.size > 0 { spilling_saves_nothing(placed[1..], unspilled[1..]) }
}
