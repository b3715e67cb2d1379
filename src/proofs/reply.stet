// The terms and lemmas for the proof that the right answers are chosen.

part of reply

// Whether some of the answers are in order of rank, apart from option 82.
spec fn is_ranked(chosen: [Answer], answers: [Answer], preferred: [u8]) -> Bool {
  every j in 0..chosen.size {
    every i in 0..j {
      chosen[i].code == 82
        or rules.rank(answers, chosen[i].code, preferred)
          < rules.rank(answers, chosen[j].code, preferred)
    }
  }
}

// Whether a layout is in the order that its options field should have, apart from option 82.
spec fn is_in_sending_order(placed: [Placed], answers: [Answer], preferred: [u8]) -> Bool {
  has_routers = writing.has_part(placed, :options, 3)
  every j in 0..placed.size {
    every i in 0..j {
      placed[i].answer.code == 82
        or rules.rank_in_field(answers, placed[i].answer.code, has_routers, preferred)
          < rules.rank_in_field(answers, placed[j].answer.code, has_routers, preferred)
    }
  }
}

// Whether two layouts differ only in their order.
spec fn is_reordering(after: [Placed], before: [Placed]) -> Bool {
  (every each in after { before.has(each) })
    and (every each in before { after.has(each) })
    and (every code: u8 {
      after.any(each => each.answer.code == code) == before.any(each => each.answer.code == code)
    })
    and every field: layout.Field {
      layout.field_size(after, field) == layout.field_size(before, field)
    }
}

proof fn field_is_in_order(
  bytes: [u8],
  placed: [Placed],
  field: layout.Field,
  answers: [Answer],
  preferred: [u8],
) {
  require writing.has_sendable_codes(placed) and is_in_sending_order(placed, answers, preferred)
  require writing.follows_layout(bytes, placed, field)
  require every each in placed { answers.has(each.answer) }
  require rules.has_valid_codes(answers)
  require field == :options or not writing.has_part(placed, field, 1)

  claim rules.is_in_order(bytes, answers, preferred)
}

// A packet only has an option in pieces if its value is long, or the layout was free to cut it.
proof fn cuts_follow_layout(packet: [u8], placed: [Placed]) {
  require writing.has_sendable_codes(placed) and format.is_message(packet, 2)
  require writing.follows_layout(format.main_options(packet), placed, :options)
  require writing.follows_layout(format.boot_file_options(packet), placed, :boot_file)
  require writing.follows_layout(format.server_name_options(packet), placed, :server_name)

  claim every code: u8 {
    if format.is_cut(packet, code) {
      any each in placed {
        each.answer.code == code and (each.freedom == :can_be_cut or each.answer.value.size > 255)
      }
    }
  }
}

proof fn pinned_answers_stay(
  packet: [u8],
  placed: [Placed],
  answers: [Answer],
  required_fit: Bool,
  joins_pieces: Bool,
) {
  require rules.has_valid_codes(answers)
  require every each in placed {
    answers.has(each.answer) and arranging.has_its_freedom(each, required_fit, joins_pieces)
  }

  require writing.follows_layout(format.boot_file_options(packet), placed, :boot_file)
  require writing.follows_layout(format.server_name_options(packet), placed, :server_name)

  claim every answer in answers {
    if rules.must_stay(answer, required_fit) { not format.is_moved(packet, answer.code) }
  }
}

proof fn all_are_accounted_for(packed: Packed, placed: [Placed], answers: [Answer]) {
  require rules.has_valid_codes(answers)
  require is_split(answers, answers.size, placed.map(each => each.answer), packed.left_out)
  require every code: u8 {
    format.has_option(packed.packet, code) == placed.any(each => each.answer.code == code)
  }

  require every each in placed {
    format.option_value(packed.packet, each.answer.code) == each.answer.value
  }

  claim rules.accounts_for(packed, answers)
}

proof fn required_are_ranked(answers: [Answer], count: Int) {
  require rules.has_valid_codes(answers) and 0 <= count <= answers.size

  claim is_ranked(rules.required(answers[..count]), answers, [])
  claim every answer in rules.required(answers[..count]) {
    answer.code == 82 or rules.rank(answers, answer.code, []) < count
  }

  if count > 0 { required_are_ranked(answers, count - 1) }
}

// Leaving an answer out doesn't change which of the earlier ones are included.
proof fn earlier_choices_stand(answers: [Answer], at: Int, left_out: [u8]) {
  require rules.has_valid_codes(answers) and 0 <= at < answers.size

  spec longer = left_out + [answers[at].code]
  claim every count in 0..=at {
    rules.included(answers, count, longer) == rules.included(answers, count, left_out)
  }
}

// Whether the required answers are chosen, and each of the first few others is chosen or left out.
spec fn is_split(answers: [Answer], done: Int, chosen: [Answer], left_out: [u8]) -> Bool {
  (every i, answer in answers {
    if answer.is_required {
      chosen.has(answer) and not left_out.has(answer.code)
    } else if i < done {
      chosen.has(answer) != left_out.has(answer.code)
    } else {
      not chosen.has(answer) and not left_out.has(answer.code)
    }
  })
    and (every answer in chosen { answers.has(answer) })
    and every code in left_out {
      any answer in answers { answer.code == code }
    }
}
