// The lemmas that carry what is known of a layout over to its packet.

part of reply

spec fn is_written_from(packet: [u8], placed: [Placed]) -> Bool {
  writing.follows_layout(format.main_options(packet), placed, :options)
    and writing.follows_layout(format.boot_file_options(packet), placed, :boot_file)
    and writing.follows_layout(format.server_name_options(packet), placed, :server_name)
}

proof fn fields_are_in_order(packet: [u8], placed: [Placed], answers: [Answer], preferred: [u8]) {
  require writing.has_sendable_codes(placed) and is_written_from(packet, placed)
  require ordering.is_in_sending_order(placed, answers, preferred)
  require every each in placed { answers.has(each.answer) }
  require rules.has_valid_codes(answers)
  require not writing.has_part(placed, :boot_file, 1)
  require not writing.has_part(placed, :server_name, 1)

  claim rules.are_fields_in_order(packet, answers, preferred)
}

// A packet only has an option in pieces if its value is long, or the layout was free to cut it.
proof fn cuts_follow_layout(packet: [u8], placed: [Placed]) {
  require writing.has_sendable_codes(placed) and format.is_message(packet, 2)
  require is_written_from(packet, placed)

  claim every code: u8 {
    if format.is_cut(packet, code) {
      any each in placed {
        each.answer.code == code and (each.freedom == :can_be_cut or each.answer.value.size > 255)
      }
    }
  }
}

proof fn answers_stay_if_they_must(
  packet: [u8],
  placed: [Placed],
  answers: [Answer],
  required_fit: Bool,
  joins_pieces: Bool,
) {
  require rules.has_valid_codes(answers)
  require every each in placed {
    answers.has(each.answer) and arranging.has_its_freedom(each, required_fit, joins_pieces)
  }

  require is_written_from(packet, placed)

  claim every answer in answers {
    if rules.must_stay(answer, required_fit) { not format.is_moved(packet, answer.code) }
  }
}

proof fn all_are_accounted_for(packed: Packed, placed: [Placed], answers: [Answer]) {
  require rules.has_valid_codes(answers)
  require choosing.is_split(answers, answers.size, placed.map(each => each.answer), packed.left_out)
  require every code: u8 {
    format.has_option(packed.packet, code) == placed.any(each => each.answer.code == code)
  }

  require every each in placed {
    format.option_value(packed.packet, each.answer.code) == each.answer.value
  }

  claim rules.accounts_for(packed.packet, packed.left_out, answers)
  claim rules.has_required(packed.packet, answers)
}
