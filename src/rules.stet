// Where each answer may go in a reply, written from SPEC.md and NOTES.md for the claims to use.
// None of this is compiled, and it calls nothing of the packer's.

import ./format { field_has, precedes }
import ./layout { Answer }

// The bytes that some answers take if they're all in the options field.
pub spec fn total_size(answers: [Answer]) -> Int {
  answers.sum(answer => format.option_size(answer.value.size))
}

pub spec fn required(answers: [Answer]) -> [Answer] { answers.filter(answer => answer.is_required) }

// The required answers, and then those of the first `count` others that weren't left out.
pub spec fn included(answers: [Answer], count: Int, left_out: [u8]) -> [Answer] {
  require 0 <= count <= answers.size

  required(answers)
    + answers[..count].filter(answer => not answer.is_required and not left_out.has(answer.code))
}

// ## Order

// Required answers come first, then the others, then option 52, and then relay information. Apart
// from that, they're in the order that they were given.
pub spec fn rank(answers: [Answer], code: u8) -> Int {
  if code == 82 { return 2 * answers.size + 1 }
  i = answers.find_where(answer => answer.code == code) else return 2 * answers.size
  if answers[i].is_required { i } else { answers.size + i }
}

pub spec fn is_in_order(field: [u8], answers: [Answer]) -> Bool {
  every first: u8 {
    every second: u8 {
      if first != second and precedes(field, first, second) {
        rank(answers, first) < rank(answers, second)
      }
    }
  }
}

// ## Fields

// Whether an answer has to be in the options field, where every client and relay looks.
pub spec fn must_stay(answer: Answer, required_fit: Bool) -> Bool {
  answer.code is 1 | 53 | 82 or answer.value.size == 0 or (answer.is_required and required_fit)
}

pub spec fn may_be_cut(answer: Answer, joins_pieces: Bool) -> Bool {
  joins_pieces or answer.value.size > 255
}

// Whether a packet has any of this option in a borrowed field.
pub spec fn is_moved(packet: [u8], code: u8) -> Bool {
  field_has(format.boot_file_options(packet), code)
    or field_has(format.server_name_options(packet), code)
}

// Whether a packet has two or more pieces of this option, in one field or in several.
pub spec fn is_cut(packet: [u8], code: u8) -> Bool {
  fields = [
    format.main_options(packet),
    format.boot_file_options(packet),
    format.server_name_options(packet),
  ]

  fields.any(field => precedes(field, code, code))
    or (field_has(fields[0], code) and is_moved(packet, code))
    or (field_has(fields[1], code) and field_has(fields[2], code))
}
