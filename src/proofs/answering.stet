// The lemmas for the proof that a request gets what it should.

part of answering

proof fn relay_only_takes_room(
  relay: Answer,
  wanted: [Answer],
  free: rules.ByField,
  joins_pieces: Bool,
) {
  require relay.code == 82 and relay.is_required

  spec own = rules.required(wanted)
  claim rules.required([relay] + wanted) == [relay] + own
  claim rules.first_required_too_long([relay] + wanted, joins_pieces)
    == rules.first_required_too_long(wanted, joins_pieces)
  claim every splits: List<rules.ByField> {
    if rules.is_arrangement(splits, [relay] + own, free, joins_pieces)
        and rules.total_size(own) > free.options {
      rules.is_arrangement(splits[1..], own, free, joins_pieces)
    }
  }

  claim if rules.has_room([relay] + own, free, joins_pieces) {
    rules.has_room(own, free, joins_pieces)
  }
}

proof fn listing_relay_changes_nothing(left_out: [u8], relay: Answer, wanted: [Answer]) {
  require relay.code == 82 and every answer in wanted { answer.code != 82 }
  require rules.is_in_given_order(left_out, wanted) and not left_out.has(82)

  claim rules.is_in_given_order([relay.code] + left_out, [relay] + wanted)
  claim every count in 0..=wanted.size {
    rules.included(wanted, count, [relay.code] + left_out)
      == rules.included(wanted, count, left_out)
  }
}

// Choosing the wanted answers keeps their codes apart, and the required ones as they were.
pub proof fn wanted_are_valid(
  request: Message,
  answers: [Answer],
  send_anyway: [u8],
  joins_pieces: Bool,
) {
  require rules.has_valid_codes(answers) and every answer in answers { answer.code is not 61 | 82 }
  require answering_rules.has_message_type(answers)

  spec chosen = answering_rules.wanted(request, answers, send_anyway)
  claim rules.has_valid_codes(chosen) and every answer in chosen { answer.code != 82 }
  claim rules.required(chosen) == answering_rules.own_required(answers)
  claim rules.first_required_too_long(chosen, joins_pieces)
    == rules.first_required_too_long(answers, joins_pieces)

  asked = answering_rules.request_list(request)
  required_are_wanted(answers, asked, send_anyway, joins_pieces)
  first = answering_rules.message_type(answers) + answering_rules.echo(request, 61)
  rest = answers.filter(
    answer => answer.code != 53 and answering_rules.is_wanted(answer, asked, send_anyway)
  )
  prove chosen == first + rest
  prove rules.required(first) == answering_rules.message_type(answers)
  prove rules.required(chosen) == rules.required(first) + rules.required(rest)
  prove rules.first_required_too_long(first, joins_pieces) is none
  prove rules.first_required_too_long(chosen, joins_pieces)
    == rules.first_required_too_long(rest, joins_pieces)
}

proof fn required_are_wanted(
  answers: [Answer],
  asked: [u8],
  send_anyway: [u8],
  joins_pieces: Bool,
) {
  require every answer in answers { answer.code != 53 or answer.value.size == 1 }

  spec rest = answers.filter(
    answer => answer.code != 53 and answering_rules.is_wanted(answer, asked, send_anyway)
  )
  claim rules.required(rest) == answers.filter(answer => answer.code != 53 and answer.is_required)
  claim rules.first_required_too_long(rest, joins_pieces)
    == rules.first_required_too_long(answers, joins_pieces)

  if answers.size > 0 {
    required_are_wanted(answers[1..], asked, send_anyway, joins_pieces)
  }
}

// The packer only gets an option 67 if the table has one that's wanted.
pub proof fn boot_file_is_from_table(request: Message, answers: [Answer], send_anyway: [u8]) {
  require rules.has_valid_codes(answers)

  spec chosen = answering_rules.wanted(request, answers, send_anyway)
  spec is_unwanted = answering_rules.unwanted_codes(request, answers, send_anyway).has(67)
  spec found = chosen.first_where(answer => answer.code == 67)
  claim (answering_rules.echo(request, 82) + chosen).first_where(answer => answer.code == 67)
    == found
  claim if found is some(answer) {
    answers.has(answer) and not is_unwanted
  } else {
    is_unwanted or not answers.any(answer => answer.code == 67)
  }
}

pub proof fn table_is_accounted_for(
  answered: Answered,
  request: Message,
  answers: [Answer],
  send_anyway: [u8],
) {
  require rules.has_valid_codes(answers) and every answer in answers { answer.code is not 61 | 82 }
  require answering_rules.has_message_type(answers)
  require rules.accounts_for(
    answered.packet,
    answered.left_out,
    answering_rules.echo(request, 82) + answering_rules.wanted(request, answers, send_anyway),
  )
  require rules.has_required(answered.packet, answering_rules.wanted(request, answers, send_anyway))
  require answered.not_asked_for == answering_rules.unwanted_codes(request, answers, send_anyway)

  claim answering_rules.accounts_for(answered, request, answers)
  claim rules.has_required(answered.packet, answers) and format.has_option(answered.packet, 53)

  wanted = answering_rules.wanted(request, answers, send_anyway)
  prove wanted[0].code == 53 and wanted[0].is_required
  prove every answer in wanted { not answered.not_asked_for.has(answer.code) }
  prove every code: u8 {
    (answered.left_out + answered.not_asked_for).has(code)
      == (answered.left_out.has(code) or answered.not_asked_for.has(code))
  }
}

pub proof fn only_wanted_answers_count(request: Message, answers: [Answer], send_anyway: [u8]) {
  require rules.has_valid_codes(answers)

  spec unwanted = answering_rules.unwanted_codes(request, answers, send_anyway)
  spec fewer = answers.filter(answer => not unwanted.has(answer.code))
  claim answering_rules.wanted(request, fewer, send_anyway)
    == answering_rules.wanted(request, answers, send_anyway)
  claim rules.has_valid_codes(fewer)
  claim answering_rules.has_message_type(fewer) == answering_rules.has_message_type(answers)

  asked = answering_rules.request_list(request)
  prove every answer in answers {
    unwanted.has(answer.code) != answering_rules.is_wanted(answer, asked, send_anyway)
  }

  filtering_keeps_wanted(answers, asked, send_anyway)
}

proof fn filtering_keeps_wanted(answers: [Answer], asked: [u8], send_anyway: [u8]) {
  spec fewer = answers.filter(answer => answering_rules.is_wanted(answer, asked, send_anyway))
  claim fewer.first_where(answer => answer.code == 53)
    == answers.first_where(answer => answer.code == 53)
  claim fewer.filter(
    answer => answer.code != 53 and answering_rules.is_wanted(answer, asked, send_anyway)
  )
    == answers.filter(
      answer => answer.code != 53 and answering_rules.is_wanted(answer, asked, send_anyway)
    )

  if answers.size > 0 { filtering_keeps_wanted(answers[1..], asked, send_anyway) }
}

// Unless the name decides whether relay information has room, it's packed as if it had been given.
pub proof fn copying_packs_the_same(
  request: Message,
  head: Header,
  named: Header,
  wanted: [Answer],
  client: Client,
) {
  spec all = answering_rules.echo(request, 82) + wanted

  require rules.is_valid_call(named, wanted, client)
  require every answer in wanted { answer.code != 82 }
  require rules.first_required_too_long(wanted, client.joins_pieces) is none
  require wanted.first_where(answer => answer.code == 67) is some(answer)
    and named == Header { ..head, boot_file: answer.value }
  require head.boot_file.size == 0 and named.boot_file.size > 0
  require answering_rules.required_have_room(wanted, named, client)
  require answering_rules.required_have_room(all, head, client)
    == answering_rules.required_have_room(all, named, client)

  claim if pack(request, head, wanted, client) returns copied
      and pack(request, named, wanted, client) returns by_hand {
    copied == by_hand
  }

  prove answering_rules.sent_header(head, wanted, client)
    == answering_rules.sent_header(named, wanted, client)
  prove if answering_rules.required_have_room(all, head, client) {
    answering_rules.sent_header(head, all, client)
      == answering_rules.sent_header(named, all, client)
  }

  if relay_echo(request) is some(relay) { prove all == [relay] + wanted }
}
