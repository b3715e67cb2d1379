// The lemmas for the proof that the right answers are chosen.

part of choosing

proof fn required_are_ranked(answers: [Answer], count: Int) {
  require rules.has_valid_codes(answers) and 0 <= count <= answers.size

  claim ordering.is_ranked(rules.required(answers[..count]), answers, [])
  claim every answer in rules.required(answers[..count]) {
    answer.code == 82 or rules.rank(answers, answer.code, []) < count
  }

  if count > 0 { required_are_ranked(answers, count - 1) }
}

// Leaving an answer out doesn't change which of the earlier ones are included.
proof fn earlier_choices_stand(answers: [Answer], at: Int, left_out: [u8]) {
  require rules.has_valid_codes(answers) and 0 <= at < answers.size

  spec longer = left_out + [answers[at].code]
  claim every count in 0..=at {
    rules.included(answers, count, longer) == rules.included(answers, count, left_out)
  }
}
