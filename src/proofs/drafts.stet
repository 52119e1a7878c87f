// Why a passage that has been repaired stays so, as later passages add their questions.
part of drafts

proof fn stays_repaired(
  reviewer: Reviewer,
  own: OwnNumbers,
  answers: Answers,
  place: (Text, Field),
  was: Text,
  now: Text,
  earlier: [Question],
  later: [Question],
) {
  require earlier.is_prefix_of(later)
  claim if is_repaired(reviewer, own, answers, place, was, now, earlier) {
    is_repaired(reviewer, own, answers, place, was, now, later)
  }
}

proof fn stays_section_of(
  before: Code,
  reviewer: Reviewer,
  answers: Answers,
  position: Int,
  now: Wording,
  earlier: [Question],
  later: [Question],
) {
  require earlier.is_prefix_of(later)
  require is_section_of(before, reviewer, answers, position, now, earlier)
  claim is_section_of(before, reviewer, answers, position, now, later)

  own = reviewer.authors.own_numbers_at(position)
  if reviewer.change.after.numbers.get(position) is some(section)
      and wording_for(before, reviewer.change, position) is some(was) {
    stays_repaired(
      reviewer,
      own,
      answers,
      (section, :heading),
      was.heading,
      now.heading,
      earlier,
      later,
    )
    stays_repaired(reviewer, own, answers, (section, :text), was.text, now.text, earlier, later)
  }
}
