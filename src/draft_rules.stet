// What a draft has to be, given the code before the meeting. `build` is proved to keep these rules.
part of drafts

import ./provisions
import ./stretches

// Whether each section of the draft has the wording that it had or that was adopted for it, with
// its references repaired.
spec fn is_draft_of(before: Code, reviewer: Reviewer, answers: Answers, draft: Draft) -> Bool {
  change = reviewer.change
  identical(draft.code.outline, change.after)
    and draft.origins == change.origins
    and draft.code.wordings.size == change.origins.size
    and every position in 0..change.origins.size {
      is_section_of(
        before,
        reviewer,
        answers,
        position,
        draft.code.wordings[position],
        draft.questions,
      )
    }
}

spec fn is_section_of(
  before: Code,
  reviewer: Reviewer,
  answers: Answers,
  position: Int,
  now: Wording,
  questions: [Question],
) -> Bool {
  own = reviewer.authors.own_numbers_at(position)
  reviewer.change.after.numbers.get(position) is some(section)
    and wording_for(before, reviewer.change, position) is some(was)
    and is_repaired(
      reviewer,
      own,
      answers,
      (section, :heading),
      was.heading,
      now.heading,
      questions,
    )
    and is_repaired(reviewer, own, answers, (section, :text), was.text, now.text, questions)
}

spec fn wording_for(before: Code, change: Renumbering, position: Int) -> Wording? {
  origin = try change.origins.get(position)
  change.adopted.get(position) else before.wordings.get(try origin)
}

// Whether `now` is `was` with each reference's verdict carried out, and no other change.
spec fn is_repaired(
  reviewer: Reviewer,
  own: OwnNumbers,
  answers: Answers,
  place: (Text, Field),
  was: Text,
  now: Text,
  questions: [Question],
) -> Bool {
  opaque
  any findings: List<Finding>, edits: List<Edit> {
    reviewer.accepts(was, own, findings)
      and splicing.is_spliced(was.bytes, edits, now.bytes)
      and are_carried_out(answers, place, findings, edits, questions)
  }
}

spec fn are_carried_out(
  answers: Answers,
  place: (Text, Field),
  findings: [Finding],
  edits: [Edit],
  questions: [Question],
) -> Bool {
  edits.size == findings.size and every index, finding in findings {
    Edit { start, end, words } = edits[index]
    start == finding.start
      and end == finding.start + finding.words.size
      and is_outcome(answers, place, finding, words, questions)
  }
}

// Whether `words` are what should stand in the reference's place.
spec fn is_outcome(
  answers: Answers,
  place: (Text, Field),
  finding: Finding,
  words: Text,
  questions: [Question],
) -> Bool {
  match finding.verdict {
    :ignore => words == finding.words
    :follows(restated) => words.bytes == restated.spelling()
    :ask(_) => any question in questions {
      (question.section, question.field) == place
        and question.words == finding.words
        and question.answer == answers.get((question.id, question.words))
        and words == (question.answer else finding.words)
    }
  }
}

// The harm that must never happen: a citation takes in a repealed section, or a number under one,
// and no clerk is asked.
pub proof fn a_repeal_reaches_a_clerk(
  reviewer: Reviewer,
  own: OwnNumbers,
  answers: Answers,
  place: (Text, Field),
  was: Text,
  now: Text,
  questions: [Question],
  citation: Citation,
) {
  require is_repaired(reviewer, own, answers, place, was, now, questions)
  require citations.find(was).has(citation)
    and not reviewer.exemptions.matches_in(was).cover(citation)
  require any item in citation.items { provisions.reaches_repeal(reviewer.change, item) }
  claim is_asked_about(was, place, citation, questions)

  prove every findings: List<Finding>, edits: List<Edit> {
    if reviewer.accepts(was, own, findings)
        and are_carried_out(answers, place, findings, edits, questions) {
      is_asked_about(was, place, citation, questions)
    }
  } by {
    prove stretches.has_citation(reviewer.readings_of(was), citation)
    prove every finding in findings {
      if stretches.has_citation(finding.parts, citation) {
        finding.verdict is :ask(_) and quotes(was.bytes, finding.words.bytes, citation)
      }
    } by {
      // The finding's words hold the whole citation, and its only safe verdict is to ask.
      prove finding.start <= citation.start
        and citation.stop() <= finding.start + finding.words.size
      prove passages.is_safe(reviewer.change, own, finding.parts, finding.verdict)
    }
  }
}

spec fn is_asked_about(
  passage: Text,
  place: (Text, Field),
  citation: Citation,
  questions: [Question],
) -> Bool {
  any question in questions {
    (question.section, question.field) == place
      and quotes(passage.bytes, question.words.bytes, citation)
  }
}

// Whether the words are a stretch of the passage that has the whole citation in it.
spec fn quotes(passage: [u8], words: [u8], citation: Citation) -> Bool {
  any start: Size {
    start <= citation.start
      and citation.stop() <= start + words.size <= passage.size
      and passage[start..start + words.size] == words
  }
}
