// Builds the code that a meeting results in, and lists what a clerk still has to answer.
part draft_rules, proofs/drafts

import codec
import json { Json }
import sha256 { Sha256 }
import ./authors { OwnNumbers }
import ./citations { Citation, Item }
import ./code { Code, Wording }
import ./doubts { Reading }
import ./exemptions { Exemptions }
import ./ordinances { Step }
import ./outline { Outline, runs_backward }
import ./passages { Finding, Fit, Reviewer }
import ./renumbering { renumber, Renumbering }
import ./splicing { Edit, splice }
import ./verdicts { Reason }

pub data Field = heading | text

// `section` is the new number of the section that the reference is in.
pub data Rewrite is Json { section: Text, field: Field, was: Text, now: Text }

// The id changes with the passage and with the new numbering, so an answer that was given for one
// numbering is never used in another.
pub data Question {
  id: Text,
  section: Text,
  field: Field,
  words: Text,
  excerpt: Text,
  reason: Reason,
  explanation: Text,
  old_sections: List<Text>,
  suggestion: Text?,
  answer: Text?,
  fit: Fit = :exact,
}

pub Question is Json { skip fit }

// A reference whose question has no answer yet keeps its old words in `code`.
pub data Draft {
  code: Code,
  origins: List<Size?>,
  rewrites: List<Rewrite>,
  questions: List<Question>,
}

pub fn Draft.is_complete(self) -> Bool { @questions.all(question => question.answer is not none) }

// Returns whether each plain citation in a clerk's words is to sections of the new code, apart from
// any stray numbers that it keeps from the question. If the question has a number under a section,
// so may the answer.
pub fn Draft.can_take(self, asked: Question, words: Str, exemptions: Exemptions) -> Bool {
  (strays, matches) = (asked.stray_numbers(), exemptions.matches_in(words))
  doubts.read_all(words).all(Reading { citation, doubt } => {
    doubt is not none
      or matches.cover(citation)
      or citation.items.all(item => is_in_code(@code.outline, item, strays, asked.fit))
  })
}

fn is_in_code(outline: Outline, item: Item, strays: Set<Text>, fit: Fit) -> Bool {
  ends = [item.first[..], item.last_number()]
  are_known = ends.all(end => {
    strays.has(end)
      or outline.position_of(end) is not none
      or (fit is :under and outline.section_over(end) is not none)
  })

  are_known and (ends.any(end => strays.has(end)) or not runs_backward(ends[0], ends[1]))
}

// Returns the reference's numbers that needn't be any section's, such as the 30 of "sections 4 and
// 30 days". A blank isn't one, since it's there to be filled.
fn Question.stray_numbers(self) -> Set<Text> {
  if @fit is :exact { return Set() }

  items = citations.find(@words).flat_map(citation => citation.items)
  Set.of(items.flat_map(item => [item.first, item.last]).filter(number => not number.has('_')))
}

// The clerks' words, by the id and the words of the question that they were asked. An id only says
// where a reference starts, and a saved answer may be from a version that read less of it.
pub type Answers = Map<(Text, Text), Text>

// The steps mustn't clash.
pub fn build(before: Code, steps: [Step], answers: Answers, exemptions: Exemptions) -> Draft {
  claim is_draft_of(
    before,
    Reviewer(renumber(before.outline, steps), steps, exemptions),
    answers,
    result,
  )

  change = renumber(before.outline, steps)
  var drafter = Drafter {
    reviewer: Reviewer(change, steps, exemptions),
    numbering: hash_of_numbering(change),
    answers,
  }

  var wordings = List<Wording>()
  for position in 0..change.origins.size {
    invariant wordings.size == position

    // The sections so far are right, and stay so as more questions are added.
    invariant every done, wording in wordings {
      is_section_of(before, drafter.reviewer, answers, done, wording, drafter.questions)
    }

    spec asked = drafter.questions
    wording = drafter.repair_section(before, position)
    prove every done, earlier in wordings {
      is_section_of(before, drafter.reviewer, answers, done, earlier, drafter.questions)
    } by {
      stays_section_of(before, drafter.reviewer, answers, done, earlier, asked, drafter.questions)
    }

    wordings.push(wording)
  }

  Drafter { rewrites, questions, .. } = take drafter
  Draft {
    code: Code { outline: change.after, wordings },
    origins: change.origins,
    rewrites,
    questions,
  }
}

// Sums up which section has each new number. An inserted one is known only by its wording.
fn hash_of_numbering(change: Renumbering) -> [u8; 32] {
  var hash = Sha256()
  for position, number in change.after.numbers {
    if change.origins[position] is some(section) {
      hash.add("{number}<{section};")
    } else {
      Wording { heading, text } =
        change.adopted.get(position) else panic("an inserted section's wording is adopted")
      hash.add("{number}+{heading.size},{text.size};{heading}{text}")
    }
  }

  hash.digest()
}

type Drafter {
  reviewer: Reviewer,
  numbering: [u8; 32],
  answers: read Answers,
  rewrites: List<Rewrite> = [],
  questions: List<Question> = [],
}

fn Drafter.repair_section(edit self, before: Code, position: Size) -> Wording {
  claim is_section_of(before, @reviewer, @answers, position, result, @questions)
  claim (old @questions).is_prefix_of(@questions)

  change = @reviewer.change
  was = change.adopted.get(position)
    else before.wordings[
      change.origins[position] else panic("an inserted section's wording is adopted")
    ]

  heading = @repair(was.heading, position, :heading)
  spec asked = @questions
  text = @repair(was.text, position, :text)
  proof stays_repaired(
    @reviewer,
    @reviewer.authors.own_numbers_at(position),
    @answers,
    (change.after.numbers[position], :heading),
    was.heading,
    heading,
    asked,
    @questions,
  )
  Wording { heading, text }
}

fn Drafter.repair(edit self, passage: Str, position: Size, field: Field) -> Text {
  claim is_repaired(
    @reviewer,
    @reviewer.authors.own_numbers_at(position),
    @answers,
    (@reviewer.change.after.numbers[position], field),
    passage,
    result,
    @questions,
  )
  claim (old @questions).is_prefix_of(@questions)

  section = @reviewer.change.after.numbers[position]
  findings = @reviewer.review(passage, position)
  var edits = List<Edit>(), hash = Sha256()
  if findings.any(finding => finding.verdict is :ask(_)) {
    hash.add(@numbering)
    hash.add("{section} {field.name} {passage.size} {passage}")
  }

  for index, finding in findings {
    invariant are_carried_out(@answers, (section, field), findings[..index], edits, @questions)
    invariant (old @questions).is_prefix_of(@questions)

    words = finding.words
    if finding.rewrite() is some(rewrite) {
      @rewrites.push(Rewrite { section, field, was: words, now: rewrite.words })
      edits.push(rewrite)
      continue
    }

    :ask(query) = finding.verdict else {
      edits.push(finding.edit_to(words))
      continue
    }

    id = codec.hex(hash.digest_with("{finding.start}")[..12])
    answer = @answers.get((id, words))
    edits.push(finding.edit_to(answer else words))
    @questions.push(Question {
      id,
      section,
      field,
      words,
      excerpt: excerpt(passage, finding),
      reason: query.reason,
      explanation: query.reason.explanation,
      old_sections: query.sections.map(old_section => @reviewer.change.before.numbers[old_section]),
      suggestion: query.suggestion,
      answer,
      fit: finding.fit,
    })
  }

  splice(passage, edits)
}

const excerpt_margin = 80

fn excerpt(passage: Str, finding: Finding) -> Text {
  (before, after) = (passage[..finding.start], passage[finding.end()..])
  "{before.last_bytes(excerpt_margin)}{finding.words}{after.first_bytes(excerpt_margin)}"
}
