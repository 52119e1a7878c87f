// Builds the code that a meeting results in, and lists what a clerk still has to answer.
import codec
import json { Json }
import sha256 { Sha256 }
import ./code { Code, Wording }
import ./exemptions { Exemptions }
import ./ordinances { Step }
import ./passages { Finding, Reviewer }
import ./renumbering { renumber, Renumbering }
import ./splicing { Edit, splice }
import ./verdicts { Reason }
import ./doubts
import ./provisions

pub data Field = heading | text

// `section` is the new number of the section that the reference is in.
pub data Rewrite is Json { section: Text, field: Field, was: Text, now: Text }

// The id changes with the passage and with the new numbering, so an answer that was given for one
// numbering is never used in another.
pub data Question is Json {
  id: Text,
  section: Text,
  field: Field,
  words: Text,
  excerpt: Text,
  reason: Reason,
  explanation: Text,
  old_sections: List<Text>,
  suggestion: Text?,
  answer: Text?,
}

// A reference whose question has no answer yet keeps its old words in `code`.
pub data Draft {
  code: Code,
  origins: List<Size?>,
  rewrites: List<Rewrite>,
  questions: List<Question>,
}

pub fn Draft.is_complete(self) -> Bool { @questions.all(question => question.answer is not none) }

// Returns whether each plain citation in a clerk's words is to sections of the new code.
pub fn Draft.has_sections_cited_in(self, words: Str, exemptions: Exemptions) -> Bool {
  doubts.read_all(words).all(reading => {
    reading.doubt is not none
      or exemptions.covers(words, reading.citation)
      or provisions.spans_of(@code.outline, reading.citation) is not none
  })
}

// The clerks' words, by the id and the words of the question that they were asked. An id only says
// where a reference starts, and a saved answer may be from a version that read less of it.
pub type Answers = Map<(Text, Text), Text>

// The steps mustn't clash.
pub fn build(before: Code, steps: [Step], answers: Answers, exemptions: Exemptions) -> Draft {
  change = renumber(before.outline, steps)
  var drafter = Drafter {
    change,
    reviewer: Reviewer(change, exemptions),
    numbering: digest_of(change),
    answers,
  }

  var wordings = List<Wording>()
  for position, origin in change.origins {
    wording = change.adopted.get(position)
      else before.wordings[origin else panic("an inserted section's wording is adopted")]

    wordings.push(Wording {
      heading: drafter.repair(wording.heading, position, :heading),
      text: drafter.repair(wording.text, position, :text),
    })
  }

  Drafter { rewrites, questions, .. } = take drafter
  Draft {
    code: Code { outline: change.after, wordings },
    origins: change.origins,
    rewrites,
    questions,
  }
}

// Sums up which section has each new number. An inserted one is known only by its wording.
fn digest_of(change: Renumbering) -> [u8; 32] {
  var hash = Sha256()
  for position, number in change.after.numbers {
    if change.origins[position] is some(section) {
      hash.add("{number}<{section};")
    } else {
      Wording { heading, text } =
        change.adopted.get(position) else panic("an inserted section's wording is adopted")
      hash.add("{number}+{heading.size},{text.size};{heading}{text}")
    }
  }

  hash.digest()
}

type Drafter {
  change: read Renumbering,
  reviewer: Reviewer,
  numbering: [u8; 32],
  answers: read Answers,
  rewrites: List<Rewrite> = [],
  questions: List<Question> = [],
}

fn Drafter.repair(edit self, passage: Str, position: Size, field: Field) -> Text {
  section = @change.after.numbers[position]
  findings = @reviewer.review(passage, position)
  var edits = List<Edit>(), hash = Sha256()
  if findings.any(finding => finding.verdict is :ask(_)) {
    hash.add(@numbering)
    hash.add("{section} {field.name} {passage.size} {passage}")
  }

  for finding in findings {
    words = finding.words
    if finding.rewrite() is some(rewrite) {
      @rewrites.push(Rewrite { section, field, was: words, now: rewrite.words })
      edits.push(rewrite)
    }

    :ask(query) = finding.verdict else continue
    id = codec.hex(hash.digest_with("{finding.start}")[..12])
    answer = @answers.get((id, words))
    if answer is some(new_words) { edits.push(finding.edit_to(new_words)) }
    @questions.push(Question {
      id,
      section,
      field,
      words,
      excerpt: excerpt(passage, finding),
      reason: query.reason,
      explanation: query.reason.explanation,
      old_sections: query.sections.map(old_section => @change.before.numbers[old_section]),
      suggestion: query.suggestion,
      answer,
    })
  }

  splice(passage, edits)
}

const excerpt_margin = 80

fn excerpt(passage: Str, finding: Finding) -> Text {
  (before, after) = (passage[..finding.start], passage[finding.end()..])
  "{before.last_bytes(excerpt_margin)}{finding.words}{after.first_bytes(excerpt_margin)}"
}
