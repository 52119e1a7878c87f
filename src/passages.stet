// Goes through the references of one heading or text.
import ./authors { Authors, no_own_numbers, OwnNumbers }
import ./doubts { Reading }
import ./exemptions { Exemptions, Matches }
import ./ordinances { Step }
import ./outline { Outline }
import ./relatives { Shuffle }
import ./renumbering { Renumbering }
import ./splicing { Edit, splice }
import ./stretches { Stretch }
import ./verdicts { Context, judge, judge_own, judge_run_on, Query, Verdict }
import ./choices
import ./citations
import ./provisions

// How a reference fits the numbering from before the meeting. An answer is checked to suit.
pub type Fit =
  | exact  // one plain citation, all of whose numbers were sections'
  | under  // it has a number that lies under a section, as 9.2 may under 9
  | loose  // any other that's doubtful or mismatched

// A whole reference in the old text, and what's to be done with it.
pub data Finding {
  start: Size,
  words: Text,
  fit: Fit,
  verdict: Verdict,
  parts: ProofOnly<List<Reading>>,
}

pub fn Finding.end(self) -> Size { @start + @words.size }

pub fn Finding.edit_to(self, words: Str) -> Edit { Edit { start: @start, end: @end(), words } }

// What a meeting does to the code, in the form that judging its passages needs.
pub type Reviewer {
  pub readonly change: read Renumbering,
  pub readonly exemptions: read Exemptions,
  pub readonly authors: Authors,
  shuffle: Shuffle,
}

// `steps` are the ones that made the change.
pub fn Reviewer.new(change: Renumbering, steps: [Step], exemptions: Exemptions) -> Reviewer {
  claim identical(result.change, change) and identical(result.exemptions, exemptions)
  claim identical(result.authors, Authors(change, steps))

  Reviewer { change, exemptions, authors: Authors(change, steps), shuffle: Shuffle(change) }
}

// Whether there's a finding for each whole reference, so that they hold all of the text's citations
// and no other words, and whether each has a verdict that does no harm.
pub spec fn Reviewer.accepts(self, text: Str, own: OwnNumbers, findings: [Finding]) -> Bool {
  opaque
  readings = @readings_of(text)
  grouped = stretches.group(text, readings, @change.before, own)
  @readings_of(text) returns _
    and findings.size == grouped.size
    and (every index, stretch in grouped { findings[index].parts == stretch.parts })
    and (every reading in readings {
      any finding in findings { stretches.has_citation(finding.parts, reading.citation) }
    })
    and every finding in findings {
      is_reference(text.bytes, readings, finding)
        and is_safe(@change, own, finding.parts, finding.verdict)
    }
}

spec fn is_reference(text: [u8], readings: [Reading], finding: Finding) -> Bool {
  end = finding.start + finding.words.size
  stretches.is_made_of(readings, finding.start, end, finding.parts)
    and end <= text.size
    and text[finding.start..end] == finding.words.bytes
}

// A reference goes to a clerk, or all of it is unharmed, or it's a single plain citation and its
// new words point to the same provisions, which for an own number is the added section, and offer
// the same choice. So no part of one that runs on is rewritten without a clerk.
pub spec fn is_safe(
  change: Renumbering,
  own: OwnNumbers,
  parts: [Reading],
  verdict: Verdict,
) -> Bool {
  match verdict {
    :ask(_) => true
    :ignore => (every part in parts { verdicts.is_unharmed(change, part.citation) })
      and (every part in parts { own.still_hold_in(change, part.citation) })
      and (parts.size == 1 or not verdicts.spans_a_repeal(change, parts))
      and not is_plain(change, parts)
      and not (parts.size == 1 and parts[0].doubt is none and own.are_cited_by(parts[0].citation))
    :follows(restated) => parts.size == 1
      and parts[0].doubt is none
      and (if own.are_cited_by(parts[0].citation) {
        own.mean_the_same(change, parts[0].citation, restated)
      } else {
        provisions.mean_the_same(change, parts[0].citation, restated)
      })
      and choices.keeps_groups(change, own, parts[0].citation, restated)
      and every item in parts[0].citation.items { not provisions.reaches_repeal(change, item) }
  }
}

// Whether it's a single citation that's in no doubt, and all of its numbers were sections'. That
// the sections keep their numbers isn't enough for one of these, since another may have moved into
// it.
spec fn is_plain(change: Renumbering, parts: [Reading]) -> Bool {
  parts.size == 1
    and parts[0].doubt is none
    and provisions.spans_of(change.before, parts[0].citation) is not none
}

// `position` is where the passage's section is in the new code.
pub fn Reviewer.review(self, text: Str, position: Size) -> List<Finding> {
  claim @accepts(text, @authors.own_numbers_at(position), result)

  own = @authors.own_numbers_at(position)
  readings = @readings_of(text)
  grouped = stretches.group(text, readings, @change.before, own)
  context = Context {
    is_adopted: @change.adopted.has(position),
    affects_relatives: @shuffle.affects_relatives(position, text, readings, grouped),
  }

  var findings = grouped.map(stretch => finding_for(@change, text, stretch, context, own))
  @query_misreadings(text, edit findings)

  // This comes last, so that any other reason to ask stands.
  for index, stretch in grouped {
    settled = if findings[index].verdict is :follows(_) { own } else { no_own_numbers }
    if findings[index].verdict is not :ask(_)
        and @shuffle.affects_numbered_parts(stretch.parts, settled) {
      findings[index].verdict = :ask(Query { reason: :relative })
    }
  }

  findings
}

fn finding_for(
  change: Renumbering,
  text: Str,
  stretch: Stretch,
  context: Context,
  own: OwnNumbers,
) -> Finding {
  Finding {
    start: stretch.start,
    words: text[stretch.start..stretch.end],
    fit: fit_of(change.before, stretch.parts),
    verdict: verdict_on(change, stretch, context, own),
    parts: proof_only(stretch.parts),
  }
}

fn fit_of(outline: Outline, parts: [Reading]) -> Fit {
  if parts is [Reading { citation, doubt: none }]
      and provisions.spans_of(outline, citation) is not none {
    return :exact
  }

  has_number_under = parts.any(part => {
    part.citation.items.any(item => not provisions.sections_over(outline, item).is_empty())
  })

  if has_number_under { :under } else { :loose }
}

fn verdict_on(change: Renumbering, stretch: Stretch, context: Context, own: OwnNumbers) -> Verdict {
  claim is_safe(change, own, stretch.parts, result)

  parts = stretch.parts
  if parts is [Reading { citation, doubt: none }] and own.are_cited_by(citation) {
    return judge_own(change, citation, context, own)
  }

  verdict: Verdict = if not stretch.runs_on() {
    judge(change, parts[0], context)
  } else if judge_run_on(change, parts, context) is some(query) {
    :ask(query)
  } else {
    :ignore
  }

  // That was in the old numbering, which says nothing of what becomes of an added section.
  if verdict is :ignore and parts.any(part => own.are_outdated_in(change, part.citation)) {
    return :ask(Query { reason: verdicts.reason_to_doubt(parts) })
  }

  verdict
}

// Returns the text's citations, apart from those in an exempt phrase.
pub fn Reviewer.readings_of(self, text: Str) -> List<Reading> {
  claim doubts.are_read_from(text.bytes, result)

  // Only an exempt phrase hides a citation.
  claim every citation in citations.find(text) {
    stretches.has_citation(result, citation) == not @exemptions.matches_in(text).cover(citation)
  }

  // No plain citation has any of an exempt phrase's words, so those are never rewritten.
  claim every reading in result {
    reading.doubt is not none or not @exemptions.matches_in(text).touch(reading.citation)
  }

  // No doubt is lost.
  claim every reading in result {
    any found in doubts.read_all(text) {
      found.citation == reading.citation and (found.doubt is none or found.doubt == reading.doubt)
    }
  }

  matches = @exemptions.matches_in(text)
  doubts.read_all(text)
    .filter(reading => not matches.cover(reading.citation))
    .map(reading => doubted_if_partly_exempt(matches, reading))
}

fn doubted_if_partly_exempt(matches: Matches, reading: Reading) -> Reading {
  claim result.citation == reading.citation
    and (reading.doubt is none or reading.doubt == result.doubt)
  claim result.doubt is not none or not matches.touch(reading.citation)

  if reading.doubt is not none or not matches.touch(reading.citation) { return reading }
  Reading {
    ..reading,
    doubt: if matches.may_cover(reading.citation) { :other_law } else { :unclear_number },
  }
}

// Reads the rewritten passage as the next meeting will. A citation that wouldn't be read as it was
// meant, as when "subsection 4.2" becomes "subsection 5", goes to a clerk instead. Whether it will
// run on is for that meeting to find, since that depends on the new numbering.
fn Reviewer.query_misreadings(self, text: Str, edit findings: List<Finding>) {
  // It only turns verdicts into questions.
  claim findings.size == old findings.size
  claim every index, finding in findings {
    was = (old findings)[index]
    (finding.start, finding.words) == (was.start, was.words)
      and finding.parts == was.parts
      and (finding.verdict == was.verdict or finding.verdict is :ask(_))
  }

  edits = findings.filter_map(finding => finding.rewrite())
  if edits.is_empty() { return }

  reread = Map.of(@readings_of(splice(text, edits)), reading => (reading.citation.start, reading))
  var growth = 0
  for edit finding in findings {
    Edit { start, end, words } = finding.rewrite() else continue
    reads_back = reread.get(start + growth) is some(Reading { citation, doubt: none })
      and finding.verdict is :follows(restated)
      and citation.items == restated.items

    growth += words.size - (end - start)
    if not reads_back {
      finding.verdict = :ask(Query { reason: :no_exact_words, suggestion: words })
    }
  }
}

// Returns the edit that needs no clerk, if there is one.
pub fn Finding.rewrite(self) -> Edit? {
  :follows(restated) = @verdict else return none
  words = restated.words()
  if words == @words { none } else { @edit_to(words) }
}
