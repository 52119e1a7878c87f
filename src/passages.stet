// Goes through the references of one heading or text.
import ./authors { Authors, OwnNumbers }
import ./doubts { Reading }
import ./exemptions { Exemptions, Matches }
import ./impact { Context }
import ./ordinances { Step }
import ./outline { Outline }
import ./relatives { Shuffle }
import ./renumbering { Renumbering }
import ./splicing { Edit, splice }
import ./stretches { Stretch }
import ./verdicts { judge, judge_own, judge_run_on, Query, Verdict }
import ./choices
import ./citations
import ./provisions

// How a reference fits the numbering from before the meeting. An answer is checked to suit.
pub type Fit =
  | exact  // one plain citation, all of whose numbers were sections'
  | under  // it has a number that lies under a section, as 9.2 may under 9
  | loose  // any other that's doubtful or mismatched

// A whole reference in the old text, and what's to be done with it.
pub data Finding {
  start: Size,
  words: Text,
  fit: Fit,
  verdict: Verdict,
  parts: ProofOnly<List<Reading>>,
}

pub fn Finding.end(self) -> Size { @start + @words.size }

pub fn Finding.edit_to(self, words: Str) -> Edit { Edit { start: @start, end: @end(), words } }

// Returns the edit that needs no clerk, if there is one.
pub fn Finding.rewrite(self) -> Edit? { @edit_to(try @verdict.rewording(@words)) }

// What a meeting does to the code, in the form that judging its passages needs.
pub type Reviewer {
  pub readonly change: read Renumbering,
  pub readonly exemptions: read Exemptions,
  pub readonly authors: Authors,
  shuffle: Shuffle,
}

// `steps` are the ones that made the change.
pub fn Reviewer.new(change: Renumbering, steps: [Step], exemptions: Exemptions) -> Reviewer {
  claim identical(result.change, change) and identical(result.exemptions, exemptions)
  claim identical(result.authors, Authors(change, steps))

  Reviewer { change, exemptions, authors: Authors(change, steps), shuffle: Shuffle(change) }
}

// Whether there's a finding for each whole reference, so that they hold all of the text's citations
// and no other words, and whether each has a verdict that does no harm.
pub spec fn Reviewer.accepts(self, text: Str, own: OwnNumbers, findings: [Finding]) -> Bool {
  opaque
  readings = @readings_of(text)
  grouped = stretches.group(text, readings, @change.before, own)
  @readings_of(text) returns _
    and findings.size == grouped.size
    and (every index, stretch in grouped { findings[index].parts == stretch.parts })
    and (every reading in readings {
      any finding in findings { stretches.has_citation(finding.parts, reading.citation) }
    })
    and every finding in findings {
      is_reference(text.bytes, readings, finding)
        and is_safe(@change, own, finding.parts, finding.verdict)
    }
}

spec fn is_reference(text: [u8], readings: [Reading], finding: Finding) -> Bool {
  end = finding.start + finding.words.size
  stretches.is_made_of(readings, finding.start, end, finding.parts)
    and end <= text.size
    and text[finding.start..end] == finding.words.bytes
}

// A reference goes to a clerk, or all of it is unharmed, or it's a single plain citation and its
// new words point to the same provisions, which for an own number is the added section, and offer
// the same choice. So no part of one that runs on is rewritten without a clerk.
pub spec fn is_safe(
  change: Renumbering,
  own: OwnNumbers,
  parts: [Reading],
  verdict: Verdict,
) -> Bool {
  match verdict {
    :ask(_) => true
    :ignore => (every part in parts { verdicts.is_unharmed(change, part.citation) })
      and (every part in parts { own.still_hold_in(change, part.citation) })
      and (parts.size == 1 or not verdicts.spans_a_repeal(change, parts))
      and not is_plain(change, parts)
      and not (parts.size == 1 and parts[0].doubt is none and own.are_cited_by(parts[0].citation))
    :follows(restated) => parts.size == 1
      and parts[0].doubt is none
      and (if own.are_cited_by(parts[0].citation) {
        own.mean_the_same(change, parts[0].citation, restated)
      } else {
        provisions.mean_the_same(change, parts[0].citation, restated)
      })
      and choices.keeps_groups(change, own, parts[0].citation, restated)
      and every item in parts[0].citation.items { not provisions.reaches_repeal(change, item) }
  }
}

// Whether it's a single citation that's in no doubt, and all of its numbers were sections'. That
// the sections keep their numbers isn't enough for one of these, since another may have moved into
// it.
spec fn is_plain(change: Renumbering, parts: [Reading]) -> Bool {
  parts.size == 1
    and parts[0].doubt is none
    and provisions.spans_of(change.before, parts[0].citation) is not none
}

// `position` is where the passage's section is in the new code.
pub fn Reviewer.review(self, text: Str, position: Size) -> List<Finding> {
  claim @accepts(text, @authors.own_numbers_at(position), result)

  own = @authors.own_numbers_at(position)
  readings = @readings_of(text)
  grouped = stretches.group(text, readings, @change.before, own)
  context = Context {
    is_adopted: @change.adopted.has(position),
    affects_relatives: @shuffle.affects_relatives(position, text, readings, grouped),
  }

  proposals = grouped.map(stretch => propose(@change, stretch, context, own))
  misread = @misread_among(text, grouped, proposals)
  var findings = List<Finding>()
  for index, proposal in take proposals {
    Stretch { start, end, parts } = grouped[index]
    findings.push(Finding {
      start,
      words: text[start..end],
      fit: fit_of(@change.before, parts),
      verdict: @verdict_on(parts, own, proposal, is_misread: misread.has(index)),
      parts: proof_only(parts),
    })
  }

  findings
}

// Gives a reference its verdict. If there are several reasons to ask a clerk, the first here wins.
fn Reviewer.verdict_on(
  self,
  parts: [Reading],
  own: OwnNumbers,
  take proposal: Verdict,
  is_misread: Bool,
) -> Verdict {
  claim if is_safe_or_outdated(@change, own, parts, proposal) {
    is_safe(@change, own, parts, result)
  }

  match proposal {
    // The meeting affects the sections that it names or may take in.
    :ask(_) => proposal

    // It has an own number whose section ends up with another.
    :ignore if parts.any(part => own.are_outdated_in(@change, part.citation)) =>
      :ask(Query { reason: verdicts.reason_to_doubt(parts) })

    // The next meeting wouldn't read its new words as they're meant.
    :follows(restated) if is_misread =>
      :ask(Query { reason: :no_exact_words, suggestion: restated.words() })

    // The (2) of "section 5(2)" may have changed. Only a plain reference, which is one that follows
    // its sections, takes its own numbers to mean added ones.
    :follows(_) if @shuffle.affects_numbered_parts(parts, except: own) =>
      :ask(Query { reason: :relative })
    :ignore if @shuffle.affects_numbered_parts(parts) => :ask(Query { reason: :relative })

    :follows(_) | :ignore => proposal
  }
}

// Judges a reference by the sections that it names or may take in. One that's doubtful or runs on
// is read in the old numbering, which says nothing of what becomes of an added section.
fn propose(change: Renumbering, stretch: Stretch, context: Context, own: OwnNumbers) -> Verdict {
  claim is_safe_or_outdated(change, own, stretch.parts, result)

  parts = stretch.parts
  if parts is [Reading { citation, doubt: none }] and own.are_cited_by(citation) {
    judge_own(change, citation, context, own)
  } else if not stretch.runs_on() {
    judge(change, parts[0], context)
  } else if judge_run_on(change, parts, context) is some(query) {
    :ask(query)
  } else {
    :ignore
  }
}

spec fn is_safe_or_outdated(
  change: Renumbering,
  own: OwnNumbers,
  parts: [Reading],
  proposal: Verdict,
) -> Bool {
  is_safe(change, own, parts, proposal)
    or (proposal is :ignore and any part in parts { not own.still_hold_in(change, part.citation) })
}

// Makes all of the proposed rewrites, and reads the passage as the next meeting will. Returns the
// index of each that isn't read as it was meant, as when "subsection 4.2" becomes "subsection 5".
// Whether one will run on is for that meeting to find, since that depends on the new numbering.
fn Reviewer.misread_among(self, text: Str, grouped: [Stretch], proposals: [Verdict]) -> Set<Size> {
  var edits = List<Edit>(), new_starts = List<(Size, Size)>(), growth = 0
  for index, Stretch { start, end, .. } in grouped {
    words = proposals[index].rewording(text[start..end]) else continue
    new_starts.push((index, start + growth))
    growth += words.size - (end - start)
    edits.push(Edit { start, end, words })
  }

  var misread = Set<Size>()
  if edits.is_empty() { return misread }

  reread = Map.of(@readings_of(splice(text, edits)), reading => (reading.citation.start, reading))
  for (index, start) in new_starts {
    reads_back = reread.get(start) is some(Reading { citation, doubt: none })
      and proposals[index] is :follows(restated)
      and citation.items == restated.items

    if not reads_back { misread.add(index) }
  }

  misread
}

fn fit_of(outline: Outline, parts: [Reading]) -> Fit {
  if parts is [Reading { citation, doubt: none }]
      and provisions.spans_of(outline, citation) is not none {
    return :exact
  }

  has_number_under = parts.any(part => {
    part.citation.items.any(item => not provisions.sections_over(outline, item).is_empty())
  })

  if has_number_under { :under } else { :loose }
}

// Returns the text's citations, apart from those in an exempt phrase.
pub fn Reviewer.readings_of(self, text: Str) -> List<Reading> {
  claim doubts.are_read_from(text.bytes, result)

  // Only an exempt phrase hides a citation.
  claim every citation in citations.find(text) {
    stretches.has_citation(result, citation) == not @exemptions.matches_in(text).cover(citation)
  }

  // No plain citation has any of an exempt phrase's words, so those are never rewritten.
  claim every reading in result {
    reading.doubt is not none or not @exemptions.matches_in(text).touch(reading.citation)
  }

  // No doubt is lost.
  claim every reading in result {
    any found in doubts.read_all(text) {
      found.citation == reading.citation and (found.doubt is none or found.doubt == reading.doubt)
    }
  }

  matches = @exemptions.matches_in(text)
  doubts.read_all(text)
    .filter(reading => not matches.cover(reading.citation))
    .map(reading => doubted_if_partly_exempt(matches, reading))
}

fn doubted_if_partly_exempt(matches: Matches, reading: Reading) -> Reading {
  claim result.citation == reading.citation
    and (reading.doubt is none or reading.doubt == result.doubt)
  claim result.doubt is not none or not matches.touch(reading.citation)

  if reading.doubt is not none or not matches.touch(reading.citation) { return reading }
  Reading {
    ..reading,
    doubt: if matches.may_cover(reading.citation) { :other_law } else { :unclear_number },
  }
}
