// Decides what happens to one reference: it's left alone, it's rewritten, or it goes to a clerk.
import json { Json }
import ./authors { no_own_numbers, OwnNumbers }
import ./citations { Citation }
import ./doubts { Doubt, Reading }
import ./impact { Context }
import ./outline { Outline }
import ./provisions { Span, spans_of }
import ./renumbering { Renumbering }
import ./restating { restate }
import ./choices

pub table Reason  | explanation: Str {
  repealed        | "It points to a section that this meeting repeals."
  moved           | "A section is moved into or out of what it points to."
  no_exact_words  | "No new wording was found that's sure to point to the same provisions."
  no_such_section | "It doesn't match the numbering from before the meeting."
  relative        | "It may be relative to a section whose subsections are renumbered."
  implied_range   | "It may take in more sections than it names, and some of those are renumbered."
  other_law       | "It may cite something other than a section of this code."
  unclear_number  | "Not all of its numbers are sure to be section numbers."
  runs_on         | "It seems to run on through other words, and an answer replaces all of them."
}

pub Reason is Json

// `sections` are the old sections that caused it. A suggestion is only ever shown to the clerk.
pub data Query { reason: Reason, sections: List<Size> = [], suggestion: Text? = none }

// A citation whose numbers stay the same still `follows` its provisions, with the same words.
pub data Verdict = follows(Citation) | ask(Query) | ignore

// Returns the new words for a reference that has these now, if they change with no clerk.
pub fn Verdict.rewording(self, words: Str) -> Text? {
  :follows(restated) = self else return none
  new_words = restated.words()
  if new_words == words { none } else { new_words }
}

// Whether the citation can stay as it is, with no clerk to see it. It takes in nothing that's
// repealed, and it has the same provisions as before, or at least each section that it names or has
// a number under keeps its number.
pub spec fn is_unharmed(change: Renumbering, citation: Citation) -> Bool {
  (every item in citation.items { not provisions.reaches_repeal(change, item) })
    and (provisions.mean_the_same(change, citation, citation)
      or every item in citation.items { provisions.keeps_numbers(change, item) })
}

pub fn judge(change: Renumbering, reading: Reading, context: Context) -> Verdict {
  // What's rewritten points to the same provisions as before, and wasn't in doubt.
  claim if result is :follows(restated) {
    reading.doubt is none
      and provisions.mean_the_same(change, reading.citation, restated)
      and choices.keeps_groups(change, no_own_numbers, reading.citation, restated)
  }

  // What's passed over hasn't been harmed.
  claim if result is :ignore { is_unharmed(change, reading.citation) }

  // A reference to a repealed section goes to a clerk, and a plain reference is never passed over.
  claim every item in reading.citation.items {
    if provisions.reaches_repeal(change, item) { result is :ask(_) }
  }

  claim if spans_of(change.before, reading.citation) is some(was) {
    (if provisions.cites_repealed(change, was) { result is :ask(_) })
      and (if reading.doubt is none { result is not :ignore })
  }

  Reading { citation, doubt } = reading
  spans = spans_of(change.before, citation) else return judge_unmatched(change, reading, context)
  verdict = follow(change, citation, spans, no_own_numbers)
  unsure = doubt else return verdict

  // A doubtful citation only troubles a clerk if it would matter, were it a reference.
  var query = Query { reason: reason_for(unsure) }
  if verdict is :ask(Query { sections, .. }) { query.sections = sections }
  if verdict is :follows(restated) {
    if restated == citation and not impact.affects_unnamed(change, [reading], context) {
      return :ignore
    }

    if unsure is not :relative { query.suggestion = restated.words() }
  }

  :ask(query)
}

// Judges a citation that's in no doubt, and that has an own number of the ordinance that wrote it.
pub fn judge_own(
  change: Renumbering,
  citation: Citation,
  context: Context,
  own: OwnNumbers,
) -> Verdict {
  claim result is not :ignore
  claim if result is :follows(restated) {
    own.mean_the_same(change, citation, restated)
      and choices.keeps_groups(change, own, citation, restated)
      and every item in citation.items { not provisions.reaches_repeal(change, item) }
  }

  // A repealed section's number goes to a clerk, even if the ordinance gives it to a new section.
  is_clear = own.spans_of(citation) is not none
    and not citation.items.any(
      item => own.are_in(item) and provisions.takes_in_repealed(change, item)
    )

  if is_clear and spans_of(change.before, own.left_out_of(citation)) is some(spans) {
    prove every item in citation.items {
      if provisions.reaches_repeal(change, item) { provisions.cites_repealed(change, spans) }
    } by {
      if not own.are_in(item) {
        prove own.left_out_of(citation).items.has(item)
        prove provisions.span_of(change.before, item) is some(span) and spans.has(span)
      }
    }

    return follow(change, citation, spans, own)
  }

  // Its own numbers may have been old sections' too, and it mustn't follow those.
  as_old = judge(change, Reading { citation, doubt: none }, context)
  if as_old is :ask(_) { as_old } else { :ask(Query { reason: :no_such_section }) }
}

// "Section 9000 allows 1 or 2 dogs" spans most of a code, and so most of a meeting's repeals.
const most_repeals_shown = 20

// A reference that runs on is never rewritten. Returns the question for a clerk, if there is one.
pub fn judge_run_on(change: Renumbering, parts: [Reading], context: Context) -> Query? {
  claim if spans_a_repeal(change, parts) { result is not none }
  claim result is not none or every part in parts { is_unharmed(change, part.citation) }

  reason = reason_to_doubt(parts)
  over = impact.renumbered_over(change, parts)
  named = sections_named(change.before, parts)
  if provisions.span_over(change.before, named) is some(span)
      and change.disturbs_sections(span.first, span.last) {
    repealed = outermost(change.before, provisions.repealed_in(change, [span]))
    return Query { reason, sections: in_order(repealed.first_items(most_repeals_shown) + over) }
  }

  if not over.is_empty() { return Query { reason, sections: in_order(over) } }

  prove every section: Size {
    if names(change.before, parts, section) {
      provisions.span_over(change.before, named) is some(span)
        and span.first <= section
        and provisions.end_of(change.before, section) <= provisions.end_of(change.before, span.last)
    }
  }

  prove every part in parts { is_unharmed(change, part.citation) } by {
    if provisions.span_over(change.before, named) is some(span) {
      prove every item in part.citation.items {
        provisions.keeps_numbers(change, item) and not provisions.reaches_repeal(change, item)
      } by {
        provisions.is_kept_within(change, item, span)
      }
    }
  }

  needs_clerk = impact.affects_unnamed(change, parts, context) or parts.any(part => {
    spans_of(change.before, part.citation) is none and mismatch_matters(change, part, context)
  })

  if needs_clerk { Query { reason } } else { none }
}

// Whether a repealed section is anywhere from one that the parts name to the end of another.
pub spec fn spans_a_repeal(change: Renumbering, parts: [Reading]) -> Bool {
  any first: Size, last: Size {
    names(change.before, parts, first)
      and names(change.before, parts, last)
      and provisions.cites_repealed(change, [Span { first, last }])
  }
}

spec fn names(outline: Outline, parts: [Reading], section: Size) -> Bool {
  any part in parts {
    any item in part.citation.items {
      outline.position_of(item.first) == some(section)
        or outline.position_of(item.last) == some(section)
    }
  }
}

fn sections_named(outline: Outline, parts: [Reading]) -> List<Size> {
  claim every section: Size {
    if names(outline, parts, section) { result.has(section) }
  }

  parts
    .flat_map(part => part.citation.items)
    .flat_map(item => [item.first, item.last])
    .filter_map(number => outline.position_of(number))
}

// The parts are those of a reference that's doubtful or runs on.
pub fn reason_to_doubt(parts: [Reading]) -> Reason {
  if parts is [Reading { doubt: some(doubt), .. }] { return reason_for(doubt) }
  if parts.any(part => part.doubt is some(:other_law)) { :other_law } else { :runs_on }
}

table reason_for(doubt: Doubt) -> Reason {
  :relative       => :relative
  :open_ended     => :implied_range
  :implied_range  => :implied_range
  :other_law      => :other_law
  :unclear_number => :unclear_number
}

// `spans` has what each item without an own number meant before the meeting.
fn follow(change: Renumbering, citation: Citation, spans: [Span], own: OwnNumbers) -> Verdict {
  claim result is not :ignore
  claim if provisions.cites_repealed(change, spans) { result is :ask(_) }
  claim if result is :follows(restated) {
    spans_of(change.after, restated) is some(now)
      and own.spans_of(citation) == some(now.filter(span => provisions.is_added(change, span)))
      and provisions.point_to_same(
        change,
        spans,
        now.filter(span => not provisions.is_added(change, span)),
      )
      and (own.are_cited_by(citation) or provisions.point_to_same(change, spans, now))
      and choices.keeps_groups(change, own, citation, restated)
  }

  proposal = restate(change, citation, spans, own)
  repealed = provisions.repealed_in(change, spans)
  if not repealed.is_empty() {
    suggestion = proposal.map(restated => restated.words())
    return :ask(Query {
      reason: :repealed,
      sections: outermost(change.before, repealed),
      suggestion,
    })
  }

  restated = proposal else return :ask(Query { reason: :no_exact_words })
  new_spans =
    spans_of(change.after, restated) else panic("a proposal only has the new code's numbers")
  added = new_spans.filter(span => provisions.is_added(change, span))
  carried = new_spans.filter(span => not provisions.is_added(change, span))
  if own.spans_of(citation) == some(added)
      and provisions.are_same(change, spans, carried)
      and choices.has_same_groups(change, own, citation, restated) {
    prove own.are_cited_by(citation) or carried == new_spans
    return :follows(restated)
  }

  strays = outermost(change.before, choices.strays(change, citation, spans, carried))
  reason: Reason = if strays.is_empty() { :no_exact_words } else { :moved }
  :ask(Query { reason, sections: strays, suggestion: restated.words() })
}

// Leaves out each section whose parent is there too.
fn outermost(outline: Outline, sections: [Size]) -> List<Size> {
  listed = Set.of(sections)
  listed.keys()
    .filter(section => not (outline.parents[section] is some(parent) and listed.has(parent)))
    .sorted()
}

fn in_order(sections: [Size]) -> List<Size> { Set.of(sections).keys().sorted() }

// The citation has a number that no section had, or a range that runs backward.
fn judge_unmatched(change: Renumbering, reading: Reading, context: Context) -> Verdict {
  claim result is :ask(_) or (result is :ignore and is_unharmed(change, reading.citation))

  parts = [reading]
  over = impact.renumbered_over(change, parts)
  needs_clerk = not over.is_empty()
    or mismatch_matters(change, reading, context)
    or impact.affects_unnamed(change, parts, context)

  if not needs_clerk { return :ignore }
  reason: Reason = if reading.doubt is some(doubt) { reason_for(doubt) } else { :no_such_section }
  :ask(Query { reason, sections: in_order(over) })
}

// In a newly adopted passage, a mismatch is a slip, or a blank for a clerk to fill. In an old one
// it's no business of this meeting's, unless the meeting changes what it could be taken to mean.
fn mismatch_matters(change: Renumbering, reading: Reading, context: Context) -> Bool {
  Reading { citation, doubt } = reading
  (context.is_adopted and (doubt is none or citation.words().contains("__")))
    or citation.items.any(item => impact.affects_unmatched_item(change, item))
}
