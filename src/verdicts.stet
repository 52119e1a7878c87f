// Decides what happens to one reference: it's left alone, it's rewritten, or it goes to a clerk.
import json { Json }
import ./authors { no_own_numbers, OwnNumbers }
import ./citations { Citation, Item }
import ./doubts { Doubt, Reading }
import ./outline { Outline }
import ./provisions { Span, spans_of }
import ./renumbering { Renumbering }
import ./restating { restate }
import ./choices

pub table Reason  | explanation: Str {
  repealed        | "It points to a section that this meeting repeals."
  moved           | "A section is moved into or out of what it points to."
  no_exact_words  | "No new wording was found that's sure to point to the same provisions."
  no_such_section | "It doesn't match the numbering from before the meeting."
  relative        | "It may be relative to a section whose subsections are renumbered."
  implied_range   | "It may take in more sections than it names, and some of those are renumbered."
  other_law       | "It may cite something other than a section of this code."
  unclear_number  | "Not all of its numbers are sure to be section numbers."
  runs_on         | "It seems to run on through other words, and an answer replaces all of them."
}

pub Reason is Json

// `sections` are the old sections that caused it. A suggestion is only ever shown to the clerk.
pub data Query { reason: Reason, sections: List<Size> = [], suggestion: Text? = none }

// A citation whose numbers stay the same still `follows` its provisions, with the same words.
pub data Verdict = follows(Citation) | ask(Query) | ignore

// Returns the new words for a reference that has these now, if they change with no clerk.
pub fn Verdict.rewording(self, words: Str) -> Text? {
  :follows(restated) = self else return none
  new_words = restated.words()
  if new_words == words { none } else { new_words }
}

// What's known of the passage that a citation is in.
pub data Context {
  is_adopted: Bool = false,         // whether this meeting wrote it
  affects_relatives: Bool = false,  // whether this meeting may change what "subsection 2" means
}

// Whether the citation can stay as it is, with no clerk to see it. It takes in nothing that's
// repealed, and it has the same provisions as before, or at least each section that it names or has
// a number under keeps its number.
pub spec fn is_unharmed(change: Renumbering, citation: Citation) -> Bool {
  (every item in citation.items { not provisions.reaches_repeal(change, item) })
    and (provisions.mean_the_same(change, citation, citation)
      or every item in citation.items { provisions.keeps_numbers(change, item) })
}

pub fn judge(change: Renumbering, reading: Reading, context: Context) -> Verdict {
  // What's rewritten points to the same provisions as before, and wasn't in doubt.
  claim if result is :follows(restated) {
    reading.doubt is none
      and provisions.mean_the_same(change, reading.citation, restated)
      and choices.keeps_groups(change, no_own_numbers, reading.citation, restated)
  }

  // What's passed over hasn't been harmed.
  claim if result is :ignore { is_unharmed(change, reading.citation) }

  // A reference to a repealed section goes to a clerk, and a plain reference is never passed over.
  claim every item in reading.citation.items {
    if provisions.reaches_repeal(change, item) { result is :ask(_) }
  }

  claim if spans_of(change.before, reading.citation) is some(was) {
    (if provisions.cites_repealed(change, was) { result is :ask(_) })
      and (if reading.doubt is none { result is not :ignore })
  }

  Reading { citation, doubt } = reading
  spans = spans_of(change.before, citation) else return judge_unmatched(change, reading, context)
  verdict = follow(change, citation, spans, no_own_numbers)
  unsure = doubt else return verdict

  // A doubtful citation only troubles a clerk if it would matter, were it a reference.
  var query = Query { reason: reason_for(unsure) }
  if verdict is :ask(Query { sections, .. }) { query.sections = sections }
  if verdict is :follows(restated) {
    if restated == citation and not may_reach_change(change, reading, context) { return :ignore }
    if unsure is not :relative { query.suggestion = restated.words() }
  }

  :ask(query)
}

// Judges a citation that's in no doubt, and that has an own number of the ordinance that wrote it.
pub fn judge_own(
  change: Renumbering,
  citation: Citation,
  context: Context,
  own: OwnNumbers,
) -> Verdict {
  claim result is not :ignore
  claim if result is :follows(restated) {
    own.mean_the_same(change, citation, restated)
      and choices.keeps_groups(change, own, citation, restated)
      and every item in citation.items { not provisions.reaches_repeal(change, item) }
  }

  // A repealed section's number goes to a clerk, even if the ordinance gives it to a new section.
  is_clear = own.spans_of(citation) is not none
    and not citation.items.any(
      item => own.are_in(item) and provisions.takes_in_repealed(change, item)
    )

  if is_clear and spans_of(change.before, own.left_out_of(citation)) is some(spans) {
    prove every item in citation.items {
      if provisions.reaches_repeal(change, item) { provisions.cites_repealed(change, spans) }
    } by {
      if not own.are_in(item) {
        prove own.left_out_of(citation).items.has(item)
        prove provisions.span_of(change.before, item) is some(span) and spans.has(span)
      }
    }

    return follow(change, citation, spans, own)
  }

  // Its own numbers may have been old sections' too, and it mustn't follow those.
  as_old = judge(change, Reading { citation, doubt: none }, context)
  if as_old is :ask(_) { as_old } else { :ask(Query { reason: :no_such_section }) }
}

// "Section 9000 allows 1 or 2 dogs" spans most of a code, and so most of a meeting's repeals.
const most_repeals_shown = 20

// A reference that runs on is never rewritten. Returns the question for a clerk, if there is one.
pub fn judge_run_on(change: Renumbering, parts: [Reading], context: Context) -> Query? {
  claim if spans_a_repeal(change, parts) { result is not none }
  claim result is not none or every part in parts { is_unharmed(change, part.citation) }

  reason = reason_to_doubt(parts)
  over = renumbered_over(change, parts)
  named = sections_named(change.before, parts)
  if provisions.span_over(change.before, named) is some(span)
      and change.disturbs(span.first, span.last) {
    repealed = outermost(change.before, provisions.repealed_in(change, [span]))
    return Query { reason, sections: in_order(repealed.first_items(most_repeals_shown) + over) }
  }

  if not over.is_empty() { return Query { reason, sections: in_order(over) } }

  prove every section: Size {
    if names(change.before, parts, section) {
      provisions.span_over(change.before, named) is some(span)
        and span.first <= section
        and provisions.end_of(change.before, section) <= provisions.end_of(change.before, span.last)
    }
  }

  prove every part in parts { is_unharmed(change, part.citation) } by {
    if provisions.span_over(change.before, named) is some(span) {
      prove every item in part.citation.items {
        provisions.keeps_numbers(change, item) and not provisions.reaches_repeal(change, item)
      } by {
        provisions.is_kept_within(change, item, span)
      }
    }
  }

  needs_clerk =
    parts.any(part => asks_of_more(change, part, context)) or disturbs_joins(change, parts)
  if needs_clerk { Query { reason } } else { none }
}

// Only a range word joins a citation to the part before it, as in "section 4, Dogs, through section
// 99". That takes in the sections on the way, even if there's no section 99.
fn disturbs_joins(change: Renumbering, parts: [Reading]) -> Bool {
  // A bare number that no section had may be an amount, so the range starts ahead of it.
  cited = parts.map(part => part.citation).filter(citation => {
    not citation.keyword.is_empty() or spans_of(change.before, citation) is not none
  })

  for next in 1..cited.size {
    (earlier, later) = (cited[next - 1], cited[next])

    // In a fixed code, a change on the way to a bare number doesn't renumber that section.
    if later.keyword.is_empty() and not change.before.is_fixed() { continue }

    (from, to) = (earlier.items[earlier.items.size - 1].last_number(), later.items[0].first)
    has_both = [from, to].all(number => change.before.position_of(number) is not none)
    if not has_both and change.disturbs_within(from, to) { return true }
  }

  false
}

// Whether a repealed section is anywhere from one that the parts name to the end of another.
pub spec fn spans_a_repeal(change: Renumbering, parts: [Reading]) -> Bool {
  any first: Size, last: Size {
    names(change.before, parts, first)
      and names(change.before, parts, last)
      and provisions.cites_repealed(change, [Span { first, last }])
  }
}

spec fn names(outline: Outline, parts: [Reading], section: Size) -> Bool {
  any part in parts {
    any item in part.citation.items {
      outline.position_of(item.first) == some(section)
        or outline.position_of(item.last) == some(section)
    }
  }
}

fn sections_named(outline: Outline, parts: [Reading]) -> List<Size> {
  claim every section: Size {
    if names(outline, parts, section) { result.has(section) }
  }

  parts
    .flat_map(part => part.citation.items)
    .flat_map(item => [item.first, item.last])
    .filter_map(number => outline.position_of(number))
}

// Returns whether a part needs a clerk for something other than the sections that it names.
fn asks_of_more(change: Renumbering, part: Reading, context: Context) -> Bool {
  if spans_of(change.before, part.citation) is none {
    judge_unmatched(change, part, context) is :ask(_)
  } else {
    may_reach_change(change, part, context)
  }
}

// The parts are those of a reference that's doubtful or runs on.
pub fn reason_to_doubt(parts: [Reading]) -> Reason {
  if parts is [Reading { doubt: some(doubt), .. }] { return reason_for(doubt) }
  if parts.any(part => part.doubt is some(:other_law)) { :other_law } else { :runs_on }
}

table reason_for(doubt: Doubt) -> Reason {
  :relative       => :relative
  :open_ended     => :implied_range
  :implied_range  => :implied_range
  :other_law      => :other_law
  :unclear_number => :unclear_number
}

// `spans` has what each item without an own number meant before the meeting.
fn follow(change: Renumbering, citation: Citation, spans: [Span], own: OwnNumbers) -> Verdict {
  claim result is not :ignore
  claim if provisions.cites_repealed(change, spans) { result is :ask(_) }
  claim if result is :follows(restated) {
    spans_of(change.after, restated) is some(now)
      and own.spans_of(citation) == some(now.filter(span => provisions.is_added(change, span)))
      and provisions.point_to_same(
        change,
        spans,
        now.filter(span => not provisions.is_added(change, span)),
      )
      and (own.are_cited_by(citation) or provisions.point_to_same(change, spans, now))
      and choices.keeps_groups(change, own, citation, restated)
  }

  proposal = restate(change, citation, spans, own)
  repealed = provisions.repealed_in(change, spans)
  if not repealed.is_empty() {
    suggestion = proposal.map(restated => restated.words())
    return :ask(Query {
      reason: :repealed,
      sections: outermost(change.before, repealed),
      suggestion,
    })
  }

  restated = proposal else return :ask(Query { reason: :no_exact_words })
  new_spans =
    spans_of(change.after, restated) else panic("a proposal only has the new code's numbers")
  added = new_spans.filter(span => provisions.is_added(change, span))
  carried = new_spans.filter(span => not provisions.is_added(change, span))
  if own.spans_of(citation) == some(added)
      and provisions.are_same(change, spans, carried)
      and choices.has_same_groups(change, own, citation, restated) {
    prove own.are_cited_by(citation) or carried == new_spans
    return :follows(restated)
  }

  strays = outermost(change.before, choices.strays(change, citation, spans, carried))
  reason: Reason = if strays.is_empty() { :no_exact_words } else { :moved }
  :ask(Query { reason, sections: strays, suggestion: restated.words() })
}

// Leaves out each section whose parent is there too.
fn outermost(outline: Outline, sections: [Size]) -> List<Size> {
  listed = Set.of(sections)
  listed.keys()
    .filter(section => not (outline.parents[section] is some(parent) and listed.has(parent)))
    .sorted()
}

fn in_order(sections: [Size]) -> List<Size> { Set.of(sections).keys().sorted() }

// Returns each section that's repealed or renumbered, and that one of the numbers lies under.
fn renumbered_over(change: Renumbering, readings: [Reading]) -> List<Size> {
  claim if result.is_empty() {
    every reading in readings {
      every item in reading.citation.items { provisions.keeps_sections_over(change, item) }
    }
  }

  readings
    .flat_map(reading => reading.citation.items)
    .flat_map(item => provisions.sections_over(change.before, item))
    .filter(section => change.renumbers_any(section, section + 1))
}

// The citation has a number that no section had, or a range that runs backward. In a newly adopted
// passage that's a slip, or a blank for a clerk to fill. In an old one it's no business of this
// meeting's, unless the meeting changes what it could be taken to mean.
fn judge_unmatched(change: Renumbering, reading: Reading, context: Context) -> Verdict {
  claim result is :ask(_) or (result is :ignore and is_unharmed(change, reading.citation))

  Reading { citation, doubt } = reading
  over = renumbered_over(change, [reading])
  needs_clerk = not over.is_empty()
    or (context.is_adopted and (doubt is none or citation.words().contains("__")))
    or citation.items.any(item => may_touch_change(change, item))
    or may_reach_change(change, reading, context)

  if not needs_clerk { return :ignore }
  reason: Reason = if doubt is some(unsure) { reason_for(unsure) } else { :no_such_section }
  :ask(Query { reason, sections: in_order(over) })
}

fn may_touch_change(change: Renumbering, item: Item) -> Bool {
  claim if not result and provisions.keeps_sections_over(change, item) {
    provisions.keeps_numbers(change, item) and not provisions.reaches_repeal(change, item)
  }

  if provisions.span_of(change.before, item) is some(span) {
    return change.renumbers_any(span.first, change.before.ends[span.last])
      or not (provisions.span_of(change.after, item) is some(now)
        and provisions.are_same(change, [span], [now]))
  }

  numbers = [item.first, item.last]
  numbers.any(number => comes_to_exist(change, number))
    or changes_any_from(change, numbers)
    or (item.is_range() and change.disturbs_within(item.first, item.last))
}

// In a fixed code, 6.4.25 may be meant for a new 6.04.025.
fn comes_to_exist(change: Renumbering, number: Str) -> Bool {
  Renumbering { before, after, .. } = change
  if before.is_fixed() {
    before.matching(none, number) is none and after.matching(none, number) is not none
  } else {
    before.position_of(number) is none and after.position_of(number) is not none
  }
}

// Returns whether the meeting changes something that the citation may mean but doesn't name.
fn may_reach_change(change: Renumbering, reading: Reading, context: Context) -> Bool {
  match reading.doubt {
    some(:relative) => context.affects_relatives
    some(:open_ended | :implied_range) => changes_any_from(
      change,
      reading.citation.items.map(item => item.first),
    ) or (change.before.is_fixed() and disturbs_gaps(change, reading))
    some(:other_law | :unclear_number) | none => false
  }
}

// In a fixed code a newcomer renumbers nothing, and an implied range may start or end in a gap.
// "Et seq." is meant to take in what's inserted, so from a section's own number it needs no more.
fn disturbs_gaps(change: Renumbering, reading: Reading) -> Bool {
  numbers = reading.citation.numbers()
  if reading.doubt is some(:implied_range) { return change.disturbs_among(numbers) }
  numbers.any(
    number => change.before.position_of(number) is none and change.disturbs_among([number])
  )
}

// Looks from the earliest of these sections to the end of the section that the latest is part of.
fn changes_any_from(change: Renumbering, numbers: [Text]) -> Bool {
  claim result or every number in numbers {
    if change.before.position_of(number) is some(section) { change.keeps_number(section) }
  }

  sections = numbers.filter_map(number => change.before.position_of(number))
  (earliest, latest) = (sections.min() else return false, sections.max() else return false)
  end = change.before.end_of_subsections(change.before.parents[latest])
  if change.renumbers_any(earliest, end) { return true }

  // A section that's moved in behind the others, or into one of them, renumbers none.
  start = change.destinations[earliest] else panic("it kept its number")
  last = change.destinations[latest] else panic("it kept its number")
  change.origins[start..change.after.end_of_subsections(change.after.parents[last])].any(
    origin => origin is some(section) and not (earliest <= section < end)
  )
}
