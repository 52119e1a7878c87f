// What a citation points to, and whether two citations, from before and after a meeting, point to
// the same provisions.
import ./citations { Citation, Item }
import ./outline { Outline }
import ./renumbering { Renumbering }

// Everything in reading order from the start of one section to the end of another, which may be the
// same one.
pub data Span { first: Size, last: Size }

// Returns none if a number isn't a section's, or if the range runs backward.
pub fn span_of(outline: Outline, item: Item) -> Span? {
  claim every first: Size, last: Size {
    (result is some(span) and span.first == first and span.last == last)
      == (first <= last
        and outline.numbers.get(first) == item.first
        and outline.numbers.get(last) == if item.last == "" { item.first } else { item.last })
  }

  first = try outline.position_of(item.first)
  last = if item.is_range() { try outline.position_of(item.last) } else { first }
  if first <= last { Span { first, last } } else { none }
}

pub fn spans_of(outline: Outline, citation: Citation) -> List<Span>? {
  claim if result is some(spans) {
    spans.size == citation.items.size
      and every index, item in citation.items { span_of(outline, item) == some(spans[index]) }
  }

  var spans = List<Span>()
  for item in citation.items { spans.push(try span_of(outline, item)) }
  spans
}

// Returns the shortest span that holds all of the sections, if there are any.
pub fn span_over(outline: Outline, sections: [Size]) -> Span? {
  claim every section in sections {
    result is some(span)
      and span.first <= section
      and end_of(outline, section) <= end_of(outline, span.last)
  }

  var span = Span { first: try sections.first(), last: sections[0] }
  for section in sections {
    span.first = min(span.first, section)

    // A section ends where its last subsection does, but only the section takes in a new one.
    (end, latest_end) = (outline.ends[section], outline.ends[span.last])
    if end > latest_end or (end == latest_end and section < span.last) { span.last = section }
  }

  span
}

pub spec fn end_of(outline: Outline, section: Int) -> Int { outline.ends.get(section) else 0 }

spec fn covers(outline: Outline, spans: [Span], section: Int) -> Bool {
  any span in spans { span.first <= section < end_of(outline, span.last) }
}

pub spec fn cites_repealed(change: Renumbering, spans: [Span]) -> Bool {
  any section, destination in change.destinations {
    destination is none and covers(change.before, spans, section)
  }
}

// Whether the section has one of the item's numbers, is over one, or is covered by the item.
spec fn takes_in(outline: Outline, item: Item, section: Size) -> Bool {
  is_named_by(outline, item, section)
    or is_over(outline, item, section)
    or (span_of(outline, item) is some(span) and span.first <= section < end_of(outline, span.last))
}

pub spec fn is_named_by(outline: Outline, item: Item, section: Size) -> Bool {
  outline.position_of(item.first) == some(section)
    or (item.is_range() and outline.position_of(item.last) == some(section))
}

// Whether one of the item's numbers lies under the section, as 9.2 may under 9.
pub spec fn is_over(outline: Outline, item: Item, section: Size) -> Bool {
  opaque
  outline.section_over(item.first) == some(section)
    or (item.is_range() and outline.section_over(item.last) == some(section))
}

pub fn sections_over(outline: Outline, item: Item) -> List<Size> {
  claim every section: Size { result.has(section) == is_over(outline, item, section) }

  var sections = List<Size>()
  if outline.section_over(item.first) is some(section) { sections.push(section) }
  if item.is_range() and outline.section_over(item.last) is some(section) { sections.push(section) }
  sections
}

// Unlike `cites_repealed`, this holds even if some of the citation's numbers aren't sections.
pub spec fn reaches_repeal(change: Renumbering, item: Item) -> Bool {
  any section, destination in change.destinations {
    destination is none and takes_in(change.before, item, section)
  }
}

pub fn takes_in_repealed(change: Renumbering, item: Item) -> Bool {
  claim if reaches_repeal(change, item) { result }

  before = change.before
  named = [item.first, item.last].filter_map(number => before.position_of(number))
  (named + sections_over(before, item)).any(section => change.destinations[section] is none)
    or (span_of(before, item) is some(span) and not repealed_in_one(change, span).is_empty())
}

// Whether each section that the item names, or has a number under, still has its number.
pub spec fn keeps_numbers(change: Renumbering, item: Item) -> Bool {
  every section in 0..change.destinations.size {
    if is_named_by(change.before, item, section) or is_over(change.before, item, section) {
      change.keeps_number(section)
    }
  }
}

// Whether each section that the item has a number under still has its own.
pub spec fn keeps_sections_over(change: Renumbering, item: Item) -> Bool {
  every section: Size {
    if is_over(change.before, item, section) { change.keeps_number(section) }
  }
}

// An item comes to no harm if it lies in a span whose sections all keep their numbers, and so does
// any section that it has a number under.
pub proof fn is_kept_within(change: Renumbering, item: Item, span: Span) {
  require every section in span.first..end_of(change.before, span.last) {
    change.keeps_number(section)
  }

  require every section: Size {
    if is_named_by(change.before, item, section) {
      span.first <= section and end_of(change.before, section) <= end_of(change.before, span.last)
    }
  }

  require keeps_sections_over(change, item)
  claim keeps_numbers(change, item) and not reaches_repeal(change, item)
}

// Whether `now` in the new code points to the provisions that `was` did in the old one.
pub spec fn mean_the_same(change: Renumbering, was: Citation, now: Citation) -> Bool {
  spans_of(change.before, was) is some(old_spans)
    and spans_of(change.after, now) is some(new_spans)
    and point_to_same(change, old_spans, new_spans)
}

// Each old section is cited afterward exactly if it was cited before, and an inserted section is
// only cited as part of a larger one.
pub spec fn point_to_same(change: Renumbering, old_spans: [Span], new_spans: [Span]) -> Bool {
  (every section, destination in change.destinations {
    covers(change.before, old_spans, section)
      == (destination is some(position) and covers(change.after, new_spans, position))
  })
    and (every position, origin in change.origins {
      if origin is none and covers(change.after, new_spans, position) {
        any span in new_spans { holds_parent(change.after, span, position) }
      }
    })
}

// Returns whether a span of the new code starts at an inserted section.
pub fn is_added(change: Renumbering, span: Span) -> Bool { change.origins[span.first] is none }

spec fn holds_parent(outline: Outline, span: Span, section: Int) -> Bool {
  outline.parents.get(section) is some(some(parent))
    and span.first <= parent
    and end_of(outline, parent) <= end_of(outline, span.last)
}

fn any_has(outline: Outline, spans: [Span], section: Size) -> Bool {
  claim result == covers(outline, spans, section)

  spans.any(span => span.first <= section < outline.ends[span.last])
}

fn covered(outline: Outline, spans: [Span]) -> Set<Size> {
  var sections = Set<Size>()
  for span in spans {
    for section in span.first..outline.ends[span.last] { sections.add(section) }
  }

  sections
}

// Returns the old sections that are cited and that the meeting repeals.
pub fn repealed_in(change: Renumbering, spans: [Span]) -> List<Size> {
  claim if cites_repealed(change, spans) { not result.is_empty() }

  var repealed = List<Size>()
  for span in spans { repealed.append(repealed_in_one(change, span)) }

  repealed
}

fn repealed_in_one(change: Renumbering, span: Span) -> List<Size> {
  claim every section, destination in change.destinations {
    if destination is none and span.first <= section < end_of(change.before, span.last) {
      not result.is_empty()
    }
  }

  var repealed = List<Size>()
  for section in span.first..change.before.ends[span.last] {
    if change.destinations[section] is none { repealed.push(section) }
  }

  repealed
}

pub fn are_same(change: Renumbering, old_spans: [Span], new_spans: [Span]) -> Bool {
  claim if result { point_to_same(change, old_spans, new_spans) }

  old_spans.all(span => loses_nothing(change, span, new_spans))
    and new_spans.all(span => gains_nothing(change, span, old_spans))
}

fn loses_nothing(change: Renumbering, span: Span, new_spans: [Span]) -> Bool {
  claim if result {
    every section, destination in change.destinations {
      if span.first <= section < end_of(change.before, span.last) {
        destination is some(position) and covers(change.after, new_spans, position)
      }
    }
  }

  for section in span.first..change.before.ends[span.last] {
    position = change.destinations[section] else return false
    if not any_has(change.after, new_spans, position) { return false }
  }

  true
}

fn gains_nothing(change: Renumbering, span: Span, old_spans: [Span]) -> Bool {
  claim if result {
    every position, origin in change.origins {
      if span.first <= position < end_of(change.after, span.last) {
        match origin {
          some(section) => covers(change.before, old_spans, section)
          none => holds_parent(change.after, span, position)
        }
      }
    }
  }

  end = change.after.ends[span.last]
  for position in span.first..end {
    belongs = match change.origins[position] {
      some(section) => any_has(change.before, old_spans, section)
      none => change.after.parents[position] is some(parent)
        and span.first <= parent
        and change.after.ends[parent] <= end
    }

    if not belongs { return false }
  }

  true
}

// Returns the old sections that only one of the two covers, to show a clerk why they differ.
pub fn strays(change: Renumbering, old_spans: [Span], new_spans: [Span]) -> List<Size> {
  was = covered(change.before, old_spans)
  now = Set.of(covered(change.after, new_spans).filter_map(position => change.origins[position]))
  was.difference(now).keys() + now.difference(was).keys()
}
