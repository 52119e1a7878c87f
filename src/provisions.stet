// What a citation points to, and whether two citations, from before and after a meeting, point to
// the same provisions.
import ./citations { Citation, Item }
import ./outline { Outline }
import ./renumbering { Renumbering }

// Everything in reading order from the start of one section to the end of another, which may be the
// same one.
pub data Span { first: Size, last: Size }

// Returns none if a number isn't a section's, or if the range runs backward.
pub fn span_of(outline: Outline, item: Item) -> Span? {
  first = try outline.position_of(item.first)
  last = if item.is_range() { try outline.position_of(item.last) } else { first }
  if first <= last { Span { first, last } } else { none }
}

pub fn spans_of(outline: Outline, citation: Citation) -> List<Span>? {
  var spans = List<Span>()
  for item in citation.items { spans.push(try span_of(outline, item)) }
  spans
}

fn Span.has(self, outline: Outline, section: Size) -> Bool {
  @first <= section < outline.ends[@last]
}

fn any_has(outline: Outline, spans: [Span], section: Size) -> Bool {
  spans.any(span => span.has(outline, section))
}

fn covered(outline: Outline, spans: [Span]) -> Set<Size> {
  var sections = Set<Size>()
  for span in spans {
    for section in span.first..outline.ends[span.last] { sections.add(section) }
  }

  sections
}

// Returns the old sections that are cited and that the meeting repeals.
pub fn repealed_in(change: Renumbering, spans: [Span]) -> List<Size> {
  var repealed = List<Size>()
  for span in spans {
    for section in span.first..change.before.ends[span.last] {
      if change.destinations[section] is none { repealed.push(section) }
    }
  }

  repealed
}

// Returns whether the new spans cover all the old sections that the old spans did, and no others.
// The only inserted sections that they may cover are inside a section that they cover whole.
pub fn are_same(change: Renumbering, old_spans: [Span], new_spans: [Span]) -> Bool {
  for span in old_spans {
    for section in span.first..change.before.ends[span.last] {
      position = change.destinations[section] else return false
      if not any_has(change.after, new_spans, position) { return false }
    }
  }

  for span in new_spans {
    for position in span.first..change.after.ends[span.last] {
      belongs = match change.origins[position] {
        some(section) => any_has(change.before, old_spans, section)
        none => change.after.parents[position] is some(parent)
          and span.first <= parent
          and change.after.ends[parent] <= change.after.ends[span.last]
      }

      if not belongs { return false }
    }
  }

  true
}

// Returns the old sections that only one of the two covers, to show a clerk why they differ.
pub fn strays(change: Renumbering, old_spans: [Span], new_spans: [Span]) -> List<Size> {
  was = covered(change.before, old_spans)
  now = Set.of(covered(change.after, new_spans).filter_map(position => change.origins[position]))
  was.difference(now).keys() + now.difference(was).keys()
}
