// A list with "or" chooses between groups of sections, as "sections 2 through 3 or 5 through 7"
// does. It isn't enough that it covers the same sections in all, since each group has to.
import ./authors { OwnNumbers }
import ./citations { Citation }
import ./provisions { Span }
import ./renumbering { Renumbering }

// Of the words that join a list, just "or", "nor" and "and/or" have these letters.
pub fn is_choice(citation: Citation) -> Bool {
  citation.items.any(item => item.joiner.lower_ascii().contains("or"))
}

// Whether a choice still has each of its items, joined by the same words, and each of those to old
// sections points, by itself, to the provisions that it did.
pub spec fn keeps_groups(
  change: Renumbering,
  own: OwnNumbers,
  was: Citation,
  now: Citation,
) -> Bool {
  not is_choice(was)
    or (now.items.size == was.items.size and every index, item in was.items {
      now.items[index].joiner == item.joiner
        and (own.are_in(item)
          or (provisions.span_of(change.before, item) is some(old_span)
            and provisions.span_of(change.after, now.items[index]) is some(new_span)
            and provisions.point_to_same(change, [old_span], [new_span])))
    })
}

pub fn has_same_groups(change: Renumbering, own: OwnNumbers, was: Citation, now: Citation) -> Bool {
  claim if result { keeps_groups(change, own, was, now) }

  if not is_choice(was) { return true }
  if now.items.size != was.items.size { return false }

  for index, item in was.items {
    if now.items[index].joiner != item.joiner { return false }
    if own.are_in(item) { continue }

    old_span = provisions.span_of(change.before, item) else return false
    new_span = provisions.span_of(change.after, now.items[index]) else return false
    if not provisions.are_same(change, [old_span], [new_span]) { return false }
  }

  true
}

// Returns the old sections that leave or join what's cited, or any one group of a choice.
pub fn strays(
  change: Renumbering,
  was: Citation,
  old_spans: [Span],
  new_spans: [Span],
) -> List<Size> {
  // The groups don't pair up if one of them has dropped out.
  if not is_choice(was) or new_spans.size != old_spans.size {
    return provisions.strays(change, old_spans, new_spans)
  }

  var sections = List<Size>()
  for index, span in old_spans {
    sections.append(provisions.strays(change, [span], [new_spans[index]]))
  }

  sections
}
