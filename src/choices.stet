// A list with "or" chooses between groups of sections, as "sections 2 through 3 or 5 through 7"
// does. It isn't enough that it covers the same sections in all, since each group has to.
import ./authors { OwnNumbers }
import ./citations { Citation }
import ./renumbering { Renumbering }
import ./provisions

// Of the words that join a list, just "or", "nor" and "and/or" have these letters.
pub fn is_choice(citation: Citation) -> Bool {
  citation.items.any(item => item.joiner.lower_ascii().contains("or"))
}

// Whether a choice still has each of its items, joined by the same words, and each of those to old
// sections points, by itself, to the provisions that it did.
pub spec fn keeps_groups(change: Renumbering, own: OwnNumbers, was: Citation, now: Citation) -> Bool {
  not is_choice(was) or (now.items.size == was.items.size and every index, item in was.items {
    now.items[index].joiner == item.joiner
      and (own.are_in(item)
        or (provisions.span_of(change.before, item) is some(old_span)
          and provisions.span_of(change.after, now.items[index]) is some(new_span)
          and provisions.point_to_same(change, [old_span], [new_span])))
  })
}
