// Lists the ranges that a reference may take in, where those have to be checked by their numbers
// and not by their sections. It doesn't look at the meeting.
import ./doubts { Reading }
import ./outline { ordinals_in, Outline, Range }

// A fixed code has more of these. There a newcomer renumbers nothing, so the sections that a
// reference names don't show what has come between them, and a range may start or end in a gap.
pub fn ranges_in(outline: Outline, parts: [Reading]) -> List<Range> {
  if outline.is_fixed() {
    joins_in(outline, parts, to_bare_numbers: true)
      + parts.flat_map(part => implied_in(outline, part))
  } else {
    joins_in(outline, parts, to_bare_numbers: false)
  }
}

// Returns the range from each part of a reference that runs on to the next, if no section has one
// of its ends. "Section 4, Dogs, through section 99" takes in the sections on the way.
fn joins_in(outline: Outline, parts: [Reading], to_bare_numbers: Bool) -> List<Range> {
  var joins = List<Range>(), previous: Str? = none
  for Reading { citation, .. } in parts {
    // A bare number that no section had may be an amount, so the range starts ahead of it.
    (is_bare, next) = (citation.keyword.is_empty(), citation.items[0].first)
    if is_bare and outline.position_of(next) is none { continue }

    if previous is some(first)
        and (to_bare_numbers or not is_bare)
        and (outline.position_of(first) is none or outline.position_of(next) is none) {
      joins.push(Range { first, last: next })
    }

    previous = citation.items[citation.items.size - 1].last_number()
  }

  joins
}

fn implied_in(outline: Outline, part: Reading) -> List<Range> {
  match part.doubt {
    some(:implied_range) => [implied_by(part.citation.numbers())]

    // "Et seq." is meant to take in what's inserted, so from a section's number it needs no range.
    some(:open_ended) => part.citation.numbers()
      .filter(number => outline.position_of(number) is none)
      .map(number => implied_by([number]))

    some(:relative | :other_law | :unclear_number) | none => []
  }
}

// It runs from the earliest of the numbers to the latest, or if there's just one, to the end of the
// section that it's part of.
pub fn implied_by(numbers: [Text]) -> Range {
  in_order = numbers.sorted_by(number => ordinals_in(number))
  first = in_order[0]
  if in_order.size > 1 { return Range { first, last: in_order[in_order.size - 1] } }

  (parent, rest) = first.cut_last('.')
  Range { first, last: if rest is none { "{Int.max_value()}" } else { copy parent } }
}
