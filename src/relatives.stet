// Follows a relative citation, such as "subsection 2", under each section that it may be part of.
import ./citations { Item }
import ./doubts { Reading }
import ./outline { Outline }
import ./provisions { Span }
import ./renumbering { Renumbering }

// Returns whether one of a passage's relative citations points to other provisions after the
// meeting, if it's read as part of the passage's own section, of any that it's inside, or of one
// that it cites. `position` is where the passage's section is in the new code.
pub fn change_meaning(change: Renumbering, position: Size, readings: [Reading]) -> Bool {
  Renumbering { before, after, origins, .. } = change
  holders = Set.of(line_of(after, position).filter_map(above => origins[above]))
  left = line_of(before, origins[position]).filter(above => not holders.has(above))
  cited = readings
    .flat_map(reading => reading.citation.items)
    .filter_map(item => before.position_of(item.first))

  bases = holders.union(Set.of(cited))
  relative = readings.filter(reading => reading.doubt is some(:relative))
  Set.of(relative.flat_map(reading => reading.citation.items)).any(item => {
    left.any(base => span_under(before, base, item) is not none)
      or bases.any(base => not stays_under(change, base, item))
  })
}

// Returns the section and all that it's inside.
fn line_of(outline: Outline, section: Size?) -> List<Size> {
  var line = List<Size>(), next = section
  while next is some(above) {
    line.push(above)
    next = outline.parents[above]
  }

  line
}

// It can't change what it means under an old section that had no such subsections.
fn stays_under(change: Renumbering, base: Size, item: Item) -> Bool {
  was = span_under(change.before, base, item) else return true
  change.destinations[base] is some(position)
    and span_under(change.after, position, item) is some(now)
    and provisions.are_same(change, [was], [now])
}

fn span_under(outline: Outline, base: Size, item: Item) -> Span? {
  if outline.is_fixed() {
    first = try outline.matching(base, item.first)
    last = try outline.matching(base, item.last_number())
    return if first <= last { Span { first, last } } else { none }
  }

  number = outline.numbers[base]
  provisions.span_of(outline, Item {
    first: "{number}.{item.first}",
    last: "{number}.{item.last_number()}",
  })
}
