// Follows a relative citation, such as "subsection 2", under each section that it may be part of.
import ./citations { Item }
import ./doubts { Reading }
import ./outline { Outline }
import ./provisions { Span }
import ./renumbering { Renumbering }
import ./stretches { Stretch }

// Returns whether one of a passage's relative citations points to other provisions after the
// meeting, if it's read as part of the passage's own section, of any that it's inside, or of one
// that it cites. `position` is where the passage's section is in the new code.
pub fn change_meaning(change: Renumbering, position: Size, readings: [Reading]) -> Bool {
  before = change.before
  holders = holders_of(change, position)
  left = line_of(before, change.origins[position]).filter(above => not holders.has(above))
  bases = holders.union(cited_by(before, readings))
  relative = readings.filter(reading => reading.doubt is some(:relative))
  Set.of(relative.flat_map(reading => reading.citation.items)).any(item => {
    left.any(base => span_under(before, base, item) is not none)
      or bases.any(base => not stays_under(change, base, item))
  })
}

// In a fixed code a newcomer renumbers nothing, and a range may start or end in a gap. This reads
// the passage in the same ways, for the ranges that `change_meaning` can't follow.
pub fn disturb_gaps(
  change: Renumbering,
  position: Size,
  text: Str,
  readings: [Reading],
  grouped: [Stretch],
) -> Bool {
  var implied = Set<List<Text>>(), written = Set<List<Text>>()
  for Stretch { parts, .. } in grouped {
    if not parts.any(part => part.doubt is some(:relative)) { continue }
    if parts.size > 1 or doubts.implies_range(text, parts[0].citation) {
      implied.add(parts.flat_map(part => part.citation.numbers()))
    }

    for item in parts.flat_map(part => part.citation.items) {
      if item.is_range() { written.add([item.first, item.last]) }
    }
  }

  before = change.before
  bases = holders_of(change, position).union(cited_by(before, readings))
  bases.filter(base => change.disturbs(base, base)).any(base => {
    implied.any(numbers => disturbs_under(change, base, numbers)) or written.any(ends => {
      ends.any(end => before.matching(base, end) is none) and disturbs_under(change, base, ends)
    })
  })
}

fn disturbs_under(change: Renumbering, base: Size, numbers: [Text]) -> Bool {
  change.disturbs_among(numbers.map(number => "{change.before.numbers[base]}.{number}"))
}

// Returns the old sections that the new one is, or is inside.
fn holders_of(change: Renumbering, position: Size) -> Set<Size> {
  Set.of(line_of(change.after, position).filter_map(above => change.origins[above]))
}

fn cited_by(outline: Outline, readings: [Reading]) -> Set<Size> {
  items = readings.flat_map(reading => reading.citation.items)
  Set.of(items.filter_map(item => outline.position_of(item.first)))
}

// Returns the section and all that it's inside.
fn line_of(outline: Outline, section: Size?) -> List<Size> {
  var line = List<Size>(), next = section
  while next is some(above) {
    line.push(above)
    next = outline.parents[above]
  }

  line
}

// It can't change what it means under an old section that had no such subsections.
fn stays_under(change: Renumbering, base: Size, item: Item) -> Bool {
  was = span_under(change.before, base, item) else return true
  change.destinations[base] is some(position)
    and span_under(change.after, position, item) is some(now)
    and provisions.are_same(change, [was], [now])
}

fn span_under(outline: Outline, base: Size, item: Item) -> Span? {
  if outline.is_fixed() {
    first = try outline.matching(base, item.first)
    last = try outline.matching(base, item.last_number())
    return if first <= last { Span { first, last } } else { none }
  }

  number = outline.numbers[base]
  provisions.span_of(outline, Item {
    first: "{number}.{item.first}",
    last: "{number}.{item.last_number()}",
  })
}
