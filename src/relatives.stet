// Says whether a meeting could affect a number that may count a section's subsections. That's the 2
// of "subsection 2", which doesn't say of what, or of "section 5(2)".
import ./authors { no_own_numbers, OwnNumbers }
import ./citations { Item }
import ./doubts { Reading }
import ./outline { last_part, Outline, Range }
import ./provisions { Span }
import ./renumbering { Renumbering }
import ./stretches { Stretch }
import ./ranges

// What a meeting does to the subsections of each old section.
pub type Shuffle {
  change: read Renumbering,
  shuffled: Set<Size>,  // those with a subsection that's repealed, leaves or gets another last part
  has_new_last_part: List<Bool>,  // by old position
}

pub fn Shuffle.new(change: Renumbering) -> Shuffle {
  has_new_last_part = List.filled_by(change.before.size(), section => {
    change.new_number(section) is some(number)
      and last_part(number) != last_part(change.before.numbers[section])
  })

  var shuffled = Set<Size>()
  for section, parent in change.before.parents {
    above = parent else continue
    if has_new_last_part[section] or not stays_in(change, section, above) { shuffled.add(above) }
  }

  Shuffle { change, shuffled, has_new_last_part }
}

fn stays_in(change: Renumbering, section: Size, parent: Size) -> Bool {
  change.destinations[section] is some(position)
    and change.destinations[parent] is some(new_parent)
    and change.after.parents[position] == some(new_parent)
}

// "Section 5(2)" may be subsection 5.2 or a paragraph of 5's own text, so it's affected if any
// section inside 5 gets another last part. `except` has the numbers that mean added sections.
pub fn Shuffle.affects_numbered_parts(
  self,
  parts: [Reading],
  except: OwnNumbers = no_own_numbers,
) -> Bool {
  before = @change.before
  parts.any(part => part.citation.items.any(item => item.with_numbered_parts().any(number => {
    not except.has(number)
      and before.position_of(number) is some(section)
      and @has_new_last_part[section + 1..before.ends[section]].has(true)
  })))
}

// Returns whether a passage's relative citations, such as "subsection 2", may have come to mean
// something else. Close to the passage, any shuffle counts. Further off, only a change to what they
// name does. `position` is where the passage's section is in the new code.
pub fn Shuffle.affects_relatives(
  self,
  position: Size,
  text: Str,
  readings: [Reading],
  grouped: [Stretch],
) -> Bool {
  if not readings.any(reading => reading.doubt is some(:relative)) { return false }

  cited = cited_by(@change.before, readings)
  holders = holders_of(@change, position)
  bases = holders.union(cited)
  @is_close_to(position, cited)
    or affects_named_subsections(@change, position, holders, bases, readings)
    or affects_fixed_ranges(@change, bases, text, grouped)
}

// Looks at the passage's own section, its parent before and after the meeting, and those it cites.
fn Shuffle.is_close_to(self, position: Size, cited: Set<Size>) -> Bool {
  Renumbering { before, after, origins, .. } = @change
  var nearby: List<Size?> = [origins[position]]
  if origins[position] is some(section) { nearby.push(before.parents[section]) }
  if after.parents[position] is some(parent) { nearby.push(origins[parent]) }
  nearby.any(near => near is some(section) and @shuffled.has(section))
    or cited.any(section => @shuffled.has(section))
}

// Returns whether a relative citation points to other provisions after the meeting, if it's read
// under one of the `bases`, or under a section that the passage has been moved out of.
fn affects_named_subsections(
  change: Renumbering,
  position: Size,
  holders: Set<Size>,
  bases: Set<Size>,
  readings: [Reading],
) -> Bool {
  left = line_of(change.before, change.origins[position]).filter(above => not holders.has(above))
  relative = readings.filter(reading => reading.doubt is some(:relative))
  Set.of(relative.flat_map(reading => reading.citation.items)).any(item => {
    left.any(base => span_under(change.before, base, item) is not none)
      or bases.any(base => not stays_under(change, base, item))
  })
}

// As in ranges.stet, a fixed code has ranges that have to be checked by their numbers. This reads
// the relative ones under each of the `bases`.
fn affects_fixed_ranges(
  change: Renumbering,
  bases: Set<Size>,
  text: Str,
  grouped: [Stretch],
) -> Bool {
  before = change.before
  if not before.is_fixed() { return false }

  var implied = Set<List<Text>>(), written = Set<List<Text>>()
  for Stretch { parts, .. } in grouped {
    if not parts.any(part => part.doubt is some(:relative)) { continue }
    if parts.size > 1 or doubts.implies_range(text, parts[0].citation) {
      implied.add(parts.flat_map(part => part.citation.numbers()))
    }

    for item in parts.flat_map(part => part.citation.items) {
      if item.is_range() { written.add([item.first, item.last]) }
    }
  }

  bases.filter(base => change.disturbs_sections(base, base)).any(base => {
    implied.any(numbers => change.disturbs_range(range_under(before, base, numbers)))
      or written.any(ends => {
        ends.any(end => before.section_meant_by(base, end) is none)
          and change.disturbs_range(range_under(before, base, ends))
      })
  })
}

fn range_under(outline: Outline, base: Size, numbers: [Text]) -> Range {
  ranges.implied_by(numbers.map(number => "{outline.numbers[base]}.{number}"))
}

// Returns the old sections that the new one is, or is inside.
fn holders_of(change: Renumbering, position: Size) -> Set<Size> {
  Set.of(line_of(change.after, position).filter_map(above => change.origins[above]))
}

fn cited_by(outline: Outline, readings: [Reading]) -> Set<Size> {
  items = readings.flat_map(reading => reading.citation.items)
  Set.of(items.filter_map(item => outline.position_of(item.first)))
}

// Returns the section and all that it's inside.
fn line_of(outline: Outline, section: Size?) -> List<Size> {
  var line = List<Size>(), next = section
  while next is some(above) {
    line.push(above)
    next = outline.parents[above]
  }

  line
}

// It can't change what it means under an old section that had no such subsections.
fn stays_under(change: Renumbering, base: Size, item: Item) -> Bool {
  was = span_under(change.before, base, item) else return true
  change.destinations[base] is some(position)
    and span_under(change.after, position, item) is some(now)
    and provisions.are_same(change, [was], [now])
}

fn span_under(outline: Outline, base: Size, item: Item) -> Span? {
  first = try outline.section_meant_by(base, item.first)
  last = try outline.section_meant_by(base, item.last_number())
  if first <= last { Span { first, last } } else { none }
}
