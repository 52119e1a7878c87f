// Says whether a meeting could affect a reference that can't just be followed, since it's doubtful,
// runs on or has a number that no section had. Each `affects_…` is named for what it looks at.
import ./citations { Item }
import ./doubts { Reading }
import ./outline { Range }
import ./renumbering { Renumbering }
import ./provisions
import ./ranges

// What's known of the passage that a citation is in.
pub data Context {
  is_adopted: Bool = false,         // whether this meeting wrote it
  affects_relatives: Bool = false,  // whether this meeting may change what "subsection 2" means
}

// Returns each section that's repealed or renumbered, and that one of the numbers lies under.
pub fn renumbered_over(change: Renumbering, readings: [Reading]) -> List<Size> {
  claim if result.is_empty() {
    every reading in readings {
      every item in reading.citation.items { provisions.keeps_sections_over(change, item) }
    }
  }

  readings
    .flat_map(reading => reading.citation.items)
    .flat_map(item => provisions.sections_over(change.before, item))
    .filter(section => change.renumbers_any(section, section + 1))
}

// Looks at an item of a citation that doesn't match the old numbering, since this item or another
// has a number that no section had, or runs backward.
pub fn affects_unmatched_item(change: Renumbering, item: Item) -> Bool {
  claim if not result and provisions.keeps_sections_over(change, item) {
    provisions.keeps_numbers(change, item) and not provisions.reaches_repeal(change, item)
  }

  if provisions.span_of(change.before, item) is some(span) {
    return change.renumbers_any(span.first, change.before.ends[span.last])
      or not (provisions.span_of(change.after, item) is some(now)
        and provisions.are_same(change, [span], [now]))
  }

  numbers = [item.first, item.last]
  numbers.any(number => comes_to_exist(change, number))
    or affects_sections_from(change, numbers)
    or (item.is_range() and change.disturbs_range(Range { first: item.first, last: item.last }))
}

fn comes_to_exist(change: Renumbering, number: Str) -> Bool {
  change.before.section_meant_by(none, number) is none
    and change.after.section_meant_by(none, number) is not none
}

// Looks at the sections that a reference may take in, but doesn't name.
pub fn affects_unnamed(change: Renumbering, parts: [Reading], context: Context) -> Bool {
  is_affected = parts.any(part => match part.doubt {
    some(:relative) => context.affects_relatives
    some(:open_ended | :implied_range) =>
      affects_sections_from(change, part.citation.items.map(item => item.first))
    some(:other_law | :unclear_number) | none => false
  })

  is_affected or ranges.ranges_in(change.before, parts).any(range => change.disturbs_range(range))
}

// Looks from the earliest of these sections to the end of the section that the latest is part of.
fn affects_sections_from(change: Renumbering, numbers: [Text]) -> Bool {
  claim result or every number in numbers {
    if change.before.position_of(number) is some(section) { change.keeps_number(section) }
  }

  sections = numbers.filter_map(number => change.before.position_of(number))
  (earliest, latest) = (sections.min() else return false, sections.max() else return false)
  end = change.before.end_of_subsections(change.before.parents[latest])
  if change.renumbers_any(earliest, end) { return true }

  // A section that's moved in behind the others, or into one of them, renumbers none.
  start = change.destinations[earliest] else panic("it kept its number")
  last = change.destinations[latest] else panic("it kept its number")
  change.origins[start..change.after.end_of_subsections(change.after.parents[last])].any(
    origin => origin is some(section) and not (earliest <= section < end)
  )
}
