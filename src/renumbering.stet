// Applies a meeting's steps to the outline, all at once, so that none of them sees another's
// numbering.
import ./code { Wording }
import ./ordinances { NewSection, Spot, Step }
import ./outline { Depth, last_part, ordinal_of, Outline, Part, Range }

pub type Renumbering {
  pub readonly before: Outline,
  pub readonly after: Outline,
  pub readonly origins: List<Size?>,         // by new position, with none for an inserted section
  pub readonly destinations: List<Size?>,    // by old position, with none for a repealed section
  pub readonly adopted: Map<Size, Wording>,  // by new position, for inserted and replaced sections
  // By old position, the first section from there on that's moved, renumbered or repealed.
  next_disturbed: List<Size>,
}
  // No section is doubled, and the two lists tell the same story.
  claim are_inverse(@origins, @destinations) and are_inverse(@destinations, @origins)
  claim @destinations.size == @before.size() and @origins.size == @after.size()
  claim skips_no_change(@next_disturbed, @before, @after, @destinations)

spec fn are_inverse(there: [Size?], back: [Size?]) -> Bool {
  every from, to in there {
    if to is some(at) { at < back.size and back[at] == some(from) }
  }
}

spec fn skips_no_change(
  next_disturbed: [Size],
  before: Outline,
  after: Outline,
  destinations: [Size?],
) -> Bool {
  every from, next in next_disturbed {
    next <= destinations.size and every section, destination in destinations {
      if from <= section < next { has_same_number(before, section, after, destination) }
    }
  }
}

spec fn has_same_number(before: Outline, section: Int, after: Outline, position: Size?) -> Bool {
  position is some(at)
    and at < after.size()
    and 0 <= section < before.size()
    and after.numbers[at] == before.numbers[section]
}

pub spec fn Renumbering.keeps_number(self, section: Int) -> Bool {
  @destinations.get(section) is some(destination)
    and has_same_number(@before, section, @after, destination)
}

// Returns none if the old section is repealed.
pub fn Renumbering.new_number(self, section: Size) -> Str? {
  @after.numbers[try @destinations[section]]
}

// Returns whether any old section from `start` up to `end` loses its number, by getting another or
// by a repeal.
pub fn Renumbering.renumbers_any(self, start: Size, end: Size) -> Bool {
  claim result or every section in start..end { @keeps_number(section) }

  // In a fixed code most sections keep their numbers, so this goes straight to one that may not.
  for section in (@next_disturbed.get(start) else start)..end {
    number = @new_number(section) else return true
    if number != @before.numbers[section] { return true }
  }

  false
}

// A meeting disturbs a stretch of the code if it inserts, moves, renumbers or repeals a section
// there. This looks from the old section `first` to the end of `last`.
pub fn Renumbering.disturbs_sections(self, first: Size, last: Size) -> Bool {
  claim result or every section in first..(@before.ends.get(last) else 0) { @keeps_number(section) }

  end = @before.ends[last]
  (new_first, new_last) =
    (@destinations[first] else return true, @destinations[last] else return true)
  @next_disturbed[first] < end or @after.ends[new_last] - new_first != end - first
}

// The same for the sections whose numbers fall within a range, before or after the meeting.
pub fn Renumbering.disturbs_range(self, range: Range) -> Bool {
  (start, end) = @before.falling_within(range.first, range.last)
  (new_start, new_end) = @after.falling_within(range.first, range.last)
  new_end - new_start != end - start or (start < end and @next_disturbed[start] < end)
}

pub type Fate = stays | moved | repealed

spec fn is_repealed_by(steps: [Step], section: Int) -> Bool {
  any step in steps { step.action is :repeal(target) and target == section }
}

spec fn is_moved_by(steps: [Step], section: Int) -> Bool {
  any step in steps { step.action is :move(target, _) and target == section }
}

// Whether a step gives the section this wording, or if it's none, whether no step replaces it.
spec fn is_worded_by(steps: [Step], section: Int, wording: Wording?) -> Bool {
  if wording is some(adopted) {
    any step in steps {
      step.action is :replace(target, words) and target == section and words == adopted
    }
  } else {
    every step in steps {
      not (step.action is :replace(target, _) and target == section)
    }
  }
}

// Returns what becomes of each old section. A subsection of a repealed section is repealed with it,
// unless a step moves it out.
pub fn fates_of(outline: Outline, steps: [Step]) -> List<Fate> {
  claim result.size == outline.size()
  claim every section, fate in result {
    if fate is :moved { is_moved_by(steps, section) }
  }

  claim every section, parent in outline.parents {
    (result[section] is :repealed)
      == (is_repealed_by(steps, section)
        or (not is_moved_by(steps, section)
          and parent is some(above)
          and result[above] is :repealed))
  }

  var fates = List.filled(outline.size(), Fate.stays)
  for done, step in steps {
    invariant every section, fate in fates {
      fate == if is_moved_by(steps[..done], section) { :moved } else { :stays }
    }

    if step.action is :move(section, _) { fates[section] = :moved }
  }

  for done, step in steps {
    invariant every section, fate in fates {
      (fate is :repealed) == is_repealed_by(steps[..done], section)
        and (fate is :repealed or (fate is :moved) == is_moved_by(steps, section))
    }

    if step.action is :repeal(section) { fates[section] = :repealed }
  }

  spec ordered = fates
  for section, parent in outline.parents {
    invariant every later in section..fates.size { fates[later] == ordered[later] }
    invariant every done in 0..section {
      (fates[done] is :repealed)
        == (ordered[done] is :repealed
          or (ordered[done] is :stays
            and outline.parents[done] is some(above)
            and fates[above] is :repealed))
    }

    if fates[section] is :stays and parent is some(above) and fates[above] is :repealed {
      fates[section] = :repealed
    }
  }

  fates
}

// The steps mustn't clash. If they do, this panics rather than lose or double a section.
pub fn renumber(before: Outline, steps: [Step]) -> Renumbering {
  claim identical(result.before, before)

  // A section is gone exactly if a step repeals it, or it's left inside one that's gone.
  claim every section, parent in before.parents {
    (result.destinations[section] is none)
      == (is_repealed_by(steps, section)
        or (not is_moved_by(steps, section)
          and parent is some(above)
          and result.destinations[above] is none))
  }

  // An old section gets new wording exactly if a step replaces it.
  claim every position, origin in result.origins {
    if origin is some(section) { is_worded_by(steps, section, result.adopted.get(position)) }
  }

  // A fixed code stays so, and a section only gets another number by a move of its own, or of one
  // that it's inside.
  claim result.after.is_fixed() == before.is_fixed()
  claim if before.is_fixed() {
    every section, destination in result.destinations {
      destination is none or result.keeps_number(section) or is_in_move(before, steps, section)
    }
  }

  plan = Plan(before, steps)
  var layout = Layout { plan }
  layout.add_subsections(none, 0)
  Layout { depths, parts, origins, adopted, .. } = take layout
  destinations = destinations_of(origins, plan.fates)
  after = Outline(depths, if before.is_fixed() { parts } else { none })
  if before.is_fixed() { check_numbers_stay(before, after, destinations, plan.fates) }
  next_disturbed = next_disturbed_of(before, after, destinations, plan.fates)
  Renumbering { before, after, origins, destinations, adopted, next_disturbed }
}

spec fn is_in_move(outline: Outline, steps: [Step], section: Int) -> Bool {
  any moved, end in outline.ends { moved <= section < end and is_moved_by(steps, moved) }
}

fn check_numbers_stay(before: Outline, after: Outline, destinations: [Size?], fates: [Fate]) {
  claim every section, destination in destinations {
    destination is none
      or has_same_number(before, section, after, destination)
      or any moved, end in before.ends { moved <= section < end and fates.get(moved) == :moved }
  }

  var moved_end = 0
  for section, destination in destinations {
    invariant moved_end == 0 or any moved, end in before.ends {
      moved < section and end == moved_end and fates.get(moved) == :moved
    }

    if fates[section] is :moved { moved_end = max(moved_end, before.ends[section]) }
    position = destination else continue
    if section >= moved_end and after.numbers[position] != before.numbers[section] {
      panic("a fixed number changed without a move")
    }
  }
}

fn next_disturbed_of(
  before: Outline,
  after: Outline,
  destinations: [Size?],
  fates: [Fate],
) -> List<Size> {
  claim skips_no_change(result, before, after, destinations)

  var next_disturbed = List<Size>.filled(destinations.size, 0), next = destinations.size
  for section in reverse 0..destinations.size {
    invariant next <= destinations.size and next_disturbed.size == destinations.size
    invariant every kept in section..next {
      has_same_number(before, kept, after, destinations[kept])
    }

    keeps_number =
      destinations[section] is some(position) and after.numbers[position] == before.numbers[section]
    if not keeps_number or fates[section] is :moved { next = section }
    next_disturbed[section] = next
  }

  next_disturbed
}

fn destinations_of(origins: [Size?], fates: [Fate]) -> List<Size?> {
  claim are_inverse(origins, result) and are_inverse(result, origins)
  claim result.size == fates.size
  claim every section, fate in fates { (result[section] is none) == (fate is :repealed) }

  var destinations = List<Size?>.filled(fates.size, none)
  for position, origin in origins {
    section = origin else continue
    if destinations[section] is not none { panic("a section was placed twice") }
    destinations[section] = position
  }

  for section, fate in fates {
    if (destinations[section] is none) != (fate is :repealed) { panic("a section went astray") }
  }

  destinations
}

type Arrival = inserted(NewSection) | existing(Size)

// The steps, arranged by the part of the old outline that they concern.
type Plan {
  outline: read Outline,
  fates: List<Fate>,
  arrivals: Map<Spot, List<Arrival>> = Map(),
  numbered: Map<Size?, List<(Part, Arrival)>> = Map(),  // in a fixed code, by parent
  replacements: Map<Size, Wording> = Map(),
}

fn Plan.new(outline: Outline, steps: [Step]) -> Plan {
  claim result.fates == fates_of(outline, steps)
  claim every section: Size {
    is_worded_by(steps, section, result.replacements.get(section))
  }

  var plan = Plan { outline, fates: fates_of(outline, steps) }
  for done, step in steps {
    invariant every section: Size {
      is_worded_by(steps[..done], section, plan.replacements.get(section))
    }

    match step.action {
      :insert(section, spot) => plan.send_to(spot, :inserted(section))
      :move(section, spot) => plan.send_to(spot, :existing(section))
      :replace(section, wording) => plan.replacements[section] = wording
      :repeal(_) => {}
    }
  }

  plan
}

fn Plan.send_to(edit self, spot: Spot, take arrival: Arrival) {
  if spot is :numbered(parent, part) {
    @numbered.get_or_insert(parent, []).push((part, arrival))
  } else {
    @arrivals.get_or_insert(spot, []).push(arrival)
  }
}

// Returns all that's directly under a section of a fixed code after the meeting, in order.
fn Plan.numbered_under(self, parent: Size?, old_parts: [Part]) -> List<(Part, Arrival)> {
  var subsections = List<(Part, Arrival)>()
  for section in @outline.subsections_of(parent) {
    if @fates[section] is :stays { subsections.push((old_parts[section], :existing(section))) }
  }

  subsections.extend(@numbered.get(parent) else return subsections)
  subsections.sort_by_int(((part, _)) => ordinal_of(part))
  subsections
}

// The new code so far, in reading order. A sequential one has no `parts`.
type Layout {
  plan: read Plan,
  depths: List<Depth> = [],
  parts: List<Part> = [],
  origins: List<Size?> = [],
  adopted: Map<Size, Wording> = Map(),
}
  claim @depths.size == @origins.size
  claim every position, _ in @adopted { position < @origins.size }
  claim every position, origin in @origins {
    if origin is some(section) { @adopted.get(position) == @plan.replacements.get(section) }
  }

// The spots before and after a section stay where they were, even if the section doesn't.
fn Layout.add_subsections(edit self, parent: Size?, depth: Depth) {
  if @plan.outline.fixed_parts is some(old_parts) {
    for (part, arrival) in @plan.numbered_under(parent, old_parts) {
      @parts.push(part)
      @add(arrival, depth)
    }

    return
  }

  for section in @plan.outline.subsections_of(parent) {
    @add_arrivals(:before(section), depth)
    if @plan.fates[section] is :stays { @add_old(section, depth) }
    @add_arrivals(:after(section), depth)
  }

  @add_arrivals(if parent is some(section) { :into(section) } else { :end }, depth)
}

fn Layout.add_arrivals(edit self, spot: Spot, depth: Depth) {
  arrivals = @plan.arrivals.get(spot) else return
  for arrival in arrivals { @add(arrival, depth) }
}

// allow(may-not-terminate): a section is only reached from its new parent, so the walk from the top
// level can't enter a circle.
fn Layout.add(edit self, arrival: Arrival, depth: Depth) {
  match arrival {
    :inserted(section) => @add_new(section, depth)
    :existing(section) => @add_old(section, depth)
  }
}

fn Layout.add_old(edit self, section: Size, depth: Depth) {
  if @plan.replacements.get(section) is some(wording) { @adopted[@depths.size] = wording }
  @depths.push(depth)
  @origins.push(section)
  @add_subsections(section, depth + 1)
}

fn Layout.add_new(edit self, section: NewSection, depth: Depth) {
  @adopted[@depths.size] = Wording { heading: section.heading, text: section.text }
  @depths.push(depth)
  @origins.push(none)
  for subsection in section.subsections {
    if subsection.number is some(number) {
      @parts.push(Part.of(last_part(number)) else panic("a step's numbers have been checked"))
    }

    @add_new(subsection, depth + 1)
  }
}
