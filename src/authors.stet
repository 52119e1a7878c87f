// Which ordinance wrote each new passage of a fixed code, and which sections its own numbers mean
// there.
import ./citations { Citation, Item }
import ./ordinances { Step }
import ./outline { ordinal_of, Part }
import ./provisions { Span }
import ./renumbering { Renumbering }

// New positions: that of an inserted section, and that of the outermost one that its instruction
// inserts.
pub data Added { position: Size, outermost: Size }

// One ordinance's own numbers, each spelled as it was given.
pub data OwnNumbers { sections: Map<Text, Added> = Map() }

pub const no_own_numbers = OwnNumbers {}

pub fn OwnNumbers.has(self, number: Str) -> Bool { @sections.has(number) }

// Returns whether either of the item's ends is an own number.
pub fn OwnNumbers.are_in(self, item: Item) -> Bool { @has(item.first) or @has(item.last_number()) }

pub fn OwnNumbers.are_cited_by(self, citation: Citation) -> Bool {
  citation.items.any(item => @are_in(item))
}

// Returns the citation without its items that have an own number.
pub fn OwnNumbers.left_out_of(self, citation: Citation) -> Citation {
  Citation { ..citation, items: citation.items.filter(item => not @are_in(item)) }
}

// Returns what an item means in the new code, if it's an own number, or a range that runs forward
// within one insertion.
pub fn OwnNumbers.span_of(self, item: Item) -> Span? {
  claim if result is some(span) {
    @sections.get(item.first)?.position == span.first
      and @sections.get(item.last_number())?.position == span.last
  }

  (first, last) = (try @sections.get(item.first), try @sections.get(item.last_number()))
  if first.outermost != last.outermost or first.position > last.position { return none }
  Span { first: first.position, last: last.position }
}

// Returns the span of each item that has an own number, or none if one of those has no span.
pub fn OwnNumbers.spans_of(self, citation: Citation) -> List<Span>? {
  claim if result is some(spans) {
    every item in citation.items {
      if @are_in(item) { @span_of(item) is some(span) and spans.has(span) }
    }
  }

  claim @are_cited_by(citation) or result == some([])

  var spans = List<Span>()
  for item in citation.items {
    if @are_in(item) { spans.push(try @span_of(item)) }
  }

  spans
}

// Whether `now` in the new code cites just the added sections that the own numbers of `was` mean,
// in the same order, and its other items point to the provisions that the rest of `was` did.
pub spec fn OwnNumbers.mean_the_same(
  self,
  change: Renumbering,
  was: Citation,
  now: Citation,
) -> Bool {
  provisions.spans_of(change.before, @left_out_of(was)) is some(old_spans)
    and provisions.spans_of(change.after, now) is some(new_spans)
    and @spans_of(was) == some(new_spans.filter(span => provisions.is_added(change, span)))
    and provisions.point_to_same(
      change,
      old_spans,
      new_spans.filter(span => not provisions.is_added(change, span)),
    )
}

// Whether each own number in the citation is still the number of the section that it was given to.
pub spec fn OwnNumbers.still_hold_in(self, change: Renumbering, citation: Citation) -> Bool {
  every item in citation.items {
    @still_holds(change, item.first) and @still_holds(change, item.last_number())
  }
}

spec fn OwnNumbers.still_holds(self, change: Renumbering, number: Str) -> Bool {
  if @sections.get(number) is some(added) {
    change.after.numbers.get(added.position) == number
  } else {
    true
  }
}

// Returns whether the citation has an own number whose section ends up with another.
pub fn OwnNumbers.are_outdated_in(self, change: Renumbering, citation: Citation) -> Bool {
  claim result == not @still_hold_in(change, citation)

  citation.items.any(item => [item.first[..], item.last_number()].any(number => {
    @sections.get(number) is some(added) and change.after.numbers[added.position] != number
  }))
}

// The harm that must never happen: an own number is written as the number of some other section.
pub proof fn an_own_number_becomes_its_sections(
  change: Renumbering,
  own: OwnNumbers,
  was: Citation,
  now: Citation,
  item: Item,
) {
  require own.mean_the_same(change, was, now) and was.items.has(item) and own.are_in(item)
  claim own.sections.get(item.first) is some(first)
    and own.sections.get(item.last_number()) is some(last)
    and any written in now.items {
      change.after.numbers.get(first.position) == written.first
        and change.after.numbers.get(last.position) == written.last_number()
    }
}

pub type Authors {
  ordinances: Map<Size, Text> = Map(),  // by new position, for inserted and replaced sections
  own_numbers: Map<Text, OwnNumbers> = Map(),  // by ordinance
}

// `steps` are the ones that made the change.
pub fn Authors.new(change: Renumbering, steps: [Step]) -> Authors {
  // A number only means an added section in wording by the ordinance that gave it to that section.
  claim every position: Size {
    every number, added in result.own_numbers_at(position).sections {
      any step in steps {
        writes(change, step, position) and is_given(change, steps, step.ordinance, number, added)
      }
    }
  }

  var authors = Authors {}
  for step in steps {
    invariant authors.are_from(change, steps)

    (start, end) = written_by(change, step) else continue
    for position in start..end { authors.ordinances[position] = step.ordinance }

    if step.action is not :insert(_, _) { continue }
    for offset, given in step.own_numbers {
      number = given else continue
      edit own = authors.own_numbers.get_or_insert(step.ordinance, OwnNumbers {})
      own.sections[number] = Added { position: start + offset, outermost: start }
    }
  }

  authors
}

spec fn Authors.are_from(self, change: Renumbering, steps: [Step]) -> Bool {
  (every position, ordinance in @ordinances {
    any step in steps {
      step.ordinance == ordinance and writes(change, step, position)
    }
  })
    and every ordinance, own in @own_numbers {
      every number, added in own.sections { is_given(change, steps, ordinance, number, added) }
    }
}

// Whether the step replaces or inserts the section at this new position.
spec fn writes(change: Renumbering, step: Step, position: Size) -> Bool {
  (step.action is :replace(section, _) and change.destinations.get(section) == some(some(position)))
    or any start: Size {
      inserts_at(change, step, start) and start <= position < start + step.own_numbers.size
    }
}

spec fn is_given(
  change: Renumbering,
  steps: [Step],
  ordinance: Text,
  number: Text,
  added: Added,
) -> Bool {
  any step in steps {
    step.ordinance == ordinance
      and inserts_at(change, step, added.outermost)
      and step.own_numbers.get(added.position - added.outermost) == some(some(number))
  }
}

// Whether the new section has the step's place, and it and its subsections are as many inserted
// sections as the step has.
spec fn inserts_at(change: Renumbering, step: Step, start: Size) -> Bool {
  end = start + step.own_numbers.size
  step.action is :insert(_, :numbered(parent, part))
    and change.after.ends.get(start) == some(end)
    and (every position in start..end { change.origins.get(position) is some(none) })
    and change.after.fixed_parts?.get(start) == some(part)
    and match parent {
      none => change.after.parents[start] is none
      some(section) => change.after.parents[start] is some(above)
        and change.origins.get(above) == some(some(section))
    }
}

// Returns the numbers that mean added sections in the heading and the text at this new position.
pub fn Authors.own_numbers_at(self, position: Size) -> read OwnNumbers {
  ordinance = @ordinances.get(position) else return no_own_numbers
  @own_numbers.get(ordinance) else no_own_numbers
}

// Returns the start and the end of the new sections whose wording the step gives. A sequential
// code's insertions are left out, since no ordinance has own numbers there.
fn written_by(change: Renumbering, step: Step) -> (Size, Size)? {
  claim if result is some((start, end)) {
    (every position in start..end { writes(change, step, position) })
      and (step.action is :replace(_, _) or inserts_at(change, step, start))
  }

  match step.action {
    :replace(section, _) => {
      position = try change.destinations[section]
      (position, position + 1)
    }
    :insert(_, :numbered(parent, part)) => {
      start = position_of_insertion(change, parent, part, step.own_numbers.size)
        else panic("an insertion isn't at its place")
      (start, start + step.own_numbers.size)
    }
    else => none
  }
}

// Returns none unless `count` inserted sections are at that place, and no others.
fn position_of_insertion(change: Renumbering, parent: Size?, part: Part, count: Size) -> Size? {
  after = change.after
  new_parent = if parent is some(section) { try change.destinations[section] } else { none }
  start = try after.subsection_numbered(new_parent, ordinal_of(part))
  is_there = after.parents[start] == new_parent
    and after.fixed_parts?.get(start) == part
    and after.ends[start] == start + count
    and change.origins[start..start + count].all(origin => origin is none)

  if is_there { start } else { none }
}
