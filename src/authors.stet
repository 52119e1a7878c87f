// Which ordinance wrote each new passage of a fixed code, and which sections its own numbers mean
// there.
import ./citations { Citation, Item }
import ./ordinances { Spot, Step }
import ./outline { ordinal_of }
import ./provisions { Span }
import ./renumbering { Renumbering }

// New positions: that of an inserted section, and that of the outermost one that its instruction
// inserts.
pub data Added { position: Size, outermost: Size }

// One ordinance's own numbers, each spelled as it was given.
pub data OwnNumbers { sections: Map<Text, Added> = Map() }

pub const no_own_numbers = OwnNumbers {}

pub fn OwnNumbers.has(self, number: Str) -> Bool { @sections.has(number) }

// Returns whether either of the item's ends is an own number.
pub fn OwnNumbers.are_in(self, item: Item) -> Bool { @has(item.first) or @has(item.last_number()) }

pub fn OwnNumbers.are_cited_by(self, citation: Citation) -> Bool {
  citation.items.any(item => @are_in(item))
}

// Returns the citation without its items that have an own number.
pub fn OwnNumbers.left_out_of(self, citation: Citation) -> Citation {
  Citation { ..citation, items: citation.items.filter(item => not @are_in(item)) }
}

// Returns what an item means in the new code, if it's an own number, or a range that runs forward
// within one insertion.
pub fn OwnNumbers.span_of(self, item: Item) -> Span? {
  (first, last) = (try @sections.get(item.first), try @sections.get(item.last_number()))
  if first.outermost != last.outermost or first.position > last.position { return none }
  Span { first: first.position, last: last.position }
}

// Returns the span of each item that has an own number, or none if one of those has no span.
pub fn OwnNumbers.spans_of(self, citation: Citation) -> List<Span>? {
  var spans = List<Span>()
  for item in citation.items {
    if @are_in(item) { spans.push(try @span_of(item)) }
  }

  spans
}

// Whether `now` in the new code cites just the added sections that the own numbers of `was` mean,
// in the same order, and its other items point to the provisions that the rest of `was` did.
pub spec fn OwnNumbers.mean_the_same(
  self,
  change: Renumbering,
  was: Citation,
  now: Citation,
) -> Bool {
  provisions.spans_of(change.before, @left_out_of(was)) is some(old_spans)
    and provisions.spans_of(change.after, now) is some(new_spans)
    and @spans_of(was) == some(new_spans.filter(span => provisions.is_added(change, span)))
    and provisions.point_to_same(
      change,
      old_spans,
      new_spans.filter(span => not provisions.is_added(change, span)),
    )
}

pub type Authors {
  ordinances: Map<Size, Text> = Map(),  // by new position, for inserted and replaced sections
  own_numbers: Map<Text, OwnNumbers> = Map(),  // by ordinance
}

// `steps` are the ones that made the change.
pub fn Authors.new(change: Renumbering, steps: [Step]) -> Authors {
  var authors = Authors {}
  for step in steps {
    (start, end) = written_by(change, step) else continue
    for position in start..end { authors.ordinances[position] = step.ordinance }
    for offset, given in step.own_numbers {
      number = given else continue
      edit own = authors.own_numbers.get_or_insert(step.ordinance, OwnNumbers {})
      own.sections[number] = Added { position: start + offset, outermost: start }
    }
  }

  authors
}

// Returns the numbers that mean added sections in the heading and the text at this new position.
pub fn Authors.own_numbers_at(self, position: Size) -> read OwnNumbers {
  ordinance = @ordinances.get(position) else return no_own_numbers
  @own_numbers.get(ordinance) else no_own_numbers
}

// Returns the start and the end of the new sections whose wording the step gives. A sequential
// code's insertions are left out, since no ordinance has own numbers there.
fn written_by(change: Renumbering, step: Step) -> (Size, Size)? {
  match step.action {
    :replace(section, _) => {
      position = try change.destinations[section]
      (position, position + 1)
    }
    :insert(_, spot) => {
      start = try position_at(change, spot)
      end = change.after.ends[start]
      is_whole = end - start == step.own_numbers.size
        and change.origins[start..end].all(origin => origin is none)

      if not is_whole { panic("an insertion isn't at its place") }
      (start, end)
    }
    :repeal(_) | :move(_, _) => none
  }
}

fn position_at(change: Renumbering, spot: Spot) -> Size? {
  :numbered(parent, part) = spot else return none
  new_parent = if parent is some(section) { try change.destinations[section] } else { none }
  change.after.subsection_numbered(new_parent, ordinal_of(part))
}
