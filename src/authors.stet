// Which ordinance wrote each new passage of a fixed code, and which sections its own numbers mean
// there.
import ./ordinances { Spot, Step }
import ./outline { ordinal_of }
import ./renumbering { Renumbering }

// New positions: that of an inserted section, and that of the outermost one that its instruction
// inserts.
pub data Added { position: Size, outermost: Size }

// One ordinance's own numbers, each spelled as it was given.
pub data OwnNumbers { sections: Map<Text, Added> = Map() }

pub const no_own_numbers = OwnNumbers {}

pub type Authors {
  ordinances: Map<Size, Text> = Map(),  // by new position, for inserted and replaced sections
  own_numbers: Map<Text, OwnNumbers> = Map(),  // by ordinance
}

// `steps` are the ones that made the change.
pub fn Authors.new(change: Renumbering, steps: [Step]) -> Authors {
  var authors = Authors {}
  for step in steps {
    (start, end) = written_by(change, step) else continue
    for position in start..end { authors.ordinances[position] = step.ordinance }
    for offset, given in step.own_numbers {
      number = given else continue
      edit own = authors.own_numbers.get_or_insert(step.ordinance, OwnNumbers {})
      own.sections[number] = Added { position: start + offset, outermost: start }
    }
  }

  authors
}

// Returns the numbers that mean added sections in the heading and the text at this new position.
pub fn Authors.own_numbers_at(self, position: Size) -> read OwnNumbers {
  ordinance = @ordinances.get(position) else return no_own_numbers
  @own_numbers.get(ordinance) else no_own_numbers
}

// Returns the start and the end of the new sections whose wording the step gives. A sequential
// code's insertions are left out, since no ordinance has own numbers there.
fn written_by(change: Renumbering, step: Step) -> (Size, Size)? {
  match step.action {
    :replace(section, _) => {
      position = try change.destinations[section]
      (position, position + 1)
    }
    :insert(_, spot) => {
      start = try position_at(change, spot)
      end = change.after.ends[start]
      is_whole = end - start == step.own_numbers.size
        and change.origins[start..end].all(origin => origin is none)

      if not is_whole { panic("an insertion isn't at its place") }
      (start, end)
    }
    :repeal(_) | :move(_, _) => none
  }
}

fn position_at(change: Renumbering, spot: Spot) -> Size? {
  :numbered(parent, part) = spot else return none
  new_parent = if parent is some(section) { try change.destinations[section] } else { none }
  change.after.subsection_numbered(new_parent, ordinal_of(part))
}
