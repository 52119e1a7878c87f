// An ordinance's instructions as a clerk writes them, and the steps that they become once their
// section numbers have been looked up in the code that was in force before the meeting.
import json { Json }
import ./code { Body, Heading, Wording }
import ./outline { next_part, Number, ordinals_in, Outline, Part, split_fixed }

// `into` puts a section after the other's last subsection, and `end` after the code's last section.
// `numbered` gives the number itself, and is the only kind of place in a fixed code.
pub data Place = before(Number) | after(Number) | into(Number) | end | numbered(Number)
pub Place is Json { numbered as "as" }

// Only a subsection has a `number`, and only in a fixed code.
pub data NewSection {
  heading: Heading = "",
  text: Body = "",
  subsections: List<NewSection> = [],
  number: Number? = none,
}

// 1 for a section with no subsections.
pub fn NewSection.levels(self) -> Int {
  1 + (@subsections.map(subsection => subsection.levels()).max() else 0)
}

pub data Insert { at: Place, section: NewSection }
pub data Repeal { section: Number }
pub data Move { section: Number, to: Place }
pub data Replace { section: Number, heading: Heading, text: Body }

// A repeal or a move takes the section's subsections along. A replacement leaves them as they are.
pub data Instruction = insert(Insert) | repeal(Repeal) | move(Move) | replace(Replace)
pub Instruction is Json { tag = :member("do") }

// A Place, with a position in the old outline for its number. `numbered` has the parent, if there
// is one, and the last part.
pub data Spot = before(Size) | after(Size) | into(Size) | end | numbered(Size?, Part)

pub data Action =
  | insert(NewSection, Spot)
  | repeal(Size)
  | move(Size, Spot)
  | replace(Size, Wording)

// `id` is the ordinance's name and the instruction's number in it, as in "2027-04#1".
// `own_numbers` has the number that the ordinance gave each section that the step inserts, in
// reading order, whatever a ruling does later. One that the ordinance gives twice is none.
pub data Step { id: Text, ordinance: Text, action: Action, own_numbers: List<Text?> }

// How an instruction or a place doesn't suit the code's numbering. refusals.stet explains each.
pub data Misfit =
  | no_such_section(Text)
  | needs_as
  | not_fixed
  | malformed
  | outermost_numbered
  | out_of_sequence

fn look_up(outline: Outline, number: Str) -> Size {
  outline.position_of(number) else fail Misfit.no_such_section(number)
}

pub fn Place.spot_in(self, outline: Outline) -> Spot {
  if outline.is_fixed() and self is not :numbered(_) { fail Misfit.needs_as }

  match self {
    :before(number) => :before(look_up(outline, number))
    :after(number) => :after(look_up(outline, number))
    :into(number) => :into(look_up(outline, number))
    :end => :end
    :numbered(number) => {
      if not outline.is_fixed() { fail Misfit.not_fixed }
      (above, last) = split_fixed(number) else fail Misfit.malformed
      :numbered(if above is some(parent) { look_up(outline, parent) } else { none }, last)
    }
  }
}

// `number` is the section's own, or none in a sequential code.
fn NewSection.check_subsections(self, number: Str?) {
  var previous: Part? = none
  for subsection in @subsections {
    given = subsection.number.map(its_own => its_own[..])
    if number is not none {
      previous = next_part(given else fail Misfit.out_of_sequence, number, previous)
        else fail Misfit.out_of_sequence
    } else if given is not none {
      fail Misfit.not_fixed
    }

    subsection.check_subsections(given)
  }
}

pub fn Instruction.action_in(self, outline: Outline) -> Action {
  match self {
    :insert(Insert { at, section }) => {
      spot = at.spot_in(outline)
      if section.number is not none { fail Misfit.outermost_numbered }
      section.check_subsections(if at is :numbered(number) { number[..] } else { none })
      :insert(section, spot)
    }
    :repeal(Repeal { section }) => :repeal(look_up(outline, section))
    :move(Move { section, to }) => :move(look_up(outline, section), to.spot_in(outline))
    :replace(Replace { section, heading, text }) =>
      :replace(look_up(outline, section), Wording { heading, text })
  }
}

// Returns the numbers that it gives to sections, in reading order.
fn Instruction.numbers_given(self) -> List<Text> {
  match self {
    :insert(Insert { at: :numbered(number), section }) => [copy number] + section.numbers_inside()
    :move(Move { to: :numbered(number), .. }) => [number]
    else => []
  }
}

fn NewSection.numbers_inside(self) -> List<Text> {
  var numbers = List<Text>()
  for subsection in @subsections {
    if subsection.number is some(number) { numbers.push(number) }
    numbers.append(subsection.numbers_inside())
  }

  numbers
}

// `instructions` has to be the whole ordinance.
pub fn steps_of(ordinance: Str, instructions: [Instruction], outline: Outline) -> List<Step> {
  var times_given = Map<List<Int>, Int>()
  for number in instructions.flat_map(instruction => instruction.numbers_given()) {
    times_given.increment(ordinals_in(number))
  }

  var steps = List<Step>()
  for index, instruction in instructions {
    action = instruction.action_in(outline)
    inserted: List<Text> = if action is :insert(_, _) { instruction.numbers_given() } else { [] }
    own_numbers = inserted.map(number => {
      if times_given[ordinals_in(number)] == 1 { some(copy number) } else { none }
    })

    steps.push(Step { id: "{ordinance}#{index + 1}", ordinance, action, own_numbers })
  }

  steps
}

// The old section that the action is done to.
pub fn Action.target(self) -> Size? {
  match self {
    :insert(_, _) => none
    :repeal(section) | :move(section, _) | :replace(section, _) => section
  }
}

// Where the action puts a section.
pub fn Action.spot(self) -> Spot? {
  match self {
    :insert(_, spot) | :move(_, spot) => spot
    :repeal(_) | :replace(_, _) => none
  }
}

pub fn Action.put_at(edit self, new_spot: Spot) {
  match edit self {
    :insert(_, spot) | :move(_, spot) => spot = new_spot
    :repeal(_) | :replace(_, _) => panic("only an insertion or a move has a spot")
  }
}

// The old section that the spot is named by.
pub fn Spot.landmark(self) -> Size? {
  match self {
    :before(section) | :after(section) | :into(section) => section
    :end => none
    :numbered(parent, _) => parent
  }
}

// The old section that the spot is inside, or none at the top level.
pub fn Spot.parent(self, outline: Outline) -> Size? {
  match self {
    :before(section) | :after(section) => outline.parents[section]
    :into(section) => section
    :end => none
    :numbered(parent, _) => parent
  }
}
