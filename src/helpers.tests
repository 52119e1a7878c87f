// Short ways to write outlines and instructions in tests.
import ./ordinances { Insert, Instruction, Move, NewSection, Place, Repeal, Replace, steps_of }
import ./outline { Outline }
import ./renumbering { renumber, Renumbering }

// Takes the numbers with spaces between them, as in "1 1.1 2".
pub fn outline_of(numbers: Str) -> Outline {
  Outline(outline.depths_of(numbers.words().map(number => copy number)))
}

// Each single space ends a number, so a test can give an empty one.
pub fn fixed_outline_of(numbers: Str) -> Outline {
  (depths, parts) = outline.read_fixed(numbers.split(' ').map(number => copy number))
  Outline(depths, parts)
}

pub const fixed_numbers = "6 6.04 6.04.010 6.04.020 6.04.030 6.04.040 6.08 6.08.010 9"

// Applies the instructions to a fixed code with those numbers.
pub fn fixed_change_of(instructions: [Instruction]) -> Renumbering {
  before = fixed_outline_of(fixed_numbers)
  renumber(before, steps_of("a", instructions, before))
}

pub fn insert_as(number: Str) -> Instruction { insert(:numbered(number)) }

// Inserts a section with these subsections, all with the same text.
pub fn insert_with(number: Str, subsections: [Text], text: Str = "New.") -> Instruction {
  inside = subsections.map(given => NewSection { text, number: given })
  :insert(Insert { at: :numbered(number), section: NewSection { text, subsections: inside } })
}

pub fn move_as(section: Str, number: Str) -> Instruction { move(section, :numbered(number)) }

// Applies the instructions to ten sections, of which 2 and 5 have subsections.
pub fn change_of(instructions: [Instruction]) -> Renumbering {
  before = outline_of("1 2 2.1 2.2 2.3 3 4 5 5.1 5.2 6 7 8 9 10")
  renumber(before, steps_of("a", instructions, before))
}

pub fn insert(at: Place, text: Str = "New.") -> Instruction {
  :insert(Insert { at, section: NewSection { text } })
}

pub fn repeal(section: Str) -> Instruction { :repeal(Repeal { section }) }

pub fn move(section: Str, to: Place) -> Instruction { :move(Move { section, to }) }

pub fn reword(section: Str, text: Str = "Replaced.") -> Instruction {
  :replace(Replace { section, heading: "", text })
}
