// Short ways to write outlines and instructions in tests.
import ./ordinances { Insert, Instruction, Move, NewSection, Place, Repeal, Replace, steps_of }
import ./outline { Outline }
import ./renumbering { renumber, Renumbering }

// Takes the numbers with spaces between them, as in "1 1.1 2".
pub fn outline_of(numbers: Str) -> Outline {
  Outline(outline.depths_of(numbers.words().map(number => copy number)))
}

// Applies the instructions to ten sections, of which 2 and 5 have subsections.
pub fn change_of(instructions: [Instruction]) -> Renumbering {
  before = outline_of("1 2 2.1 2.2 2.3 3 4 5 5.1 5.2 6 7 8 9 10")
  renumber(before, steps_of("a", instructions, before))
}

pub fn insert(at: Place, text: Str = "New.") -> Instruction {
  :insert(Insert { at, section: NewSection { text } })
}

pub fn repeal(section: Str) -> Instruction { :repeal(Repeal { section }) }

pub fn move(section: Str, to: Place) -> Instruction { :move(Move { section, to }) }

pub fn reword(section: Str, text: Str = "Replaced.") -> Instruction {
  :replace(Replace { section, heading: "", text })
}
