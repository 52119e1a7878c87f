// Short ways to write outlines and instructions in tests.
import ./ordinances { Insert, Instruction, Move, NewSection, Place, Repeal, Replace }
import ./outline { Outline }

// Takes the numbers with spaces between them, as in "1 1.1 2".
pub fn outline_of(numbers: Str) -> Outline {
  Outline(outline.depths_of(numbers.words().map(number => copy number)))
}

pub fn insert(at: Place, text: Str = "New.") -> Instruction {
  :insert(Insert { at, section: NewSection { text } })
}

pub fn repeal(section: Str) -> Instruction { :repeal(Repeal { section }) }

pub fn move(section: Str, to: Place) -> Instruction { :move(Move { section, to }) }

pub fn reword(section: Str, text: Str = "Replaced.") -> Instruction {
  :replace(Replace { section, heading: "", text })
}
