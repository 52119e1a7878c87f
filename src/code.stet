// A city code, as it stands in one edition.
import json { Json }
import ./outline { Outline }

pub type Heading = Text where it.size <= 1_000
pub type Body = Text where it.size <= 1_000_000

// What a section says, apart from its number and its subsections.
pub data Wording { heading: Text, text: Text }

// There's one wording for each position in the outline.
pub data Code { outline: Outline, wordings: List<Wording> }

// Returns the code for people to read, with a blank line between sections.
pub fn Code.plain_text(self) -> Text {
  var text = ""
  for position, wording in @wordings {
    if position > 0 { text.add("\n") }
    text.add(@outline.numbers[position])
    if not wording.heading.is_empty() { text.add(" {wording.heading}") }
    text.add("\n")
    if not wording.text.is_empty() { text.add("{wording.text}\n") }
  }

  text
}

pub data Section is Json { number: Text, heading: Text, text: Text }

pub fn Code.sections(self) -> List<Section> {
  List.filled_by(@wordings.size, position => {
    Wording { heading, text } = @wordings[position]
    Section { number: @outline.numbers[position], heading, text }
  })
}
