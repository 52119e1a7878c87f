// A city code, as it stands in one edition.
import ./outline { Outline }

pub type Heading = Text where it.size <= 1_000
pub type Body = Text where it.size <= 1_000_000

// What a section says, apart from its number and its subsections.
pub data Wording { heading: Text, text: Text }

// There's one wording for each position in the outline.
pub data Code { outline: Outline, wordings: List<Wording> }
