// Phrases that look like references and aren't, such as "Section 8 housing". The chief clerk lists
// them, and a citation inside one is then just wording.
import ./citations { Citation }

pub type Phrase = Text where it.size <= 200

// A bare "section 8" won't do, since it would hide every real reference to that section.
pub fn is_usable(phrase: Str) -> Bool {
  found = citations.find(phrase)
  first = found.first() else return false
  around = phrase[..first.start] + phrase[found[found.size - 1].end()..]
  around.bytes.any(byte => byte.is_letter())
}

data Surroundings { before: Text, after: Text }

pub type Exemptions { by_citation: Map<Text, List<Surroundings>> }

pub fn Exemptions.new(phrases: [Text]) -> Exemptions {
  var by_citation = Map<Text, List<Surroundings>>()
  for phrase in phrases {
    for citation in citations.find(phrase) {
      around = Surroundings { before: phrase[..citation.start], after: phrase[citation.end()..] }
      by_citation.get_or_insert(citation.words(), []).push(around)
    }
  }

  Exemptions { by_citation }
}

// The phrase has to match exactly, including its case.
pub fn Exemptions.covers(self, text: Str, citation: Citation) -> Bool {
  candidates = @by_citation.get(citation.words()) else return false
  (before, after) = (text[..citation.start], text[citation.end()..])
  candidates.any(around => before.ends_with(around.before) and after.starts_with(around.after))
}
