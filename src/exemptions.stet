// Phrases that look like references and aren't, such as "Section 8 housing". The chief clerk lists
// them, and a citation inside one is then just wording.
import unicode
import ./citations { Citation }

pub type Phrase = Text where it.size <= 200

// A bare "section 8" won't do, since it would hide every real reference to that section.
pub fn is_usable(phrase: Str) -> Bool {
  found = citations.find(phrase)
  first = found.first() else return false
  around = phrase[..first.start] + phrase[found[found.size - 1].end()..]
  around.bytes.any(byte => byte.is_letter())
}

data Surroundings { before: Text, after: Text }

pub type Exemptions { by_citation: Map<Text, List<Surroundings>> }

pub fn Exemptions.new(phrases: [Text]) -> Exemptions {
  var by_citation = Map<Text, List<Surroundings>>()
  for phrase in phrases {
    for citation in citations.find(phrase) {
      around = Surroundings { before: phrase[..citation.start], after: phrase[citation.end()..] }
      by_citation.get_or_insert(citation.words(), []).push(around)
    }
  }

  Exemptions { by_citation }
}

// The phrase has to match exactly, including its case, and in whole words.
pub fn Exemptions.covers(self, text: Str, citation: Citation) -> Bool {
  @phrases_around(text, citation)
    .any(((start, end)) => not is_inside_word(text, start) and not is_inside_word(text, end))
}

// This also holds if a phrase stops inside a word, as "Section 8 aid" does in "Section 8 aids".
pub fn Exemptions.may_cover(self, text: Str, citation: Citation) -> Bool {
  not @phrases_around(text, citation).is_empty()
}

// Returns the start and the end of each phrase that the citation is in.
fn Exemptions.phrases_around(self, text: Str, citation: Citation) -> List<(Int, Int)> {
  candidates = @by_citation.get(citation.words()) else return []
  (before, after) = (text[..citation.start], text[citation.end()..])
  candidates.filter_map(around => {
    if not before.ends_with(around.before) or not after.starts_with(around.after) { return none }
    (before.size - around.before.size, text.size - after.size + around.after.size)
  })
}

fn is_inside_word(text: Str, at: Int) -> Bool {
  // No character takes more than 4 bytes.
  [text[..at].last_bytes(4).char_list().last(), text[at..].first_bytes(4).char_list().first()].all(
    side => side is some(char) and (unicode.is_letter(char) or char.is_digit())
  )
}
