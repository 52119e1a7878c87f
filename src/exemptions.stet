// Phrases that look like references and aren't, such as "Section 8 housing". The chief clerk lists
// them, and a citation inside one is then just wording.
import unicode
import ./citations { Citation }

const longest_phrase = 200

pub type Phrase = Text where it.size <= longest_phrase

// A bare "section 8" won't do, since it would hide every real reference to that section.
pub fn is_usable(phrase: Str) -> Bool {
  found = citations.find(phrase)
  first = found.first() else return false
  around = phrase[..first.start] + phrase[found[found.size - 1].end()..]
  around.bytes.any(byte => byte.is_letter())
}

// A phrase's words on either side of the first number that it cites.
data Surroundings { before: Text, after: Text }

pub type Exemptions { by_number: Map<Text, List<Surroundings>> }

pub fn Exemptions.new(phrases: [Text]) -> Exemptions {
  var by_number = Map<Text, List<Surroundings>>()
  for phrase in phrases {
    Citation { start, keyword, gap, items } = citations.find(phrase).first() else continue
    (at, number) = (start + keyword.size + gap.size, items[0].first)
    around = Surroundings { before: phrase[..at], after: phrase[at + number.size..] }
    by_number.get_or_insert(number, []).push(around)
  }

  Exemptions { by_number }
}

// Where a phrase is in a passage. "Section 8 aid" is in "Section 8 aids" too, but not in whole
// words.
data Match { start: Size, end: Size, is_whole: Bool }

// A passage's matches, in order of their starts.
pub type Matches { found: List<Match> }

const number_starts = ascii_set("0123456789_")

// A phrase has to match exactly, including its case. "Section 8" doesn't match in "Section 8.1".
pub fn Exemptions.matches_in(self, text: Str) -> Matches {
  if @by_number.is_empty() { return Matches { found: [] } }

  var found = List<Match>(), at = 0
  while text.bytes[at..].find_in(number_starts) is some(offset) {
    start = at + offset
    at = citations.number_end(text, start) else start + 1
    candidates = @by_number.get(text[start..at]) else continue
    found.append(candidates.filter_map(around => match_around(text, start, at, around)))
  }

  found.sort_by(it => it.start)
  Matches { found }
}

fn match_around(text: Str, number_start: Size, number_end: Size, around: Surroundings) -> Match? {
  start = try text[..number_start].strip_suffix(around.before)?.size
  end = text.size - try text[number_end..].strip_prefix(around.after)?.size
  Match { start, end, is_whole: not is_inside_word(text, start) and not is_inside_word(text, end) }
}

// Returns whether the citation is exempt, since its opening word and all of its numbers lie in one
// phrase. Its last brackets needn't.
pub fn Matches.cover(self, citation: Citation) -> Bool {
  @overlapping(citation).any(it => it.is_whole and it.holds(citation))
}

// The same, even if the phrase starts or stops inside a word.
pub fn Matches.may_cover(self, citation: Citation) -> Bool {
  @overlapping(citation).any(it => it.holds(citation))
}

// Returns whether any of the citation's words are a phrase's.
pub fn Matches.touch(self, citation: Citation) -> Bool { not @overlapping(citation).is_empty() }

fn Matches.overlapping(self, citation: Citation) -> List<Match> {
  if @found.is_empty() { return [] }

  end = citation.end()
  from = @found.partition_point(it => it.start + longest_phrase <= citation.start)
  to = @found.partition_point(it => it.start < end)
  @found[from..to].filter(it => it.end > citation.start)
}

fn Match.holds(self, citation: Citation) -> Bool {
  @start <= citation.start
    and citation.end() - citation.items[citation.items.size - 1].tail.size <= @end
}

fn is_inside_word(text: Str, at: Int) -> Bool {
  // No character takes more than 4 bytes.
  [text[..at].last_bytes(4).char_list().last(), text[at..].first_bytes(4).char_list().first()].all(
    side => side is some(char) and (unicode.is_letter(char) or char.is_digit())
  )
}
