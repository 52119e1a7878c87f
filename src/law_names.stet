// Finds the words that suggest that a citation shortly before them isn't to this code, as in
// "section 7, Government Code" or "Section 7, Township 4 North".
import ./citations { Citation }
import ./scanning { any_word_end, ends_sentence, letters, spaces_end }

const names: List<Text> = ["act", "code", "charter", "constitution", "statutes", "township"]

pub const this_code: List<Text> = [
  "this code",
  "the city code",
  "the municipal code",
  "this municipal code",
]

const words_ahead = 6

// The name at `start` is among the next words of anything that ends between `reach` and there.
data Mention { reach: Size, start: Size }

pub type LawNames { mentions: List<Mention> }

// White space separates words, and each has a letter or a digit.
pub fn LawNames.new(text: Str) -> LawNames {
  if not has_name(text) { return LawNames { mentions: [] } }

  var mentions = List<Mention>(), word_starts = List<Size>(), is_in_word = false
  var sentence_start = 0, this_code_end = 0, at = 0
  while at < text.size {
    byte = text[at]
    if not byte.is_letter() and not byte.is_digit() {
      if ends_sentence(text, at) { sentence_start = at + 1 }
      end = spaces_end(text, at)
      if end > at { is_in_word = false }
      at = max(end, at + 1)
      continue
    }

    if not is_in_word { word_starts.push(at) }
    is_in_word = true
    if byte is 't' | 'T' and any_word_end(text, at, this_code) is some(end) { this_code_end = end }
    if at >= this_code_end and is_name_at(text, at) {
      too_far = word_starts.get(word_starts.size - 1 - words_ahead)
      reach = if too_far is some(word) { max(word + 1, sentence_start) } else { sentence_start }
      mentions.push(Mention { reach, start: at })
    }

    at = max(text.bytes.skip(at, letters), at + 1)
  }

  LawNames { mentions }
}

// Most passages have none, and this is much quicker than counting their words.
fn has_name(text: Str) -> Bool {
  for at in 0..text.size {
    if is_name_at(text, at) { return true }
  }

  false
}

fn is_name_at(text: Str, at: Size) -> Bool {
  text[at] is 'A'..='Z' and any_word_end(text, at, names) is not none
}

// A name in the citation's own brackets counts too, as in "section 7 (Government Code)".
pub fn LawNames.has_one_after(self, citation: Citation) -> Bool {
  next = @mentions.partition_point(mention => mention.start < citation.start)
  @mentions.get(next) is some(mention) and mention.reach <= citation.end()
}
