// Finds the words that suggest that a citation isn't to this code. They may be just ahead of it, as
// in "Vehicle Code section 4", just behind it, as in "section 4 of the Act", or a few words on, as
// in "section 7, Government Code".
import unicode
import ./citations { Citation }
import ./scanning {
  after_marks, any_word_end, ends_sentence, is_capitals, is_digit_at, letters, longest_word,
  punctuation_end, spaces_end, word_before,
}

// These name a law on either side of a citation.
const laws: List<Text> = ["act", "charter", "code", "constitution", "statutes"]

// A word that's just ahead of a citation is about it, so more of them count there, in any case.
const names_ahead: List<Text> = laws + [
  "former", "formerly", "law", "laws", "ord", "ordinance", "regulation", "regulations",
  "resolution", "rules", "stat", "statute", "ann",
]

// One that's a few words on needs a capital. A land survey has "Section 7, Township 4 North".
const names_after: List<Text> = laws + ["township"]

const this_code: List<Text> = [
  "this code",
  "the city code",
  "the municipal code",
  "this municipal code",
]

// `before` is the word that's just ahead of the citation.
pub fn is_just_ahead(text: Str, before: Str, citation: Citation) -> Bool {
  names_law(before, citation.keyword)
    or names_law(after_marks(before), citation.keyword)
    or follows_numbered_law(text, citation.start)
}

// As in "Vehicle Code section 4", "42 U.S.C. § 4", "Article I, Section 8" or "Ord. 12, § 3".
fn names_law(before: Str, keyword: Str) -> Bool {
  is_abbreviation = before.count(".") > 1 or before.lower_ascii() is "ord." | "stat." | "ann."
  starts_sentence = keyword[0] is 'A'..='Z' and before.ends_with(".") and not is_abbreviation
  is_label = before.starts_with("(") and before.ends_with(")") and before.size <= 4
  if starts_sentence or is_label or before == "A" { return false }
  if before.ends_with("-") { return true }

  word = before.trim_chars(punctuation)
  is_in_capitals = is_capitals(word) and (is_abbreviation or not is_capitals(keyword))
  is_numbered_law = keyword.starts_with("§") and word.bytes.last() is some(end) and end.is_digit()
  names_ahead.has(word.lower_ascii()) or is_in_capitals or is_numbered_law
}

// As in "Ord. 12, Sec. 3" or "Resolution No. 27-1, section 3".
fn follows_numbered_law(text: Str, start: Size) -> Bool {
  number = word_before(text, start).trim_suffix(",")
  if not is_digit_at(number, max(number.size - 1, 0)) { return false }

  words = unicode
    .split_where(text[..start].last_bytes(2 * longest_word), char => char.is_space())
    .map(word => word.trim_chars(punctuation).lower_ascii())
    .filter(word => word != "" and after_marks(word) != "no")

  words is [.., law, _] and names_ahead.has(after_marks(law))
}

const punctuation = ascii_set("(),.")

const belonging_words: List<Text> = ["of", "thereof"]
const of_this_code: List<Text> = this_code.map(name => "of {name}")

// `end` is where a citation ends.
pub fn is_just_behind(text: Str, end: Size) -> Bool {
  next = punctuation_end(text, end)
  any_word_end(text, next, belonging_words) is not none
    and any_word_end(text, next, of_this_code) is none
}

const words_in_reach = 6

// The name at `start` is among the next words of anything that ends between `reach` and there.
data Mention { reach: Size, start: Size }

pub type LawNames { mentions: List<Mention> }

// White space separates words, and each has a letter or a digit.
pub fn LawNames.new(text: Str) -> LawNames {
  if not has_name(text) { return LawNames { mentions: [] } }

  var mentions = List<Mention>(), word_starts = List<Size>(), is_in_word = false
  var sentence_start = 0, this_code_end = 0, at = 0
  while at < text.size {
    byte = text[at]
    if not byte.is_letter() and not byte.is_digit() {
      if ends_sentence(text, at) { sentence_start = at + 1 }
      end = spaces_end(text, at)
      if end > at { is_in_word = false }
      at = max(end, at + 1)
      continue
    }

    if not is_in_word { word_starts.push(at) }
    is_in_word = true
    if byte is 't' | 'T' and any_word_end(text, at, this_code) is some(end) { this_code_end = end }
    if at >= this_code_end and is_name_at(text, at) {
      too_far = word_starts.get(word_starts.size - 1 - words_in_reach)
      reach = if too_far is some(word) { max(word + 1, sentence_start) } else { sentence_start }
      mentions.push(Mention { reach, start: at })
    }

    at = max(text.bytes.skip(at, letters), at + 1)
  }

  LawNames { mentions }
}

// Most passages have none, and this is much quicker than counting their words.
fn has_name(text: Str) -> Bool {
  for at in 0..text.size {
    if is_name_at(text, at) { return true }
  }

  false
}

fn is_name_at(text: Str, at: Size) -> Bool {
  text[at] is 'A'..='Z' and any_word_end(text, at, names_after) is not none
}

// A name in the citation's own brackets counts too, as in "section 7 (Government Code)".
pub fn LawNames.has_one_after(self, citation: Citation) -> Bool {
  next = @mentions.partition_point(mention => mention.start < citation.start)
  @mentions.get(next) is some(mention) and mention.reach <= citation.end()
}
