// Says what the words of a range make of it, as in "4 through 9" or "4 to section 9, inclusive".
import ./citations { chapter_words, Item, section_words, through_words }

// A range's own words, in lower case. Any letters that are joined to its numbers are among them,
// since those may be a word that has lost its space, as in "9inclusive".
pub type Link { words: Text }

// What's in brackets is left out. A span of parts, as in "4(a) through (c) to 10", has a range word
// of its own.
pub fn Link.new(range: Item) -> Link {
  between = range.link.cut_last(')').1 else range.link
  Link { words: "{between}{range.tail.cut('(').0}".lower_ascii() }
}

fn Link.has_any(self, words: [Text]) -> Bool { words.any(word => @words.contains(word)) }

// Unlike "to" or a dash, this can only make a range.
pub fn Link.says_through(self) -> Bool { @has_any(through_words) }

// As in "section 4 through section 9".
pub fn Link.repeats_section(self) -> Bool { @has_any(section_words) }

// As in "apply section 4 to chapter 9".
pub fn Link.leads_to_chapter(self) -> Bool { @has_any(chapter_words) }

// "Including", "inclusive" and "included" all start with this.
const inclusive_stem = "inclu"

// "A reference in section 4 to section 9" is no range at all.
pub fn Link.may_join_two_references(self) -> Bool {
  @words.contains("to") and @repeats_section() and not @words.contains(inclusive_stem)
}
