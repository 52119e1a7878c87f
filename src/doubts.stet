// Tells a citation that plainly means sections of this code from one that only may. Rewriting
// "section 4 of the Vehicle Code" would change the law's wording, and passing over a real reference
// would break it, so a doubtful citation is never rewritten without a clerk.
import unicode
import ./citations { Citation, Item }
import ./law_names { LawNames }
import ./links { Link }
import ./scanning {
  any_word_end, is_digit_at, is_letter_at, punctuation_end, spaces_end, word_before,
}

pub type Doubt =
  | relative        // "subsection 2", which doesn't say of what
  | open_ended      // "section 4 et seq."
  | implied_range   // "between sections 4 and 9"
  | other_law       // "section 4 of the Vehicle Code"
  | unclear_number  // "raise the fee in section 4 to 10 dollars"

pub data Reading { citation: Citation, doubt: Doubt? }

// Whether the citations are the text's own, in order, with none overlapping the next.
pub spec fn are_read_from(text: [u8], readings: [Reading]) -> Bool {
  (every reading in readings { reading.citation.is_in(text) }) and every later in 0..readings.size {
    every earlier in 0..later {
      readings[earlier].citation.stop() <= readings[later].citation.start
    }
  }
}

// Returns each citation in the text, in order.
pub fn read_all(text: Str) -> List<Reading> {
  claim result.map(reading => reading.citation) == citations.find(text)
  claim are_read_from(text.bytes, result)

  found = citations.find(text)
  if found.is_empty() { return [] }

  laws = LawNames(text)
  var readings =
    found.map(citation => Reading { citation, doubt: doubt_about(text, citation, laws) })

  // In "section 4 and section 5 of the Act", what's said of one goes for the other.
  for next in 1..readings.size { share_doubt(text, edit readings, next - 1, next) }
  for next in reverse 1..readings.size { share_doubt(text, edit readings, next, next - 1) }
  readings
}

fn share_doubt(text: Str, edit readings: List<Reading>, from: Size, to: Size) {
  claim readings.size == old readings.size
  claim every index, reading in readings { reading.citation == (old readings)[index].citation }

  if readings[from].doubt != some(:other_law) or readings[to].doubt is not none { return }
  joiner_end = citations.joiner_end(text, readings[min(from, to)].citation.end())
  if joiner_end == readings[max(from, to)].citation.start { readings[to].doubt = :other_law }
}

// The first sign that's there gives the doubt, and so a question's reason. Those that may take in
// more sections come first, since only they have the meeting checked beyond the sections that are
// named. A plural with one number is the weakest of them, and gives way to a law that's right
// beside the citation, as in "sections 7 of the Vehicle Code".
fn doubt_about(text: Str, citation: Citation, laws: LawNames) -> Doubt? {
  (before, end) = (word_before(text, citation.start), citation.end())
  if is_relative(before, citation) {
    :relative
  } else if is_open_ended(text, end) {
    :open_ended
  } else if is_between(text, citation) {
    :implied_range
  } else if is_to_chapter(citation)
      or law_names.is_just_ahead(text, before, citation)
      or law_names.is_just_behind(text, end) {
    :other_law
  } else if is_lone_plural(citation) {
    :implied_range
  } else if laws.has_one_after(citation) {
    :other_law
  } else if has_unclear_number(text, citation) {
    :unclear_number
  } else {
    none
  }
}

// Returns whether a number with one part has "subsection" as its latest opening word.
fn is_relative(before: Str, citation: Citation) -> Bool {
  var is_subsection = is_sub(citation.keyword) or before.lower_ascii().ends_with("sub-")
  for item in citation.items {
    if item.own_keyword() is some(keyword) { is_subsection = is_sub(keyword) }
    if is_subsection and not item.first.contains(".") { return true }
  }

  false
}

fn is_sub(keyword: Str) -> Bool { keyword.lower_ascii().starts_with("sub") }

// Returns whether it implies a range, whatever other doubt there is about it.
pub fn implies_range(text: Str, citation: Citation) -> Bool {
  is_between(text, citation) or is_lone_plural(citation)
}

fn is_between(text: Str, citation: Citation) -> Bool {
  citation.items.size > 1 and citations.follows_between(text, citation.start)
}

// A plural with one number goes on in some way that wasn't understood.
fn is_lone_plural(citation: Citation) -> Bool {
  is_plural(citation.keyword) and citation.items is [only] and not only.is_range()
}

// `end` is where a citation ends.
pub fn is_open_ended(text: Str, end: Size) -> Bool {
  any_word_end(text, punctuation_end(text, end), citations.open_ends) is not none
}

fn is_to_chapter(citation: Citation) -> Bool {
  citations.chapter_words.any(word => citation.keyword.equals_no_case_ascii(word))
}

pub fn is_plural(keyword: Str) -> Bool {
  keyword == "§§" or keyword.lower_ascii().trim_suffix(".").ends_with("s")
}

fn has_unclear_number(text: Str, citation: Citation) -> Bool {
  has_odd_item(citation)
    or goes_on_when_closed(citation)
    or is_joined_to_word(citation)
    or may_end_in_amount(text, citation)
    or may_end_in_label(text, citation)
}

fn has_odd_item(citation: Citation) -> Bool {
  is_singular = not is_plural(citation.keyword)
  if is_singular and citation.items.size > 1 { return true }
  citation.items.any(
    item => has_odd_part(item) or (item.is_range() and is_odd_range(item, is_singular))
  )
}

// As in "4A", "4,000" or "4 through 9, except 6".
fn has_odd_part(item: Item) -> Bool {
  joiner = item.joiner.lower_ascii()
  is_lettered =
    [item.link, item.tail].any(suffix => suffix.get(0) is some(byte) and byte.is_letter())
  is_lettered or joiner == "," or joiner.contains("except") or joiner.contains("but")
}

// "section 4-9" may be one number in another scheme, and "sections 2.1-3" may be short for 2.1-2.3.
fn is_odd_range(item: Item, is_singular: Bool) -> Bool {
  link = Link(item)
  if link.leads_to_chapter() { return true }
  if not is_singular and item.first.count(".") == item.last.count(".") { return false }
  not link.says_through() and not link.repeats_section()
}

// As in "sections 4 and 5, 2 or 3 dogs", where the list seems to be over at the 5.
fn goes_on_when_closed(citation: Citation) -> Bool {
  closing = citation.items.find_where(item => item.joiner.bytes.any(byte => byte.is_letter()))
  citation.items[(closing else return false) + 1..].any(item => item.joiner[0] is ',' | ';')
}

// As in "example.org/section7.html". "§7" and "Sec.7" are usual ways to cite a section.
fn is_joined_to_word(citation: Citation) -> Bool {
  citation.gap.is_empty() and citation.keyword.lower_ascii().contains("section")
}

const units: List<Text> = [
  "%", "percent", "dollars", "cents", "minutes", "hours", "days", "weeks", "months", "years",
  "business", "calendar", "working", "inches", "feet", "miles", "acres", "square", "or more",
]

const hyphens: List<Text> = ["-", "\u{2010}", "\u{2011}"]

// As in "this section 10 days before", "sections 4 and 5, 30 notices" or "sections 4 and 10-day
// notices", or where the last number runs on, as in "4-2-1" or "4:2".
fn may_end_in_amount(text: Str, citation: Citation) -> Bool {
  end = citation.end()
  if text.get(end) is some('-' | ':' | '/') and is_digit_at(text, end + 1) { return true }
  if any_word_end(text, end, hyphens) is some(rest) and is_letter_at(text, rest) { return true }

  (last, next) = (citation.items[citation.items.size - 1], spaces_end(text, end))
  any_word_end(text, next, units) is not none
    or (is_letter_at(text, next) and unicode.trim(last.joiner) is "," | ";")
}

// The last number starts a line, and may be the next paragraph's, as in "2. Littering".
fn may_end_in_label(text: Str, citation: Citation) -> Bool {
  last = citation.items[citation.items.size - 1]
  ahead = if citation.items.size == 1 and not last.is_range() { citation.gap } else { last.joiner }
  ahead.has('\n') and (ahead.has(';') or text.get(citation.end()) is some('.' | ')'))
}
