// Finds the citations in a passage of prose, such as "sections 4 through 9 and 12(a)". As in
// scanning.stet, each function named `…_end` says where something that begins at `at` ends.
import ./scanning {
  after_marks, any_word_end, comma_end, is_digit_at, letters, spaced_word_end, spaces_end,
  word_before, word_end,
}

// One section or one range in a citation. Its parts, in this order, are exactly its words.
pub data Item {
  joiner: Text = "",  // such as ", and " or " and section ", or nothing for the first item
  first: Text,
  link: Text = "",  // such as " through " or "(b) to section ", or nothing if this isn't a range
  last: Text = "",
  tail: Text = "",  // such as "(a)" or ", inclusive"
}

pub fn Item.is_range(self) -> Bool { not @last.is_empty() }

pub fn Item.last_number(self) -> Str {
  if @is_range() { @last } else { @first }
}

// Returns the opening word that its joiner ends with, as " and section " does, if there is one.
pub fn Item.own_keyword(self) -> Str? {
  start = try joiner_end(@joiner, 0)
  @joiner[start..try any_word_end(@joiner, start, keywords)]
}

// Returns each of its numbers that's directly followed by a whole number in brackets, as in "5(2)".
pub fn Item.with_numbered_parts(self) -> List<Text> {
  var numbers = List<Text>()
  if starts_with_numbered_part(@link) { numbers.push(@first) }
  if starts_with_numbered_part(@tail) { numbers.push(@last_number()) }
  numbers
}

fn starts_with_numbered_part(suffix: Str) -> Bool {
  part = suffix.strip_prefix("(")?.cut(')').0 else return false
  not part.is_empty() and part.bytes.all(byte => byte.is_digit())
}

// `keyword` is the opening word, such as "Sections", and `gap` is any space that follows it.
pub data Citation { start: Size, keyword: Text, gap: Text, items: List<Item> }

spec fn Item.spelling(self) -> [u8] {
  @joiner.bytes + @first.bytes + @link.bytes + @last.bytes + @tail.bytes
}

pub spec fn Citation.spelling(self) -> [u8] {
  @keyword.bytes + @gap.bytes + @items.flat_map(item => item.spelling())
}

pub spec fn Citation.stop(self) -> Int { @start + @spelling().size }

// Whether the citation's words are the text's own, at its place.
pub spec fn Citation.is_in(self, text: [u8]) -> Bool {
  @stop() <= text.size and text[@start..@stop()] == @spelling()
}

pub fn Citation.numbers(self) -> List<Text> {
  @items.flat_map(item => [item.first, item.last]).filter(number => not number.is_empty())
}

pub fn Citation.words(self) -> Text {
  claim result.bytes == @spelling()

  var words = @keyword + @gap
  for item in @items {
    words.add("{item.joiner}{item.first}{item.link}{item.last}{item.tail}")
  }

  words
}

pub fn Citation.end(self) -> Size {
  claim result == @stop()

  @start + @words().size
}

// The opening words. In each list here, a longer word comes before any that it starts with.
pub const section_words: List<Text> = [
  "sections", "section", "subsections", "subsection", "secs.", "sec.", "secs", "sec", "§§", "§",
]

pub const chapter_words: List<Text> = ["chapters", "chapter", "articles", "article"]
const keywords: List<Text> = section_words + chapter_words

pub const through_words: List<Text> = ["through and including", "through", "thru"]
pub const range_words: List<Text> = through_words + ["to and including", "to", "-", "–", "—"]

// Between two numbers, as in "4--9" or "4 up to 9", these only may make a range.
pub const loose_range_words: List<Text> = [
  "--",
  "\u{2010}",
  "\u{2011}",
  "\u{2012}",
  "\u{2212}",
  "up to and including",
  "up to",
]

// Between two parts of a section, as in "7(a)--(c)", they can only make a span.
pub const span_words: List<Text> = loose_range_words + range_words

pub const list_words: List<Text> = [
  "and/or", "and", "or", "nor", "&", "except", "but not", "as well as",
]

// After a citation, these take in the sections that follow it, even from inside its own brackets.
const sure_open_ends: List<Text> = ["et seq", "et. seq", "and following"]

// The others only do so outside brackets, where they can't be a part or a title, as in "7(ff)".
pub const open_ends: List<Text> = sure_open_ends + ["ff", "and after", "onward", "onwards"]

pub fn find(text: Str) -> List<Citation> {
  claim every citation in result { citation.is_in(text.bytes) }

  // They're in order, and don't overlap.
  claim every later in 0..result.size {
    every earlier in 0..later { result[earlier].stop() <= result[later].start }
  }

  var found = List<Citation>(), at = 0
  while at < text.size {
    if may_start_citation(text, at) and citation_at(text, at) is some(citation) {
      at = citation.end()
      found.push(citation)
    } else {
      at += 1
    }
  }

  found
}

// The first byte of "§".
const latin_lead: u8 = 0xC2

fn may_start_citation(text: Str, at: Size) -> Bool {
  if text[at] == latin_lead { return true }
  text[at].lower_ascii() is 's' | 'c' | 'a' and not (at > 0 and text[at - 1].is_letter())
}

fn citation_at(text: Str, start: Size) -> Citation? {
  claim if result is some(citation) { citation.start == start and citation.is_in(text.bytes) }

  keyword_end = try any_word_end(text, start, keywords)
  gap_end = spaces_end(text, keyword_end)
  var items: List<Item> = [try item_at(text, gap_end, gap_end)], at = gap_end + items[0].size()
  while listed_number_start(text, start, at, items.size) is some(next)
      and item_at(text, at, next) is some(item) {
    invariant gap_end <= at <= text.size
    invariant text.bytes[gap_end..at] == items.flat_map(earlier => earlier.spelling())

    at += item.size()
    items.push(item)
  }

  Citation { start, keyword: text[start..keyword_end], gap: text[keyword_end..gap_end], items }
}

// The citation begins at `start`, and has `count` items up to `at`. "Between section 4 and section
// 9" is one citation, so there the second number may have an opening word of its own.
fn listed_number_start(text: Str, start: Size, at: Size, count: Size) -> Size? {
  next = try joiner_end(text, at)
  keyword_end = any_word_end(text, next, keywords) else return next
  is_far_end = count == 1
    and any_word_end(text, comma_end(text, at), and_words) is not none
    and follows_between(text, start)

  if is_far_end { spaces_end(text, keyword_end) } else { next }
}

const and_words: List<Text> = ["and", "&"]

pub fn follows_between(text: Str, start: Size) -> Bool {
  after_marks(word_before(text, start)).equals_no_case_ascii("between")
}

fn Item.size(self) -> Size {
  @joiner.size + @first.size + @link.size + @last.size + @tail.size
}

// The item's joiner begins at `start`, and its first number at `at`.
fn item_at(text: Str, start: Size, at: Size) -> Item? {
  claim if result is some(item) {
    start + item.spelling().size <= text.size
      and text.bytes[start..start + item.spelling().size] == item.spelling()
  }

  first_end = try number_end(text, at)
  var item = Item { joiner: text[start..at], first: text[at..first_end] }, tail_start = first_end
  if link_end(text, suffix_end(text, first_end), range_words) is some(last_start)
      and number_end(text, last_start) is some(last_end) {
    item.link = text[first_end..last_start]
    item.last = text[last_start..last_end]
    tail_start = last_end
  }

  end = suffix_end(text, tail_start)
  item.tail = text[tail_start..if item.is_range() { inclusive_end(text, end) } else { end }]
  item
}

// Returns where the next number would start, if a range or a list went on from the one that ends at
// `at`.
pub fn next_number_start(text: Str, at: Size) -> Size? {
  end = suffix_end(text, at)
  link_end(text, end, span_words) else joiner_end(text, inclusive_end(text, end))
}

// A blank, as in "section ___", counts as a number that no section has.
pub fn number_end(text: Str, at: Size) -> Size? {
  claim if result is some(end) { at <= end }

  if text.bytes[at..].starts_with("__") { return text.bytes.skip(at, "_") }
  if not is_digit_at(text, at) { return none }

  var end = at
  while is_digit_at(text, end) or (text.get(end) == '.' and is_digit_at(text, end + 1)) { end += 1 }
  end
}

// What follows a number and belongs to it, as in "4A", "4(a)(1)", "4(a) and (b)", "4(a)-(c)" or
// "4 (Permits)".
pub fn suffix_end(text: Str, at: Size) -> Size {
  var end = text.bytes.skip(at, letters)
  loop {
    open = joiner_end(text, end) else spaces_end(text, end)
    end = brackets_end(text, open) else return end
    while span_end(text, end) is some(after) { end = after }
  }
}

// The rest of a span of parts, such as " through (c)(2), inclusive".
fn span_end(text: Str, at: Size) -> Size? {
  var end = try brackets_end(text, try link_end(text, at, span_words))
  while brackets_end(text, end) is some(after) { end = after }
  inclusive_end(text, end)
}

fn inclusive_end(text: Str, at: Size) -> Size {
  word_end(text, comma_end(text, at), "inclusive") else at
}

const longest_bracket = 120

// Brackets that hold a blank, or both words and digits, may have a citation of their own, so they
// don't count. Nor does "(et seq.)".
fn brackets_end(text: Str, at: Size) -> Size? {
  if text.get(at) != '(' { return none }
  size = try text.bytes[at..].first_items(longest_bracket).find(')')
  inside = text.bytes[at + 1..at + size]
  if inside.contains("__") or any_word_end(text, at + 1, sure_open_ends) is not none { return none }

  is_mixed = inside.any(byte => byte.is_digit()) and not inside.all(byte => byte.is_digit())
  if is_mixed and numbered_span_end(text, at) != at + size { return none }
  at + size + 1
}

// As in "7(1-3)", up to the closing bracket. After a space, those could be sections or years.
fn numbered_span_end(text: Str, at: Size) -> Size? {
  if text[at - 1] is not ')' | '0'..='9' { return none }
  number_end(text, try link_end(text, try number_end(text, at + 1), span_words))
}

// A link may repeat the opening word, as in " through section ".
fn link_end(text: Str, at: Size, links: [Text]) -> Size? {
  end = try spaced_word_end(text, at, links)
  spaces_end(text, any_word_end(text, end, keywords) else end)
}

pub fn joiner_end(text: Str, at: Size) -> Size? {
  start = comma_end(text, at)
  if any_word_end(text, start, list_words) is some(end) { return spaces_end(text, end) }
  if text.get(at) is some(',' | ';') { start } else { none }
}
