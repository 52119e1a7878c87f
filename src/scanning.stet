// Steps over the spaces, marks and words of a passage, forward or backward. It knows nothing of
// citations. Each function named `…_end` says where something that begins at `at` ends, and each
// `…_start` says where something that ends at `end` begins.
import unicode

pub const letters = ascii_set_where(byte => byte.is_letter())

pub fn is_digit_at(text: Str, at: Size) -> Bool { text.get(at) is some(byte) and byte.is_digit() }

pub fn is_letter_at(text: Str, at: Size) -> Bool { text.get(at) is some(byte) and byte.is_letter() }

pub fn is_capitals(word: Str) -> Bool {
  word.bytes.any(byte => byte.is_letter()) and word == word.upper_ascii()
}

// A bracket, a quotation mark or a dash.
fn is_mark(char: Char) -> Bool {
  char is '"' | '\'' | '`' | '<' | '>' | '\u{2212}'
    or unicode.category(char) is :open_punctuation | :close_punctuation | :initial_punctuation
      | :final_punctuation | :dash_punctuation
}

// Returns whether there's a full stop at `at`, with white space after it.
pub fn ends_sentence(text: Str, at: Size) -> Bool {
  text[at] == '.' and spaces_end(text, at + 1) > at + 1
}

pub fn spaces_end(text: Str, at: Size) -> Size {
  var end = at
  while text.bytes.decode_char(end) is some((char, size)) and char.is_space() { end += size }
  end
}

// Passes over a comma or a semicolon, if there is one, and any spaces.
pub fn comma_end(text: Str, at: Size) -> Size {
  spaces_end(text, if text.get(at) is some(',' | ';') { at + 1 } else { at })
}

// The same, and then any marks that are just ahead of the next word.
pub fn punctuation_end(text: Str, at: Size) -> Size {
  start = comma_end(text, at)
  start + unicode.split_prefix_where(text[start..], char => is_mark(char)).0.size
}

// Case is ignored, and a space in `words` stands for any spaces.
pub fn word_end(text: Str, at: Size, words: Str) -> Size? {
  var end = at
  for byte in words.bytes {
    if byte == ' ' {
      end = spaces_end(text, end)
    } else if text.get(end) is some(found) and found.lower_ascii() == byte {
      end += 1
    } else {
      return none
    }
  }

  runs_on = text[end - 1].is_letter() and text.get(end) is some(next) and next.is_letter()
  if runs_on { none } else { end }
}

pub fn any_word_end(text: Str, at: Size, words: [Text]) -> Size? {
  for word in words {
    if word_end(text, at, word) is some(end) { return end }
  }

  none
}

// One of the words, with any spaces on either side of it.
pub fn spaced_word_end(text: Str, at: Size, words: [Text]) -> Size? {
  spaces_end(text, try any_word_end(text, spaces_end(text, at), words))
}

fn spaces_start(text: Str, end: Size) -> Size {
  unicode.split_suffix_where(text[..end], char => char.is_space()).0.size
}

// The same as `word_end`, but backward from `end`.
fn word_start(text: Str, end: Size, words: Str) -> Size? {
  var start = end
  for byte in reverse words.bytes {
    if byte == ' ' {
      start = spaces_start(text, start)
    } else if start > 0 and text[start - 1].lower_ascii() == byte {
      start -= 1
    } else {
      return none
    }
  }

  runs_on = start > 0 and text[start - 1].is_letter() and text[start].is_letter()
  if runs_on { none } else { start }
}

// Returns whether one of the phrases comes directly ahead of `at`.
pub fn comes_after_any(text: Str, at: Size, phrases: [Text]) -> Bool {
  end = spaces_start(text, at)
  phrases.any(phrase => word_start(text, end, phrase) is not none)
}

pub const longest_word = 40

// Returns all that's between white space and `start`, apart from any white space at its end.
pub fn word_before(text: Str, start: Size) -> Str {
  nearby = unicode.trim(text[..start].last_bytes(longest_word))
  unicode.split_suffix_where(nearby, char => not char.is_space()).1
}

// Returns what follows the last mark, such as the "between" of "(between" or "rules—between".
pub fn after_marks(word: Str) -> Str {
  unicode.split_suffix_where(word, char => not is_mark(char)).1
}
