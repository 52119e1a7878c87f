// Finds where each reference really ends. One may run on through words that aren't understood, as
// "sections 4 and 7, Dogs, and 9" does, and then only a clerk may rewrite any of it.
import ./citations { any_word_end, Citation, ends_sentence, is_digit_at, Item, spaces_end }
import ./doubts { is_open_ended, Reading }
import ./outline { Outline }

// A whole reference. Its parts are citations, and bare numbers, which have no keyword.
pub data Stretch { start: Size, end: Size, parts: List<Reading> }

pub fn Stretch.runs_on(self) -> Bool { @parts.size > 1 }

// `readings` are the text's citations, in order, and `outline` is the code before the meeting. Each
// citation is in one stretch, and the stretches don't overlap.
pub fn group(text: Str, readings: [Reading], outline: Outline) -> List<Stretch> {
  var stretches = List<Stretch>(), parts = List<Reading>()
  for index, reading in readings {
    gap = read_gap(text, reading.citation.end(), readings.get(index + 1)?.citation.start, outline)
    parts.push(reading)
    parts.extend(gap.numbers)
    if not gap.joins_next { stretches.push(stretch_of(text, replace(edit parts, []))) }
  }

  stretches
}

fn stretch_of(text: Str, take parts: List<Reading>) -> Stretch {
  // Running on explains a plural with one number, but nothing bounds "et seq.".
  if parts.size > 1 {
    for edit part in parts {
      if part.doubt is some(:implied_range) and not is_open_ended(text, part.citation.end()) {
        part.doubt = none
      }
    }
  }

  Stretch { start: parts[0].citation.start, end: parts[parts.size - 1].citation.end(), parts }
}

// A reference runs on to a section's number after one of these, or to a citation after one of
// those.
const to_number: List<Text> = ["and/or", "and", "or", "through", "thru"]
const to_citation: List<Text> = ["through", "thru", "up to", "and including"]

// A number after one of these stands in a list, but isn't enough to make a reference run on.
const separators: List<Text> = [",", ";"] + citations.list_words + citations.range_words

// What a reference takes in from the words that follow one of its citations.
data Gap { numbers: List<Reading>, joins_next: Bool }

// Reads from `start` to the end of the sentence, or to the next citation if that comes first.
fn read_gap(text: Str, start: Size, next_citation: Size?, outline: Outline) -> Gap {
  var numbers = List<Reading>(), taken = 0, next_in_list: Size? = none, at = start
  while at < (next_citation else text.size) and not ends_sentence(text, at) {
    if after_any(text, at, to_citation) is some(next) and next == next_citation {
      return Gap { numbers, joins_next: true }
    }

    if after_any(text, at, separators) is some(next)
        and section_at(text, next, outline) is some(number) {
      // In "Dogs, and 7 to 9", the 9 comes with the 7.
      is_taken = after_any(text, at, to_number) == next or next_in_list == next
      at = number.citation.end()
      numbers.push(number)
      if is_taken {
        taken = numbers.size
        next_in_list = citations.next_number_start(text, at)
      }
    } else {
      at += 1
    }
  }

  numbers.truncate(taken)
  Gap { numbers, joins_next: false }
}

// If one of the words starts at `at`, returns where the thing that it's directly ahead of starts.
fn after_any(text: Str, at: Size, words: [Text]) -> Size? {
  if text[at].is_letter() and text[at - 1].is_letter() { return none }
  spaces_end(text, try any_word_end(text, at, words))
}

// Returns the bare number at `at`, if a section had it.
fn section_at(text: Str, at: Size, outline: Outline) -> Reading? {
  end = try citations.number_end(text, at)
  if outline.position_of(text[at..end]) is none or has_thousands(text, end, outline) { return none }

  citation = Citation { start: at, keyword: "", gap: "", items: [Item { first: text[at..end] }] }
  Reading { citation, doubt: if is_open_ended(text, end) { :implied_range } else { none } }
}

// "2,500" is one number, unless it could be a list of two sections.
fn has_thousands(text: Str, end: Size, outline: Outline) -> Bool {
  text.get(end) == ','
    and [1, 2, 3].all(offset => is_digit_at(text, end + offset))
    and outline.position_of(text[end + 1..end + 4]) is none
}
