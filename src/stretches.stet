// Finds where each reference really ends. One may run on through words that aren't understood, as
// "sections 4 and 7, Dogs, and 9" does, and then only a clerk may rewrite any of it.
import ./authors { no_own_numbers, OwnNumbers }
import ./citations { Citation, Item }
import ./doubts { is_open_ended, Reading }
import ./outline { Outline }
import ./scanning { comes_after_any, ends_sentence, is_digit_at, spaced_word_end }

// A whole reference. Its parts are citations, and bare numbers, which have no keyword.
pub data Stretch { start: Size, end: Size, parts: List<Reading> }

pub fn Stretch.runs_on(self) -> Bool { @parts.size > 1 }

pub spec fn has_citation(parts: [Reading], citation: Citation) -> Bool {
  any part in parts { part.citation == citation }
}

// Whether the stretch starts at one of the readings, and goes just to the end of its last part. If
// it doesn't run on, it's that reading, with the same doubt.
pub spec fn is_made_of(readings: [Reading], start: Int, end: Int, parts: [Reading]) -> Bool {
  parts.size > 0
    and has_citation(readings, parts[0].citation)
    and (parts.size > 1 or readings.has(parts[0]))
    and start == parts[0].citation.start
    and end == parts[parts.size - 1].citation.stop()
    and lie_within(parts, start, end)
}

spec fn lie_within(parts: [Reading], start: Int, end: Int) -> Bool {
  every part in parts { start <= part.citation.start and part.citation.stop() <= end }
}

// `readings` are the text's citations, in order, and `outline` is the code before the meeting. The
// stretches don't overlap.
pub fn group(
  text: Str,
  readings: [Reading],
  outline: Outline,
  own: OwnNumbers = no_own_numbers,
) -> List<Stretch> {
  proved require doubts.are_read_from(text.bytes, readings)
  claim every stretch in result {
    is_made_of(readings, stretch.start, stretch.end, stretch.parts)
  }

  // No citation is lost.
  claim every reading in readings {
    any stretch in result { has_citation(stretch.parts, reading.citation) }
  }

  var stretches = List<Stretch>(), parts = List<Reading>()
  for index, reading in readings {
    invariant every done in 0..index {
      has_citation(parts, readings[done].citation)
        or any stretch in stretches { has_citation(stretch.parts, readings[done].citation) }
    }

    invariant parts.is_empty()
      or (index < readings.size
        and has_citation(readings, parts[0].citation)
        and lie_within(parts, parts[0].citation.start, readings[index].citation.start))

    next_citation = readings.get(index + 1)?.citation.start
    gap = read_gap(text, reading.citation.end(), next_citation, outline, own)
    runs_on = not parts.is_empty() or not gap.numbers.is_empty() or gap.joins_next
    parts.push(if runs_on { as_part(reading) } else { reading })
    parts.extend(gap.numbers)
    if gap.joins_next { continue }

    (start, end) = (parts[0].citation.start, parts[parts.size - 1].citation.end())
    stretches.push(Stretch { start, end, parts: replace(edit parts, []) })
  }

  stretches
}

// Running on explains a plural with one number, but nothing bounds "et seq.".
fn as_part(reading: Reading) -> Reading {
  claim result.citation == reading.citation

  if reading.doubt is some(:implied_range) { Reading { ..reading, doubt: none } } else { reading }
}

// A reference runs on to a section's number after one of these, or to a citation after one of
// those.
const to_number: List<Text> = ["and", "or", "through", "thru"]
const to_citation: List<Text> = ["through", "thru", "up to", "and including"]

// A number after one of these stands in a list, but isn't enough to make a reference run on.
const separators: List<Text> = [",", ";"] + citations.list_words + citations.range_words

// What a reference takes in from the words that follow one of its citations.
data Gap { numbers: List<Reading>, joins_next: Bool }

// Reads from `start` to the end of the sentence, or to the next citation if that comes first.
fn read_gap(
  text: Str,
  start: Size,
  next_citation: Size?,
  outline: Outline,
  own: OwnNumbers,
) -> Gap {
  claim if result.numbers.last() is some(last) {
    lie_within(result.numbers, start, last.citation.stop())
  }

  claim if result.joins_next {
    next_citation is some(next) and lie_within(result.numbers, start, next)
  }

  // Where the far end would be, if a range went straight on from the last number, as in "4--9".
  var far_end = spaced_word_end(text, start, citations.loose_range_words)
  var numbers = List<Reading>(), taken = 0, next_in_list = far_end, at = start
  while at < (next_citation else text.size) and not ends_sentence(text, at) {
    invariant start <= at and lie_within(numbers, start, at)
    invariant every later in 0..numbers.size {
      every earlier in 0..later {
        numbers[earlier].citation.stop() <= numbers[later].citation.stop()
      }
    }

    if not text[at].is_digit() {
      at += 1
      continue
    }

    end = citations.number_end(text, at) else panic("a digit starts a number")
    is_listed = next_in_list == at or comes_after_any(text, at, separators)
    if is_listed and is_section(text, at, end, outline, own) {
      numbers.push(bare_number(text, at, end))

      // In "Dogs, and 7 to 9", the 9 comes with the 7.
      if comes_after_any(text, at, to_number) or next_in_list == at {
        taken = numbers.size
        next_in_list = citations.next_number_start(text, end)
        far_end = spaced_word_end(text, citations.suffix_end(text, end), citations.span_words)
      }
    } else if is_listed and outline.section_over(text[at..end]) is not none {
      // This may be an amount, so it only counts if the reference runs on past it.
      numbers.push(Reading { ..bare_number(text, at, end), doubt: :unclear_number })
    }

    at = end
  }

  joins_next = next_citation == at and (far_end == at or comes_after_any(text, at, to_citation))
  if not joins_next { numbers.truncate(taken) }
  Gap { numbers, joins_next }
}

fn bare_number(text: Str, start: Size, end: Size) -> Reading {
  claim result.citation.start == start and result.citation.stop() == end

  citation = Citation { start, keyword: "", gap: "", items: [Item { first: text[start..end] }] }
  goes_on = is_open_ended(text, citations.suffix_end(text, end))
  Reading { citation, doubt: if goes_on { :open_ended } else { none } }
}

// "2,500" is one number, unless it could be a list of two sections.
fn is_section(text: Str, start: Size, end: Size, outline: Outline, own: OwnNumbers) -> Bool {
  has_thousands = text.get(end) == ','
    and [1, 2, 3].all(offset => is_digit_at(text, end + offset))
    and outline.position_of(text[end + 1..end + 4]) is none

  number = text[start..end]
  not has_thousands and (outline.position_of(number) is not none or own.has(number))
}
