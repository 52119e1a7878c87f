// The only way that a meeting edits a passage which it didn't adopt.

// Puts `words` in place of the bytes from `start` up to `end`.
pub data Edit { start: Size, end: Size, words: Text }

// The edits have to be in order, and mustn't overlap.
pub fn splice(text: Str, edits: [Edit]) -> Text {
  claim is_spliced(text.bytes, edits, result.bytes)

  var spliced = "", at = 0
  for Edit { start, end, words } in edits {
    spliced.add(text[at..start])
    spliced.add(words)
    at = end
  }

  spliced.add(text[at..])
  spliced
}

// Whether `spliced` has each edit's words in place of its bytes, and all of the text's other bytes.
pub spec fn is_spliced(text: [u8], edits: [Edit], spliced: [u8]) -> Bool {
  spliced == through(text, edits) + between(text, end_of(edits), text.size)
    and every index, edit_made in edits { end_of(edits[..index]) <= edit_made.start }
}

// Each edit's words, after the old text that lies between it and the edit before.
spec fn through(text: [u8], edits: [Edit]) -> [u8] {
  last = edits.last() else return []
  earlier = edits[..edits.size - 1]
  through(text, earlier) + between(text, end_of(earlier), last.start) + last.words.bytes
}

spec fn end_of(edits: [Edit]) -> Int { edits.last()?.end else 0 }

spec fn between(text: [u8], start: Int, end: Int) -> [u8] {
  if 0 <= start <= end <= text.size { text[start..end] } else { [] }
}
