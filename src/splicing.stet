// The only way that a meeting edits a passage which it didn't adopt.

// Puts `words` in place of the bytes from `start` up to `end`.
pub data Edit { start: Size, end: Size, words: Text }

// The edits have to be in order, and mustn't overlap.
pub fn splice(text: Str, edits: [Edit]) -> Text {
  var spliced = "", at = 0
  for Edit { start, end, words } in edits {
    spliced.add(text[at..start])
    spliced.add(words)
    at = end
  }

  spliced.add(text[at..])
  spliced
}
