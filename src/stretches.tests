import ./helpers { change_of }

// Returns each reference's words, in a code whose sections run from 1 to 10.
fn references_in(text: Str) -> List<Text> {
  group(text, doubts.read_all(text), change_of([]).before)
    .map(stretch => copy text[stretch.start..stretch.end])
}

test "a reference runs on to the last section's number that a list or range word leads to" {
  words = each(
    "section 4 covers dogs or 2.1",
    "sections 4, Dogs, and 7, Hens, or 9",
    "section 4, Dogs, through Sec. 7, Hens, and 9",
    "section 2, Dogs, up to § 4, Hens, and including sections 6 and 99",
    "sections 4, Dogs, and 7(a) to 9",
    "sections 4, Dogs, through 7, 9",
    "sections 4, Dogs, and 7,9",
    "sections 4, Dogs,\n\nand\n9",
  )

  expect references_in("See {words}, Cats, 3 times") == [words]
  expect references_in(words) == [words]
}

test "a reference doesn't run on to just any number" {
  rest = each(
    " for 10 days",
    " on Long Island 5",
    " and the 5 others",
    " covers 50 or 99 dogs",
    " covers 2 or 4.5 acres",
    " costs 500 or 1,000 dollars",
    ". Dogs and 5 cats",
    ".\nDogs and 5 cats",
    ".\u{a0}Dogs and 5 cats",
    ", Dogs, and",
  )

  expect references_in("section 4{rest}") == ["section 4"]
}

test "the next reference only joins if a range word is directly ahead of it, in the sentence" {
  between =
    each(", Dogs, and ", ", Dogs, to ", " runs through all of ", ". Through ", " breakthrough ")
  expect references_in("section 4{between}section 9") == ["section 4", "section 9"]
}

test "a number belongs to the latest reference" {
  expect references_in("section 2 and section 4, Dogs, and 9")
    == ["section 2", "section 4, Dogs, and 9"]
}

const tokens: List<Text> = [
  "section 4",
  "§",
  " ",
  "\u{a0}",
  "4",
  "99",
  "000",
  ".",
  ",",
  " and ",
  " through ",
  "–",
  "(a)",
  "é",
  "up to",
  "__",
]

test "in any text, stretches are in order and hold every citation" (picks: List<u8>) {
  text = picks.map(pick => tokens[Int(pick) % tokens.size]).join("")
  var at = 0, cited = List<Citation>()
  for stretch in group(text, doubts.read_all(text), change_of([]).before) {
    expect at <= stretch.start
    at = stretch.start
    for Reading { citation, .. } in stretch.parts {
      expect at <= citation.start and text[citation.start..citation.end()] == citation.words()
      at = citation.end()
      if citation.keyword != "" { cited.push(citation) }
    }

    expect at == stretch.end
  }

  expect cited == citations.find(text)
}
