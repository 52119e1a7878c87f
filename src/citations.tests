fn cited(text: Str) -> List<Text> { find(text).map(citation => citation.words()) }

test "a citation is found whole, and nothing around it" {
  words = each(
    "section 4",
    "Section 4.2.1",
    "SECTIONS 4 THROUGH 9",
    "sections 4, 5, and 7",
    "sections 4 to 9, inclusive, or 12",
    "section 4 through section 9",
    "subsection 4.2(a)(1)",
    "sections 4(a), (b) and 5",
    "sections 4(a) through subsection (c), inclusive, and 5",
    "sections 4(a)-(c) through 9(1-3)",
    "sections 4 (Permits) and 5 (Fees)",
    "sections\n4\u{a0}and 5",
    "§4",
    "§§ 4–9; 12",
    "Sec. 4",
    "sec 4",
    "sections 4 to and including 9",
    "section ___",
  )

  expect cited("Élan: see {words}. Then, 5 more.") == [words]
  expect cited(words) == [words]
}

test "other words and numbers aren't citations" {
  expect cited("At intersection 4, this section gives 30 days. Sectional 5. § and ©4").is_empty()
  expect cited("section 4 to the extent that 5 allows") == ["section 4"]
  expect cited("section 4 to (a) pay or (b) leave") == ["section 4"]
  expect cited("section 4 (1998-2001)") == ["section 4"]
  expect cited("section 4 (but see section 5)") == ["section 4", "section 5"]
}

test "an item has its numbers apart from its other words" {
  expect find("sections 2(b) through 3.1, inclusive, and 7(a)")[0].items == [
    Item { first: "2", link: "(b) through ", last: "3.1", tail: ", inclusive" },
    Item { joiner: ", and ", first: "7", tail: "(a)" },
  ]
}

const tokens: List<Text> = [
  "section",
  "§",
  " ",
  "\u{a0}",
  "4",
  "4.2",
  ".",
  ",",
  "and",
  "through",
  "–",
  "(",
  ")",
  "a",
  "é",
  "inclusive",
  "__",
  "sections 1",
]

test "in any text, citations are in order and their words are the text's" (picks: List<u8>) {
  text = picks.map(pick => tokens[Int(pick) % tokens.size]).join("")
  var at = 0
  for citation in find(text) {
    expect at <= citation.start and text[citation.start..citation.end()] == citation.words()
    at = citation.end()
  }
}

// Nothing but a letter directly ahead of it makes "section 7" or "section ___" anything else.
test "in any text, a keyword and a number or a blank are part of a citation" (
  ahead: List<u8>,
  behind: List<u8>,
  is_blank: Bool,
  is_bracketed: Bool,
) {
  (open, close) = if is_bracketed { ("section 4 (", ")") } else { ("", "") }
  number = if is_blank { "___" } else { "7" }
  before = ahead.map(pick => tokens[Int(pick) % tokens.size]).join("") + open
  after = close + behind.map(pick => tokens[Int(pick) % tokens.size]).join("")
  expect find("{before} section {number}{after}").any(citation => {
    citation.start <= before.size + 1 < citation.end()
      and citation.items.any(
        item => item.first.starts_with(number) or item.last.starts_with(number)
      )
  })
}
