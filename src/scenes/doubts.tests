// References that may be to another law, may be an amount, or may take in more than they name.
import server/scenarios
import ./office { fixed_code, flat_code, last_line, with_meeting }
import ./papers { after, insert, numbered, repeal }

with scenarios

test "a number from another law or a land survey goes to a clerk" {
  text = "See section 7, Government Code. It lies in Section 7, Township 4 North."
  with_meeting(flat_code(text), office => {
    office.adopt("a", [insert(after("5"))])
    draft = office.draft()
    expect draft.int_at("questions.size") == 2 and draft.json_at("rewrites") == "[]"
    expect draft.text_at("questions.0.reason") == "other_law"
    expect draft.text_at("questions.1.reason") == "other_law"
    expect last_line(office.preview()) == text
  })
}

test "a note of the ordinance that made a section isn't rewritten" {
  text = "Six hens at most. (Ord. No. 12, Sec. 7)"
  with_meeting(flat_code(text), office => {
    office.adopt("a", [insert(after("5"))])
    expect last_line(office.preview()) == text
    expect office.draft().text_at("questions.0.reason") == "other_law"
  })
}

test "a square bracket doesn't hide the ordinance that made a section" {
  with_meeting(flat_code("Six hens at most. [Ord. 12, Sec. 7]"), office => {
    office.adopt("a", [insert(after("5"))])
    expect office.questions() == [("Sec. 7", "other_law", "[]")]
  })
}

test "a paragraph's label or a count that follows a list isn't renumbered" {
  text = "1. Breaking sections 3 through 5;\n2. Keeping, under sections 4 and 5, 2 or 3 dogs."
  with_meeting(flat_code(text), office => {
    office.adopt("a", [insert(after("1"))])
    expect office.draft().json_at("rewrites") == "[]"
    expect office.draft().int_at("questions.size") == 2
  })
}

test "a deadline after the word \"section\" goes to a clerk, who can leave it as it is" {
  text = "Give the notice required by this section 10 days before the hearing."
  with_meeting(flat_code(text), office => {
    office.adopt("a", [insert(after("5"))])
    expect office.questions() == [("section 10", "unclear_number", "[]")]
    office.answer_first("section 10")
    expect office.committed_text() == text
  })
}

test "a size, a hyphenated word, a label or a web address after \"section\" goes to a clerk" {
  (text, words) = each(
    ("No fence may have a section 8 feet high.", "section 8"),
    ("Give this section 10-day notice.", "section 10"),
    ("See example.org/section7.html for the form.", "section7"),
    ("As used in this section\n7. Dog means dog.", "section\n7"),
  )

  with_meeting(flat_code(text), office => {
    office.adopt("a", [insert(after("5"))])
    expect office.questions() == [(words, "unclear_number", "[]")]
  })
}

test "a deadline that the meeting leaves alone needs no clerk, and nor does a plain reference" {
  early = "Give the notice required by this section 3 days before the hearing."
  (was, now) = each(
    (early, early),
    ("See §7 and Sec.8.", "See §8 and Sec.9."),
    ("See section 7. Days run from the notice.", "See section 8. Days run from the notice."),
  )

  with_meeting(flat_code(was), office => {
    office.adopt("a", [insert(after("5"))])
    expect office.committed_text() == now
  })
}

test "a repeal under \"et seq.\" goes to a clerk, however that's punctuated" {
  with_meeting(flat_code(each("See section 4 (et seq.).", "See section 4 et. seq.")), office => {
    office.adopt("a", [repeal("9")])
    expect office.draft().int_at("questions.size") == 1
  })
}

test "a repeal under \"between\" goes to a clerk, with a second \"section\" or a mark ahead" {
  (text, words) = each(
    ("The rules between section 4 and section 9 apply.", "section 4 and section 9"),
    ("The rules (between sections 4 and 9) apply.", "sections 4 and 9"),
    ("The rules—between sections 4 and 9—apply.", "sections 4 and 9"),
  )

  with_meeting(flat_code(text), office => {
    office.adopt("a", [repeal("6")])
    expect office.questions() == [(words, "implied_range", "[]")]
    office.answer_first(words.replace("9", "8"))
    expect office.committed_text() == text.replace("9", "8")
  })
}

test "with no \"between\", \"section 4 and section 9\" is two plain references" {
  with_meeting(flat_code("See section 4 and section 9."), office => {
    office.adopt("a", [repeal("6")])
    expect office.committed_text() == "See section 4 and section 8."
  })
}

test "in a fixed code, a repeal or an insertion between two references goes to a clerk" {
  words = "section 6.04.010 and section 6.04.040"
  with_meeting(fixed_code("The rules between {words} apply."), office => {
    office.adopt("a", [each(repeal("6.04.020"), insert(numbered("6.04.025")))])
    expect office.questions() == [(words, "implied_range", "[]")]
  })
}

test "where there are two doubts about a reference, the same one always gives the reason" {
  (text, reason) = each(
    ("See these sections 10 days", "implied_range"),
    ("See chapter 7 et seq.", "implied_range"),
    ("See between sections 7 and 9 of the Vehicle Code", "implied_range"),
    ("See subsection 7 et seq.", "relative"),
    ("See sections 7 of the Vehicle Code", "other_law"),
    ("See section 7 business licenses, City Charter", "other_law"),
  )

  with_meeting(flat_code(text), office => {
    office.adopt("a", [insert(after("5"))])
    expect office.questions().map(question => question.1) == [reason]
  })
}

test "\"ff\" is a lettered part in brackets, and otherwise takes in the sections that follow" {
  with_meeting(flat_code("See section 7(ff). See section 7 ff."), office => {
    office.adopt("a", [insert(after("5"))])
    expect office.questions() == [("section 7", "implied_range", "[]")]
    expect last_line(office.preview()) == "See section 8(ff). See section 7 ff."
  })
}
