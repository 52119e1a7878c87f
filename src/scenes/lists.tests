// Lists and ranges, including choices and those that run on through other words.
import server/scenarios
import ./office { flat_code, last_line, nested_code, town_code, with_meeting }
import ./papers { add_bees, after, insert, into, move, repeal }

with scenarios

test "the draft shows how each reference is rewritten" {
  with_meeting(town_code, office => {
    office.adopt("a", [add_bees])
    draft = office.draft()
    expect draft.json_at("is_ready") == "true"
    expect draft.json_at("rewrites")
      == `[{"section":"6","field":"text","was":"sections 2 through 4","now":"sections 2, 3 and 5"}]`
  })
}

test "a list is rewritten past a span of parts" {
  with_meeting(flat_code("See sections 4, 7(a)-(c) and 9."), office => {
    office.adopt("a", [insert(after("5"))])
    expect office.draft().json_at("questions") == "[]"
    expect last_line(office.commit(1)) == "See sections 4, 8(a)-(c) and 10."
  })
}

test "a repealed section after a span of parts goes to a clerk" {
  with_meeting(flat_code("See §§ 2, 4(a) through (c) and 9."), office => {
    office.adopt("a", [repeal("9")])
    draft = office.draft()
    expect draft.int_at("questions.size") == 1 and draft.text_at("questions.0.reason") == "repealed"
    expect draft.text_at("questions.0.words") == "§§ 2, 4(a) through (c) and 9"
    expect office.commit(1).text_at("error") == "has_questions"
    office.answer_first("§§ 2 and 4(a) through (c)")
    expect last_line(office.commit(2)) == "See §§ 2 and 4(a) through (c)."
  })
}

test "a reference with a thin space in it is followed, or goes to a clerk" {
  with_meeting(flat_code("See §\u{2009}9 and §\u{202f}10."), office => {
    office.adopt("a", [repeal("9")])
    draft = office.draft()
    expect draft.int_at("questions.size") == 1 and draft.text_at("questions.0.reason") == "repealed"
    expect draft.text_at("rewrites.0.now") == "§\u{202f}9"
  })
}

test "two references with \"to\" between them aren't made into a list" {
  text = "A reference in section 4 to section 9 includes its notes."
  with_meeting(flat_code(text), office => {
    office.adopt("a", [insert(after("6"))])
    expect last_line(office.preview()) == text
    expect office.draft().text_at("questions.0.words") == "section 4 to section 9"
  })
}

test "a choice goes to a clerk if one of its ranges would be broken up" {
  words = "sections 2 through 3 or 5 through 7"
  with_meeting(flat_code("A kennel must meet either {words}."), office => {
    office.adopt("a", [insert(after("5"))])
    expect office.questions() == [(words, "no_exact_words", "[]")]
    office.answer_first("sections 2 through 3 or 5, 7 and 8")
    expect office.committed_text()
      == "A kennel must meet either sections 2 through 3 or 5, 7 and 8."
  })
}

test "a choice goes to a clerk whichever word joins it, and no regrouping is suggested" {
  words = "sections 4 through 6{each(" or", ", nor", " AND/OR")} 9"
  with_meeting(flat_code("Meet all of {words}."), office => {
    office.adopt("a", [insert(after("5"))])
    expect office.questions() == [(words, "no_exact_words", "[]")]
    expect not office.draft().contains("suggestion")
  })
}

test "a choice goes to a clerk if a section moves from one of its groups to another" {
  words = "sections 2 through 3 or 5 through 7"
  with_meeting(flat_code("Meet {words}."), office => {
    office.adopt("a", [move("7", into("3"))])
    expect office.questions() == [(words, "no_exact_words", "[]")]
  })
}

test "a choice whose ranges stay whole goes to a clerk if a subsection changes groups" {
  words = "sections 2 through 3 or 5 through 7"
  with_meeting(nested_code("Meet {words}."), office => {
    office.adopt("a", [move("5.1", into("3"))])
    expect office.questions() == [(words, "moved", `["5.1"]`)]
  })
}

test "a choice whose ranges stay whole is rewritten, and so is a list that's no choice" {
  (was, now) = each(
    ("See sections 2 through 3 or 7 through 9.", "See sections 2 through 3 or 8 through 10."),
    ("See sections 4, 7 or 9.", "See sections 4, 8 or 10."),
    ("See sections 2 and 5 through 7.", "See sections 2, 5, 7 and 8."),
  )

  with_meeting(flat_code(was), office => {
    office.adopt("a", [insert(after("5"))])
    expect office.committed_text() == now
  })
}

test "a list that runs on is one question, and the answer replaces all of it" {
  text = "See sections 4 and 7, Dogs, and 9, Cats."
  with_meeting(flat_code(text), office => {
    office.adopt("a", [insert(after("5"))])
    draft = office.draft()
    expect draft.int_at("questions.size") == 1
    expect draft.text_at("questions.0.words") == "sections 4 and 7, Dogs, and 9"
    expect last_line(office.preview()) == text
    office.answer_first("sections 4 and 8, Dogs, and 10")
    expect last_line(office.commit(2)) == "See sections 4 and 8, Dogs, and 10, Cats."
  })
}

test "a list that runs on to a repealed section goes to a clerk" {
  with_meeting(flat_code("See sections 2, 4 (Class 2 dogs) and 9 (Cats)."), office => {
    office.adopt("a", [repeal("9")])
    expect office.draft().int_at("questions.size") == 1
    expect office.draft().text_at("questions.0.words") == "sections 2, 4 (Class 2 dogs) and 9"
  })
}

const titled_range = "See section 4, Dogs, through section 9, Cats."

test "a range that runs on over a repealed section goes to a clerk" {
  with_meeting(flat_code(titled_range), office => {
    office.adopt("a", [repeal("6")])
    draft = office.draft()
    expect draft.int_at("questions.size") == 1 and draft.json_at("rewrites") == "[]"
    expect draft.text_at("questions.0.words") == "section 4, Dogs, through section 9"
    expect draft.json_at("questions.0.old_sections") == `["6"]`
  })
}

test "a range that runs on is left alone by a change outside it" {
  with_meeting(flat_code(titled_range), office => {
    office.adopt("a", [insert(after("11"))])
    expect office.draft().json_at("questions") == "[]"
    expect last_line(office.commit(1)) == titled_range
  })
}

test "a range that's written with a double hyphen isn't half rewritten" {
  with_meeting(flat_code("See sections 2 and 4--9."), office => {
    office.adopt("a", [repeal("3"), repeal("9")])
    draft = office.draft()
    expect draft.json_at("rewrites") == "[]" and draft.int_at("questions.size") == 1
    expect draft.text_at("questions.0.words") == "sections 2 and 4--9"
  })
}

test "nothing runs on into other numbers, or into the next sentence" {
  text = "Section 7 of this Code applies to section 9 for 10 days. Fees are 2 and 3 dollars."
  with_meeting(flat_code(text), office => {
    office.adopt("a", [insert(after("5"))])
    expect office.draft().json_at("questions") == "[]"
    expect last_line(office.commit(1))
      == "Section 8 of this Code applies to section 10 for 10 days. Fees are 2 and 3 dollars."
  })
}

test "a repeal is the reason to ask about a choice, even if a range in it would be broken up" {
  with_meeting(flat_code("Meet sections 4 through 7 or 9."), office => {
    office.adopt("a", [insert(after("5")), repeal("7")])
    expect office.questions() == [("sections 4 through 7 or 9", "repealed", `["7"]`)]
    expect not office.draft().contains("suggestion")
  })
}
