// These tests run the real server on a simulated network, disk and clock.
import server/scenarios { kill, start }
import ./helpers { fixed_numbers }
import ./scenes/office {
  changes_in, fixed_code, flat_code, last_line, nested_code, numbers_in, Office, town_code,
  with_meeting,
}
import ./scenes/papers {
  add_bees, after, before, insert, into, keep, keep_at, move, numbered, repeal, reword, section,
}

with scenarios

test "the draft shows how each reference is rewritten" {
  with_meeting(town_code, office => {
    office.adopt("a", [add_bees])
    draft = office.draft()
    expect draft.json_at("is_ready") == "true"
    expect draft.json_at("rewrites")
      == `[{"section":"6","field":"text","was":"sections 2 through 4","now":"sections 2, 3 and 5"}]`
  })
}

test "the chief clerk lists phrases that aren't references" {
  with_meeting(town_code, office => {
    office.adopt("a", [insert(after("3"), section("Section 4 grants"))])
    expect office.preview().contains("Section 5 grants")

    expect office.ann.put("/exemptions", `{"phrases": ["Section 4 grants"]}`).status() == 403
    for unusable in ["Section 4", "Section 4.", "grants"] {
      expect office.exempt([unusable]).status() == 400
    }

    expect office.exempt(["Section 4 grants"]).status() == 204
    expect office.ann.get("/exemptions").text_at("phrases.0") == "Section 4 grants"
    expect office.commit(1).text_at("error") == "stale_revision"
    expect office.commit(2).contains("4 Section 4 grants")
  })
}

test "a new list of phrases replaces the old one" {
  with_meeting(town_code, office => {
    _ = office.exempt(["Section 4 grants"])
    _ = office.exempt(["Section 8 aid"])
    expect office.ann.get("/exemptions").json_at("phrases") == `["Section 8 aid"]`
  })
}

test "a list is rewritten past a span of parts" {
  with_meeting(flat_code("See sections 4, 7(a)-(c) and 9."), office => {
    office.adopt("a", [insert(after("5"))])
    expect office.draft().json_at("questions") == "[]"
    expect last_line(office.commit(1)) == "See sections 4, 8(a)-(c) and 10."
  })
}

test "a repealed section after a span of parts goes to a clerk" {
  with_meeting(flat_code("See §§ 2, 4(a) through (c) and 9."), office => {
    office.adopt("a", [repeal("9")])
    draft = office.draft()
    expect draft.int_at("questions.size") == 1 and draft.text_at("questions.0.reason") == "repealed"
    expect draft.text_at("questions.0.words") == "§§ 2, 4(a) through (c) and 9"
    expect office.commit(1).text_at("error") == "has_questions"
    office.answer_first("§§ 2 and 4(a) through (c)")
    expect last_line(office.commit(2)) == "See §§ 2 and 4(a) through (c)."
  })
}

test "a list that runs on is one question, and the answer replaces all of it" {
  text = "See sections 4 and 7, Dogs, and 9, Cats."
  with_meeting(flat_code(text), office => {
    office.adopt("a", [insert(after("5"))])
    draft = office.draft()
    expect draft.int_at("questions.size") == 1
    expect draft.text_at("questions.0.words") == "sections 4 and 7, Dogs, and 9"
    expect last_line(office.preview()) == text
    office.answer_first("sections 4 and 8, Dogs, and 10")
    expect last_line(office.commit(2)) == "See sections 4 and 8, Dogs, and 10, Cats."
  })
}

const titled_range = "See section 4, Dogs, through section 9, Cats."

test "a range that runs on over a repealed section goes to a clerk" {
  with_meeting(flat_code(titled_range), office => {
    office.adopt("a", [repeal("6")])
    draft = office.draft()
    expect draft.int_at("questions.size") == 1 and draft.json_at("rewrites") == "[]"
    expect draft.text_at("questions.0.words") == "section 4, Dogs, through section 9"
    expect draft.json_at("questions.0.old_sections") == `["6"]`
  })
}

test "a range that runs on is left alone by a change outside it" {
  with_meeting(flat_code(titled_range), office => {
    office.adopt("a", [insert(after("11"))])
    expect office.draft().json_at("questions") == "[]"
    expect last_line(office.commit(1)) == titled_range
  })
}

test "a list that runs on to a repealed section goes to a clerk" {
  with_meeting(flat_code("See sections 2, 4 (Class 2 dogs) and 9 (Cats)."), office => {
    office.adopt("a", [repeal("9")])
    expect office.draft().int_at("questions.size") == 1
    expect office.draft().text_at("questions.0.words") == "sections 2, 4 (Class 2 dogs) and 9"
  })
}

test "nothing runs on into other numbers, or into the next sentence" {
  text = "Section 7 of this Code applies to section 9 for 10 days. Fees are 2 and 3 dollars."
  with_meeting(flat_code(text), office => {
    office.adopt("a", [insert(after("5"))])
    expect office.draft().json_at("questions") == "[]"
    expect last_line(office.commit(1))
      == "Section 8 of this Code applies to section 10 for 10 days. Fees are 2 and 3 dollars."
  })
}

test "a number from another law or a land survey goes to a clerk" {
  text = "See section 7, Government Code. It lies in Section 7, Township 4 North."
  with_meeting(flat_code(text), office => {
    office.adopt("a", [insert(after("5"))])
    draft = office.draft()
    expect draft.int_at("questions.size") == 2 and draft.json_at("rewrites") == "[]"
    expect draft.text_at("questions.0.reason") == "other_law"
    expect draft.text_at("questions.1.reason") == "other_law"
    expect last_line(office.preview()) == text
  })
}

test "a reference with a thin space in it is followed, or goes to a clerk" {
  with_meeting(flat_code("See §\u{2009}9 and §\u{202f}10."), office => {
    office.adopt("a", [repeal("9")])
    draft = office.draft()
    expect draft.int_at("questions.size") == 1 and draft.text_at("questions.0.reason") == "repealed"
    expect draft.text_at("rewrites.0.now") == "§\u{202f}9"
  })
}

test "a range that's written with a double hyphen isn't half rewritten" {
  with_meeting(flat_code("See sections 2 and 4--9."), office => {
    office.adopt("a", [repeal("3"), repeal("9")])
    draft = office.draft()
    expect draft.json_at("rewrites") == "[]" and draft.int_at("questions.size") == 1
    expect draft.text_at("questions.0.words") == "sections 2 and 4--9"
  })
}

test "a paragraph's label or a count that follows a list isn't renumbered" {
  text = "1. Breaking sections 3 through 5;\n2. Keeping, under sections 4 and 5, 2 or 3 dogs."
  with_meeting(flat_code(text), office => {
    office.adopt("a", [insert(after("1"))])
    expect office.draft().json_at("rewrites") == "[]"
    expect office.draft().int_at("questions.size") == 2
  })
}

test "two references with \"to\" between them aren't made into a list" {
  text = "A reference in section 4 to section 9 includes its notes."
  with_meeting(flat_code(text), office => {
    office.adopt("a", [insert(after("6"))])
    expect last_line(office.preview()) == text
    expect office.draft().text_at("questions.0.words") == "section 4 to section 9"
  })
}

test "an exempt phrase doesn't hide a reference whose next word only starts the same" {
  with_meeting(flat_code("Section 8 aids the poor."), office => {
    office.adopt("a", [repeal("8")])
    expect office.exempt(["Section 8 aid"]).status() == 204
    expect office.draft().int_at("questions.size") == 1
  })
}

test "a note of the ordinance that made a section isn't rewritten" {
  text = "Six hens at most. (Ord. No. 12, Sec. 7)"
  with_meeting(flat_code(text), office => {
    office.adopt("a", [insert(after("5"))])
    expect last_line(office.preview()) == text
    expect office.draft().text_at("questions.0.reason") == "other_law"
  })
}

test "a repeal under \"et seq.\" goes to a clerk, however that's punctuated" {
  with_meeting(flat_code(each("See section 4 (et seq.).", "See section 4 et. seq.")), office => {
    office.adopt("a", [repeal("9")])
    expect office.draft().int_at("questions.size") == 1
  })
}

test "a number under a repealed section goes to a clerk" {
  with_meeting(nested_code("See section 9.2."), office => {
    office.adopt("a", [repeal("9")])
    expect office.questions() == [("section 9.2", "no_such_section", `["9"]`)]
    expect office.commit(1).text_at("error") == "has_questions"
    office.answer_first("former section 9.2")
    expect last_line(office.commit(2)) == "See former section 9.2."
  })
}

test "a number under a renumbered section goes to a clerk, who may give one under a new section" {
  with_meeting(nested_code("See sections 2 and 9.2."), office => {
    office.adopt("a", [insert(after("7"))])
    expect office.questions() == [("sections 2 and 9.2", "no_such_section", `["9"]`)]
    expect office.draft().json_at("rewrites") == "[]"

    question = office.first_question()
    expect office.answer(question, "sections 2 and 99.2").status() == 400
    expect office.answer(question, "sections 2 and 10.2").status() == 200
    expect last_line(office.commit(2)) == "See sections 2 and 10.2."
  })
}

test "a number lies under the section that matches the most of its leading parts" {
  (instruction, words, sections) =
    each((repeal("5.2"), "section 5.2.4", `["5.2"]`), (insert(after("7")), "section 09", `["9"]`))

  with_meeting(nested_code("See section 5.2.4. See section 09."), office => {
    office.adopt("a", [instruction])
    expect office.questions() == [(words, "no_such_section", sections)]
  })
}

test "a number is left alone if it lies under a section that keeps its number, or under none" {
  text = "See section 9.2. See section 5.9. See section 99.1."
  instructions = [reword("9", "Cats roam.", heading: "Cats"), repeal("5.2"), insert(after("11"))]
  with_meeting(nested_code(text), office => {
    office.adopt("a", instructions)
    expect office.questions().is_empty() and last_line(office.commit(1)) == text
  })
}

test "an exempt phrase with a number under a section is mere wording" {
  with_meeting(nested_code("See Section 9.2 aid."), office => {
    office.adopt("a", [repeal("9")])
    _ = office.exempt(["Section 9.2 aid"])
    expect last_line(office.commit(2)) == "See Section 9.2 aid."
  })
}

test "a number in brackets goes to a clerk if its section's subsections change their order" {
  instruction = each(insert(before("5.1")), move("5.3", before("5.1")))
  with_meeting(nested_code("See section 5(2). See section 5(b)."), office => {
    office.adopt("a", [instruction])
    expect office.questions() == [("section 5(2)", "relative", "[]")]
    expect office.answer(office.first_question(), "section 5(3)").status() == 200
    expect last_line(office.commit(2)) == "See section 5(3). See section 5(b)."
  })
}

test "a number in brackets needs no clerk if its section's subsections keep their order" {
  instructions = [insert(after("2")), insert(into("5"))]
  with_meeting(nested_code("See section 5(2). See section 9(2)."), office => {
    office.adopt("a", instructions)
    expect office.questions().is_empty()
    expect last_line(office.commit(1)) == "See section 6(2). See section 10(2)."
  })
}

test "an insertion in a gap renumbers nothing, and isn't taken into a range" {
  with_meeting(
    fixed_code("See sections 6.04.010 through 6.04.040. See section 6.04.030."),
    office => {
      office.adopt("a", [insert(numbered("6.04.025"))])
      expect office.ann.get(office.meeting).text_at("ordinances.0.instructions.0.at.as")
        == "6.04.025"
      expect office.questions().is_empty()

      done = office.commit(1)
      expect last_line(done)
        == "See sections 6.04.010, 6.04.020, 6.04.030 and 6.04.040. See section 6.04.030."
      expect done.int_at("table.size") == 10 and changes_in(done) == ["null>6.04.025"]
    },
  )
}

test "references follow their sections, whoever takes over the numbers" {
  with_meeting(
    fixed_code("See section 6.04.030. See sections 6.04.020 through 6.04.040."),
    office => {
      office.adopt("a", [
        move("6.04.030", numbered("6.04.040")),
        move("6.04.040", numbered("6.04.050")),
        insert(numbered("6.04.030")),
      ])
      expect office.clashes().is_empty() and office.questions().is_empty()
      expect last_line(office.commit(1))
        == "See section 6.04.040. See sections 6.04.020, 6.04.040 and 6.04.050."
    },
  )
}

test "a reference to a repealed section goes to a clerk, though another takes its number" {
  text = "See section 6.04.020. See section 6.04.030."
  with_meeting(fixed_code(text), office => {
    office.adopt("a", [repeal("6.04.020")])
    office.adopt("b", [insert(numbered("6.04.020"))])
    expect office.clashes().is_empty()
    expect office.questions() == [("section 6.04.020", "repealed", `["6.04.020"]`)]
    office.answer_first("section 6.04.020")

    done = office.commit(3)
    expect last_line(done) == text and changes_in(done) == ["6.04.020>null", "null>6.04.020"]
  })
}

test "an insertion goes along with its parent's move, and clashes with its repeal" {
  with_meeting(fixed_code("See section 6.04.030."), office => {
    office.adopt("a", [repeal("6.04")])
    office.adopt("b", [insert(numbered("6.04.025"))])
    expect office.clashes() == [`inside_repealed ["a#1","b#1"]`]

    office.adopt("a", [move("6.04", numbered("6.12"))])
    expect office.clashes().is_empty() and last_line(office.commit(3)) == "See section 6.12.030."
    expect numbers_in(office.ann.get("/code"))
      == "6 6.08 6.08.010 6.12 6.12.010 6.12.020 6.12.025 6.12.030 6.12.040 9"
  })
}

test "a number in a gap is one that no section had, even in another ordinance's wording" {
  with_meeting(fixed_code("See section 6.04.025. See section 6.4.30."), office => {
    office.adopt("a", [insert(numbered("6.04.025"))])
    expect office.questions() == [("section 6.04.025", "no_such_section", "[]")]
    office.adopt("a", [insert(numbered("6.04.026"))])
    office.adopt("b", [insert(numbered("7"), section(text: "See section 6.04.026."))])
    expect office.questions() == [("section 6.04.026", "no_such_section", "[]")]
  })
}

test "a number that's spelled another way lies under its section, and its answer can lapse" {
  with_meeting(fixed_code("See section 6.04.025. See section 6.4.30."), office => {
    office.adopt("a", [move("6.04.030", numbered("6.08.020"))])
    expect office.questions() == [("section 6.4.30", "no_such_section", `["6.04.030"]`)]
    office.answer_first("section 6.08.020")
    expect office.draft().json_at("is_ready") == "true"

    office.adopt("a", [move("6.04.030", numbered("6.08.030"))])
    expect office.commit(3).text_at("error") == "has_questions"
  })
}

test "an insertion numbers its subsections, and the next meeting leaves every number alone" {
  with_meeting(fixed_code(), office => {
    with_one = section(subsections: [section(number: "6.07.010")])
    for instruction in [
      insert(after("6.04")),
      insert(numbered("6.06"), with_one),
      insert(numbered("6.06"), section(subsections: [section()])),
    ] {
      expect office.upload("a", [instruction]).status() == 400
    }

    refusal = office.upload("a", [insert(numbered("7.04.010"))])
    expect refusal.status() == 400 and refusal.text_at("error") == "no_such_section"

    with_two = section(subsections: [section(number: "6.06.010"), section(number: "6.06.020")])
    expect office.upload("a", [insert(numbered("6.06"), with_two)]).status() == 200
    expect office.commit(1).status() == 200
    kill()
    start([])

    april = office.open_next("April")
    april.adopt("a", [repeal("6.06.010")])
    expect changes_in(april.commit(1)) == ["6.06.010>null"]

    code = office.ann.get("/code")
    expect numbers_in(code) == fixed_numbers.replace("6.08 ", "6.06 6.06.020 6.08 ")
    expect code.text_at("numbering") == "fixed"
  })
}

test "a new chapter cites its own sections with no question" {
  with_meeting(fixed_code(), office => {
    text = "See section 6.06.010. See sections 6.06.010 through 6.06.030."
    chapter = section(subsections: [
      section(number: "6.06.010"),
      section(number: "6.06.020"),
      section(text: text, number: "6.06.030"),
    ])
    office.adopt("a", [insert(numbered("6.06"), chapter)])
    expect office.questions().is_empty() and office.draft().int_at("rewrites.size") == 0
    expect office.commit(1).text_at("text").contains("\n6.06.030\n{text}\n")
  })
}

test "a list mixes an own number with an old section's" {
  with_meeting(fixed_code(), office => {
    instructions = [
      insert(numbered("6.04.025")),
      move("6.04.030", numbered("6.08.020")),
      reword("9", "See sections 6.04.025(a) and 6.04.030."),
    ]

    office.adopt("a", instructions)
    expect office.questions().is_empty()
    expect last_line(office.commit(1)) == "See sections 6.04.025(a) and 6.08.020."
  })
}

test "an own number is rewritten when another ordinance moves its parent" {
  with_meeting(fixed_code(), office => {
    office.adopt("a", [insert(numbered("6.04.025")), reword("9", "See section 6.04.025.")])
    office.adopt("b", [move("6.04", numbered("6.12"))])
    expect office.questions().is_empty() and office.draft().int_at("rewrites.size") == 1
    expect last_line(office.commit(2)) == "See section 6.12.025."
  })
}

test "two ordinances that give one number each mean their own section" {
  with_meeting(fixed_code(), office => {
    for name in ["a", "b"] {
      office.adopt(name, [insert(numbered("6.04.025"), section(text: "See section 6.04.025."))])
    }

    expect office.rule([keep("a#1"), keep_at("b#1", numbered("6.04.027"))]).status() == 201
    expect office.questions().is_empty()
    expect office.commit(3)
      .text_at("text")
      .contains("\n6.04.025\nSee section 6.04.025.\n\n6.04.027\nSee section 6.04.027.\n")
  })
}

test "a number whose insertion is set aside gets a question" {
  with_meeting(fixed_code(), office => {
    office.adopt("a", [insert(numbered("6.04.025"))])
    office.adopt("b", [insert(numbered("6.04.025")), reword("9", "See section 6.04.025.")])
    expect office.rule([keep("a#1")]).status() == 201
    expect office.questions() == [("section 6.04.025", "no_such_section", "[]")]
  })
}

test "a number that its ordinance gives twice gets a question, though a ruling keeps just one" {
  with_meeting(fixed_code(), office => {
    added = insert(numbered("6.04.025"))
    office.adopt("a", [added, added, reword("9", "See section 6.04.025.")])
    expect office.rule([keep("a#1")]).status() == 201
    expect office.questions() == [("section 6.04.025", "no_such_section", "[]")]
  })
}

test "an own number gets a question in other wording, respelled, or in a range from an old one" {
  (writer, words) = each(
    ("nobody", "section 6.04.025"),
    ("b", "section 6.04.025"),
    ("a", "section 6.04.25"),
    ("a", "sections 6.04.010 through 6.04.025"),
  )

  (text, added) = ("See {words}.", insert(numbered("6.04.025")))
  with_meeting(fixed_code(if writer == "nobody" { text[..] } else { "" }), office => {
    instructions: List<Text> = if writer == "a" { [added, reword("9", text)] } else { [added] }
    office.adopt("a", instructions)
    if writer == "b" { office.adopt("b", [reword("9", text)]) }
    expect office.questions() == [(words, "no_such_section", "[]")]
  })
}

test "a number that's given only by a move gets a question" {
  with_meeting(fixed_code(), office => {
    office.adopt("a", [
      move("6.04.030", numbered("6.04.035")),
      reword("9", "See section 6.04.035."),
    ])
    expect office.questions() == [("section 6.04.035", "no_such_section", "[]")]
  })
}

test "a choice goes to a clerk if one of its ranges would be broken up" {
  words = "sections 2 through 3 or 5 through 7"
  with_meeting(flat_code("A kennel must meet either {words}."), office => {
    office.adopt("a", [insert(after("5"))])
    expect office.questions() == [(words, "no_exact_words", "[]")]
    office.answer_first("sections 2 through 3 or 5, 7 and 8")
    expect office.committed_text()
      == "A kennel must meet either sections 2 through 3 or 5, 7 and 8."
  })
}

test "a choice goes to a clerk whichever word joins it, and no regrouping is suggested" {
  words = "sections 4 through 6{each(" or", ", nor", " AND/OR")} 9"
  with_meeting(flat_code("Meet all of {words}."), office => {
    office.adopt("a", [insert(after("5"))])
    expect office.questions() == [(words, "no_exact_words", "[]")]
    expect not office.draft().contains("suggestion")
  })
}

test "a choice goes to a clerk if a section moves from one of its groups to another" {
  words = "sections 2 through 3 or 5 through 7"
  with_meeting(flat_code("Meet {words}."), office => {
    office.adopt("a", [move("7", into("3"))])
    expect office.questions() == [(words, "no_exact_words", "[]")]
  })
}

test "a choice whose ranges stay whole goes to a clerk if a subsection changes groups" {
  words = "sections 2 through 3 or 5 through 7"
  with_meeting(nested_code("Meet {words}."), office => {
    office.adopt("a", [move("5.1", into("3"))])
    expect office.questions() == [(words, "moved", `["5.1"]`)]
  })
}

test "a choice whose ranges stay whole is rewritten, and so is a list that's no choice" {
  (was, now) = each(
    ("See sections 2 through 3 or 7 through 9.", "See sections 2 through 3 or 8 through 10."),
    ("See sections 4, 7 or 9.", "See sections 4, 8 or 10."),
    ("See sections 2 and 5 through 7.", "See sections 2, 5, 7 and 8."),
  )

  with_meeting(flat_code(was), office => {
    office.adopt("a", [insert(after("5"))])
    expect office.committed_text() == now
  })
}

test "a deadline after the word \"section\" goes to a clerk, who can leave it as it is" {
  text = "Give the notice required by this section 10 days before the hearing."
  with_meeting(flat_code(text), office => {
    office.adopt("a", [insert(after("5"))])
    expect office.questions() == [("section 10", "unclear_number", "[]")]
    office.answer_first("section 10")
    expect office.committed_text() == text
  })
}

test "a size, a hyphenated word, a label or a web address after \"section\" goes to a clerk" {
  (text, words) = each(
    ("No fence may have a section 8 feet high.", "section 8"),
    ("Give this section 10-day notice.", "section 10"),
    ("See example.org/section7.html for the form.", "section7"),
    ("As used in this section\n7. Dog means dog.", "section\n7"),
  )

  with_meeting(flat_code(text), office => {
    office.adopt("a", [insert(after("5"))])
    expect office.questions() == [(words, "unclear_number", "[]")]
  })
}

test "a deadline that the meeting leaves alone needs no clerk, and nor does a plain reference" {
  early = "Give the notice required by this section 3 days before the hearing."
  (was, now) = each(
    (early, early),
    ("See §7 and Sec.8.", "See §8 and Sec.9."),
    ("See section 7. Days run from the notice.", "See section 8. Days run from the notice."),
  )

  with_meeting(flat_code(was), office => {
    office.adopt("a", [insert(after("5"))])
    expect office.committed_text() == now
  })
}

fn with_housing_exempt(text: Str, scene: fn(Office)) {
  with_meeting(flat_code(text), office => {
    office.adopt("a", [insert(after("5"))])
    expect office.exempt(["federal Section 8", "Section 8 housing"]).status() == 204
    scene(office)
  })
}

test "an exempt phrase stays as it is, whatever brackets follow it" {
  income = "Rent under federal Section 8 (housing vouchers) is income."
  listed = "(a) rent under federal Section 8; and\n(b) wages."
  (was, now) =
    each(("{income} See section 8 (Cats).", "{income} See section 9 (Cats)."), (listed, listed))
  with_housing_exempt(was, office => { expect office.committed_text() == now })
}

test "a reference that's partly in an exempt phrase goes to a clerk" {
  with_housing_exempt("The city shall apply section 7 to Section 8 housing.", office => {
    expect office.questions() == [("section 7 to Section 8", "unclear_number", "[]")]
    office.answer_first("section 8 to Section 8")
    expect office.committed_text() == "The city shall apply section 8 to Section 8 housing."
  })
}

test "a repeal under \"between\" goes to a clerk, with a second \"section\" or a mark ahead" {
  (text, words) = each(
    ("The rules between section 4 and section 9 apply.", "section 4 and section 9"),
    ("The rules (between sections 4 and 9) apply.", "sections 4 and 9"),
    ("The rules—between sections 4 and 9—apply.", "sections 4 and 9"),
  )

  with_meeting(flat_code(text), office => {
    office.adopt("a", [repeal("6")])
    expect office.questions() == [(words, "implied_range", "[]")]
    office.answer_first(words.replace("9", "8"))
    expect office.committed_text() == text.replace("9", "8")
  })
}

test "with no \"between\", \"section 4 and section 9\" is two plain references" {
  with_meeting(flat_code("See section 4 and section 9."), office => {
    office.adopt("a", [repeal("6")])
    expect office.committed_text() == "See section 4 and section 8."
  })
}

test "in a fixed code, a repeal or an insertion between two references goes to a clerk" {
  words = "section 6.04.010 and section 6.04.040"
  with_meeting(fixed_code("The rules between {words} apply."), office => {
    office.adopt("a", [each(repeal("6.04.020"), insert(numbered("6.04.025")))])
    expect office.questions() == [(words, "implied_range", "[]")]
  })
}

test "a square bracket doesn't hide the ordinance that made a section" {
  with_meeting(flat_code("Six hens at most. [Ord. 12, Sec. 7]"), office => {
    office.adopt("a", [insert(after("5"))])
    expect office.questions() == [("Sec. 7", "other_law", "[]")]
  })
}

// Two ordinances each insert 6.06, and b's becomes 6.07. Only b's has a subsection, and the text.
fn with_renumbered_chapter(text: Str, scene: fn(Office)) {
  with_meeting(fixed_code(), office => {
    chapter = section(text: text, subsections: [section(number: "6.06.010")])
    office.adopt("a", [insert(numbered("6.06"))])
    office.adopt("b", [insert(numbered("6.06"), chapter)])
    expect office.rule([keep("a#1"), keep_at("b#1", numbered("6.07"))]).status() == 201
    scene(office)
  })
}

test "a doubtful reference goes to a clerk if a ruling renumbers its own section" {
  with_renumbered_chapter("See section 6.06.010 of this chapter.", office => {
    expect office.questions() == [("section 6.06.010", "other_law", "[]")]
    office.answer_first("section 6.07.010")
    expect office.committed_text("6.07") == "See section 6.07.010 of this chapter."
  })
}

test "a doubtful reference runs on to an own number" {
  words = "sections 6.04.010, Dogs, and 6.06.010"
  with_renumbered_chapter("See {words}, Hives.", office => {
    expect office.questions() == [(words, "runs_on", "[]")]
    office.answer_first("sections 6.04.010, Dogs, and 6.07.010")
    expect office.committed_text("6.07") == "See sections 6.04.010, Dogs, and 6.07.010, Hives."
  })
}
