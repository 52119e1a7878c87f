// An ordinance that cites the sections it inserts, by the numbers that it gives them.
import server/scenarios
import ./office { fixed_code, last_line, Office, with_meeting }
import ./papers { insert, keep, keep_at, move, numbered, reword, section }

with scenarios

// Two ordinances each insert 6.06, and b's becomes 6.07. Only b's has a subsection, and the text.
fn with_renumbered_chapter(text: Str, scene: fn(Office)) {
  with_meeting(fixed_code(), office => {
    chapter = section(text: text, subsections: [section(number: "6.06.010")])
    office.adopt("a", [insert(numbered("6.06"))])
    office.adopt("b", [insert(numbered("6.06"), chapter)])
    expect office.rule([keep("a#1"), keep_at("b#1", numbered("6.07"))]).status() == 201
    scene(office)
  })
}

test "a new chapter cites its own sections with no question" {
  with_meeting(fixed_code(), office => {
    text = "See section 6.06.010. See sections 6.06.010 through 6.06.030."
    chapter = section(subsections: [
      section(number: "6.06.010"),
      section(number: "6.06.020"),
      section(text: text, number: "6.06.030"),
    ])
    office.adopt("a", [insert(numbered("6.06"), chapter)])
    expect office.questions().is_empty() and office.draft().int_at("rewrites.size") == 0
    expect office.commit(1).text_at("text").contains("\n6.06.030\n{text}\n")
  })
}

test "a list mixes an own number with an old section's" {
  with_meeting(fixed_code(), office => {
    instructions = [
      insert(numbered("6.04.025")),
      move("6.04.030", numbered("6.08.020")),
      reword("9", "See sections 6.04.025(a) and 6.04.030."),
    ]

    office.adopt("a", instructions)
    expect office.questions().is_empty()
    expect last_line(office.commit(1)) == "See sections 6.04.025(a) and 6.08.020."
  })
}

test "an own number is rewritten when another ordinance moves its parent" {
  with_meeting(fixed_code(), office => {
    office.adopt("a", [insert(numbered("6.04.025")), reword("9", "See section 6.04.025.")])
    office.adopt("b", [move("6.04", numbered("6.12"))])
    expect office.questions().is_empty() and office.draft().int_at("rewrites.size") == 1
    expect last_line(office.commit(2)) == "See section 6.12.025."
  })
}

test "two ordinances that give one number each mean their own section" {
  with_meeting(fixed_code(), office => {
    for name in ["a", "b"] {
      office.adopt(name, [insert(numbered("6.04.025"), section(text: "See section 6.04.025."))])
    }

    expect office.rule([keep("a#1"), keep_at("b#1", numbered("6.04.027"))]).status() == 201
    expect office.questions().is_empty()
    expect office.commit(3)
      .text_at("text")
      .contains("\n6.04.025\nSee section 6.04.025.\n\n6.04.027\nSee section 6.04.027.\n")
  })
}

test "a number whose insertion is set aside gets a question" {
  with_meeting(fixed_code(), office => {
    office.adopt("a", [insert(numbered("6.04.025"))])
    office.adopt("b", [insert(numbered("6.04.025")), reword("9", "See section 6.04.025.")])
    expect office.rule([keep("a#1")]).status() == 201
    expect office.questions() == [("section 6.04.025", "no_such_section", "[]")]
  })
}

test "a number that its ordinance gives twice gets a question, though a ruling keeps just one" {
  with_meeting(fixed_code(), office => {
    added = insert(numbered("6.04.025"))
    office.adopt("a", [added, added, reword("9", "See section 6.04.025.")])
    expect office.rule([keep("a#1")]).status() == 201
    expect office.questions() == [("section 6.04.025", "no_such_section", "[]")]
  })
}

test "a number that's given only by a move gets a question" {
  with_meeting(fixed_code(), office => {
    office.adopt("a", [
      move("6.04.030", numbered("6.04.035")),
      reword("9", "See section 6.04.035."),
    ])
    expect office.questions() == [("section 6.04.035", "no_such_section", "[]")]
  })
}

test "an own number gets a question in other wording, respelled, or in a range from an old one" {
  (writer, words) = each(
    ("nobody", "section 6.04.025"),
    ("b", "section 6.04.025"),
    ("a", "section 6.04.25"),
    ("a", "sections 6.04.010 through 6.04.025"),
  )

  (text, added) = ("See {words}.", insert(numbered("6.04.025")))
  with_meeting(fixed_code(if writer == "nobody" { text[..] } else { "" }), office => {
    instructions: List<Text> = if writer == "a" { [added, reword("9", text)] } else { [added] }
    office.adopt("a", instructions)
    if writer == "b" { office.adopt("b", [reword("9", text)]) }
    expect office.questions() == [(words, "no_such_section", "[]")]
  })
}

test "a doubtful reference goes to a clerk if a ruling renumbers its own section" {
  with_renumbered_chapter("See section 6.06.010 of this chapter.", office => {
    expect office.questions() == [("section 6.06.010", "other_law", "[]")]
    office.answer_first("section 6.07.010")
    expect office.committed_text("6.07") == "See section 6.07.010 of this chapter."
  })
}

test "a doubtful reference runs on to an own number" {
  words = "sections 6.04.010, Dogs, and 6.06.010"
  with_renumbered_chapter("See {words}, Hives.", office => {
    expect office.questions() == [(words, "runs_on", "[]")]
    office.answer_first("sections 6.04.010, Dogs, and 6.07.010")
    expect office.committed_text("6.07") == "See sections 6.04.010, Dogs, and 6.07.010, Hives."
  })
}

test "an outdated own number gives the reason to ask, ahead of a number in brackets" {
  words = "sections 6.04(20) and 6.06.010"
  chapter =
    section(text: "See {words} of this chapter.", subsections: [section(number: "6.06.010")])
  with_meeting(fixed_code(), office => {
    office.adopt("a", [insert(numbered("6.06")), move("6.04.020", numbered("6.04.025"))])
    office.adopt("b", [insert(numbered("6.06"), chapter)])
    expect office.rule([keep("a#1"), keep_at("b#1", numbered("6.07"))]).status() == 201
    expect office.questions() == [(words, "other_law", "[]")]
  })
}
