// Numbers that may be a subsection's, as in "section 9.2" when there's none, or "section 5(2)".
import server/scenarios
import ./office { fixed_code, last_line, nested_code, with_meeting }
import ./papers { after, before, insert, into, move, numbered, repeal, reword }

with scenarios

test "a number under a repealed section goes to a clerk" {
  with_meeting(nested_code("See section 9.2."), office => {
    office.adopt("a", [repeal("9")])
    expect office.questions() == [("section 9.2", "no_such_section", `["9"]`)]
    expect office.commit(1).text_at("error") == "has_questions"
    office.answer_first("former section 9.2")
    expect last_line(office.commit(2)) == "See former section 9.2."
  })
}

test "a number under a renumbered section goes to a clerk, who may give one under a new section" {
  with_meeting(nested_code("See sections 2 and 9.2."), office => {
    office.adopt("a", [insert(after("7"))])
    expect office.questions() == [("sections 2 and 9.2", "no_such_section", `["9"]`)]
    expect office.draft().json_at("rewrites") == "[]"

    question = office.first_question()
    expect office.answer(question, "sections 2 and 99.2").status() == 400
    expect office.answer(question, "sections 2 and 10.2").status() == 200
    expect last_line(office.commit(2)) == "See sections 2 and 10.2."
  })
}

test "a number lies under the section that matches the most of its leading parts" {
  (instruction, words, sections) =
    each((repeal("5.2"), "section 5.2.4", `["5.2"]`), (insert(after("7")), "section 09", `["9"]`))

  with_meeting(nested_code("See section 5.2.4. See section 09."), office => {
    office.adopt("a", [instruction])
    expect office.questions() == [(words, "no_such_section", sections)]
  })
}

test "a number is left alone if it lies under a section that keeps its number, or under none" {
  text = "See section 9.2. See section 5.9. See section 99.1."
  instructions = [reword("9", "Cats roam.", heading: "Cats"), repeal("5.2"), insert(after("11"))]
  with_meeting(nested_code(text), office => {
    office.adopt("a", instructions)
    expect office.questions().is_empty() and last_line(office.commit(1)) == text
  })
}

test "a number in brackets goes to a clerk if its section's subsections change their order" {
  instruction = each(insert(before("5.1")), move("5.3", before("5.1")))
  with_meeting(nested_code("See section 5(2). See section 5(b)."), office => {
    office.adopt("a", [instruction])
    expect office.questions() == [("section 5(2)", "relative", "[]")]
    expect office.answer(office.first_question(), "section 5(3)").status() == 200
    expect last_line(office.commit(2)) == "See section 5(3). See section 5(b)."
  })
}

test "a number in brackets needs no clerk if its section's subsections keep their order" {
  instructions = [insert(after("2")), insert(into("5"))]
  with_meeting(nested_code("See section 5(2). See section 9(2)."), office => {
    office.adopt("a", instructions)
    expect office.questions().is_empty()
    expect last_line(office.commit(1)) == "See section 6(2). See section 10(2)."
  })
}

test "a number in brackets goes to a clerk even if a doubtful reference would be left alone" {
  with_meeting(fixed_code("See section 6.04(20) of this chapter."), office => {
    office.adopt("a", [move("6.04.020", numbered("6.04.025"))])
    expect office.questions() == [("section 6.04(20)", "relative", "[]")]
  })
}
