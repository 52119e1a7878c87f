// Meetings on a code that keeps its own numbers.
import server/scenarios { kill, start }
import ../helpers { fixed_numbers }
import ./office { changes_in, fixed_code, last_line, numbers_in, with_meeting }
import ./papers { after, insert, move, numbered, repeal, section }

with scenarios

test "an insertion in a gap renumbers nothing, and isn't taken into a range" {
  with_meeting(
    fixed_code("See sections 6.04.010 through 6.04.040. See section 6.04.030."),
    office => {
      office.adopt("a", [insert(numbered("6.04.025"))])
      expect office.ann.get(office.meeting).text_at("ordinances.0.instructions.0.at.as")
        == "6.04.025"
      expect office.questions().is_empty()

      done = office.commit(1)
      expect last_line(done)
        == "See sections 6.04.010, 6.04.020, 6.04.030 and 6.04.040. See section 6.04.030."
      expect done.int_at("table.size") == 10 and changes_in(done) == ["null>6.04.025"]
    },
  )
}

test "an insertion numbers its subsections, and the next meeting leaves every number alone" {
  with_meeting(fixed_code(), office => {
    with_one = section(subsections: [section(number: "6.07.010")])
    for instruction in [
      insert(after("6.04")),
      insert(numbered("6.06"), with_one),
      insert(numbered("6.06"), section(subsections: [section()])),
    ] {
      expect office.upload("a", [instruction]).status() == 400
    }

    refusal = office.upload("a", [insert(numbered("7.04.010"))])
    expect refusal.status() == 400 and refusal.text_at("error") == "no_such_section"

    with_two = section(subsections: [section(number: "6.06.010"), section(number: "6.06.020")])
    expect office.upload("a", [insert(numbered("6.06"), with_two)]).status() == 200
    expect office.commit(1).status() == 200
    kill()
    start([])

    april = office.open_next("April")
    april.adopt("a", [repeal("6.06.010")])
    expect changes_in(april.commit(1)) == ["6.06.010>null"]

    code = office.ann.get("/code")
    expect numbers_in(code) == fixed_numbers.replace("6.08 ", "6.06 6.06.020 6.08 ")
    expect code.text_at("numbering") == "fixed"
  })
}

test "an insertion goes along with its parent's move, and clashes with its repeal" {
  with_meeting(fixed_code("See section 6.04.030."), office => {
    office.adopt("a", [repeal("6.04")])
    office.adopt("b", [insert(numbered("6.04.025"))])
    expect office.clashes() == [`inside_repealed ["a#1","b#1"]`]

    office.adopt("a", [move("6.04", numbered("6.12"))])
    expect office.clashes().is_empty() and last_line(office.commit(3)) == "See section 6.12.030."
    expect numbers_in(office.ann.get("/code"))
      == "6 6.08 6.08.010 6.12 6.12.010 6.12.020 6.12.025 6.12.030 6.12.040 9"
  })
}

test "references follow their sections, whoever takes over the numbers" {
  with_meeting(
    fixed_code("See section 6.04.030. See sections 6.04.020 through 6.04.040."),
    office => {
      office.adopt("a", [
        move("6.04.030", numbered("6.04.040")),
        move("6.04.040", numbered("6.04.050")),
        insert(numbered("6.04.030")),
      ])
      expect office.clashes().is_empty() and office.questions().is_empty()
      expect last_line(office.commit(1))
        == "See section 6.04.040. See sections 6.04.020, 6.04.040 and 6.04.050."
    },
  )
}

test "a reference to a repealed section goes to a clerk, though another takes its number" {
  text = "See section 6.04.020. See section 6.04.030."
  with_meeting(fixed_code(text), office => {
    office.adopt("a", [repeal("6.04.020")])
    office.adopt("b", [insert(numbered("6.04.020"))])
    expect office.clashes().is_empty()
    expect office.questions() == [("section 6.04.020", "repealed", `["6.04.020"]`)]
    office.answer_first("section 6.04.020")

    done = office.commit(3)
    expect last_line(done) == text and changes_in(done) == ["6.04.020>null", "null>6.04.020"]
  })
}

test "a number in a gap is one that no section had, even in another ordinance's wording" {
  with_meeting(fixed_code("See section 6.04.025. See section 6.4.30."), office => {
    office.adopt("a", [insert(numbered("6.04.025"))])
    expect office.questions() == [("section 6.04.025", "no_such_section", "[]")]
    office.adopt("a", [insert(numbered("6.04.026"))])
    office.adopt("b", [insert(numbered("7"), section(text: "See section 6.04.026."))])
    expect office.questions() == [("section 6.04.026", "no_such_section", "[]")]
  })
}

test "a number that's spelled another way lies under its section, and its answer can lapse" {
  with_meeting(fixed_code("See section 6.04.025. See section 6.4.30."), office => {
    office.adopt("a", [move("6.04.030", numbered("6.08.020"))])
    expect office.questions() == [("section 6.4.30", "no_such_section", `["6.04.030"]`)]
    office.answer_first("section 6.08.020")
    expect office.draft().json_at("is_ready") == "true"

    office.adopt("a", [move("6.04.030", numbered("6.08.030"))])
    expect office.commit(3).text_at("error") == "has_questions"
  })
}
