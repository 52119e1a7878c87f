// Which answers a clerk may give to a question.
import server/scenarios
import ./office { flat_code, last_line, nested_code, town_code, with_meeting }
import ./papers { after, before, insert, move, repeal, repeal_cats, reword }

with scenarios

test "a clerk answers for a reference to a repealed section" {
  with_meeting(town_code, office => {
    office.adopt("a", [repeal_cats])
    draft = office.draft()
    expect draft.json_at("is_ready") == "false"
    expect draft.text_at("questions.0.reason") == "repealed"
    expect draft.text_at("questions.0.excerpt") == "Breaking sections 2 through 4 costs $50."
    expect draft.text_at("questions.0.suggestion") == "sections 2 through 3"

    question = draft.text_at("questions.0.id")
    expect office.answer("other", "section 2").text_at("error") == "no_such_question"
    expect office.answer(question, "sections 2 and 5").text_at("error") == "no_such_section"
    expect office.answer(question, "section 2 or former section 5").status() == 200
    expect office.answer(question, "section 2").status() == 200
    expect office.draft().text_at("questions.0.answer") == "section 2"
    expect office.draft().json_at("is_ready") == "true"
    expect office.ann.get(office.meeting).text_at("answers.0.was") == "sections 2 through 4"

    // "section 2" would now be the new section.
    office.adopt("b", [insert(before("2"))])
    expect office.draft().json_at("is_ready") == "false"
    expect office.answer(question, "section 2").text_at("error") == "no_such_question"
  })
}

test "an answer has room for a long stretch, and no more than it needs" {
  dogs = "Dogs, ".repeat(2_000)
  with_meeting(flat_code("See section 9. See sections 4, {dogs}and 10."), office => {
    office.adopt("a", [repeal("9")])
    (short, long) = (office.first_question(), office.draft().text_at("questions.1.id"))
    refusal = office.answer(short, "x".repeat(10_001))
    expect refusal.status() == 400 and refusal.text_at("field") == "answers[0].words"
    expect office.answer(short, "x".repeat(10_000)).status() == 200
    expect office.answer(long, dogs.repeat(3)).status() == 400
    expect office.answer(long, "sections 4, {dogs}and 9").status() == 200
    expect last_line(office.commit(3)).ends_with("x. See sections 4, {dogs}and 9.")
  })
}

test "an answer can keep a number that isn't a section's" {
  with_meeting(flat_code("Under sections 7 through 9, 30 days are allowed."), office => {
    office.adopt("a", [insert(after("5"))])
    question = office.first_question()
    expect office.draft().text_at("questions.0.words") == "sections 7 through 9, 30"
    expect office.answer(question, "sections 8 through 10, 31").status() == 400
    expect office.answer(question, "sections 8 through 10, 30").status() == 200
    expect last_line(office.commit(2)) == "Under sections 8 through 10, 30 days are allowed."
  })
}

// Each has a # for section 9, and a number that's to stay as it is.
const mixed_references: List<(Text, Text)> = [
  ("sections # and 30", " days"),
  ("sections # and 13", " days"),
  ("sections 2 and # to 1", " percent"),
  ("sections # and 99", " apply"),
  ("sections # through 99", " apply"),
  ("sections 2.7 through #", " apply"),
  ("sections # and 99, Dogs, and 2", ", Cats"),
  ("section 99, Dogs, through section #", ", Cats"),
]

test "an answer that corrects just the sections' numbers is taken, and a new stray number isn't" {
  (words, rest) = each(mixed_references)
  with_meeting(flat_code("See {words.replace("#", "9")}{rest}."), office => {
    office.adopt("a", [repeal("5")])
    question = office.first_question()
    expect office.answer(question, words.replace("#", "14")).text_at("error") == "no_such_section"
    expect office.answer(question, words.replace("#", "8")).status() == 200
    expect last_line(office.commit(2)) == "See {words.replace("#", "8")}{rest}."
  })
}

test "an answer can't keep a blank, or the number of a section that's gone, among new ones" {
  (was, now) = each(("sections 9 and ___", "sections 8 and ___"), ("§§ 9 and 13", "§§ 8 and 13"))
  with_meeting(flat_code(), office => {
    office.adopt("a", [repeal("5"), repeal("13"), reword("3", "{was}.", heading: "Cats")])
    refusal = office.answer(office.first_question(), now)
    expect refusal.text_at("error") == "no_such_section"
  })
}

test "an answer can keep an exempt phrase that's inside its stretch" {
  with_meeting(flat_code("See sections 4, Section 404 permits, and 9."), office => {
    office.adopt("a", [insert(after("5"))])
    _ = office.exempt(["Section 404 permits"])
    question = office.first_question()
    expect office.answer(question, "sections 4, Section 405 permits, and 10").status() == 400
    expect office.answer(question, "sections 4, Section 404 permits, and 10").status() == 200
    expect last_line(office.commit(3)) == "See sections 4, Section 404 permits, and 10."
  })
}

test "an answer about a number under a section may have any such number, but no backward range" {
  text = each("See section 9.2.", "See section 9.2 of the Act.", "See section 9.2, Dogs, and 4.")
  with_meeting(nested_code(text), office => {
    office.adopt("a", [insert(after("7"))])
    question = office.first_question()
    for numbers in ["010", "5.2.4", "5.2 through 5.9", "4 through 10.2", "9.2 and 14.1"] {
      expect office.answer(question, "sections {numbers}, 1").status() == 200
    }

    for numbers in ["15.1", "___", "5.9 through 5.2", "10.2 through 10.1", "10.2 through 15"] {
      expect office.answer(question, "sections {numbers}, 1").status() == 400
    }
  })
}

test "an answer may have a number under a section only if its reference had one" {
  text = each(
    "See section 9.",
    "See section 9 of the Act.",
    "See sections 9 and 99.1.",
    "See sections 4, Section 8.1 aid, and 9.",
  )

  with_meeting(nested_code(text), office => {
    office.adopt("a", [repeal("9")])
    _ = office.exempt(["Section 8.1 aid"])
    refusal = office.answer(office.first_question(), "section 10.2")
    expect refusal.text_at("error") == "no_such_section"
  })
}

test "an answer about a number in brackets has to match the draft, as for any plain reference" {
  instructions = [move("5.3", before("5.1")), repeal("1")]
  with_meeting(nested_code("See sections 5(2) and 13."), office => {
    office.adopt("a", instructions)
    expect office.questions() == [("sections 5(2) and 13", "relative", "[]")]
    question = office.first_question()
    expect office.answer(question, "sections 4(3) and {each("13", "12.1")}").status() == 400
    expect office.answer(question, "sections 4(3) and 12").status() == 200
  })
}
