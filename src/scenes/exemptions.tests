// Phrases that the chief clerk lists as mere wording.
import server/scenarios
import ./office { flat_code, last_line, nested_code, Office, town_code, with_meeting }
import ./papers { after, insert, repeal, section }

with scenarios

fn with_housing_exempt(text: Str, scene: fn(Office)) {
  with_meeting(flat_code(text), office => {
    office.adopt("a", [insert(after("5"))])
    expect office.exempt(["federal Section 8", "Section 8 housing"]).status() == 204
    scene(office)
  })
}

test "the chief clerk lists phrases that aren't references" {
  with_meeting(town_code, office => {
    office.adopt("a", [insert(after("3"), section("Section 4 grants"))])
    expect office.preview().contains("Section 5 grants")

    expect office.ann.put("/exemptions", `{"phrases": ["Section 4 grants"]}`).status() == 403
    for unusable in ["Section 4", "Section 4.", "grants"] {
      expect office.exempt([unusable]).status() == 400
    }

    expect office.exempt(["Section 4 grants"]).status() == 204
    expect office.ann.get("/exemptions").text_at("phrases.0") == "Section 4 grants"
    expect office.commit(1).text_at("error") == "stale_revision"
    expect office.commit(2).contains("4 Section 4 grants")
  })
}

test "a new list of phrases replaces the old one" {
  with_meeting(town_code, office => {
    _ = office.exempt(["Section 4 grants"])
    _ = office.exempt(["Section 8 aid"])
    expect office.ann.get("/exemptions").json_at("phrases") == `["Section 8 aid"]`
  })
}

test "an exempt phrase stays as it is, whatever brackets follow it" {
  income = "Rent under federal Section 8 (housing vouchers) is income."
  listed = "(a) rent under federal Section 8; and\n(b) wages."
  (was, now) =
    each(("{income} See section 8 (Cats).", "{income} See section 9 (Cats)."), (listed, listed))
  with_housing_exempt(was, office => { expect office.committed_text() == now })
}

test "an exempt phrase with a number under a section is mere wording" {
  with_meeting(nested_code("See Section 9.2 aid."), office => {
    office.adopt("a", [repeal("9")])
    _ = office.exempt(["Section 9.2 aid"])
    expect last_line(office.commit(2)) == "See Section 9.2 aid."
  })
}

test "a reference that's partly in an exempt phrase goes to a clerk" {
  with_housing_exempt("The city shall apply section 7 to Section 8 housing.", office => {
    expect office.questions() == [("section 7 to Section 8", "unclear_number", "[]")]
    office.answer_first("section 8 to Section 8")
    expect office.committed_text() == "The city shall apply section 8 to Section 8 housing."
  })
}

test "an exempt phrase doesn't hide a reference whose next word only starts the same" {
  with_meeting(flat_code("Section 8 aids the poor."), office => {
    office.adopt("a", [repeal("8")])
    expect office.exempt(["Section 8 aid"]).status() == 204
    expect office.draft().int_at("questions.size") == 1
  })
}

test "a reference in the brackets after an exempt phrase is rewritten" {
  with_housing_exempt("Rent under federal Section 8 (see section 9) is income.", office => {
    expect office.committed_text() == "Rent under federal Section 8 (see section 10) is income."
  })
}

test "a doubtful reference that's partly in an exempt phrase keeps the reason for its doubt" {
  with_housing_exempt("Choose between section 7 and Section 8 housing.", office => {
    expect office.questions() == [("section 7 and Section 8", "implied_range", "[]")]
  })
}
