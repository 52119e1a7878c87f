import ./helpers { change_of, insert, move, repeal }
import ./ordinances { Instruction }

// Repairs a passage of the old section `number`, and marks each citation that goes to a clerk.
fn repaired(text: Str, instructions: [Instruction], number: Str = "10") -> Text {
  change = change_of(instructions)
  section = change.before.position_of(number) else panic("there's no such section")
  position = change.destinations[section] else panic("it's repealed")
  exempt = Exemptions(["Section 8 housing"])
  splice(text, Reviewer(change, exempt).review(text, position).filter_map(finding => {
    if finding.verdict is :ask(query) {
      finding.edit_to("<{query.reason.name}>")
    } else {
      finding.rewrite()
    }
  }))
}

test "each citation is rewritten once, and the words around them stay" {
  text = "Für § 3:  pay $4\n(see sections 4 through 9), unless Section 4 or section 7 says 4."
  expect repaired(text, [insert(:after("1")), repeal("7")])
    == "Für § 4:  pay $4\n(see <repealed>), unless Section 5 or <repealed> says 4."

  expect repaired(text, [insert(:after("6"))])
    == "Für § 3:  pay $4\n(see sections 4 through 6 and 8 through 10), unless Section 4 or section 8 says 4."
}

test "a rewrite that would be misread later goes to a clerk" {
  expect repaired("section 9, subsection 2.1.", [move("2.1", :before("1"))])
    == "section 10, <no_exact_words>."
}

test "a relative citation goes to a clerk when subsections nearby are renumbered" {
  shuffle = [insert(:before("5.1"))]
  expect repaired("subsection 2", shuffle, each("5", "5.1")) == "<relative>"
  expect repaired("subsection 2 of section 5", shuffle) == "<relative> of section 5"
  expect repaired("subsection 2", shuffle, "2.1") == "subsection 2"
}

test "an exempt phrase is wording, and no reference is rewritten into one" {
  shift = [insert(:before("1"))]
  expect repaired("Section 8 housing is in Section 8.", shift)
    == "Section 8 housing is in Section 9."
  expect repaired("Section 7 housing", shift) == "<no_exact_words> housing"
}
