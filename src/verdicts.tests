import ./helpers { change_of, insert, move, repeal, reword }
import ./ordinances { Instruction }

// Describes the verdict on the text's first citation.
fn verdict(text: Str, instructions: [Instruction], context: Context = Context {}) -> Text {
  change = change_of(instructions)
  match judge(change, doubts.read_all(text)[0], context) {
    :follows(citation) => citation.words()
    :ignore => "ignored"
    :ask(Query { reason, sections, suggestion }) => {
      numbers = sections.map(section => change.before.numbers[section]).join(" ")
      "{reason.name}({numbers}) {suggestion else "-"}"
    }
  }
}

test "a reference follows a section that's replaced, or that gains a subsection" {
  expect verdict("section 5", [repeal("1"), each(reword("5"), insert(:into("5")))]) == "section 4"
}

test "a reference to a repealed section goes to a clerk" {
  expect verdict("section 5", [repeal("5")]) == "repealed(5) -"
  expect verdict("section 5.1", [repeal("5")]) == "repealed(5.1) -"
  expect verdict("section 5", [repeal("5.1")]) == "repealed(5.1) section 5"
  expect verdict("sections 4 through 9", [repeal("6")]) == "repealed(6) sections 4 through 8"
  expect verdict("section 3 of the Act", [repeal("3")]) == "other_law(3) -"
}

test "a reference to a repealed section goes to a clerk even if a new section takes its number" {
  renewal = [repeal("6"), insert(:after("6"))]
  expect verdict("section 6", renewal) == "repealed(6) -"
  expect verdict("sections 4 through 9", renewal) == "repealed(6) sections 4, 5 and 7 through 9"
}

test "a move across the edge of what's cited goes to a clerk" {
  expect verdict("section 5", [move("5.1", :end)]) == "moved(5.1) section 5"
  expect verdict("section 1", [move("5", :into("1"))]) == "moved(5) section 1"
  expect verdict("sections 4 through 9", [move("5.1", :into("6"))]) == "sections 4 through 9"
}

test "a choice goes to a clerk for a move between its groups, or one that leaves no words for a group" {
  expect verdict("sections 4 and 5", [move("5.1", :into("4"))]) == "sections 4 and 5"
  expect verdict("sections 4 or 5", [move("5.1", :into("4"))]) == "moved(5.1) sections 4 or 5"
  expect verdict("sections 5 through 5.1 or 7", [move("5.1", :before("5"))]) == "moved(5) section 8"
}

test "a doubtful citation goes to a clerk only if it would change" {
  expect verdict("section 3 of the Act", [insert(:after("3"))]) == "ignored"
  expect verdict("section 3 of the Act", [insert(:before("3"))]) == "other_law() section 4"
  expect verdict("section 3 et seq.", [repeal("9")]) == "implied_range() section 3"
  expect verdict("between sections 3 and 9", [move("6", :after("7"))]).starts_with("implied_range")
  expect verdict("subsection 2", []) == "ignored"
  expect verdict("subsection 2", [], Context { affects_relatives: true }) == "relative() -"
}

test "an implied range goes to a clerk for a section that's moved into it" {
  expect verdict("section 5.1 et seq.", [move("10", :into("5"))]).starts_with("implied_range")
  expect verdict("between sections 3 and 9", [move("2.3", :into("6"))]).starts_with("implied_range")
  expect verdict("section 5.1 et seq.", [each(insert(:into("5")), move("10", :into("6")))])
    == "ignored"
}

test "an implied range goes to a clerk whenever the same range would if it were written out" {
  (implied, written) = each(
    ("section 3 et seq.", "sections 3 through 10"),
    ("section 3, et. seq.", "sections 3 through 10"),
    ("section 3(a) (et seq.)", "sections 3 through 10"),
    ("section 3 (and following)", "sections 3 through 10"),
    ("§ 2.2 ff.", "sections 2.2 through 2.3"),
    ("between sections 3 and 9", "sections 3 through 9"),
  )

  numbers = change_of([]).before.numbers
  (section, place) = (each(numbers), each(numbers))
  if "{place}.".starts_with("{section}.") { return }  // A section can't go inside itself.

  for instruction in [repeal(section), move(section, :into(place))] {
    if verdict(written, [instruction]).contains("(") {
      expect verdict(implied, [instruction]).starts_with("implied_range")
    }
  }
}

test "an old citation that matched nothing goes to a clerk only if its meaning could change" {
  expect verdict("section 11", [repeal("1")]) == "ignored"
  expect verdict("section 11", [insert(:end)]) == "no_such_section() -"
  text = each("sections 4 through 99", "sections 9 through 4", "sections 6 and 99")
  expect verdict(text, [repeal("6"), insert(:after("6"))]) == "no_such_section() -"
}

test "a range with an end that no section had still takes in the sections that fall inside it" {
  text = each(
    "sections 2.2 through 5.9",
    "sections 2.9 through 6",
    "sections 2.0 through 5.99",
    "sections 2.2 through 99999999999999999999",
  )

  inside = each(repeal("5.1"), move("5.2", :before("5.1")), insert(:after("5.2")))
  expect verdict(text, [inside]) == "no_such_section() -"
  expect verdict(text, [each(insert(:into("1")), reword("4"))]) == "ignored"
}

test "a range with an end that no section had doesn't take in the sections outside it" {
  text = each("sections 2.2 through 4.9", "sections 2.9 through 4.9", "sections 50 through 99")
  expect verdict(text, [each(repeal("5.1"), insert(:after("4")), insert(:end))]) == "ignored"
}

test "a number that no section had doesn't hide a move into one that's listed with it" {
  expect verdict("sections 5 and 99", [move("9", :into("5"))]) == "no_such_section() -"
  expect verdict("sections 5 and 99", [insert(:into("5"))]) == "ignored"
}

test "a new citation that matches nothing goes to a clerk, unless it's to another law" {
  adopted = Context { is_adopted: true }
  expect verdict(each("section 99", "section ___"), [], adopted) == "no_such_section() -"
  expect verdict("section ___ of the Act", [], adopted) == "other_law() -"
  expect verdict("section 99 of the Act", [], adopted) == "ignored"
}

test "a question lists once each section that's lost from over its numbers" {
  text = "sections 9.2, 5.2.4, 1.1, 5.9 and 9.3"
  expect verdict(text, [repeal("5")]) == "no_such_section(5 5.2 9) -"
}
