import ./helpers { change_of, insert, move, repeal }
import ./ordinances { Instruction }

fn restated(words: Str, instructions: [Instruction]) -> Text? {
  (change, citation) = (change_of(instructions), citations.find(words)[0])
  spans = provisions.spans_of(change.before, citation) else panic("they aren't all sections")
  (try restate(change, citation, spans)).words()
}

test "only a citation's numbers change, where that's enough" {
  shift = [insert(:before("1"))]
  expect restated("Section 5.1(a)", shift) == "Section 6.1(a)"
  expect restated("§§ 4–9, inclusive, or 2", shift) == "§§ 5–10, inclusive, or 3"
  expect restated("section 4(b) to section 9(a)", shift) == "section 5(b) to section 10(a)"
  expect restated("sections 2.2 through 5.1", shift) == "sections 3.2 through 6.1"
  expect restated("sections 3 and 4", [move("3", :after("4"))]) == "sections 4 and 3"
}

test "a range stays one while it holds the same sections" {
  change = each(move("9", :before("4")), move("6", :after("7")), insert(:into("5")))
  expect restated("sections 4 through 9", [change]) == "sections 4 through 9"
}

test "a range becomes a list when a section comes into it or leaves it" {
  range = "sections 4 through 9"
  expect restated(range, [insert(:after("6"))]) == "sections 4 through 6 and 8 through 10"
  expect restated(range, [insert(:after("5"))]) == "sections 4, 5 and 7 through 10"
  expect restated(range, [move("6", :end)]) == "sections 4 through 8 and 10"
  expect restated(range, [move("1", :after("6"))]) == "sections 3 through 5 and 7 through 9"
  expect restated(range, [move("4", :into("2"))]) == "sections 2.4 and 4 through 8"
}

test "a list keeps the citation's style" {
  split = [insert(:after("6"))]
  expect restated("SECTIONS 4 THRU 9", split) == "SECTIONS 4 THRU 6 AND 8 THRU 10"
  expect restated("§ 6 through § 7", split) == "§§ 6 and 8"
  expect restated("§§ 4-9", split) == "§§ 4-6 and 8-10"
  expect restated("Sec. 4 through Sec. 7", split) == "Secs. 4 through 6 and 8"
  expect restated("§ 6 to § 7, inclusive", split) == "§§ 6 and 8"
  expect restated("§ 6 to and including § 7", split) == "§§ 6 and 8"
  expect restated("sections 1 and 6 to 7", split) == "sections 1, 6 and 8"
  expect restated("sections 1, 6 to 7, and 9", split) == "sections 1, 6, 8, and 10"
  expect restated("sections 3 through 4", [move("4", :into("3"))]) == "section 3"
}

test "a range across levels becomes a list too" {
  expect restated("sections 2.2 through 5.1", [insert(:after("3"))])
    == "sections 2.2, 2.3, 3, 5 and 6 through 6.1"
}

test "repealed sections are left out of a citation's new words" {
  expect restated("sections 4 through 9", [repeal("4")]) == "sections 4 through 8"
  expect restated("sections 3, 4 and 6", [repeal("6")]) == "sections 3 and 4"
  expect restated("sections 3 and 4", [repeal("3")]) == "section 3"
  expect restated("section 3", [repeal("3")]) is none
}

test "a range between parts of sections isn't broken up" {
  words = each("sections 4(b) through 9(a)", "sections 4(b) through 9", "sections 4 through 9(a)")
  expect restated(words, [insert(:after("6"))]) is none
}

test "a range in a choice isn't broken up, though it may shrink" {
  expect restated(each("sections 1 or 6 to 7", "sections 6 to 7, 1 or 9"), [insert(:after("6"))])
    is none
  expect restated("sections 1 or 4 through 7", [move("4", :end)]) is none
  expect restated("sections 1 or 4 through 7", [move("4", :into("5"))])
    == "sections 1 or 4 through 6"
  expect restated("sections 1 or 3 through 4", [move("4", :into("3"))]) == "sections 1 or 3"
}

test "a range that may be two references isn't broken up, unless it says that it's inclusive" {
  split = [insert(:after("6"))]
  expect restated(each("§ 6 to § 7", "Sec. 6 TO subsection 7"), split) is none
  expect restated(each("§ 6 - § 7", "§ 6 thru § 7", "§ 6 to 7"), split) == "§§ 6 and 8"
}

test "a word that's joined to a range's number counts as one of the range's own" {
  split = [insert(:after("6"))]
  expect restated(each("§ 6 through § 7to", "§§ 6 to 7sec"), split) is none
  expect restated("§ 6 to § 7{each("inclusive", "included")}", split) == "§§ 6 and 8"
}
