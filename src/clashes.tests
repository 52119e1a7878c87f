import ./helpers {
  fixed_numbers, fixed_outline_of, insert, insert_as, move, move_as, outline_of, repeal, reword,
}
import ./ordinances { Instruction, Place, steps_of }

// Describes the clashes of two ordinances, "a" and "b".
fn between(a: [Instruction], b: [Instruction]) -> List<Text> {
  clashes_in(outline_of("1 2 2.1 2.2 3 4"), a, b)
}

fn in_fixed(a: [Instruction], b: [Instruction]) -> List<Text> {
  clashes_in(fixed_outline_of(fixed_numbers), a, b)
}

fn clashes_in(outline: Outline, a: [Instruction], b: [Instruction]) -> List<Text> {
  find(outline, steps_of("a", a, outline) + steps_of("b", b, outline)).map(clash => {
    number = if clash.section is some(section) { outline.numbers[section] } else { "end" }
    "{clash.kind.name} {number} {clash.step_ids.join(" ")}"
  })
}

test "two changes to one section clash" {
  expect between([reword("3")], [reword("3")]) == ["same_section 3 a#1 b#1"]
  expect between([move("3", :end)], [move("3", :before("1"))]) == ["same_section 3 a#1 b#1"]
  expect between([each(reword("3"), move("3", :end))], [repeal("3")]) == ["same_section 3 b#1 a#1"]
  expect between([repeal("3"), reword("3")], []) == ["same_section 3 a#1 a#2"]
}

test "changes that agree don't clash" {
  expect between([repeal("2")], [each(repeal("2"), repeal("2.1"), reword("3"))]).is_empty()
  expect between([move("2", :end)], [each(reword("2"), repeal("2.1"), insert(:into("2")))])
    .is_empty()
  expect between([insert(:after("3"))], [insert(:before("4"))]).is_empty()
}

test "a change inside a repealed section clashes" {
  change =
    each(reword("2.1"), insert(:after("2.1")), insert(:into("2.1")), move("4", :before("2.1")))
  expect between([repeal("2")], [change]) == ["inside_repealed 2.1 a#1 b#1"]
}

test "only its own ordinance may take a subsection out of a repealed section unasked" {
  expect between([repeal("2")], [move("2.1", :end)]) == ["out_of_repealed 2.1 a#1 b#1"]
  expect between([repeal("2"), move("2.1", :end)], [reword("2.1")]).is_empty()
}

test "an ordinance's own repeal doesn't hide another's" {
  rescue = [repeal("2"), move("2.1", :end)]
  expect between(rescue, [repeal("2")]) == ["out_of_repealed 2.1 b#1 a#2"]
  expect between([repeal("2")], rescue) == ["out_of_repealed 2.1 a#1 b#2"]

  renewal = [repeal("3"), insert(:after("3"))]
  expect between(renewal, [repeal("3")]) == ["landmark_repealed 3 b#1 a#2"]
  expect between([repeal("3")], renewal) == ["landmark_repealed 3 a#1 b#2"]
}

test "a landmark that goes away clashes" {
  expect between([repeal("3")], [insert(:after("3"))]) == ["landmark_repealed 3 a#1 b#1"]
  expect between([repeal("3"), insert(:after("3"))], []).is_empty()
  expect between([move("3", :end), insert(:after("3"))], []) == ["landmark_moved 3 a#1 a#2"]
}

test "a section can't go inside itself" {
  expect between([move("2", each(Place.into("2"), :after("2.1")))], []) == ["circular 2 a#1"]
  expect between([move("1", :into("2.2")), move("3", :into("2.1"))], [move("2", :into("3"))])
    == ["circular 3 a#2 b#1"]

  expect between([move("2", :into("2.1")), move("2.1", :end)], []).is_empty()
}

test "different ordinances that use one place clash" {
  expect between([insert(:end), insert(:end)], []).is_empty()
  expect between([insert(:end), insert(:end)], [move("1", :end)]) == ["same_place end a#1 a#2 b#1"]
}

test "sections that would share a number clash, however it's written and whoever sends them" {
  (padded, bare) = (insert_as("6.04.025"), insert_as("6.04.25"))
  expect in_fixed([padded], [bare]) == ["same_number 6.04 a#1 b#1"]
  expect in_fixed([padded, bare], [move_as("9", "6.04.025")]) == ["same_number 6.04 a#1 a#2 b#1"]
  expect in_fixed([padded], [insert_as("6.04.026"), insert_as("6.08.025")]).is_empty()
}

test "a section that stays put holds its number, even in a parent that moves" {
  expect in_fixed([insert_as("09")], [reword("9")]) == ["same_number end a#1"]
  expect in_fixed([move_as("6.04", "7")], [move_as("9", "6.04.20")]) == ["same_number 6.04 b#1"]
}

test "a number that's repealed or moved away is free" {
  freeing = each(repeal("6.04"), move_as("6.04", "6.12"))
  expect in_fixed([freeing], [each(insert_as("6.04"), move_as("9", "6.4"))]).is_empty()
  expect in_fixed([move_as("6", "9")], [move_as("9", "6")]).is_empty()
  expect in_fixed([move_as("6.04", each("6.04", "6.4"))], []).is_empty()
}

test "one section that's moved twice doesn't share a number with itself" {
  expect in_fixed([move_as("9", "7")], [move_as("9", "7")]) == ["same_section 9 a#1 b#1"]
}

test "a numbered place clashes as one in its parent does" {
  expect in_fixed([repeal("6")], [insert_as(each("6.04.025", "6.04.020"))])
    == ["inside_repealed 6.04 a#1 b#1"]

  expect in_fixed([repeal("6.04")], [move_as("6.04.010", "7")])
    == ["out_of_repealed 6.04.010 a#1 b#1"]

  expect in_fixed([move_as("6.04", each("6.04.050", "6.04.010.1"))], []) == ["circular 6.04 a#1"]
  expect in_fixed([move_as("6", "9.1")], [move_as("9", "6.08.020")]) == ["circular 6 a#1 b#1"]
}
