import json
import ./helpers { fixed_numbers, fixed_outline_of, insert_as, insert_with, move_as, reword }
import ./ordinances { Instruction, Place, steps_of }
import ./renumbering { renumber }

fn steps_for(a: [Instruction], b: [Instruction] = []) -> List<Step> {
  before = fixed_outline_of(fixed_numbers)
  steps_of("a", a, before) + steps_of("b", b, before)
}

// Lists each own number that holds in a new section, with the number that it ends up as.
fn own_in(section: Str, steps: [Step]) -> Text {
  change = renumber(fixed_outline_of(fixed_numbers), steps)
  position = change.after.position_of(section) else panic("there's no such section")
  authors = Authors(change, steps)
  authors.own_numbers_at(position).sections
    .map((given, added) => "{given}>{change.after.numbers[added.position]}")
    .join(" ")
}

// Gives the step another place, as a ruling does.
fn send(edit step: Step, number: Str) {
  step.action.put_at(Place.numbered(number).spot_in(fixed_outline_of(fixed_numbers)))
}

test "own numbers hold in just the sections that their ordinance inserts or replaces" {
  steps = steps_for(
    [insert_with("6.06", ["6.06.010"]), reword("6.08"), move_as("6.04.030", "6.04.035")],
    [insert_as("6.08.020"), reword("9")],
  )

  expect own_in(each("6.06", "6.06.010", "6.08"), steps) == "6.06>6.06 6.06.010>6.06.010"
  expect own_in(each("6.08.020", "9"), steps) == "6.08.020>6.08.020"
  expect own_in(each("6", "6.04.035", "6.08.010"), steps) == ""
}

test "own numbers follow their sections at any depth, through a parent's move or to a new place" {
  nested = json.decode<Instruction>(`
    {"do": "insert", "at": {"as": "6.04.5"}, "section": {"subsections": [
      {"number": "6.04.5.1", "subsections": [{"number": "6.04.5.1.09"}]}, {"number": "6.04.5.2"}]}}
    `)

  var steps = steps_for([nested, reword("6.04.010")], [move_as("6.04", "7")])
  expect own_in("7.010", steps) == "6.04.5>7.5 6.04.5.1>7.5.1 6.04.5.1.09>7.5.1.09 6.04.5.2>7.5.2"

  send(edit steps[0], "8")
  expect own_in("8.1.09", steps) == "6.04.5>8 6.04.5.1>8.1 6.04.5.1.09>8.1.09 6.04.5.2>8.2"
}

test "a number that an ordinance gives twice isn't its own, whatever becomes of either" {
  again = each(insert_as("6.06"), insert_as("6.6"), move_as("6.08", "6.06"))
  var steps = steps_for([insert_with("6.06", ["6.06.020"]), again])
  if each(true, false) { send(edit steps[1], "7") } else { steps.truncate(1) }
  expect own_in("6.06", steps) == "6.06.020>6.06.020"
}

test "a subsection's number isn't an own number if its ordinance gives it twice" {
  steps =
    steps_for([move_as("6.04", "6.12"), insert_as("6.04.025"), insert_with("6.04", ["6.04.025"])])

  expect own_in("6.04", steps) == "6.04>6.04"
}
