import json
import ./helpers { fixed_change_of, insert, insert_as, move, move_as, outline_of, repeal, reword }
import ./ordinances { Instruction, Misfit, Place, steps_of }

fn renumbered(instructions: [Instruction]) -> Renumbering {
  before = outline_of("1 2 2.1 2.2 3")
  renumber(before, steps_of("a", instructions, before))
}

// Lists the new sections, each as its old number and then its new one.
fn moves(instructions: [Instruction]) -> Text {
  change = renumbered(instructions)
  var entries = List<Text>()
  for position, origin in change.origins {
    was = if origin is some(section) { change.before.numbers[section] } else { "new" }
    entries.push("{was}>{change.after.numbers[position]}")
  }

  entries.join(" ")
}

test "an insertion shifts the sections after it" {
  expect moves([insert(:before("1"))]) == "new>1 1>2 2>3 2.1>3.1 2.2>3.2 3>4"
  expect moves([insert(:after("2"))]) == "1>1 2>2 2.1>2.1 2.2>2.2 new>3 3>4"
  expect moves([insert(:into("2"))]) == "1>1 2>2 2.1>2.1 2.2>2.2 new>2.3 3>3"
  expect moves([insert(:end)]) == "1>1 2>2 2.1>2.1 2.2>2.2 3>3 new>4"
}

test "a repeal or a move takes the subsections along" {
  expect moves([repeal("2")]) == "1>1 3>2"
  expect renumbered([repeal("2")]).destinations == [0, none, none, none, 1]
  expect moves([move("2", :into("3"))]) == "1>1 3>2 2>2.1 2.1>2.1.1 2.2>2.1.2"
}

test "every instruction cites the numbering from before the meeting" {
  expect moves([insert(:before("1")), repeal("1"), move("3", :before("2.2"))])
    == "new>1 2>2 2.1>2.1 3>2.2 2.2>2.3"
}

test "a subsection can be moved out of a section that's repealed" {
  expect moves([repeal("2"), move("2.2", :after("2"))]) == "1>1 2.2>2 3>3"
}

test "a replacement follows its section, and keeps the subsections" {
  change = renumbered([reword("2"), move("2", :before("1"))])
  expect change.after.numbers == ["1", "1.1", "1.2", "2", "3"]
  expect change.adopted.keys() == [0]
}

test "an inserted section may have subsections" {
  sent = `{"do": "insert", "at": {"after": "1"}, "section": {"subsections": [{"text": "a"}, {}]}}`
  expect moves([json.decode<Instruction>(sent)])
    == "1>1 new>2 new>2.1 new>2.2 2>3 2.1>3.1 2.2>3.2 3>4"
}

test "an instruction has to cite a section that exists" {
  expect moves([each(repeal("4"), move("1", :into("4")))]) fails Misfit.no_such_section("4")
}

// Lists the new sections of a fixed code. One that had another number, or none, has that ahead.
fn fixed_moves(instructions: [Instruction]) -> Text {
  change = fixed_change_of(instructions)
  List
    .filled_by(change.origins.size, position => {
      was = if change.origins[position] is some(at) { change.before.numbers[at] } else { "new" }
      now = change.after.numbers[position]
      if was == now { copy now } else { "{was}>{now}" }
    })
    .join(" ")
}

test "in a fixed code, a section goes in order among its siblings, and nothing closes up" {
  expect fixed_moves([insert_as("6.04.25"), insert_as("7"), insert_as("6.04.000"), repeal("6.08")])
    == "6 6.04 new>6.04.000 6.04.010 6.04.020 new>6.04.25 6.04.030 6.04.040 new>7 9"

  expect fixed_moves([repeal("6.04"), move_as("6.08", "10")]) == "6 9 6.08>10 6.08.010>10.010"
  expect fixed_change_of([repeal("6"), repeal("9")]).after.is_fixed()
}

test "a numbered place is inside the section that had the parent's number, wherever that goes" {
  swap_chapters = [move_as("6.04", "6.08"), move_as("6.08", "6.04"), insert_as("6.08.005")]
  expect fixed_moves(swap_chapters + [repeal("6.04.020"), repeal("6.04.030"), repeal("6.04.040")])
    == "6 6.08>6.04 new>6.04.005 6.08.010>6.04.010 6.04>6.08 6.04.010>6.08.010 9"
}

test "a place has to suit the numbering, and its parent has to exist as it's written" {
  place: Place = each(Place.before("9"), :after("9"), :into("9"), :after("7"), :end)
  expect fixed_moves([each(insert(place), move("6.08", place))]) fails Misfit.needs_as
  expect moves([each(insert_as("4"), move_as("1", "9.1"))]) fails Misfit.not_fixed
  for number in ["", "6.", "6.04.0123456789", "6.A.1", "12-3"] {
    expect fixed_moves([insert_as(number)]) fails Misfit.malformed
  }

  expect fixed_moves([insert_as("6.4.025")]) fails Misfit.no_such_section("6.4")
  expect fixed_moves([insert_as("7"), insert_as("7.1")]) fails Misfit.no_such_section("7")
}

fn inserting(place: Str, section: Str) -> Instruction {
  json.decode<Instruction>(`{"do": "insert", "at": ` + place + `, "section": ` + section + "}")
}

const nested =
  `{"subsections": [{"number": "7.02", "subsections": [{"number": "7.02.0"}]}, {"number": "7.3"}]}`

test "an inserted section's subsections carry on from its number" {
  expect fixed_moves([inserting(`{"as": "7"}`, nested)])
    .ends_with("6.08.010 new>7 new>7.02 new>7.02.0 new>7.3 9")

  for (good, bad) in [
    (`"number": "7.3"`, ""),
    (`"number": "7.02.0"`, ""),
    ("7.3", "7.2"),
    ("7.3", "7.1"),
    ("7.3", "07.3"),
    ("7.3", "7.02.1"),
    ("7.3", "7.3a"),
    ("7.3", "8"),
    ("7.02.0", "7.2.0"),
  ] {
    expect fixed_moves([
      inserting(`{"as": "7"}`, nested.replace(good, bad)),
    ]) fails Misfit.out_of_sequence
  }

  expect fixed_moves([inserting(`{"as": "7"}`, `{"number": "7"}`)]) fails Misfit.outermost_numbered
}

test "in a sequential code, an inserted section's subsections have no numbers" {
  section = each(nested, `{"subsections": [{"subsections": [{"number": "4.1.1"}]}]}`)
  expect moves([inserting(`"end"`, section)]) fails Misfit.not_fixed
}
