import json
import ./helpers { insert, move, outline_of, repeal, reword }
import ./ordinances { Instruction, NoSuchSection, steps_of }

fn renumbered(instructions: [Instruction]) -> Renumbering {
  before = outline_of("1 2 2.1 2.2 3")
  renumber(before, steps_of("a", instructions, before))
}

// Lists the new sections, each as its old number and then its new one.
fn moves(instructions: [Instruction]) -> Text {
  change = renumbered(instructions)
  var entries = List<Text>()
  for position, origin in change.origins {
    was = if origin is some(section) { change.before.numbers[section] } else { "new" }
    entries.push("{was}>{change.after.numbers[position]}")
  }

  entries.join(" ")
}

test "an insertion shifts the sections after it" {
  expect moves([insert(:before("1"))]) == "new>1 1>2 2>3 2.1>3.1 2.2>3.2 3>4"
  expect moves([insert(:after("2"))]) == "1>1 2>2 2.1>2.1 2.2>2.2 new>3 3>4"
  expect moves([insert(:into("2"))]) == "1>1 2>2 2.1>2.1 2.2>2.2 new>2.3 3>3"
  expect moves([insert(:end)]) == "1>1 2>2 2.1>2.1 2.2>2.2 3>3 new>4"
}

test "a repeal or a move takes the subsections along" {
  expect moves([repeal("2")]) == "1>1 3>2"
  expect renumbered([repeal("2")]).destinations == [0, none, none, none, 1]
  expect moves([move("2", :into("3"))]) == "1>1 3>2 2>2.1 2.1>2.1.1 2.2>2.1.2"
}

test "every instruction cites the numbering from before the meeting" {
  expect moves([insert(:before("1")), repeal("1"), move("3", :before("2.2"))])
    == "new>1 2>2 2.1>2.1 3>2.2 2.2>2.3"
}

test "a subsection can be moved out of a section that's repealed" {
  expect moves([repeal("2"), move("2.2", :after("2"))]) == "1>1 2.2>2 3>3"
}

test "a replacement follows its section, and keeps the subsections" {
  change = renumbered([reword("2"), move("2", :before("1"))])
  expect change.after.numbers == ["1", "1.1", "1.2", "2", "3"]
  expect change.adopted.keys() == [0]
}

test "an inserted section may have subsections" {
  sent = `{"do": "insert", "at": {"after": "1"}, "section": {"subsections": [{"text": "a"}, {}]}}`
  expect moves([json.decode<Instruction>(sent)])
    == "1>1 new>2 new>2.1 new>2.2 2>3 2.1>3.1 2.2>3.2 3>4"
}

test "an instruction has to cite a section that exists" {
  expect moves([each(repeal("4"), move("1", :into("4")))]) fails NoSuchSection { number: "4" }
}
