import ./helpers { change_of, insert, move, repeal }
import ./ordinances { Instruction }

fn spans(outline: Outline, words: Str) -> List<Span> {
  spans_of(outline, citations.find("sections {words}")[0]) else panic("they aren't all sections")
}

fn same(instruction: Instruction, was: Str, now: Str) -> Bool {
  change = change_of([instruction])
  are_same(change, spans(change.before, was), spans(change.after, now))
}

test "a citation covers subsections, and a range covers all that's between its ends" {
  outline = change_of([]).before
  numbers = covered(outline, spans(outline, "2.3 through 5.1")).map(at => outline.numbers[at])
  expect numbers == ["2.3", "3", "4", "5", "5.1"]
  expect covered(outline, spans(outline, "5")).size == 3
}

test "a backward range or an unknown number points nowhere" {
  words = each("sections 9 through 4", "sections 4 and 11", "section 04")
  expect spans_of(change_of([]).before, citations.find(words)[0]) is none
}

test "two citations are the same only if they cover the same provisions" {
  expect same(insert(:after("6")), "4 through 9", "4 through 6 and 8 through 10")
  expect not same(insert(:after("6")), "4 through 9", each("4 through 10", "4 through 6", "4 to 9"))
  expect same(insert(:into("5")), "5", "5")
  expect not same(insert(:after("5.1")), "4 through 5.2", "4 through 5.3 and 6")
  expect not same(repeal("5.1"), "5", "5")
  expect not same(each(move("5.1", :end), move("9", :into("5"))), "5", "5")
  expect same(move("5.1", :end), "5", "5 and 11")
}
