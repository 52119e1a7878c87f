import ./helpers { fixed_outline_of, insert, insert_as, move, outline_of, repeal, reword }
import ./ordinances { Instruction, steps_of }

// A meeting of ordinances "a", "b" and "c", with the rulings so far.
type Case { outline: Outline, steps: List<Step>, rulings: List<Ruling> = [] }

fn Case.new(a: [Instruction], b: [Instruction], c: [Instruction] = []) -> Case {
  outline = outline_of("1 2 2.1 3")
  steps = steps_of("a", a, outline) + steps_of("b", b, outline) + steps_of("c", c, outline)
  Case { outline, steps }
}

fn Case.agenda(self) -> Agenda { settle(@outline, @steps, @rulings) }

fn Case.step_ids(self) -> List<Text> { @agenda().steps.map(step => step.id) }

// Rules on the first clash, unless the ruling has a fault.
fn Case.rule(edit self, take kept: List<Kept>) -> Fault? {
  agenda = @agenda()
  ruling = Ruling { clash: agenda.clashes[0], kept }
  if agenda.fault_in(@outline, ruling) is some(fault) { return fault }
  @rulings.push(ruling)
  none
}

fn keep(ids: Str) -> List<Kept> { ids.words().map(step_id => Kept { step_id }) }

test "a ruling sets aside the clash's other steps, and no more" {
  var case = Case([reword("1"), repeal("3")], [reword("1")], [reword("1")])
  expect case.rule(keep("b#1")) is none
  expect case.agenda().clashes.map(clash => clash.step_ids) == [["b#1", "c#1"]]
  expect case.rule(keep("c#1")) is none
  expect case.step_ids() == ["a#2", "c#1"]
  expect case.agenda().set_aside == ["a#1", "b#1"] and case.agenda().clashes.is_empty()
}

test "a ruling orders the steps that share a place" {
  var case = Case([insert(:end)], [insert(:end)], [insert(:end)])
  expect case.rule(keep("c#1 a#1 b#1")) is none
  expect case.step_ids() == ["c#1", "a#1", "b#1"] and case.agenda().clashes.is_empty()
}

test "a ruling can give a step another place" {
  var case = Case([repeal("2")], [insert(:into("2"))])
  expect case.rule([Kept { step_id: "a#1" }, Kept { step_id: "b#1", spot: :end }]) is none
  expect case.agenda().steps[1].action.spot() == :end and case.agenda().clashes.is_empty()
}

test "a step that's sent from a shared place keeps its turn in its own ordinance" {
  var case = Case([insert(:after("1")), insert(:end)], [insert(:after("1"))])
  expect case.rule([Kept { step_id: "b#1" }, Kept { step_id: "a#1", spot: :end }]) is none
  expect case.step_ids() == ["a#1", "a#2", "b#1"] and case.agenda().clashes.is_empty()
}

test "a ruling doesn't settle another clash that it makes between the same steps" {
  var shared = Case([insert(:after("1"))], [insert(:after("1"))])
  expect shared.rule([Kept { step_id: "a#1", spot: :end }, Kept { step_id: "b#1", spot: :end }])
    is none
  expect shared.agenda().clashes.map(clash => (clash.kind, clash.section)) == [(:same_place, none)]

  var beside = Case([move("1", :end)], [insert(:after("1"))])
  expect beside.rule([Kept { step_id: "a#1", spot: :after(0) }, Kept { step_id: "b#1" }]) is none
  expect beside.agenda().clashes.map(clash => (clash.kind, clash.section)) == [(:same_place, 0)]
}

test "a step that comes back to a shared place needs a ruling on its order there" {
  var case = Case([insert(:after("1"))], [insert(:after("1"))], [insert(:end)])
  expect case.rule([Kept { step_id: "b#1", spot: :end }, Kept { step_id: "a#1" }]) is none
  expect case.rule([Kept { step_id: "b#1", spot: :after(0) }, Kept { step_id: "c#1" }]) is none
  expect case.agenda().clashes.map(clash => clash.step_ids) == [["a#1", "b#1"]]
  expect case.rule(keep("b#1 a#1")) is none
  expect case.step_ids() == ["c#1", "b#1", "a#1"] and case.agenda().clashes.is_empty()
}

test "a ruling has to end its clash, and can't reach outside it" {
  var case = Case([repeal("2"), move("1", :end)], [reword("2.1")])
  expect case.rule(keep("a#1 b#1")) == :still_clash
  expect case.rule(keep(each("a#2", "a#1 a#1"))) == :not_in_clash
  expect case.rule([Kept { step_id: "a#1", spot: :end }]) == :has_no_place
}

test "a step comes back if the one that it lost to is withdrawn" {
  var case = Case([reword("1")], [repeal("1")])
  expect case.rule(keep("b#1")) is none
  case.steps.retain(step => step.ordinance != "b")
  expect case.step_ids() == ["a#1"] and case.agenda().followed.is_empty()
}

test "a newcomer to a shared place needs a new ruling" {
  var case = Case([insert(:end)], [insert(:end)])
  expect case.rule(keep("b#1 a#1")) is none
  case.steps.append(steps_of("c", [insert(:end)], case.outline))
  expect case.agenda().clashes.size == 1
}

fn fixed_case(a: [Instruction], b: [Instruction]) -> Case {
  outline = fixed_outline_of("10 20")
  Case { outline, steps: steps_of("a", a, outline) + steps_of("b", b, outline) }
}

fn Case.clashing(self) -> List<Text> {
  @agenda().clashes.map(clash => "{clash.kind.name} {clash.step_ids.join(" ")}")
}

test "a ruling can't leave the same clash over a number, but may bring about another" {
  var case = fixed_case([insert_as("5")], [insert_as("05")])
  expect case.rule(keep(each("a#1 b#1", "b#1 a#1"))) == :still_clash
  expect case.rule(keep("a#1") + [Kept { step_id: "b#1", spot: :numbered(none, "005") }])
    == :still_clash

  expect case.rule(keep("a#1") + [Kept { step_id: "b#1", spot: :numbered(none, "10") }]) is none
  expect case.clashing() == ["same_number b#1"] and case.rule(keep("b#1")) == :still_clash
  expect case.rule([Kept { step_id: "b#1", spot: :numbered(none, "20") }]) is none
  expect case.clashing() == ["same_number b#1"]
  expect case.rule([]) is none and case.clashing().is_empty() and case.step_ids() == ["a#1"]
}

test "a number is taken again once the repeal that freed it is set aside" {
  var case = fixed_case([repeal("10"), insert_as("10")], [reword("10")])
  expect case.clashing() == ["same_section a#1 b#1"]
  expect case.rule(keep("b#1")) is none and case.clashing() == ["same_number a#2"]
}

test "a ruling that leaves fewer sections at a number leaves a clash between those" {
  var case = fixed_case([insert_as("5"), insert_as("5")], [insert_as("5")])
  expect case.rule(keep("a#2 b#1")) is none and case.clashing() == ["same_number a#2 b#1"]
}
