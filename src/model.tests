// Runs generated meetings through the real code, and compares the draft with a slow model that's
// written from the spec. The model calls none of the real code. It follows each section by its
// heading, which is its old number.
import ./code { Code, Wording }
import ./drafts { Draft }
import ./exemptions { Exemptions }
import ./helpers { insert, move, outline_of, repeal, reword }
import ./ordinances { Instruction, Place, Step, steps_of }
import ./rulings { Kept, Ruling }

const old_numbers: List<Text> = ["1", "2", "2.1", "2.2", "2.2.1", "2.3", "3", "4", "4.1", "5", "6"]

type Pick = Int where 0 <= it < 11
type Where = before(Pick) | after(Pick) | into(Pick) | end
type Order = add(Where) | drop(Pick) | shift(Pick, Where) | amend(Pick)
type Orders = List<Order> where it.size <= 4

fn place_of(at: Where) -> Place {
  match at {
    :before(pick) => :before(old_numbers[pick])
    :after(pick) => :after(old_numbers[pick])
    :into(pick) => :into(old_numbers[pick])
    :end => :end
  }
}

fn instruction_of(order: Order) -> Instruction {
  match order {
    :add(at) => insert(place_of(at))
    :drop(pick) => repeal(old_numbers[pick])
    :shift(pick, at) => move(old_numbers[pick], place_of(at))
    :amend(pick) => :replace(ordinances.Replace {
      section: old_numbers[pick],
      heading: old_numbers[pick],
      text: "Amended.",
    })
  }
}

// Each section cites every section and range that starts at it, one to a line.
fn old_text(first: Int) -> Text {
  var lines: List<Text> = ["Pay $3 under section {old_numbers[first]}!"]
  for last in first + 1..old_numbers.size {
    lines.push("Pay $3 under sections {old_numbers[first]} through {old_numbers[last]}!")
  }

  lines.join("\n")
}

fn parent_of(pick: Int) -> Int? {
  (parent, rest) = old_numbers[pick].cut_last('.')
  if rest is none { none } else { old_numbers.find(parent) }
}

// The model gives each section a path of sort keys, and a repealed section none.
type Key = List<(Int, Int, Int)>

fn key_of(orders: [Order], pick: Int) -> Key? {
  if orders.any(order => order is :drop(dropped) and dropped == pick) { return none }
  for turn, order in orders {
    if order is :shift(shifted, at) and shifted == pick { return key_at(orders, at, turn) }
  }

  key_under(orders, parent_of(pick), (pick, 1, 0))
}

fn key_at(orders: [Order], at: Where, turn: Int) -> Key? {
  match at {
    :before(pick) => key_under(orders, parent_of(pick), (pick, 0, turn))
    :after(pick) => key_under(orders, parent_of(pick), (pick, 2, turn))
    :into(pick) => key_under(orders, pick, (99, 0, turn))
    :end => key_under(orders, none, (99, 0, turn))
  }
}

fn key_under(orders: [Order], parent: Int?, part: (Int, Int, Int)) -> Key? {
  var key: Key = if parent is some(pick) { try key_of(orders, pick) } else { [] }
  key.push(part)
  key
}

// Returns each new section's number and heading, in order.
fn expected_sections(orders: [Order]) -> List<(Text, Text)> {
  var keyed = List<(Key, Text)>()
  for pick, number in old_numbers {
    if key_of(orders, pick) is some(key) { keyed.push((key, number)) }
  }

  for turn, order in orders {
    if order is :add(at) {
      keyed.push((key_at(orders, at, turn) else panic("it's lost"), ""))
    }
  }

  keyed.sort()
  keyed.map(((key, heading)) => {
    ordinals = List.filled_by(key.size, level => keyed.count(((other, _)) => {
      other.size == level + 1 and other[..level] == key[..level] and other[level] <= key[level]
    }))

    (ordinals.map(ordinal => "{ordinal}").join("."), heading)
  })
}

// Reads a line as a person would, and returns the numbers of all the sections that it takes in.
fn cited_by(line: Str, numbers: [Text]) -> List<Text> {
  expect line.starts_with("Pay $3 under section") and line.ends_with("!")
  var cited = List<Text>()
  for item in line[..line.size - 1].replace(" and ", ",").split(',') {
    ends = item.words().filter(word => word[0].is_digit())
    from = numbers.find(ends[0]) else panic("{line} cites no section")
    last = ends[ends.size - 1]
    to = numbers.find_last_where(number => number == last or number.starts_with("{last}."))
    cited.extend(numbers[from..(to else panic("{line} cites no section")) + 1])
  }

  cited
}

fn check_references(draft: Draft, orders: [Order], first: Int, position: Int) {
  (numbers, wordings) = (draft.code.outline.numbers, draft.code.wordings)
  (old_lines, new_lines) =
    (old_text(first).lines().map(line => copy line), wordings[position].text.lines())
  expect old_lines.size == new_lines.size
  for index, old_line in old_lines {
    was = cited_by(old_line, old_numbers)
    if draft.questions.any(question => old_line.ends_with(" {question.words}!")) {
      expect new_lines[index] == old_line

      // No clerk is needed while nothing is repealed or changes level, in a range of one level.
      is_simple = not orders.any(order => order is :drop(_) or changes_parent(order))
      expect not (is_simple and parent_of(first) == parent_of(first + index))
      continue
    }

    now = cited_by(new_lines[index], numbers)
    headings = now.map(number => wordings[numbers.find(number) else panic("it's gone")].heading)
    expect Set.of(headings.filter(heading => heading != "")) == Set.of(was)
    for at, number in now {
      if headings[at] == "" {
        expect now.has(number.cut_last('.').0) and number.contains(".")
      }
    }
  }
}

fn changes_parent(order: Order) -> Bool {
  :shift(pick, at) = order else return false
  match at {
    :before(other) | :after(other) => parent_of(other) != parent_of(pick)
    :into(other) => parent_of(pick) != other
    :end => parent_of(pick) is not none
  }
}

// Rules on each clash, by keeping all of its steps where that's allowed and otherwise just one.
fn settled(before: Code, adopted: [Step], prefers_first: Bool) -> List<Step> {
  var made = List<Ruling>()
  loop {
    agenda = rulings.settle(before.outline, adopted, made)
    clash = agenda.clashes.first() else return agenda.steps
    ids = if prefers_first { clash.step_ids } else { clash.step_ids.reversed() }
    count = if clash.kind.allows_all { ids.size } else { ids.size - 1 }
    ruling = Ruling { clash, kept: ids[..count].map(step_id => Kept { step_id }) }
    expect agenda.fault_in(before.outline, ruling) is none and made.size < 100
    made.push(ruling)
  }
}

fn check_meeting(a: [Order], b: [Order], prefers_first: Bool) {
  wordings =
    List.filled_by(old_numbers.size, at => Wording { heading: old_numbers[at], text: old_text(at) })
  before = Code { outline: outline_of(old_numbers.join(" ")), wordings }
  adopted = steps_of("a", a.map(order => instruction_of(order)), before.outline)
    + steps_of("b", b.map(order => instruction_of(order)), before.outline)

  steps = settled(before, adopted, prefers_first)
  orders = steps.map(step => (a + b)[adopted.find(step) else panic("it wasn't adopted")])
  draft = drafts.build(before, steps, Map(), Exemptions([]))
  sections = draft.code.sections()
  expect sections.map(section => (section.number, section.heading)) == expected_sections(orders)

  for order in orders {
    if order is :amend(pick) | :shift(pick, _) { expect key_of(orders, pick) is not none }
  }

  for position, section in sections {
    if old_numbers.find(section.heading) is some(pick) {
      if orders.any(order => order is :amend(amended) and amended == pick) {
        expect section.text == "Amended."
      } else {
        check_references(draft, orders, pick, position)
      }
    } else {
      expect section.text == "New."
    }
  }
}

test "a meeting's draft agrees with the model" (a: Orders, b: Orders, prefers_first: Bool) {
  check_meeting(a, b, prefers_first)
}

test "every single move or insertion agrees with the model" {
  (pick, other) = (each(0..11), each(0..11))
  at: Where = each(Where.before(other), :after(other), :into(other))
  check_meeting([:shift(pick, at)], [], true)
  check_meeting([:add(at)], [:drop(pick)], true)
}
