// Runs generated meetings through the real code, and compares the draft with a slow model that's
// written from the spec. The model calls none of the real code. It follows each section by its
// heading, which no other section has.
import ./clashes { Clash }
import ./code { Code, Section, Wording }
import ./drafts { Answers, Draft, Question }
import ./exemptions { Exemptions }
import ./helpers { fixed_outline_of, move, outline_of, repeal }
import ./ordinances { Insert, Instruction, NewSection, Place, Replace, Step, steps_of }
import ./rulings { Kept, Ruling }
import ./verdicts { Reason }

// A section's position in the old code.
type Pick = Int where 0 <= it < 40
type Where = before(Pick) | after(Pick) | into(Pick) | end

// `add_pair` inserts a section with a subsection.
type Order = add(Where) | add_pair(Where) | drop(Pick) | shift(Pick, Where) | amend(Pick)
type Orders = List<Order> where it.size <= 4

// A drawn pick may be past the end of the code, so these wrap it around.
fn Where.within(self, size: Size) -> Where {
  match self {
    :before(pick) => :before(pick % size)
    :after(pick) => :after(pick % size)
    :into(pick) => :into(pick % size)
    :end => :end
  }
}

fn Order.within(self, size: Size) -> Order {
  match self {
    :add(at) => :add(at.within(size))
    :add_pair(at) => :add_pair(at.within(size))
    :drop(pick) => :drop(pick % size)
    :shift(pick, at) => :shift(pick % size, at.within(size))
    :amend(pick) => :amend(pick % size)
  }
}

// One section, a part of one, or a range, in a reference.
type Member = whole(Pick) | part(Pick) | range(Pick, Pick)
data Reference { style: u8, members: List<Member> } where 1 <= @members.size <= 3
type References = List<Reference> where it.size <= 3

table Style | one: Str   | several: Str | link: Str   | last_joiner: Str {
  plain     | "section " | "sections "  | " through " | " and "
  serial    | "Section " | "Sections "  | " to "      | ", and "
  capitals  | "SECTION " | "SECTIONS "  | " THRU "    | " OR "
  signs     | "§"        | "§§"         | "–"         | ", "
  short     | "Sec. "    | "Secs. "     | " through " | " or "
}

// Each passage has its own `offset`, so that they cite different sections.
fn passage_of(references: [Reference], numbers: [Text], offset: Size) -> Text {
  references.map(reference => line_of(reference, numbers, offset)).join("\n")
}

fn line_of(reference: Reference, numbers: [Text], offset: Size) -> Text {
  style = Style.all[Int(reference.style) % Style.all.size]
  var words = ""
  for index, member in reference.members {
    if index > 0 {
      words.add(if index < reference.members.size - 1 { ", " } else { style.last_joiner })
    }

    words.add(match member {
      :whole(pick) => numbers[(pick + offset) % numbers.size]
      :part(pick) => "{numbers[(pick + offset) % numbers.size]}(a)"
      :range(one, other) => {
        ends = [(one + offset) % numbers.size, (other + offset) % numbers.size].sorted()
        "{numbers[ends[0]]}{style.link}{numbers[ends[1]]}"
      }
    })
  }

  is_one = reference.members is [:whole(_) | :part(_)]
  "Pay $3 under {if is_one { style.one } else { style.several }}{words}!"
}

// Each step goes one level down, or back up to any level.
type Shape = List<u8> where it.size <= 11

fn town_of(shape: Shape, references: [Reference], is_fixed: Bool = false) -> List<Section> {
  var ordinals: List<Int> = [1], numbers: List<Text> = ["1"]
  for step in shape {
    depth = Int(step) % (ordinals.size + 1)
    ordinals = ordinals[..depth] + [(ordinals.get(depth) else 0) + 1]
    numbers.push(if is_fixed { with_gaps(dotted(ordinals)) } else { dotted(ordinals) })
  }

  List.filled_by(numbers.size, at => Section {
    number: numbers[at],
    heading: numbers[at],
    text: passage_of(references, numbers, at),
  })
}

// Siblings then run 1, 3, 4, 6, 7 and so on, with one more digit at each level.
fn with_gaps(number: Str) -> Text {
  ranks = number.split('.').map(part => whole(part))
  List.filled_by(ranks.size, level => (ranks[level] * 3 / 2).zero_pad(level % 9 + 1)).join(".")
}

fn whole(part: Str) -> Int { part.to_int() else panic("{part} isn't a number") }

fn wholes(number: Str) -> List<Int> { number.split('.').map(part => whole(part)) }

fn dotted(ordinals: [Int]) -> Text { ordinals.map(ordinal => "{ordinal}").join(".") }

// Each section cites every section and range that starts at it, one to a line.
fn town_with_every_range(is_fixed: Bool = false) -> List<Section> {
  counted: List<Text> = ["1", "2", "2.1", "2.2", "2.2.1", "2.3", "3", "4", "4.1", "5", "6"]
  numbers = if is_fixed { counted.map(number => with_gaps(number)) } else { counted }
  List.filled_by(numbers.size, first => {
    var lines: List<Text> = ["Pay $3 under section {numbers[first]}!"]
    for last in first + 1..numbers.size {
      lines.push("Pay $3 under sections {numbers[first]} through {numbers[last]}!")
    }

    Section { number: numbers[first], heading: numbers[first], text: lines.join("\n") }
  })
}

// Which of a clash's instructions the chief clerk keeps, in order, and any new place for each.
type Decision = List<(u8, Where?)> where it.size <= 4

// Two ordinances, and the references in the wording that they adopt. In a fixed code that also has
// `to_given`, whose picks are among the numbers that the meeting gives and two old ones. Each of
// `answered` picks a question to answer ahead of the rest.
data Meeting {
  a: Orders,
  b: Orders,
  references: References = [],
  to_given: References = [],
  decisions: List<Decision> = [],
  prefers_first: Bool = true,
  answered: List<u8> = [],
  is_fixed: Bool = false,
}

// A test tries each drawn meeting in both numberings.
fn Meeting.in_each_numbering(self) -> Meeting { Meeting { ..self, is_fixed: each(false, true) } }

// An instruction of the meeting. `wording` is for the section that it inserts or replaces.
data Act { id: Text, ordinance: Text, order: Order, wording: Wording }

// A number that an instruction gave as it was uploaded. `heading` is none if that was by a move.
data Given { number: Text, id: Text, ordinance: Text, heading: Text? }

// The code before a meeting, and the instructions that stand.
type Model {
  sections: List<Section>,
  numbers: List<Text>,
  is_fixed: Bool,
  acts: List<Act> = [],
  given: List<Given> = [],
}

fn Model.new(sections: [Section], meeting: Meeting, title: Str) -> Model {
  var model = Model {
    sections,
    numbers: sections.map(section => section.number),
    is_fixed: meeting.is_fixed,
  }

  for (ordinance, orders) in [("a", meeting.a), ("b", meeting.b)] {
    for index, drawn in orders {
      (id, order) = ("{ordinance}#{index + 1}", drawn.within(sections.size))
      heading: Text = if order is :amend(pick) { sections[pick].heading } else { "{title} {id}" }
      text = "By {id}.\n{passage_of(meeting.references, model.numbers, model.acts.size)}"
      model.acts.push(Act { id, ordinance, order, wording: Wording { heading, text } })
    }
  }

  if not model.is_fixed { return model }

  model.given = model.acts.flat_map(act => model.given_by(act))
  numbers = model.given.map(given => given.number) + model.numbers.last_items(2)
  for turn, edit act in model.acts {
    act.wording.text.add("\n{passage_of(meeting.to_given, numbers, turn)}")
  }

  model
}

fn Model.given_by(self, act: Act) -> List<Given> {
  number = @number_at(act.order.place() else return [])
  outer = Given { number, id: act.id, ordinance: act.ordinance, heading: act.wording.heading }
  match act.order {
    :add(_) => [outer]
    :add_pair(_) => [
      outer,
      Given { ..outer, number: "{number}.07", heading: "Under {act.wording.heading}" },
    ]
    else => [Given { ..outer, heading: none }]
  }
}

// Returns the own numbers of the ordinance that wrote the section with this heading, if one did.
fn Model.own_numbers_in(self, heading: Str) -> Map<Text, Given> {
  author = @acts.first_where(act => {
    heading == act.wording.heading
      or (act.order is :add_pair(_) and heading == "Under {act.wording.heading}")
  })

  given = @given.filter(it => it.ordinance == author?.ordinance)
  own = given.filter(it => {
    it.heading is not none
      and @acts.any(act => act.id == it.id)
      and given.count(other => wholes(other.number) == wholes(it.number)) == 1
  })

  Map.of(own, it => (it.number, it))
}

// In a fixed code, a place stands for a last part inside the same parent. That's the landmark's own
// for `before`, and the next for `after`, which may be free or taken. Each has its own zeros.
fn Model.part_at(self, at: Where) -> Text {
  match at {
    :before(pick) => "{whole(last_part(@numbers[pick]))}"
    :after(pick) => (whole(last_part(@numbers[pick])) + 1).zero_pad(3)
    :into(_) => "02"
    :end => "5"
  }
}

fn Model.number_at(self, at: Where) -> Text {
  if @parent_at(at) is some(pick) { "{@numbers[pick]}.{@part_at(at)}" } else { @part_at(at) }
}

fn Model.place_of(self, at: Where) -> Place {
  if @is_fixed { return :numbered(@number_at(at)) }

  match at {
    :before(pick) => :before(@numbers[pick])
    :after(pick) => :after(@numbers[pick])
    :into(pick) => :into(@numbers[pick])
    :end => :end
  }
}

fn Model.instruction_of(self, act: Act) -> Instruction {
  Wording { heading, text } = act.wording
  match act.order {
    :add(at) => :insert(Insert { at: @place_of(at), section: NewSection { heading, text } })
    :add_pair(at) => :insert(Insert {
      at: @place_of(at),
      section: NewSection {
        heading,
        subsections: [
          NewSection {
            heading: "Under {heading}",
            text,
            number: if @is_fixed { "{@number_at(at)}.07" } else { none },
          },
        ],
      },
    })
    :drop(pick) => repeal(@numbers[pick])
    :shift(pick, at) => move(@numbers[pick], @place_of(at))
    :amend(pick) => :replace(Replace { section: @numbers[pick], heading, text })
  }
}

fn Model.parent_of(self, pick: Int) -> Int? {
  (parent, rest) = @numbers[pick].cut_last('.')
  if rest is none { none } else { @numbers.find(parent) }
}

// The model gives each section a path of sort keys, and a repealed section none. In a fixed code,
// each has a part's value and its number of digits.
type Key = List<(Int, Int, Int)>

fn key_for(part: Str) -> (Int, Int, Int) { (whole(part), part.size, 0) }

fn Model.key_of(self, pick: Int) -> Key? {
  if @acts.any(act => act.order is :drop(dropped) and dropped == pick) { return none }
  for turn, act in @acts {
    if act.order is :shift(shifted, at) and shifted == pick { return @key_at(at, turn) }
  }

  @key_under(
    @parent_of(pick),
    if @is_fixed { key_for(last_part(@numbers[pick])) } else { (pick, 1, 0) },
  )
}

fn Model.key_at(self, at: Where, turn: Int) -> Key? {
  if @is_fixed { return @key_under(@parent_at(at), key_for(@part_at(at))) }

  match at {
    :before(pick) => @key_under(@parent_of(pick), (pick, 0, turn))
    :after(pick) => @key_under(@parent_of(pick), (pick, 2, turn))
    :into(pick) => @key_under(pick, (99, 0, turn))
    :end => @key_under(none, (99, 0, turn))
  }
}

fn Model.key_under(self, parent: Int?, part: (Int, Int, Int)) -> Key? {
  var key: Key = if parent is some(pick) { try @key_of(pick) } else { [] }
  key.push(part)
  key
}

// Returns the new sections in order, with their references still in the old numbering.
fn Model.expected_sections(self) -> List<Section> {
  var keyed = List<(Key, Wording)>()
  for pick, Section { heading, text, .. } in @sections {
    amendment = @acts.first_where(act => act.order == :amend(pick))
    if @key_of(pick) is some(key) {
      keyed.push((key, amendment?.wording else Wording { heading, text }))
    }
  }

  for turn, Act { order, wording, .. } in @acts {
    if order is :amend(pick) | :shift(pick, _) { expect @key_of(pick) is not none }
    if order is :add(at) {
      keyed.push((@key_at(at, turn) else panic("it's lost"), wording))
    }

    if order is :add_pair(at) {
      key = @key_at(at, turn) else panic("it's lost")
      keyed.push((key, Wording { ..wording, text: "" }))
      keyed.push((key + [key_for("07")], Wording { ..wording, heading: "Under {wording.heading}" }))
    }
  }

  keyed.sort_by(((key, _)) => key)
  keyed.map(((key, Wording { heading, text })) => {
    if @is_fixed {
      number = key.map(((value, digits, _)) => value.zero_pad(digits)).join(".")
      return Section { number, heading, text }
    }

    ordinals = List.filled_by(key.size, level => keyed.count(((other, _)) => {
      other.size == level + 1 and other[..level] == key[..level] and other[level] <= key[level]
    }))

    Section { number: dotted(ordinals), heading, text }
  })
}

// A member of a reference, as a person reads it. One section is a range from itself to itself.
data Cited { first: Text, last: Text, is_part: Bool }

const reference_words: List<Text> = [
  "section", "sections", "sec.", "secs.", "through", "to", "thru",
]

fn words_of(line: Str) -> Str {
  line.strip_prefix("Pay $3 under ")?.strip_suffix("!") else panic("{line} has other words")
}

fn members_of(line: Str) -> List<Cited> {
  spaced = words_of(line).lower_ascii().replace("§", "").replace("–", " ").replace(", and ", ",")
  spaced.replace(" and ", ",").replace(" or ", ",").split(',').map(member => {
    ends = member.words().filter(word => not reference_words.has(word))
    (first, last) = (ends[0].trim_suffix("(a)"), ends[ends.size - 1].trim_suffix("(a)"))
    expect ends.size <= 2
    Cited { first, last, is_part: ends[0] != first }
  })
}

fn is_within(number: Str, outer: Str) -> Bool { number == outer or number.starts_with("{outer}.") }

// Returns all the sections that the members take in.
fn cited_by(members: [Cited], sections: [Section]) -> List<Section> {
  members.flat_map(member => {
    from = position_in(sections, member.first)
    expect from <= position_in(sections, member.last)
    to = sections.find_last_where(section => is_within(section.number, member.last))
    copy sections[from..(to else panic("it has a position")) + 1]
  })
}

fn position_in(sections: [Section], number: Str) -> Size {
  sections.find_where(section => section.number == number) else panic("there's no {number}")
}

fn headings_of(sections: [Section]) -> Set<Text> {
  Set.of(sections.map(section => section.heading))
}

fn parent_number(number: Str) -> Str {
  (parent, rest) = number.cut_last('.')
  if rest is none { "" } else { parent }
}

// Returns the heading of each section of which just a part is cited.
fn parts_in(members: [Cited], sections: [Section]) -> List<Text> {
  members
    .filter(member => member.is_part)
    .map(member => sections[position_in(sections, member.first)].heading)
}

fn Model.is_old(self, section: Section) -> Bool {
  @sections.any(earlier => earlier.heading == section.heading)
}

fn Model.check_same_provisions(self, was: [Cited], now: [Cited], after: [Section]) {
  cited = cited_by(now, after)
  expect headings_of(cited.filter(section => @is_old(section)))
    == headings_of(cited_by(was, @sections))
  expect parts_in(now, after) == parts_in(was, @sections)
  for section in cited {
    expect @is_old(section) or cited.any(other => other.number == parent_number(section.number))
  }
}

// No clerk is needed if each range keeps to one level, and the sections on that level still hold
// just the old sections that they did.
fn Model.is_simple(self, members: [Cited], after: [Section]) -> Bool {
  var outermost = List<Section>()
  for member in members {
    level = parent_number(member.first)
    if parent_number(member.last) != level { return false }
    outermost.append(cited_by([member], @sections).filter(it => parent_number(it.number) == level))
  }

  moved = after.filter(section => headings_of(outermost).has(section.heading))
  held = after.filter(section => moved.any(outer => is_within(section.number, outer.number)))
  headings_of(held.filter(section => @is_old(section))) == headings_of(cited_by(members, @sections))
}

fn is_choice(line: Str) -> Bool { line.lower_ascii().contains(" or ") }

// A choice needs no clerk if that goes for each member by itself, and its sections are still side
// by side.
fn Model.is_simple_choice(self, members: [Cited], after: [Section]) -> Bool {
  members.all(member => {
    cited = headings_of(cited_by([member], @sections))
    now = after.filter(section => cited.has(section.heading))
    outermost = now.filter(it => not now.any(other => other.number == parent_number(it.number)))
    level = parent_number(outermost.first()?.number else return false)
    @is_simple([member], after)
      and after
        .filter(it => parent_number(it.number) == level)
        .chunks_by(it => outermost.has(it))
        .any(run => run == outermost[..])
  })
}

// "To" or a dash between two levels may not make a range.
fn is_doubtful(line: Str) -> Bool {
  (line.contains(" to ") or line.contains("–"))
    and members_of(line).any(member => member.first.count(".") != member.last.count("."))
}

fn Model.is_in_old_code(self, member: Cited) -> Bool {
  @numbers.find(member.first) is some(first)
    and @numbers.find(member.last) is some(last)
    and first <= last
}

// Whether it takes in a repealed section, or has a number under one, in the old numbering.
fn Model.touches_repeal(self, member: Cited, after: [Section]) -> Bool {
  var touched = [member.first, member.last].filter_map(end => {
    @sections.last_where(section => wholes(end).starts_with(wholes(section.number)))
  })

  if @is_in_old_code(member) { touched.append(cited_by([member], @sections)) }
  not headings_of(after).has_all(headings_of(touched))
}

// A reference's members: those with own numbers, as they should end up, and the others.
data Meant { added: List<Cited> = [], others: List<Cited> = [] }

// Returns none if only a clerk can say what's meant.
fn Model.meant_by(self, line: Str, own: Map<Text, Given>, after: [Section]) -> Meant? {
  var meant = Meant {}
  for member in members_of(line) {
    if is_doubtful(line) or not (own.has(member.first) or own.has(member.last)) {
      if not @is_in_old_code(member) { return none }
      meant.others.push(member)
      continue
    }

    (from, to) = (try own.get(member.first), try own.get(member.last))
    if from.id != to.id or wholes(to.number) < wholes(from.number) { return none }
    if @touches_repeal(member, after) { return none }

    meant.added.push(Cited { ..member, first: number_in(after, from), last: number_in(after, to) })
  }

  meant
}

fn Model.check_meaning(self, meant: Meant, new_line: Str, after: [Section]) {
  now = members_of(new_line)
  carried = now.filter(member => @is_old(after[position_in(after, member.first)]))
  expect now.filter(member => not carried.has(member)) == meant.added
  @check_same_provisions(meant.others, carried, after)
}

// An "or" still stands before the last member, and each member is the same group of sections.
fn Model.check_choice(self, old_line: Str, new_line: Str, own: Map<Text, Given>, after: [Section]) {
  (was, now) = (members_of(old_line), members_of(new_line))
  expect now.size == was.size
  expect is_choice(new_line) and new_line.count(",") == old_line.count(",")
  for index, member in was {
    if not own.has(member.first) { @check_same_provisions([member], [now[index]], after) }
  }
}

// Returns the number that an inserted section ends up with.
fn number_in(after: [Section], given: Given) -> Text {
  after.first_where(section => section.heading == given.heading)?.number
    else panic("an added section is lost")
}

// Where a question's reference is in the new code.
data Asked { position: Size, line: Size }

// Each reference is asked about and keeps its words, or else points to the same provisions, or
// to the added sections that its own numbers mean.
fn Model.check_draft(self, draft: Draft) -> List<Asked> {
  (expected, after) = (@expected_sections(), draft.code.sections())
  expect after.map(section => (section.number, section.heading))
    == expected.map(section => (section.number, section.heading))

  var asked = List<Asked>(), rewritten = List<(Text, Text, Text)>()
  for position, Section { number, heading, text } in expected {
    own = @own_numbers_in(heading)
    new_lines = after[position].text.split('\n').list()
    expect text.split('\n').count() == new_lines.size
    for index, old_line in text.split('\n').list() {
      new_line = new_lines[index]
      if not old_line.starts_with("Pay") {
        expect new_line == old_line
        continue
      }

      meant = @meant_by(old_line, own, after)
      if draft.questions.any(it => it.section == number and it.words == words_of(old_line)) {
        expect new_line == old_line
        if meant is some(clear) and is_choice(old_line) {
          expect not @is_simple_choice(clear.others, after)
        } else if meant is some(clear) {
          expect not @is_simple(clear.others, after)
        }

        question = draft.questions[asked.size]
        expect question.section == number and question.words == words_of(old_line)
        asked.push(Asked { position, line: index })
      } else if meant is none and is_doubtful(old_line) {
        expect new_line == old_line
        for member in members_of(old_line) {
          for given in [member.first, member.last].filter_map(end => own.get(end)) {
            expect number_in(after, given) == given.number
          }
        }
      } else {
        @check_meaning(meant else panic("no clerk was asked about {old_line}"), new_line, after)
        if is_choice(old_line) { @check_choice(old_line, new_line, own, after) }
        if new_line != old_line {
          rewritten.push((number, words_of(old_line), words_of(new_line)))
        }
      }
    }
  }

  expect draft.questions.size == asked.size
  expect draft.rewrites.map(rewrite => (rewrite.section, rewrite.was, rewrite.now)) == rewritten
  asked
}

fn Order.place(self) -> Where? {
  if self is :add(at) | :add_pair(at) | :shift(_, at) { at } else { none }
}

fn Order.is_beside(self, section: Int) -> Bool {
  @place() is some(:before(pick) | :after(pick)) and pick == section
}

fn Model.parent_at(self, at: Where?) -> Int? {
  match at {
    some(:before(pick) | :after(pick)) => @parent_of(pick)
    some(:into(pick)) => pick
    some(:end) | none => none
  }
}

fn Model.move_of(self, pick: Int) -> Where? {
  @acts.first_where(act => act.order is :shift(shifted, _) and shifted == pick)?.order.place()
}

// Whether a repeal of `repealed` takes the section with it.
fn Model.goes_with(self, section: Int?, repealed: Int) -> Bool {
  pick = section else return false
  pick == repealed or (@move_of(pick) is none and @goes_with(@parent_of(pick), repealed))
}

// These two can't both be applied.
fn Model.conflict(self, one: Order, other: Order) -> Bool {
  match (one, other) {
    (:shift(pick, _), :shift(rival, _)) | (:amend(pick), :amend(rival)) => pick == rival
    (:drop(pick), :amend(inside)) => @goes_with(inside, pick)
    (:drop(pick), :shift(moved, _)) if moved == pick => true
    (:drop(pick), _) => @goes_with(@parent_at(other.place()), pick)
    else => false
  }
}

// These two can both be applied, but only if the chief clerk lets them.
fn Model.needs_leave(self, one: Act, other: Act) -> Bool {
  // In a fixed code nothing is beside anything, and sharing a parent is no clash.
  if @is_fixed {
    return one.ordinance != other.ordinance and @is_moved_out(other.order, one.order)
  }

  if one.order is :shift(pick, _) and other.order.is_beside(pick) { return true }
  one.ordinance != other.ordinance
    and ((one.order.place() is not none and one.order.place() == other.order.place())
      or @is_upset_by(other.order, one.order))
}

fn Model.is_upset_by(self, order: Order, repeal_order: Order) -> Bool {
  (repeal_order is :drop(pick) and order.is_beside(pick)) or @is_moved_out(order, repeal_order)
}

fn Model.is_moved_out(self, order: Order, repeal_order: Order) -> Bool {
  repeal_order is :drop(pick) and order is :shift(moved, _) and @goes_with(@parent_of(moved), pick)
}

// Returns the instructions that put a section at each number that several sections would have.
fn Model.shared_numbers(self) -> Set<List<Text>> {
  var shared = Set<List<Text>>()
  for at in @acts.filter_map(act => act.order.place()) {
    slot = (@parent_at(at), whole(@part_at(at)))
    arriving = @acts.filter(act => {
      act.order.place() is some(other) and (@parent_at(other), whole(@part_at(other))) == slot
    })

    var there = Set.of(arriving.map(act => {
      if act.order is :shift(pick, _) { copy @numbers[pick] } else { copy act.id }
    }))

    for pick, number in @numbers {
      is_gone = @move_of(pick) is not none
        or @acts.any(act => act.order is :drop(dropped) and @goes_with(pick, dropped))
      if not is_gone and (@parent_of(pick), whole(last_part(number))) == slot { there.add(number) }
    }

    if there.size > 1 { shared.add(arriving.map(act => act.id)) }
  }

  shared
}

// Each move of a circle puts its section somewhere in the next one's.
fn Model.is_circle(self, moves: [Act]) -> Bool {
  moves.all(act => moves.any(next => {
    next.order is :shift(pick, _) and @goes_with(@parent_at(act.order.place()), pick)
  }))
}

fn Model.act_named(self, id: Str) -> Act {
  @acts.first_where(act => act.id == id) else panic("{id} doesn't stand")
}

fn Model.check_clash(self, clash: Clash) {
  acts = clash.step_ids.map(id => @act_named(id))
  if clash.kind is :circular {
    expect @is_circle(acts)
  } else if clash.kind is :same_number {
    expect @is_fixed and clash.section == @parent_at(acts[0].order.place())
  } else if clash.kind.allows_all {
    expect acts[1..].any(other => @needs_leave(acts[0], other))
  } else {
    expect acts is [one, other] and @conflict(one.order, other.order)
  }
}

// `allowed` has the instructions that each ruling let stand together.
fn Model.check_no_clash_is_left(self, allowed: [List<Text>]) {
  for one in @acts {
    for other in @acts.filter(act => act.id != one.id) {
      expect not @conflict(one.order, other.order)

      // A ruling on one repeal does for a second.
      is_allowed =
        allowed.any(ids => ids.has(other.id) and (ids.has(one.id) or one.order is :drop(_)))
      expect is_allowed or not @needs_leave(one, other)
    }
  }
}

// `ordered` has the instructions that each ruling on a shared place kept, as it left them.
fn Model.check_each_order_was_chosen(self, ordered: [List<Act>]) {
  for one in @acts.filter(act => act.order.place() is not none) {
    for other in @acts.filter(act => act.ordinance != one.ordinance) {
      expect one.order.place() != other.order.place()
        or ordered.any(kept => kept.has(one) and kept.has(other))
    }
  }
}

// The instructions that a ruling keeps, each with the order that it's then to carry out.
fn Model.kept_by(self, clash: Clash, decision: Decision) -> List<Act> {
  var kept = List<Act>()
  for (draw, new_place) in decision {
    var act = @act_named(clash.step_ids[Int(draw) % clash.step_ids.size])
    if kept.any(earlier => earlier.id == act.id) { continue }
    if new_place is some(drawn) and edit act.order is :add(at) | :add_pair(at) | :shift(_, at) {
      at = drawn.within(@numbers.size)
    }

    kept.push(act)
  }

  kept
}

fn Model.ruling_for(self, clash: Clash, kept: [Act], before: Code) -> Ruling {
  Ruling {
    clash,
    kept: kept.map(act => {
      is_moved = act.order != @act_named(act.id).order
      place = if is_moved { act.order.place() } else { none }
      Kept { step_id: act.id, spot: place.map(at => @place_of(at).spot_in(before.outline)) }
    }),
  }
}

fn Model.follow(edit self, clash: Clash, kept: [Act]) {
  @acts = @acts.filter_map(act => {
    if clash.step_ids.has(act.id) { kept.first_where(it => it.id == act.id) } else { act }
  })

  // Those that it leaves sharing a place take its order, after any others there.
  if clash.kind is :same_place {
    ordered = kept.filter(act => kept.count(other => other.order.place() == act.order.place()) > 1)
    @acts = @acts.filter(act => not ordered.has(act)) + ordered
  }
}

// Rules on each clash by the next decision. If there's none, or it wouldn't end the clash, this
// keeps all of the clash's steps where that's allowed, and otherwise all but one.
fn Model.settle(edit self, before: Code, meeting: Meeting) -> List<Step> {
  adopted = @steps_in(before)
  var made = List<Ruling>(), allowed = List<List<Text>>(), ordered = List<List<Act>>()
  loop {
    agenda = rulings.settle(before.outline, adopted, made)
    for clash in agenda.clashes { @check_clash(clash) }
    if @is_fixed {
      over_numbers = agenda.clashes.filter(clash => clash.kind is :same_number)
      expect over_numbers.map(clash => clash.step_ids).sorted() == @shared_numbers().keys().sorted()
    }

    clash = agenda.clashes.first() else {
      @check_no_clash_is_left(allowed)
      if not @is_fixed { @check_each_order_was_chosen(ordered) }
      expect agenda.set_aside
        == adopted.map(step => step.id).filter(id => not @acts.any(act => act.id == id))
      return agenda.steps
    }

    ids = if meeting.prefers_first { clash.step_ids } else { clash.step_ids.reversed() }
    var kept =
      ids[..if clash.kind.allows_all { ids.size } else { ids.size - 1 }].map(id => @act_named(id))
    if meeting.decisions.get(made.size) is some(decision) {
      chosen = @kept_by(clash, decision)
      fault = agenda.fault_in(before.outline, @ruling_for(clash, chosen, before))
      if fault is none {
        kept = chosen
      } else {
        expect fault == :still_clash and chosen.size == ids.size
      }
    }

    ruling = @ruling_for(clash, kept, before)
    expect agenda.fault_in(before.outline, ruling) is none
      and made.size < meeting.decisions.size + 100
    made.push(ruling)
    if clash.kind.allows_all { allowed.push(kept.map(act => act.id)) }
    if clash.kind is :same_place { ordered.push(kept) }
    @follow(clash, kept)
  }
}

fn code_of(sections: [Section], is_fixed: Bool) -> Code {
  numbers = sections.map(section => section.number).join(" ")
  Code {
    outline: if is_fixed { fixed_outline_of(numbers) } else { outline_of(numbers) },
    wordings: sections.map(section => Wording { heading: section.heading, text: section.text }),
  }
}

fn Model.steps_in(self, before: Code) -> List<Step> {
  ["a", "b"].flat_map(ordinance => {
    acts = @acts.filter(act => act.ordinance == ordinance)
    steps_of(ordinance, acts.map(act => @instruction_of(act)), before.outline)
  })
}

// Answers the questions with these indexes, each by citing some section of the new code. Returns
// the answers, and the code that they should make.
fn answering(draft: Draft, asked: [Asked], chosen: Set<Int>) -> (Answers, List<Section>) {
  var answers: Answers = Map(), sections = draft.code.sections()
  for index in chosen {
    (question, Asked { position, line }) = (draft.questions[index], asked[index])
    words = "section {sections[index % sections.size].number}"
    answers[(question.id, question.words)] = words

    var lines = sections[position].text.split('\n').map(earlier => copy earlier)
    lines[line] = "Pay $3 under {words}!"
    sections[position].text = lines.join("\n")
  }

  (answers, sections)
}

// Returns the code that the meeting makes, once every question has an answer.
fn check_meeting(sections: [Section], meeting: Meeting, title: Str = "March") -> List<Section> {
  var model = Model(sections, meeting, title)
  before = code_of(sections, meeting.is_fixed)
  steps = model.settle(before, meeting)
  draft = drafts.build(before, steps, Map(), Exemptions([]))
  asked = model.check_draft(draft)
  if asked.is_empty() { return draft.code.sections() }

  var after = List<Section>()
  first_few = Set.of(meeting.answered.map(pick => Int(pick) % asked.size))
  for chosen in [first_few, Set.of(List.filled_by(asked.size, index => Int(index)))] {
    (answers, expected) = answering(draft, asked, chosen)
    answered = drafts.build(before, steps, answers, Exemptions([]))
    after = answered.code.sections()
    expect after == expected and answered.is_complete() == (chosen.size == asked.size)
  }

  after
}

test "a meeting's draft agrees with the model" (drawn: Meeting) {
  meeting = drawn.in_each_numbering()
  _ = check_meeting(town_with_every_range(meeting.is_fixed), meeting)
}

test "two meetings in a row agree with the model, for any outline and form of reference" (
  shape: Shape,
  references: References,
  march: Meeting,
  april: Meeting,
) {
  is_fixed = each(false, true)
  sections = check_meeting(town_of(shape, references, is_fixed), Meeting { ..march, is_fixed })
  if not sections.is_empty() {
    _ = check_meeting(sections, Meeting { ..april, is_fixed }, "April")
  }
}

test "every single move or insertion agrees with the model" {
  (pick, other) = (each(0..11), each(0..11))
  at: Where = each(Where.before(other), :after(other), :into(other))
  is_fixed = each(false, true)
  town = town_with_every_range(is_fixed)
  _ = check_meeting(town, Meeting { a: [:shift(pick, at)], b: [], is_fixed })
  _ = check_meeting(town, Meeting { a: [:add(at)], b: [:drop(pick)], is_fixed })
}

test "every single move or insertion agrees with the model on a choice between ranges" {
  // These are sections 1, 2, 2.1, 2.2, 3, 4 and 5, if they're sequential.
  choices: References = [
    Reference { style: 4, members: [:range(0, 1), :range(4, 6)] },
    Reference { style: 2, members: [:whole(1), :range(4, 5), :part(6)] },
  ]

  at: Where = each(Where.before(each(0..7)), :into(each(0..7)))
  meeting = Meeting { a: [each(Order.add(at), :shift(each(0..7), at))], b: [] }.in_each_numbering()
  _ = check_meeting(town_of([0, 1, 1, 0, 0, 0], choices, meeting.is_fixed), meeting)
}

test "a move or an insertion beside any two repeals agrees with the model, in either order" {
  // These are sections 1, 1.1, 1.1.1, 1.2 and 2.
  (town, pick) = (town_of([1, 2, 1, 0], []), each(0..5))
  order: Order = each(Order.shift(pick, :end), :add(:after(pick)))
  (own, other): (Orders, Orders) = ([:drop(each(0..5)), order], [:drop(each(0..5))])
  _ = check_meeting(town, each(Meeting { a: own, b: other }, Meeting { a: other, b: own }))
}

test "each pair of rulings that sends a section on from a shared place agrees with the model" {
  places: List<Where> = [:before(0), :after(0), :end]
  (a, b): (Orders, Orders) = ([:add(:after(0)), :add(each(places))], [:add(:after(0))])
  first: Decision = [(u8(each(0..3)), each(places)), (u8(each(0..3)), none)]
  second: Decision = [(u8(each(0..2)), each(places)), (0, none), (1, none)]
  _ = check_meeting(town_of([], []), Meeting { a, b, decisions: [first, second] })
}

test "each citation of a given number agrees with the model, wherever a section is inserted" {
  // These are sections 1, 1.01, 1.03 and 3.
  town = town_of([1, 1, 0], [], is_fixed: true)
  at: Where = each(Where.before(each(0..4)), :after(1), :into(3))
  other: Order = each(Order.add(at), :shift(each(0..4), :end), :shift(2, at), :drop(each(0..4)))
  (added, others): (Orders, Orders) = ([:add_pair(at), :amend(3)], [:add(:into(2))])
  to_given: References = [
    Reference { style: 0, members: [:part(each(0..4))] },
    Reference { style: 0, members: [:range(0, 1)] },
    Reference { style: 0, members: [:whole(0), :whole(5)] },
  ]

  (a, b): (Orders, Orders) = each((added + [other], others), (added, others + [other]))
  decision: Decision = each(Decision([(0, none)]), [(0, some(:into(1))), (1, none)])
  _ = check_meeting(town, Meeting { a, b, to_given, decisions: [decision], is_fixed: true })
}

// Returns the headings of the old sections in these subsections of `base`, if it has them.
fn Model.cited_under(self, base: Section, cited: Cited, sections: [Section]) -> Set<Text>? {
  [first, last] = [cited.first, cited.last].filter_map(end => {
    sections.first_where(section => {
      parent_number(section.number) == base.number
        and whole(last_part(section.number)) == whole(end)
    })?.number
  }) else return none

  headings_of(cited_by([Cited { ..cited, first, last }], sections).filter(it => @is_old(it)))
}

// A relative reference may be to the subsections of its own section, or of any that it's inside.
fn check_relative(words: Str, cited: Cited, meeting: Meeting) {
  // These are sections 1, 2, 3, 3.1, 3.1.1, 3.1.2, 3.1.2.1, 3.2, 3.2.1, 3.3, 3.3.1 and 4, if
  // they're sequential.
  sections = town_of([0, 0, 1, 2, 2, 3, 1, 2, 1, 2, 0], [], meeting.is_fixed)
    .map(it => Section { ..it, text: words })
  var model = Model(sections, meeting, "March")
  before = code_of(sections, meeting.is_fixed)
  draft = drafts.build(before, model.settle(before, meeting), Map(), Exemptions([]))
  after = draft.code.sections()
  for was in sections {
    now = after.first_where(section => section.heading == was.heading) else continue
    if now.text != words or draft.questions.any(it => it.section == now.number) { continue }

    for base in sections.filter(section => is_within(was.number, section.number)) {
      meant = model.cited_under(base, cited, sections) else continue
      expect after.any(section => {
        section.heading == base.heading
          and is_within(now.number, section.number)
          and model.cited_under(section, cited, after) == some(meant)
      })
    }
  }
}

test "a relative reference goes to a clerk, or means what it did at every level" (drawn: Meeting) {
  meeting = drawn.in_each_numbering()
  second: Text = if meeting.is_fixed { "3" } else { "2" }
  check_relative(
    "subsection {second}",
    Cited { first: second, last: second, is_part: false },
    meeting,
  )
  check_relative(
    "sub-sections 1 to {second}",
    Cited { first: "1", last: second, is_part: false },
    meeting,
  )
}

// What a meeting makes of one reference, in a section of its own that no instruction touches.
data Tried { after: List<Section>, text: Text, questions: List<Question> }

fn try_reference(town: [Section], meeting: Meeting, words: Str) -> Tried {
  var model = Model(town, Meeting { ..meeting, references: [], to_given: [] }, "March")
  number = "{if meeting.is_fixed { 50 } else { town.count(it => not it.number.has('.')) + 1 }}"
  before = code_of(town + [Section { number, heading: "Passage", text: words }], meeting.is_fixed)
  draft = drafts.build(before, model.settle(before, meeting), Map(), Exemptions([]))
  after = draft.code.sections()
  passage = after.first_where(section => section.heading == "Passage") else panic("it's gone")
  Tried { after, text: passage.text, questions: draft.questions }
}

// Returns none if the old section is repealed.
fn Tried.number_of(self, was: Section) -> Text? {
  @after.first_where(section => section.heading == was.heading)?.number
}

// With a section's number for #, each is a number that lies under it, and that no section can get.
const numbers_under: List<Text> = ["#.0", "#.99", "#.99.1", "#.0.1", "0#", "00#.099"]

table Setting | words: Str                         | ahead: Str | reason: Reason {
  alone       | "section #"                        | ""         | :no_such_section
  with_part   | "§#(a)"                            | ""         | :no_such_section
  in_list     | "sections 1, # and 99"             | ""         | :no_such_section
  range_start | "sections # through 99"            | ""         | :no_such_section
  range_end   | "sections 1 through #"             | ""         | :no_such_section
  other_law   | "section #"                        | "Ord. 4, " | :other_law
  implied     | "sections 1 and #"                 | "between " | :implied_range
  runs_from   | "section #, Dogs, and 1"           | ""         | :runs_on
  runs_past   | "sections 1, Dogs, #, Hens, and 1" | ""         | :runs_on
  runs_to     | "section 1, Dogs, through § #"     | ""         | :runs_on
}

test "a number under a section goes to a clerk if that section loses its number" (
  shape: Shape,
  drawn: Meeting,
  pick: Pick,
  form: u8,
) {
  meeting = drawn.in_each_numbering()
  town = town_of(shape, [], meeting.is_fixed)
  over = town[pick % town.size]
  number = numbers_under[Int(form) % numbers_under.size].replace("#", over.number)
  for setting in Setting.all {
    words = setting.words.replace("#", number)
    tried = try_reference(town, meeting, "{setting.ahead}{words}")
    expect tried.text == "{setting.ahead}{words}"
    if tried.number_of(over) != some(over.number) {
      expect tried.questions.map(asked => (asked.words, asked.reason)) == [(words, setting.reason)]
      expect tried.questions[0].old_sections.has(over.number)
    } else if setting is :alone | :with_part | :other_law {
      expect tried.questions.is_empty()
    }
  }
}

fn last_part(number: Str) -> Str { number.cut_last('.').1 else number }

// In each, # is a section's number and ~ is one of its parts.
const part_settings: List<Text> = [
  "section #~",
  "§§ 1 and #~(a)",
  "sections 1 through #~, inclusive",
  "sections #~ through #",
  "subsection #~",
  "section #~ of the Act",
  "sections #~ and 99",
  "section #~, Dogs, and 1",
  "section 1, Dogs, and #~",
]

// A lettered part is only ever a paragraph, so it shows what else the meeting does to the
// reference.
fn check_numbered_part(town: [Section], meeting: Meeting, cited: Section, setting: Str) {
  words = setting.replace("#", cited.number)
  numbered = try_reference(town, meeting, words.replace("~", "(2)"))
  lettered = try_reference(town, meeting, words.replace("~", "(b)"))
  is_reordered = town.any(inside => {
    inside.number.starts_with("{cited.number}.")
      and numbered.number_of(inside) is some(now)
      and last_part(now) != last_part(inside.number)
  })

  reasons = numbered.questions.map(asked => asked.reason)
  if is_reordered and lettered.questions.is_empty() {
    expect reasons == [:relative] and numbered.text == words.replace("~", "(2)")
  } else {
    expect reasons == lettered.questions.map(asked => asked.reason)
    expect numbered.text == lettered.text.replace("(b)", "(2)")
  }
}

test "a numbered part goes to a clerk just if a section inside gets another last part" (
  shape: Shape,
  drawn: Meeting,
  pick: Pick,
) {
  meeting = drawn.in_each_numbering()
  town = town_of(shape, [], meeting.is_fixed)
  for setting in part_settings {
    check_numbered_part(town, meeting, town[pick % town.size], setting)
  }
}

test "every single move or insertion sends a numbered part to a clerk just if it should" {
  // These are sections 1, 2, 2.1, 2.1.1, 2.1.2, 2.2 and 3.
  town = town_of([0, 1, 2, 2, 1, 0], [])
  at: Where = each(Where.before(each(0..7)), :into(each(0..7)))
  meeting = Meeting { a: [each(Order.add(at), :shift(each(0..7), at))], b: [] }
  for setting in part_settings {
    for cited in town[1..3] { check_numbered_part(town, meeting, cited, setting) }
  }
}

// Each is a way to cite the number # that isn't plain. 9 is an old section's.
const doubtful_forms: List<Text> = [
  "section # of this chapter",
  "chapter #",
  "subsection # of the Act",
  "section # et seq.",
  "section # days",
  "section#",
  "sections # on",
  "between section 9 and section #",
  "section 9, #",
  "section 9 to #",
  "section #, Dogs, and 9",
  "section 9, Dogs, and #",
  "sections 9, Dogs, and #",
  "sections 9, Dogs, #, Hens, and 9",
  "section 9 of this chapter or #",
  "section 9 of this chapter, through # et seq.",
]

// Ordinance a's first instruction is an insertion, and each section that it writes has the words.
fn check_own_number(meeting: Meeting, pick: Size, form: Str) {
  // These are sections 1, 1.01, 1.03, 3, 4, 6, 7 and 9.
  town = town_of([1, 1, 0, 0, 0, 0, 0], [], is_fixed: true)
  var model = Model(town, meeting, "March")
  given = model.given[pick]
  words = form.replace("#", given.number)
  for edit act in model.acts {
    act.wording.text = if act.ordinance == "a" { words } else { "" }
  }

  before = code_of(town, is_fixed: true)
  draft = drafts.build(before, model.settle(before, meeting), Map(), Exemptions([]))
  after = draft.code.sections()
  for Section { number, heading, text } in after {
    if text.is_empty() or not model.own_numbers_in(heading).has(given.number) { continue }

    expect text == words
    if number_in(after, given) != given.number {
      expect draft.questions.any(it => it.section == number and it.words.contains(given.number))
    }
  }
}

test "a doubtful reference goes to a clerk if its own number's section ends up with another" (
  at: Where,
  more: Orders,
  b: Orders,
  decisions: List<Decision>,
) {
  meeting = Meeting { a: [Order.add_pair(at)] + more.first_items(3), b, decisions, is_fixed: true }
  pick = each(0, 1)
  for form in doubtful_forms { check_own_number(meeting, pick, form) }
}

test "an outdated own number goes to a clerk after a ruling or a parent's move, whoever had it" {
  at: Where = each(Where.before(1), :after(1), :before(4), :end)
  b: Orders = [each(Order.add(at), :shift(0, :after(7)), :amend(3))]
  (a, pick): (Orders, Size) = ([:add_pair(at), :amend(6)], each(0, 1))
  decisions: List<Decision> = [[(0, some(:into(5))), (1, none)]]
  for form in doubtful_forms {
    check_own_number(Meeting { a, b, decisions, is_fixed: true }, pick, form)
  }
}
