// The shape of a code: how its sections nest, and what their numbers are. A section is known by
// its position in reading order, in which each section is followed by its subsections.
part proofs/outline

// 0 for section 4, and 1 for section 4.2.
pub type Depth = Size

// A section's number, as it comes in a request.
pub type Number = Text where it.size <= 200

// The numbers from one to another. Neither need be a section's.
pub data Range { first: Text, last: Text }

// One part of a fixed number as it's written, such as the 020 of 6.04.020.
pub type Part = Text where 1 <= it.size <= 9 and it.bytes.all(byte => byte.is_digit())

// Returns the part as a whole number, so 020 and 20 have the same ordinal.
pub fn ordinal_of(part: Str) -> Int { part.bytes.parse_digits(10) else panic("a part is a number") }

pub fn last_part(number: Str) -> Str { number.cut_last('.').1 else number }

// Each list has an item for each section. A fixed code gives the last part of each number, and a
// sequential one counts them from 1.
pub type Outline {
  pub readonly depths: List<Depth>,
  pub readonly fixed_parts: List<Part>?,
  pub readonly numbers: List<Text>,
  pub readonly parents: List<Size?>,
  pub readonly ends: List<Size>,  // the position that follows the section's last subsection
  positions: Map<Text, Size>,
  by_ordinal: Map<(Size?, Int), Size>,  // by parent, and the ordinal of the last part
}
  claim @numbers.size == @depths.size
    and @parents.size == @depths.size
    and @ends.size == @depths.size
  claim if @fixed_parts is some(parts) { parts.size == @depths.size }
  claim every section, end in @ends { is_end(@depths, section, end) }
  claim every section, parent in @parents { is_parent(@depths, section, parent) }
  claim every section, number in @numbers {
    number.bytes == number_at(@parents, @fixed_parts, section)
  }
  claim last_parts_rise(@parents, @fixed_parts)
  claim every _, section in @by_ordinal { section < @numbers.size }
  // Looking up a number finds the section that has it, and no other.
  claim every section, number in @numbers { @positions.get(number) == some(section) }
  claim every number, section in @positions { @numbers.get(section) == some(number) }

// A section goes on until the next one that's no deeper than it is.
spec fn is_end(depths: [Depth], section: Int, end: Int) -> Bool {
  0 <= section < end <= depths.size
    and (every inside in section + 1..end { depths[inside] > depths[section] })
    and (end == depths.size or depths[end] <= depths[section])
}

// A section's parent is one level up, and is the last section before it that's less deep.
spec fn is_parent(depths: [Depth], section: Int, parent: Size?) -> Bool {
  0 <= section < depths.size and match parent {
    none => depths[section] == 0
    some(above) => above < section
      and depths[section] == depths[above] + 1
      and every inside in above + 1..section { depths[inside] > depths[above] }
  }
}

// The second subsection of section 4 is 4.2, unless the code gives it a last part.
spec fn number_at(parents: [Size?], fixed_parts: List<Part>?, section: Int) -> [u8] {
  decreases section

  if not (0 <= section < parents.size) { return [] }
  if parents[section] is some(above) and above < section {
    number_at(parents, fixed_parts, above) + ['.'] + last_part_at(parents, fixed_parts, section)
  } else {
    last_part_at(parents, fixed_parts, section)
  }
}

spec fn last_part_at(parents: [Size?], fixed_parts: List<Part>?, section: Int) -> [u8] {
  require 0 <= section < parents.size

  if fixed_parts is some(parts) and section < parts.size {
    parts[section].bytes
  } else {
    signed_decimal(rank_of(parents, section))
  }
}

// Siblings' last parts rise, as whole numbers.
spec fn last_parts_rise(parents: [Size?], fixed_parts: List<Part>?) -> Bool {
  every later in 0..parents.size {
    every earlier in 0..later {
      if parents[earlier] == parents[later] {
        value_of_digits(last_part_at(parents, fixed_parts, earlier), 10)
          < value_of_digits(last_part_at(parents, fixed_parts, later), 10)
      }
    }
  }
}

spec fn rank_of(parents: [Size?], section: Int) -> Int {
  require 0 <= section < parents.size

  parents[..section].count(parent => parent == parents[section]) + 1
}

// The first depth is 0, and each of the others is at most one more than the one before it.
// Any fixed parts have to rise among siblings.
pub fn Outline.new(depths: [Depth], take fixed_parts: List<Part>? = none) -> Outline {
  claim result.depths == depths and result.fixed_parts == fixed_parts

  parents = parents_of(depths)
  if fixed_parts is some(parts) { check_rising(parents, parts) }
  proof counted_parts_rise(parents)
  numbers = numbers_of(parents, fixed_parts)
  prove every one in 0..parents.size {
    every other in 0..parents.size {
      if numbers[one] == numbers[other] { one == other }
    }
  } by {
    numbers_differ(parents, fixed_parts, one, other)
  }

  var positions = Map<Text, Size>(), by_ordinal = Map<(Size?, Int), Size>()
  for position, number in numbers {
    positions[number] = position
    by_ordinal[(parents[position], ordinal_of(last_part(number)))] = position
  }

  Outline { depths, fixed_parts, numbers, parents, ends: ends_of(depths), positions, by_ordinal }
}

fn check_rising(parents: [Size?], parts: List<Part>) {
  claim parts.size == parents.size and last_parts_rise(parents, parts)

  if parts.size != parents.size { panic("each section of a fixed code has a last part") }

  var highest = Map<Size?, Int>()
  for position, parent in parents {
    invariant every done in 0..position {
      highest.get(parents[done]) is some(most) and value_of_digits(parts[done].bytes, 10) <= most
    }

    invariant every later in 0..position {
      every earlier in 0..later {
        if parents[earlier] == parents[later] {
          value_of_digits(parts[earlier].bytes, 10) < value_of_digits(parts[later].bytes, 10)
        }
      }
    }

    ordinal = ordinal_of(parts[position])
    if highest.get(parent) is some(earlier) and earlier >= ordinal {
      panic("siblings' last parts don't rise")
    }

    highest[parent] = ordinal
  }
}

fn parents_of(depths: [Depth]) -> List<Size?> {
  claim result.size == depths.size
  claim every section, parent in result { is_parent(depths, section, parent) }

  var parents = List<Size?>(), ancestors = List<Size>()
  for position, depth in depths {
    invariant are_open(depths, ancestors, position)

    if depth > ancestors.size {
      panic("a section is at most one level below the one before it")
    }

    ancestors.truncate(depth)
    parents.push(ancestors.last())
    ancestors.push(position)
  }

  parents
}

// There's one section of each depth, and none of them has ended before `position`.
spec fn are_open(depths: [Depth], ancestors: [Size], position: Int) -> Bool {
  position <= depths.size and every depth, ancestor in ancestors {
    ancestor < position
      and depths[ancestor] == depth
      and every inside in ancestor + 1..position { depths[inside] > depth }
  }
}

fn ends_of(depths: [Depth]) -> List<Size> {
  claim result.size == depths.size
  claim every section, end in result { is_end(depths, section, end) }

  var ends = List<Size>.filled(depths.size, 0)
  for section in reverse 0..depths.size {
    invariant every later in section..depths.size { is_end(depths, later, ends[later]) }

    var end = section + 1
    while end < depths.size and depths[end] > depths[section] {
      invariant section < end <= depths.size
      invariant every inside in section + 1..end { depths[inside] > depths[section] }

      end = ends[end]
    }

    ends[section] = end
  }

  ends
}

fn numbers_of(parents: [Size?], fixed_parts: List<Part>?) -> List<Text> {
  claim result.size == parents.size
  claim every section, number in result { number.bytes == number_at(parents, fixed_parts, section) }

  var numbers = List<Text>(), top_level = 0, subsections = List.filled(parents.size, 0)
  for position, parent in parents {
    invariant top_level == parents[..position].count(earlier => earlier == none)
    invariant every section, count in subsections {
      count == parents[..position].count(earlier => earlier == some(section))
    }

    edit rank = if parent is some(above) { subsections[above] } else { top_level }
    rank += 1
    last: Text = if fixed_parts is some(parts) { parts[position] } else { "{rank}" }
    numbers.push(if parent is some(above) { "{numbers[above]}.{last}" } else { last })
  }

  numbers
}

pub fn Outline.size(self) -> Size { @numbers.size }

pub fn Outline.is_fixed(self) -> Bool { @fixed_parts is not none }

pub fn Outline.position_of(self, number: Str) -> Size? {
  claim every section, known in @numbers { (result == some(section)) == (known == number) }
  claim if result is some(section) { section < @numbers.size }

  @positions.get(number)
}

// Returns the section directly under `parent` whose last part is this whole number.
pub fn Outline.subsection_numbered(self, parent: Size?, ordinal: Int) -> Size? {
  claim if result is some(section) { section < @numbers.size }

  @by_ordinal.get((parent, ordinal))
}

// Returns the section that a number leads to from inside `base`, with its parts as whole numbers.
fn Outline.matching(self, base: Size?, number: Str) -> Size? {
  var found = base
  for part in number.split('.') { found = try @subsection_numbered(found, try part.to_int()) }
  found
}

// Returns the section that a number lies under, if no section has the number itself. It's the one
// that matches the most of its leading parts, as whole numbers, so 9.2, 9.0 and 09 may lie under 9.
pub fn Outline.section_over(self, number: Str) -> Size? {
  claim if result is some(section) { section < @numbers.size and @position_of(number) is none }

  if @position_of(number) is not none { return none }

  var over: Size? = none
  for part in number.split('.') {
    over = @subsection_numbered(over, part.to_int() else break) else break
  }

  over
}

// Returns the section that a number may be meant for, from inside `base`. A fixed number may be
// spelled another way, as 6.4.25 is for 6.04.025.
pub fn Outline.section_meant_by(self, base: Size?, number: Str) -> Size? {
  if @is_fixed() { return @matching(base, number) }
  if base is some(above) {
    @position_of("{@numbers[above]}.{number}")
  } else {
    @position_of(number)
  }
}

// Returns the start and the end of the sections whose numbers fall within a range, whether or not
// any section has the range's own numbers. It's empty if the range runs backward or has a blank.
pub fn Outline.falling_within(self, first: Str, last: Str) -> (Size, Size) {
  if first.starts_with("_") or last.starts_with("_") { return (0, 0) }

  (from, to) = (ordinals_in(first), ordinals_in(last))
  start = @numbers.partition_point(number => ordinals_in(number) < from)
  end = @numbers.partition_point(number => ordinals_in(number).first_items(to.size) <= to[..])
  (start, max(start, end))
}

// Returns whether `last` comes before `first` in reading order. Neither need be a section's number.
pub fn runs_backward(first: Str, last: Str) -> Bool { ordinals_in(last) < ordinals_in(first) }

// A part that's too long to read is past every section.
pub fn ordinals_in(number: Str) -> List<Int> {
  number.split('.').map(part => part.to_int() else Int.max_value())
}

// Returns the sections directly under `parent`, or the top-level sections if it's none.
pub fn Outline.subsections_of(self, parent: Size?) -> List<Size> {
  var subsections = List<Size>(), next = if parent is some(section) { section + 1 } else { 0 }
  while next < @end_of_subsections(parent) {
    subsections.push(next)
    next = @ends[next]
  }

  subsections
}

pub fn Outline.end_of_subsections(self, parent: Size?) -> Size {
  if parent is some(section) { @ends[section] } else { @size() }
}

// Turns one section's number, such as [4, 2], into that of the next section, which has this depth.
fn advance(edit ordinals: List<Int>, depth: Depth) {
  require depth <= ordinals.size

  ordinals.truncate(depth + 1)
  if ordinals.size == depth { ordinals.push(1) } else { ordinals[depth] += 1 }
}

fn number_of(ordinals: [Int]) -> Text { ordinals.map(ordinal => "{ordinal}").join(".") }

pub data OutOfSequence { position: Size }

// Returns the depth of each section, or fails at the first number that skips or repeats one.
pub fn depths_of(numbers: [Text]) -> List<Depth> {
  var depths = List<Depth>(), ordinals = List<Int>()
  for position, number in numbers {
    depth = number.count(".")
    if depth > ordinals.size { fail OutOfSequence { position } }
    advance(edit ordinals, depth)
    if number != number_of(ordinals) { fail OutOfSequence { position } }
    depths.push(depth)
  }

  depths
}

// Returns a fixed number's last part, and its parent's number if it has one. Returns none if one of
// its parts isn't a Part.
pub fn split_fixed(number: Str) -> (Str?, Part)? {
  if number.split('.').any(part => Part.of(part) is none) { return none }
  (ahead, last) = number.cut_last('.')
  (if last is none { none } else { ahead }, try Part.of(last else number))
}

// Returns the last part of a fixed number, if it's inside `parent` and rises from the last part of
// any sibling before it.
pub fn next_part(number: Str, parent: Str?, previous: Part?) -> Part? {
  (above, last) = try split_fixed(number)
  rises = if previous is some(earlier) { ordinal_of(earlier) < ordinal_of(last) } else { true }
  if above == parent and rises { last } else { none }
}

// Returns the depth and the last part of each section of a fixed code, or fails at the first number
// that's malformed or out of place.
pub fn read_fixed(numbers: [Text]) -> (List<Depth>, List<Part>) {
  var depths = List<Depth>(), parts = List<Part>(), ancestors = List<Size>()
  for position, number in numbers {
    depth = number.count(".")
    parent = ancestors.get(depth - 1).map(above => numbers[above][..])
    previous = ancestors.get(depth).map(sibling => parts[sibling])
    parts.push(next_part(number, parent, previous) else fail OutOfSequence { position })
    depths.push(depth)
    ancestors.truncate(depth)
    ancestors.push(position)
  }

  (depths, parts)
}
