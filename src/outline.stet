// The shape of a code: how its sections nest, and so what their numbers are. A section is known by
// its position in reading order, in which each section is followed by its subsections.

// 0 for section 4, and 1 for section 4.2.
pub type Depth = Size

// A section's number, as it comes in a request.
pub type Number = Text where it.size <= 200

// Each list has an item for each section.
pub type Outline {
  pub readonly numbers: List<Text> = [],
  pub readonly parents: List<Size?> = [],
  pub readonly ends: List<Size> = [],  // the position that follows the section's last subsection
  positions: Map<Text, Size> = Map(),
}

// The first depth is 0, and each of the others is at most one more than the one before it.
pub fn Outline.new(depths: [Depth]) -> Outline {
  var outline = Outline {}, ordinals = List<Int>(), ancestors = List<Size>()
  for position, depth in depths {
    advance(edit ordinals, depth)
    number = number_of(ordinals)
    outline.positions[number] = position
    outline.numbers.push(number)

    ancestors.truncate(depth)
    outline.parents.push(ancestors.last())
    outline.ends.push(position + 1)
    for ancestor in ancestors { outline.ends[ancestor] = position + 1 }
    ancestors.push(position)
  }

  outline
}

pub fn Outline.size(self) -> Size { @numbers.size }

pub fn Outline.depth_of(self, section: Size) -> Depth { @numbers[section].count(".") }

pub fn Outline.position_of(self, number: Str) -> Size? { @positions.get(number) }

// Returns the sections directly under `parent`, or the top-level sections if it's none.
pub fn Outline.subsections_of(self, parent: Size?) -> List<Size> {
  var subsections = List<Size>(), next = if parent is some(section) { section + 1 } else { 0 }
  while next < @end_of_subsections(parent) {
    subsections.push(next)
    next = @ends[next]
  }

  subsections
}

pub fn Outline.end_of_subsections(self, parent: Size?) -> Size {
  if parent is some(section) { @ends[section] } else { @size() }
}

// Turns one section's number, such as [4, 2], into that of the next section, which has this depth.
fn advance(edit ordinals: List<Int>, depth: Depth) {
  require depth <= ordinals.size

  ordinals.truncate(depth + 1)
  if ordinals.size == depth { ordinals.push(1) } else { ordinals[depth] += 1 }
}

fn number_of(ordinals: [Int]) -> Text { ordinals.map(ordinal => "{ordinal}").join(".") }

pub data OutOfSequence { position: Size }

// Returns the depth of each section, or fails at the first number that skips or repeats one.
pub fn depths_of(numbers: [Text]) -> List<Depth> {
  var depths = List<Depth>(), ordinals = List<Int>()
  for position, number in numbers {
    depth = number.count(".")
    if depth > ordinals.size { fail OutOfSequence { position } }
    advance(edit ordinals, depth)
    if number != number_of(ordinals) { fail OutOfSequence { position } }
    depths.push(depth)
  }

  depths
}
