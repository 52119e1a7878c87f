// The shape of a code: how its sections nest, and so what their numbers are. A section is known by
// its position in reading order, in which each section is followed by its subsections.

// 0 for section 4, and 1 for section 4.2.
pub type Depth = Size

pub type Outline { pub readonly numbers: List<Text>, positions: Map<Text, Size> }

// The first depth is 0, and each of the others is at most one more than the one before it.
pub fn Outline.new(depths: [Depth]) -> Outline {
  var numbers = List<Text>(), positions = Map<Text, Size>(), ordinals = List<Int>()
  for position, depth in depths {
    advance(edit ordinals, depth)
    number = number_of(ordinals)
    positions[number] = position
    numbers.push(number)
  }

  Outline { numbers, positions }
}

pub fn Outline.position_of(self, number: Str) -> Size? { @positions.get(number) }

// Turns one section's number, such as [4, 2], into that of the next section, which has this depth.
fn advance(edit ordinals: List<Int>, depth: Depth) {
  require depth <= ordinals.size

  ordinals.truncate(depth + 1)
  if ordinals.size == depth { ordinals.push(1) } else { ordinals[depth] += 1 }
}

fn number_of(ordinals: [Int]) -> Text { ordinals.map(ordinal => "{ordinal}").join(".") }

pub data OutOfSequence { position: Size }

// Returns the depth of each section, or fails at the first number that skips or repeats one.
pub fn depths_of(numbers: [Text]) -> List<Depth> {
  var depths = List<Depth>(), ordinals = List<Int>()
  for position, number in numbers {
    depth = number.count(".")
    if depth > ordinals.size { fail OutOfSequence { position } }
    advance(edit ordinals, depth)
    if number != number_of(ordinals) { fail OutOfSequence { position } }
    depths.push(depth)
  }

  depths
}
