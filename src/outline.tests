import ./helpers { fixed_outline_of }

test "sections are numbered by where they stand" {
  outline = Outline([0, 1, 1, 2, 0, 1])
  expect outline.numbers == ["1", "1.1", "1.2", "1.2.1", "2", "2.1"]
  expect outline.position_of("1.2.1") == 3
  expect outline.position_of("3") is none
  expect outline.parents == [none, 0, 0, 2, none, 4]
  expect outline.subsections_of(none) == [0, 4] and outline.subsections_of(0) == [1, 2]
}

test "numbers have to run in sequence" {
  expect depths_of(["1", "1.1", "1.1.1", "2"]) == [0, 1, 2, 0]
  expect depths_of([each("2", "1.1", "01", "", "1.")]) fails OutOfSequence { position: 0 }
  expect depths_of(["1", each("1", "3", "1.2", "1.1.1", "2.1")]) fails OutOfSequence { position: 1 }
}

// Each section goes one level down, or back up to any level.
type Steps = List<u8> where it.size <= 200

fn depths_from(steps: Steps) -> List<Depth> {
  var depths: List<Depth> = [0]
  for step in steps { depths.push(Int(step) % (depths[depths.size - 1] + 2)) }
  depths
}

test "an outline's lists agree with its numbers, and with how a code is loaded" (steps: Steps) {
  depths = depths_from(steps)
  outline = Outline(depths)
  expect depths_of(outline.numbers) == depths
  for section, number in outline.numbers {
    inside = outline.numbers.count(other => other.starts_with("{number}."))
    expect outline.position_of(number) == section and outline.ends[section] == section + 1 + inside

    (above, last) = number.cut_last('.')
    expect outline.parents[section] == if last is none { none } else { outline.position_of(above) }
  }
}

test "a range takes in the numbers that fall inside it, whether or not its ends are sections" {
  outline = Outline([0, 1, 1, 0, 0, 1])  // 1, 1.1, 1.2, 2, 3 and 3.1
  expect outline.falling_within("1.2", "3") == (2, 6)
  expect outline.falling_within("1.10", "2.99") == (3, 4)
  expect outline.falling_within("0", "01.1") == (0, 2)
  (start, end) = outline.falling_within(each("3", "4", "___"), each("2", "___"))
  expect start == end
}

test "a number that no section has lies under the one that matches most of its leading parts" {
  outline = Outline([0, 1, 1, 0, 0, 0, 0, 0, 0, 0, 0, 0])  // 1, 1.1, 1.2 and 2 to 10
  (number, expected): (Text, Text?) = each(
    ("9.2", some("9")),
    ("9.0", "9"),
    ("09", "9"),
    ("010.1", "10"),
    ("1.2.4", "1.2"),
    ("01.002", "1.2"),
    ("1.20", "1"),
    ("1.0.2", "1"),
    ("1.99999999999999999999", "1"),
    ("000000000000000000001.2.3", "1.2"),
    ("1.2", none),
    ("99.1", none),
    ("100", none),
    ("0.1", none),
    ("___", none),
    ("", none),
  )

  expect outline.section_over(number).map(section => outline.numbers[section]) == expected
}

test "fixed numbers are kept as they're written" {
  numbers = "0 6 6.04 6.04.000 6.04.9 6.04.010 6.8 6.8.999999999 000000009"
  outline = fixed_outline_of(numbers)
  expect outline.numbers.join(" ") == numbers and outline.depths == [0, 0, 1, 2, 2, 2, 1, 2, 0]
  expect outline.position_of("6.04.010") == 5 and outline.position_of("6.4.10") is none
}

test "a fixed number is parts of one to nine digits" {
  bad = each("", "6.", ".6", "6..1", "6.1234567890", "6.4A", "12-3", "6.+4", "6.-4", "6.٤", "6.1_0")
  expect fixed_outline_of("6 {bad} 6.x") fails OutOfSequence { position: 1 }
  expect fixed_outline_of("{bad} 6") fails OutOfSequence { position: 0 }
}

test "a fixed number is inside the open section with its leading parts, and rises from its siblings" {
  bad = each(
    "6.04.020",
    "6.04.20",
    "6.04.005",
    "6.4.030",
    "6.04.030.1",
    "6.02.1",
    "6.4",
    "06",
    "7.1",
  )
  expect fixed_outline_of("6 6.02 6.04 6.04.020 {bad}") fails OutOfSequence { position: 4 }
}

test "a fixed outline is read back from its numbers, whatever the gaps and zeros" (
  steps: Steps,
  seed: u8,
) {
  depths = depths_from(steps)
  parts = List<Part>.filled_by(depths.size, at => (at * (Int(seed) + 1)).zero_pad((at + seed) % 10))
  outline = Outline(depths, parts)
  expect read_fixed(outline.numbers) == (depths, parts)
  for section, number in outline.numbers {
    expect outline.position_of(number) == section and outline.section_over("0{number}") == section
  }
}

test "a number lies under a fixed section by whole numbers, however either is written" {
  outline = fixed_outline_of("6 6.04 6.04.000 6.04.030 09")
  (number, expected): (Text, Text?) = each(
    ("6.4.30", some("6.04.030")),
    ("6.04.025", "6.04"),
    ("6.4.0.1", "6.04.000"),
    ("6.40", "6"),
    ("9", "09"),
    ("6.04.030", none),
    ("7.04", none),
  )

  expect outline.section_over(number).map(section => outline.numbers[section]) == expected
}
