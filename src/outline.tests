test "sections are numbered by where they stand" {
  outline = Outline([0, 1, 1, 2, 0, 1])
  expect outline.numbers == ["1", "1.1", "1.2", "1.2.1", "2", "2.1"]
  expect outline.position_of("1.2.1") == 3
  expect outline.position_of("3") is none
  expect outline.parents == [none, 0, 0, 2, none, 4]
  expect outline.subsections_of(none) == [0, 4] and outline.subsections_of(0) == [1, 2]
}

test "numbers have to run in sequence" {
  expect depths_of(["1", "1.1", "1.1.1", "2"]) == [0, 1, 2, 0]
  expect depths_of([each("2", "1.1", "01", "", "1.")]) fails OutOfSequence { position: 0 }
  expect depths_of(["1", each("1", "3", "1.2", "1.1.1", "2.1")]) fails OutOfSequence { position: 1 }
}

// Each section goes one level down, or back up to any level.
type Steps = List<u8> where it.size <= 200

fn depths_from(steps: Steps) -> List<Depth> {
  var depths: List<Depth> = [0]
  for step in steps { depths.push(Int(step) % (depths[depths.size - 1] + 2)) }
  depths
}

test "an outline's lists agree with its numbers, and with how a code is loaded" (steps: Steps) {
  depths = depths_from(steps)
  outline = Outline(depths)
  expect depths_of(outline.numbers) == depths
  for section, number in outline.numbers {
    inside = outline.numbers.count(other => other.starts_with("{number}."))
    expect outline.position_of(number) == section and outline.ends[section] == section + 1 + inside

    (above, last) = number.cut_last('.')
    expect outline.parents[section] == if last is none { none } else { outline.position_of(above) }
  }
}

test "a range takes in the numbers that fall inside it, whether or not its ends are sections" {
  outline = Outline([0, 1, 1, 0, 0, 1])  // 1, 1.1, 1.2, 2, 3 and 3.1
  expect outline.falling_within("1.2", "3") == (2, 6)
  expect outline.falling_within("1.10", "2.99") == (3, 4)
  expect outline.falling_within("0", "01.1") == (0, 2)
  (start, end) = outline.falling_within(each("3", "4", "___"), each("2", "___"))
  expect start == end
}

test "a number that no section has lies under the one that matches most of its leading parts" {
  outline = Outline([0, 1, 1, 0, 0, 0, 0, 0, 0, 0, 0, 0])  // 1, 1.1, 1.2 and 2 to 10
  (number, expected): (Text, Text?) = each(
    ("9.2", some("9")),
    ("9.0", "9"),
    ("09", "9"),
    ("010.1", "10"),
    ("1.2.4", "1.2"),
    ("01.002", "1.2"),
    ("1.20", "1"),
    ("1.0.2", "1"),
    ("1.99999999999999999999", "1"),
    ("000000000000000000001.2.3", "1.2"),
    ("1.2", none),
    ("99.1", none),
    ("100", none),
    ("0.1", none),
    ("___", none),
    ("", none),
  )

  expect outline.section_over(number).map(section => outline.numbers[section]) == expected
}
