test "sections are numbered by where they stand" {
  outline = Outline([0, 1, 1, 2, 0, 1])
  expect outline.numbers == ["1", "1.1", "1.2", "1.2.1", "2", "2.1"]
  expect outline.position_of("1.2.1") == 3
  expect outline.position_of("3") is none
  expect outline.parents == [none, 0, 0, 2, none, 4]
  expect outline.subsections_of(none) == [0, 4] and outline.subsections_of(0) == [1, 2]
}

test "numbers have to run in sequence" {
  expect depths_of(["1", "1.1", "1.1.1", "2"]) == [0, 1, 2, 0]
  expect depths_of([each("2", "1.1", "01", "", "1.")]) fails OutOfSequence { position: 0 }
  expect depths_of(["1", each("1", "3", "1.2", "1.1.1", "2.1")]) fails OutOfSequence { position: 1 }
}
