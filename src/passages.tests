import ./helpers {
  change_of, fixed_change_of, insert, insert_as, insert_with, move, move_as, repeal, reword,
}
import ./ordinances { Instruction, steps_of }
import ./renumbering

// Repairs a passage of the old section `number`, and marks each citation that goes to a clerk.
fn repaired(text: Str, instructions: [Instruction], number: Str = "10") -> Text {
  repaired_by(change_of(instructions), [], text, number)
}

fn in_fixed(text: Str, instructions: [Instruction], number: Str = "9") -> Text {
  repaired_by(fixed_change_of(instructions), [], text, number)
}

// The same for wording that ordinance a gives section 9, along with its other instructions.
fn adopted(text: Str, a: [Instruction], b: [Instruction] = []) -> Text {
  before = helpers.fixed_outline_of(helpers.fixed_numbers)
  steps = steps_of("a", a + [reword("9", text)], before) + steps_of("b", b, before)
  repaired_by(renumbering.renumber(before, steps), steps, text, "9")
}

fn repaired_by(change: Renumbering, steps: [Step], text: Str, number: Str) -> Text {
  section = change.before.position_of(number) else panic("there's no such section")
  position = change.destinations[section] else panic("it's repealed")
  exempt = Exemptions(["Section 8 housing", "the old section 3"])
  splice(text, Reviewer(change, steps, exempt).review(text, position).filter_map(finding => {
    if finding.verdict is :ask(query) {
      finding.edit_to("<{query.reason.name}>")
    } else {
      finding.rewrite()
    }
  }))
}

test "each citation is rewritten once, and the words around them stay" {
  text = "Für § 3:  pay $4\n(see sections 4 through 9), unless Section 4 or section 7 says 4."
  expect repaired(text, [insert(:after("1")), repeal("7")])
    == "Für § 4:  pay $4\n(see <repealed>), unless Section 5 or <repealed> says 4."

  expect repaired(text, [insert(:after("6"))])
    == "Für § 3:  pay $4\n(see sections 4 through 6 and 8 through 10), unless Section 4 or section 8 says 4."
}

test "a rewrite that would be misread later goes to a clerk" {
  expect repaired("section 9, subsection 2.1.", [move("2.1", :before("1"))])
    == "section 10, <no_exact_words>."

  // "sections 6 and 8 to 9" would end in a range.
  expect repaired("Add sections 6 through 7 to 9.", [insert(:after("6"))])
    == "Add <no_exact_words> to 9."
}

test "a relative citation goes to a clerk when subsections nearby are renumbered" {
  shuffle = [insert(:before("5.1"))]
  expect repaired("subsection 2", shuffle, each("5", "5.1")) == "<relative>"
  expect repaired("subsection 2 of section 5", shuffle) == "<relative> of section 5"
  expect repaired("subsection 2", shuffle, "2.1") == "subsection 2"
}

test "a relative citation goes to a clerk for a change further off only if what it names changes" {
  text = "subsection 2 of section 5"
  expect repaired(text, [move("9", :into("5.2"))]).starts_with("<relative>")
  expect repaired(text, [insert(:into("5.2"))]) == text
  expect repaired("subsection 2", [move("9", :into("5.1"))], "5.1") == "subsection 2"
}

test "an exempt phrase is wording, and no reference is rewritten into one" {
  shift = [insert(:before("1"))]
  expect repaired("Section 8 housing is in Section 8.", shift)
    == "Section 8 housing is in Section 9."
  expect repaired("Section 7 housing", shift) == "<no_exact_words> housing"
  expect repaired("the old section 3, the new section 3", shift)
    == "the old section 3, the new section 4"
}

test "a reference that runs on goes to a clerk for any change from its earliest to its latest" {
  text = "sections 5, Dogs, and 2.2"
  inside = each(
    insert(:into("5")),
    insert(:into("2")),
    insert(:into("3")),
    repeal("5.2"),
    move("5.2", :end),
    move("9", :into("4")),
    move("4", :after("3")),
    move("2.1", :after("2.2")),
  )

  expect repaired(text, [inside]) == "<runs_on>"
}

test "a reference that runs on is left alone by a change outside it, or by a replacement" {
  text = "sections 5, Dogs, and 2.2"
  outside =
    each(insert(:after("5")), insert(:into("1")), insert(:into("2.1")), repeal("6"), reword("3"))
  expect repaired(text, [outside]) == text
}

test "a reference that runs on names each section in its list, and no number among its other words" {
  expect repaired("sections 3, Dogs, 9, Hens, and 4", [repeal("9")]) == "<runs_on>"
  expect repaired("sections 3, Dogs, and 4 to 9", [repeal("7")]) == "<runs_on>"
  expect repaired("sections 5, Dogs, and 5.1", [repeal("5.2")]) == "<runs_on>"
  expect repaired("sections 5.2, Dogs, and 5", [move("9", :into("5"))]) == "<runs_on>"

  text = "sections 3 (Class 9 dogs) and 4"
  expect repaired(text, [repeal("9")]) == text
}

test "a number under a section counts in a list that runs on, but doesn't make one run on" {
  expect repaired("sections 3, Dogs, 9.2, Hens, and 4", [repeal("9")]) == "<runs_on>"
  expect repaired("section 1, Dogs, 9.2, through section 4.9", [insert(:into("3"))]) == "<runs_on>"

  text = "sections 3, Dogs, 9.2, Hens, and 4"
  expect repaired(text, [reword("10")]) == text
  for other in ["section 3 covers 2.5 or 9.2 acres", "sections 3 (Class 9.2 dogs) and 4"] {
    expect repaired(other, [repeal("9")]) == other
  }
}

test "running on doesn't hide another reason to ask" {
  open_ended = each(
    "section 4 et seq., or 3",
    "sections 3, Dogs, and 4 et seq.",
    "sections 3, Dogs, and 4(b) et seq.",
  )
  expect repaired(open_ended, [repeal("9")]).starts_with("<runs_on>")
  expect repaired("subsection 2, Dogs, or 1", [insert(:before("5.1"))], "5") == "<runs_on>"
  expect repaired("section 11, Dogs, and 3", [insert(:end)]) == "<runs_on>"
  expect repaired("section {each("___", "99")}, Dogs, and 3", [reword("10")]) == "<runs_on>"
  expect repaired("section 4 of the Act or 9", [repeal("9")]) == "<other_law>"
}

test "a range that runs on to a number that no section had takes in the sections on the way" {
  text = each(
    "section 2.2, Dogs, through section 5.9",
    "section 2.9, Dogs, through section 6",
    "sections 2.1 through 2.2, Dogs, through section 5.9",
  )

  expect repaired(text, [repeal("5.1")]) == "<runs_on>"
  expect repaired(text, [insert(:into("1"))]) == text
}

test "only a number from before the meeting makes a reference run on" {
  expect repaired("Section 4 allows 2 or 11 dogs.", [insert(:before("1"))])
    == "Section 5 allows 2 or 11 dogs."
}

test "an exempt phrase doesn't start, join or stop a reference that runs on" {
  shift = [insert(:before("1"))]
  expect repaired("Section 8 housing for 2 or 3", shift) == "Section 8 housing for 2 or 3"
  expect repaired("section 4 aid through Section 8 housing", shift)
    == "section 5 aid through Section 8 housing"
  expect repaired("sections 4, Section 8 housing, and 9, Cats", shift) == "<runs_on>, Cats"
}

// "Section 8 housings" may be the phrase or a reference, so it's neither passed over nor rewritten.
test "a phrase is exempt between any marks, and goes to a clerk if it's part of a longer word" {
  change = each(insert(:before("1")), repeal("8"))
  mark = each("", " ", ".", "-", "'", "”", "—", "\u{a0}", "§")
  exempt = "{mark}the old section 3{mark}; {mark}Section 8 housing{mark}"
  expect repaired(exempt, [change]) == exempt

  letter = each("s", "S", "2", "é")
  expect repaired("Section 8 housing{letter}", [change]) == "<other_law> housing{letter}"
  expect repaired("{letter}the old section 3", [repeal("3")]) == "{letter}the old <other_law>"
}

test "only a whole number in brackets, directly after a section's, is a numbered part" {
  shuffle = [insert(:before("5.1"))]
  expect repaired("section 5{each("(2)", "(10)", "(0)", "(1)(a)", "(1)-(3)")}", shuffle)
    == "<relative>"

  text = "section 5{each("(b)", "(ii)", "(b)(2)", " (1998)", "(1-3)", "()")}"
  expect repaired(text, shuffle) == text
}

test "a numbered part goes with the end of the range that it follows" {
  shuffle = [insert(:before("5.1"))]
  expect repaired(each("sections 5(2) to 7", "sections 3 to 5(2)"), shuffle) == "<relative>"

  text = each("sections 5 to 7(2)", "sections 3(2) to 5", "sections 3(2) to 7(2)")
  expect repaired(text, shuffle) == text
}

test "a numbered part doesn't take the place of another reason to ask" {
  shuffle = [insert(:before("5.1"))]
  expect repaired("section 5(2)", [repeal("5.1")]) == "<repealed>"
  expect repaired("section 5(2)", [move("5.1", :end)]) == "<moved>"
  expect repaired("Act section 5(2)", shuffle + [repeal("1")]) == "Act <other_law>"
  expect repaired("Add sections 5(2) and 6 through 7 to 9.", shuffle + [insert(:after("6"))])
    == "Add <no_exact_words> to 9."
}

test "in a fixed code, a relative citation is to the subsection with that last part" {
  // From inside 6.08.010, each of these may be 6.04.
  text = each("subsection 4", "subsection 04", "subsection 004")
  expect in_fixed(text, [repeal("6.04.030")], "6.08.010") == "<relative>"
  expect in_fixed(text, [each(insert_as("6.02"), insert_as("6.04.025"))], "6.08.010") == text
  expect in_fixed("subsection 1", [repeal("6.04.030")], "6.08.010") == "subsection 1"
}

test "a relative range takes in no newcomer" {
  text = "subsections 10 through 30"
  expect in_fixed(text, [insert_as("6.04.025")], "6.04") == "<relative>"
  expect in_fixed(text, [each(insert_as("6.04.005"), insert_as("6.04.035"))], "6.04") == text
}

test "a number in a gap goes to a clerk when a section gets it, however either is spelled" {
  text = each("section 6.04.025", "section 6.4.25", "sections 9 and 06.04.0025")
  arrival = each(insert_as("6.04.025"), insert_as("6.04.25"), move_as("6.08.010", "6.04.025"))
  expect in_fixed(text, [arrival]) == "<no_such_section>"
  expect in_fixed(text, [each(insert_as("6.04.026"), repeal("6.04.020"))]) == text
}

test "a rewrite spells a number as its section does, even if only the zeros change" {
  text = "section 6.04.030, section 6.04(a), section 6.04(30)"
  expect in_fixed(text, [move_as("6.04", "6.4")]) == text.replace("6.04", "6.4")
  expect in_fixed(text, [move_as("6.04.030", "6.04.035")])
    == "section 6.04.035, section 6.04(a), <relative>"
}

// Each is a way to take in 6.04.020 to 6.04.030 without naming them, and the reason for its
// question.
const fixed_ranges: List<(Text, Text)> = [
  ("between sections 6.04.010 and 6.04.040", "implied_range"),
  ("between sections 6.04.040 and 6.04.010", "implied_range"),
  ("between sections 6.04.015 and 6.04.035", "implied_range"),
  ("between section 6.04.010 and section 6.04.040", "implied_range"),
  ("(between § 6.04.015 and § 6.04.035)", "implied_range"),
  ("between subsection 6.04.010 and section 6.04.040", "implied_range"),
  ("sections 6.04.010, Dogs, to 6.04.040", "implied_range"),
  ("sections 6.04.015 on", "implied_range"),
  ("section 6.04.015 et seq.", "implied_range"),
  ("section 6.4.10 et seq.", "implied_range"),
  ("sections 6.04.015 through 6.04.035", "no_such_section"),
  ("sections 6.4.10 through 6.4.40", "no_such_section"),
  ("sections 6.04.010 through 6.04.040 of the Act", "other_law"),
  ("section 6.04.010, Dogs, through section 6.04.040", "runs_on"),
  ("section 6.04.015, Dogs, through section 6.04.035", "runs_on"),
  ("sections 6.04.015, Dogs, through 6.04.040", "runs_on"),
  ("sections 6.4.10--6.04.040", "runs_on"),
  ("subsections 15 through 35 of section 6.04", "relative"),
  ("between subsections 10 and 40 of section 6.04", "relative"),
  ("between subsection 10 and subsection 40 of section 6.04", "relative"),
  ("subsections 10, Dogs, to 40 of section 6.04", "relative"),
  ("subsection 10, Dogs, through subsection 40 of section 6.04", "runs_on"),
]

test "in a fixed code, no kind of range gains or loses a section without a clerk" {
  (text, reason) = each(fixed_ranges)
  changes: List<List<Instruction>> = [
    [insert_as("6.04.025")],
    [move_as("6.08.010", "6.04.025")],
    [repeal("6.04.020")],
    [repeal("6.04.020"), insert_as("6.04.020")],
    [move_as("6.04.030", "6.08.030"), insert_as("6.04.030")],
  ]

  for inside in changes { expect in_fixed(text, inside).contains("<{reason}>") }

  for outside in [insert_as("6.04.005"), insert_as("6.06"), repeal("6.08"), reword("6.04.020")] {
    expect in_fixed(text, [outside]) == text
  }
}

test "a list has no inside, and \"between\" stops at its last number" {
  for text in ["sections 6.04.010 and 6.04.040", "subsections 10 and 40 of section 6.04"] {
    expect in_fixed(text, [insert_as("6.04.025")]) == text
  }

  between = "between sections 6.04.010 and 6.04.030"
  expect in_fixed(between, [insert_as("6.04.035")]) == between
}

test "\"et seq.\" takes in what's inserted, and reaches to the end of a fixed code" {
  text = "section 6.04.010 et seq."
  expect in_fixed(text, [insert_as(each("6.04.025", "6.04.050"))]) == text
  expect in_fixed(text, [each(repeal("6.04.040"), move_as("6.08", "6.04.025"))])
    == "<implied_range> et seq."

  expect in_fixed("section 7 et seq.", [repeal("9")], "6") == "<implied_range> et seq."
}

fn new_chapter() -> Instruction { insert_with("6.06", ["6.06.010", "6.06.020", "6.06.030"]) }

test "an own number or a range of them follows its sections, in any plain form" {
  form = each(
    "section #.06",
    "§ #.06.010(a)-(c)",
    "subsection #.06.020(2)",
    "Sections #.06.030, #.04.010 or #.06.010",
    "sections #.06.010(b) through section #.06.030(a), inclusive",
    "§§ #.06.020–#.06.020",
    "sections #.06 through #.06.020",
  )

  text = form.replace("#", "6")
  expect adopted(text, [new_chapter()]) == text
  expect adopted(text, [new_chapter()], [move_as("6", "7")]) == form.replace("#", "7")
}

test "a range with an own number goes to a clerk unless it runs forward within one insertion" {
  ends = each(
    "6.06.030 through 6.06.010",
    "6.06.010 through 6.06",
    "6.06.010 through 6.07",
    "6.04.010 through 6.06.010",
    "6.06.010 through 6.08",
    "6.06.010 through 6.06.099",
    "6.06.010 and 6.06.020 through ___",
  )

  expect adopted("sections {ends}", [new_chapter(), insert_as("6.07")]) == "<no_such_section>"
}

test "an own number settles no doubtful reference, and no other number in its list" {
  for (text, expected) in [
    ("chapter 6.06", "<other_law>"),
    ("section 6.06.010 of the Act", "<other_law> of the Act"),
    ("section 6.06.010 et seq.", "<implied_range> et seq."),
    ("between sections 6.06.010 and 6.06.030", "between <implied_range>"),
    ("section 6.06.010, Dogs, and 6.08", "<runs_on>"),
    ("sections 6.06.010 and ___", "<no_such_section>"),
    ("sections 6.06.010 and 6.06.20", "<no_such_section>"),
    ("section 6.06.010.1", "<no_such_section>"),
  ] {
    expect adopted(text, [new_chapter()]) == expected
  }
}

test "the old sections in a list with an own number are judged as they would be alone" {
  (text, added) = ("sections 6.04.025 and 6.04.020 through 6.04.040", insert_as("6.04.025"))
  expect adopted(text, [added]) == "sections 6.04.025, 6.04.020, 6.04.030 and 6.04.040"
  expect adopted(text, [added], [repeal("6.04.030")]) == "<repealed>"
  expect adopted(text.replace("and", "or"), [added]) == "<no_exact_words>"
  expect adopted("sections 6.04 and 6.04.025", [added]) == "sections 6.04 and 6.04.025"
  expect adopted("sections 6.08 and 6.04.025", [added, move_as("6.08.010", "7")]) == "<moved>"
}

test "an own number means the added section, though a section that's moved away had it" {
  reuse = [move_as("6.04.030", "6.04.035"), insert_as("6.04.030")]
  expect adopted("section 6.04.030", reuse) == "section 6.04.030"
  expect adopted("section 6.04.030", reuse[..1], reuse[1..]) == "section 6.04.035"
  expect adopted("sections 6.04.010 through 6.04.030", reuse) == "<no_such_section>"

  shuffled = [move_as("6.04", "6.12"), move_as("6.04.010", "6.04.015"), insert_as("6.04")]
  expect adopted("section 6.04(2)", shuffled) == "section 6.04(2)"
}

test "an own number goes to a clerk if a repealed section had it, or it lies under one" {
  renewal = insert_with("6.04", ["6.04.010", "6.04.015"])
  for (text, expected) in [
    ("section 6.04", "<repealed>"),
    ("section 6.04.010", "<repealed>"),
    ("section 6.04.015", "<no_such_section>"),
    ("sections 6.04.010 through 6.04.015", "<no_such_section>"),
  ] {
    expect adopted(text, [renewal, repeal("6.04")]) == expected
    expect adopted(text, [renewal], [repeal("6.04")]) == expected
  }

  expect adopted("section 6.04", [renewal, move_as("6.04", "7"), repeal("6.04.020")])
    == "<repealed>"
}

test "a plain reference that runs on to an own number goes to a clerk whole" {
  text = each(
    "section 6.06.010, Dogs, and 6.06.020",
    "section 6.04.010, Dogs, or 6.06.020",
    "section 6.06.010, Dogs, through 6.07",
    "sections 6.06.010 and 6.06.020--6.06.030",
  )

  added = [new_chapter(), insert_as("6.07")]
  expect adopted(text, added) == "<runs_on>"
  expect adopted(text, added, [move_as("6", "7")]) == "<runs_on>"
}

test "a doubtful reference runs on to an own number, and no reference runs on to another ordinance's" {
  expect adopted("chapter 6.06, Dogs, and 6.06.020", [new_chapter()]) == "<other_law>"

  text = "section 6.04.010, Dogs, or 6.06.020"
  expect adopted(text, [], [new_chapter()]) == text
}

test "a doubtful reference with an outdated own number keeps the reason for its doubt" {
  (text, expected) = each(
    ("section 6.04.025 of this chapter", "<other_law> of this chapter"),
    ("section 6.04.025 et seq.", "<implied_range> et seq."),
    ("section 6.04.025 days", "<unclear_number> days"),
  )

  before = helpers.fixed_outline_of(helpers.fixed_numbers)
  var steps = steps_of("a", [insert_as("6.04.025"), reword("9", text)], before)
  steps[0].action.put_at(:numbered(none, "10"))
  expect repaired_by(renumbering.renumber(before, steps), steps, text, "9") == expected
}

test "each end of \"between\" is relative, or not, by its own opening word" {
  expect repaired("between section 1 and subsection 2", [insert(:before("5.1"))], "5")
    .contains("<relative>")
  expect in_fixed("between subsection 6.04.010 and section 9", [repeal("6.08")])
    == "between <implied_range>"
}
