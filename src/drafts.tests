import ./helpers { insert, outline_of, repeal, reword }
import ./ordinances { Insert, Instruction, NewSection, steps_of }
import ./outline

fn draft_of(instructions: [Instruction], answers: Answers = Map()) -> Draft {
  wordings: List<Wording> = [
    Wording { heading: "Dogs", text: "Leash them." },
    Wording { heading: "Cats", text: "Bell them." },
    Wording { heading: "Fines under section 2", text: "Breaking sections 1 through 2 costs $2." },
  ]

  before = Code { outline: outline_of("1 2 3"), wordings }
  build(before, steps_of("a", instructions, before.outline), answers, Exemptions([]))
}

fn answering(question: Question, words: Text) -> Answers {
  Map.of_pairs([((question.id, question.words), words)])
}

test "headings, texts and adopted wording are all repaired from the old numbering" {
  draft =
    draft_of([insert(:after("1"), "Hens are as in section 2."), reword("1", "See section 3.")])
  expect draft.is_complete() and draft.rewrites.size == 4
  expect draft.code.plain_text() == """
    1
    See section 4.

    2
    Hens are as in section 3.

    3 Cats
    Bell them.

    4 Fines under section 3
    Breaking sections 1 and 3 costs $2.

    """
}

test "a clerk's answer replaces just the citation" {
  asked = draft_of([repeal("1")])
  [question] = asked.questions else panic("there's one question")
  expect not asked.is_complete()
  expect (question.section, question.words) == ("2", "sections 1 through 2")
  expect question.old_sections == ["1"] and question.suggestion == "section 1"

  answered = draft_of([repeal("1")], answering(question, "section 1"))
  expect answered.is_complete()
  expect answered.code.wordings[1]
    == Wording { heading: "Fines under section 1", text: "Breaking section 1 costs $2." }
}

test "an answer lapses if the numbering changes, but not for a change of wording elsewhere" {
  answers = answering(draft_of([repeal("1")]).questions[0], "section 1")
  expect draft_of([repeal("1"), reword("2")], answers).is_complete()
  expect not draft_of([repeal("1"), insert(:before("2"))], answers).is_complete()
}

test "an answer lapses if its passage changes, even by one letter" {
  answers =
    answering(draft_of([reword("2", "Pay $5 under section ___.")]).questions[0], "section 1")
  expect draft_of([reword("2", "Pay $5 under section ___.")], answers).is_complete()
  expect not draft_of([reword("2", "Pay $6 under section ___.")], answers).is_complete()
}

test "an answer is for one reference, though others have the same words" {
  words = "See section ___ or see section ___."
  twins: Instruction =
    :insert(Insert { at: :end, section: NewSection { heading: words, text: words } })
  questions = draft_of([twins, twins]).questions
  expect questions.size == 8

  chosen = questions[each(0..8)]
  answered = draft_of([twins, twins], answering(chosen, "section 1"))
  expect answered.questions.count(question => question.answer is not none) == 1
  expect answered.code.plain_text().count("___") == 7
}

test "a relative citation in a new subsection goes to a clerk if its neighbors are renumbered" {
  before = Code {
    outline: outline_of("1 1.1"),
    wordings: List.filled(2, Wording { heading: "", text: "" }),
  }

  is_first = each(true, false)
  added = insert(if is_first { :before("1.1") } else { :after("1.1") }, "See subsection 2.")
  draft = build(before, steps_of("a", [added], before.outline), Map(), Exemptions([]))
  expect draft.is_complete() == not is_first
}

test "an answer lapses if two inserted sections trade numbers" {
  (bees, hens) = (insert(:end, "Bees."), insert(:end, "Hens."))
  question = draft_of([repeal("1"), bees, hens]).questions[0]
  answers = answering(question, "section 3")
  expect draft_of([repeal("1"), bees, hens], answers).is_complete()
  expect not draft_of([repeal("1"), hens, bees], answers).is_complete()
}

test "an answer that was given for part of a reference doesn't replace all of it" {
  partial = Question { ..draft_of([repeal("1")]).questions[0], words: "sections 1" }
  draft = draft_of([repeal("1")], answering(partial, "section 1"))
  expect not draft.is_complete()
  expect draft.code.wordings[1].text == "Breaking sections 1 through 2 costs $2."
}

test "a question about a reference that runs on lists the first of the repeals that it spans" {
  wording = Wording { heading: "", text: "Section 30 allows 1 or 2 dogs." }
  before = Code { outline: outline.Outline(List.filled(30, 0)), wordings: List.filled(30, wording) }
  steps = steps_of("a", List.filled_by(29, at => repeal("{at + 1}")), before.outline)
  expect build(before, steps, Map(), Exemptions([])).questions
      .map(question => question.old_sections)
    == [List.filled_by(20, at => "{at + 2}")]
}

test "a question about a reference that runs on lists each lost section that it has a number under" {
  wording = Wording { heading: "", text: "Sections 30 and 29.1 allow 1 or 2 dogs." }
  before = Code { outline: outline.Outline(List.filled(30, 0)), wordings: List.filled(30, wording) }
  steps = steps_of("a", List.filled_by(29, at => repeal("{at + 1}")), before.outline)
  expect build(before, steps, Map(), Exemptions([])).questions[0].old_sections
    == List.filled_by(20, at => "{at + 2}") + ["29"]
}

test "a relative citation to a repealed section goes to a clerk, however deep either one is" {
  (text, at, repealed) = each(
    ("See subsection 2 of this section.", 2, "1.2"),
    ("See subsection 2.", 1, "1.2.1"),
    ("See sub-section 2.", 1, "1.2"),
  )

  var wordings = List.filled(5, Wording { heading: "", text: "" })
  wordings[at].text = text
  before = Code { outline: outline_of("1 1.1 1.1.1 1.2 1.2.1"), wordings }
  draft = build(before, steps_of("a", [repeal(repealed)], before.outline), Map(), Exemptions([]))
  expect draft.questions.map(question => question.reason) == [:relative]
}

test "a blank in a reference's brackets goes to a clerk" {
  draft = draft_of([insert(:end, "See section 1 (as limited by section ___).")])
  expect draft.questions.map(question => question.words) == ["section ___"]
}
