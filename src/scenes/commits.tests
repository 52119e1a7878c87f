// Previews, commits and their digests, and what a committed meeting keeps.
import server/scenarios { kill, start }
import ./office { changes_in, code_of, flat_code, nested_code, outcome_in, town_code, with_meeting }
import ./papers {
  add_bees, after, amend_cats, at_end, before, insert, keep, move, repeal, repeal_cats, reword,
  section,
}

with scenarios

test "a commit gives the new text and the table of numbers, and the next meeting starts there" {
  with_meeting(town_code, office => {
    office.adopt("a", [add_bees])
    office.adopt("b", [repeal("1")])
    preview = office.preview()
    expect office.ann.get("/code").int_at("edition") == 1

    done = office.commit(2)
    expect done.int_at("edition") == 2 and done.text_at("text") == preview.text_at("text")
    expect done.text_at("text") == """
      1 Dogs

      1.1 Leashes
      Dogs are kept on a leash.

      2 Cats
      Cats wear a bell.

      3 Bees

      4 Hens
      Six hens at most.

      5 Fines
      Breaking sections 1, 2 and 4 costs $50.

      """

    expect done.json_at("table") == preview.json_at("table") and done.int_at("table.size") == 7
    expect done.json_at("table.0") == `{"old":"1","new":null,"heading":"Definitions"}`
    expect done.json_at("table.2") == `{"old":"2.1","new":"1.1","heading":"Leashes"}`
    expect done.json_at("table.6") == `{"old":null,"new":"3","heading":"Bees"}`
    expect office.ann.get("/editions/2/text").body == done.text_at("text")

    april = office.open_next("April")
    april.adopt("a", [move("4", at_end)])
    expect april.commit(1).contains("4 Fines\nBreaking sections 1, 2 and 5 costs $50.\n\n5 Hens")
    expect office.ann.get("{office.meeting}/result").body == done.body
    expect office.ann.get("/editions/1/text").contains("5 Fines\nBreaking sections 2 through 4")
  })
}

test "the table gives a replaced section its new heading" {
  with_meeting(town_code, office => {
    office.adopt("a", [reword("3", "Cats roam.", heading: "Pets")])
    expect office.commit(1).json_at("table.3") == `{"old":"3","new":"3","heading":"Pets"}`
  })
}

test "only the chief clerk commits, and only a finished draft that they've seen" {
  with_meeting(town_code, office => {
    office.adopt("a", [amend_cats])
    office.adopt("b", [repeal_cats])
    expect office.commit(2).text_at("error") == "has_clashes"
    _ = office.rule([keep("b#1")])
    expect office.commit(3).text_at("error") == "has_questions"
    office.answer_first("sections 2 and 3")
    expect office.commit(3).text_at("error") == "stale_revision"
    expect office.ann.post("{office.meeting}/commit", `{"revision": 4}`).status() == 403
    expect office.ann.get("{office.meeting}/result").text_at("error") == "not_committed"
    expect office.commit(4).contains("Breaking sections 2 and 3 costs $50.")
  })
}

test "a committed meeting is closed, and its record has only what took effect" {
  with_meeting(town_code, office => {
    office.adopt("a", [repeal_cats])
    office.answer_first("section 2")
    office.adopt("a", [amend_cats])
    done = office.commit(3)
    expect office.commit(3).body == done.body and office.ann.get("/code").int_at("edition") == 2
    expect office.upload("b", [add_bees]).text_at("error") == "committed"
    expect office.chief.delete(office.meeting).text_at("error") == "committed"
    expect office.ann.get(office.meeting).json_at("answers") == "[]"
    expect office.ann.get(office.meeting).int_at("commit.edition") == 2
  })
}

test "a committed meeting's record keeps the rulings and answers that took effect" {
  with_meeting(town_code, office => {
    office.adopt("a", [amend_cats])
    office.adopt("b", [repeal_cats])
    office.adopt("c", [amend_cats])
    first = office.rule([keep("a#1")]).int_at("ruling")
    _ = office.rule([keep("c#1")])

    // The second ruling's clash only arose from the first.
    _ = office.chief.delete("{office.meeting}/rulings/{first}")
    kept = [0, 1].map(_ => office.rule([keep("b#1")]).int_at("ruling"))
    office.answer_first("section 2")
    expect office.ann.get(office.meeting).int_at("rulings.size") == 3
    expect office.commit(office.revision()).status() == 200

    record = office.ann.get(office.meeting)
    expect record.int_at("rulings.size") == 2 and record.text_at("answers.0.words") == "section 2"
    expect [0, 1].map(index => record.int_at("rulings.{index}.ruling")) == kept
  })
}

test "a commit that names a digest saves just what was previewed with it" {
  with_meeting(nested_code("See section 9."), office => {
    office.adopt("a", [repeal("9")])
    question = office.first_question()
    _ = office.answer(question, "former section 9")
    first = office.preview().text_at("digest")
    _ = office.answer(question, "old section 9")
    second = office.preview().text_at("digest")
    kill()
    start([])
    expect second != first and office.preview().text_at("digest") == second

    refusal = office.commit_seen(3, first)
    expect refusal.status() == 409 and refusal.text_at("error") == "stale_revision"
    expect office.ann.get("{office.meeting}/result").text_at("error") == "not_committed"

    done = office.commit_seen(3, second)
    expect done.status() == 200 and done.text_at("digest") == second
    expect office.ann.get("{office.meeting}/result").text_at("digest") == second
    expect office.commit_seen(3, second).body == done.body

    late = office.commit_seen(3, first)
    expect late.status() == 409 and late.text_at("error") == "stale_revision"
  })
}

test "a digest depends on all of the text and the table, and on nothing else" {
  // The sections have no wording, so several of these differ only in their tables.
  ordinances: List<List<Text>> = [
    [move("2", before("1"))],
    [move("1", before("3"))],
    [move("12", before("11"))],
    [insert(after("3"), section())],
    [insert(after("4"), section())],
    [insert(after("3"), section()), repeal("3")],
    [insert(after("4"), section()), repeal("4")],
    [reword("3", "Cats roam.", heading: "Cats")],
    [reword("3", "Cats Roam.", heading: "Cats")],
    [reword("13", "Cats roam.", heading: "Cats")],
    [reword("13", "Cats roam!", heading: "Cats")],
  ]

  with_meeting(flat_code(), office => {
    var seen = List<(Text, Text)>()
    for instructions in ordinances {
      office.adopt("a", instructions)
      preview = office.preview()
      (digest, shown) = (preview.text_at("digest"), outcome_in(preview))
      expect seen.all(((other, outcome)) => (other == digest) == (outcome == shown))
      seen.push((digest, shown))
    }

    expect Set.of(seen).size == ordinances.size - 1  // The first two come to the same.
  })
}

test "a wrong digest is stale whatever is left to resolve, and a right one resolves nothing" {
  with_meeting(town_code, office => {
    office.adopt("a", [repeal_cats])
    digest = office.preview().text_at("digest")
    expect office.commit_seen(1, digest).text_at("error") == "has_questions"
    expect office.commit_seen(1, each("", digest[1..])).text_at("error") == "stale_revision"

    office.adopt("b", [amend_cats])
    expect office.commit_seen(2, digest).text_at("error") == "stale_revision"
  })
}

test "a meeting may repeal the whole code, and the next may start it again" {
  numbers = "1 2 3 4 5 6 7 8 9 10 11 12"
  with_meeting(code_of(numbers), office => {
    office.adopt("a", numbers.words().map(number => repeal(number)))
    done = office.commit(1)
    expect done.text_at("text") == "" and done.int_at("table.size") == 12
    expect changes_in(done) == numbers.words().map(number => "{number}>null")

    april = office.open_next("April")
    april.adopt("a", [insert(at_end, section("Dogs"))])
    expect april.commit(1).text_at("text") == "1 Dogs\n"
  })
}

// A saved answer is found by its question's id, and a preview may come before an upgrade.
test "a question's id and a preview's digest are the ones that earlier versions gave" {
  with_meeting(town_code, office => {
    office.adopt("a", [repeal_cats, insert(at_end)])
    expect office.first_question() == "31feef405d4269b7812686af"
    expect office.preview().text_at("digest")
      == "755ceac8965a5eaca6ffa15006b8dd9590da96e66e42381583d2a9e92130bdc0"
  })
}
