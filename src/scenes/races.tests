// Requests that come at the same time, and faults. `simulate` runs its steps many times, and with
// `only: []` just the order of the server's tasks changes.
import tasks
import server/scenarios
import ./office { fixed_code, town_code, with_meeting }
import ./papers {
  add_bees, after, amend_cats, insert, keep, numbered, repeal_cats, ruling, section,
}

with scenarios

test "clerks upload side by side, and nothing is lost" {
  with_meeting(town_code, office => {
    _ = simulate(only: [], () => tasks.map_index(3, turn => office.upload("{turn}", [repeal_cats])))
    expect office.ann.get(office.meeting).int_at("ordinances.size") == 3 and office.revision() == 3
  })
}

test "clerks who ask for one number at the same time get a clash" {
  with_meeting(fixed_code(), office => {
    _ = simulate(only: [], () => tasks.map_index(2, turn => office.upload("{turn}", [
      insert(numbered("7")),
    ])))
    expect office.clashes() == [`same_number ["0#1","1#1"]`]
  })
}

test "of two rulings on one draft, only one is taken" {
  with_meeting(town_code, office => {
    office.adopt("a", [amend_cats])
    office.adopt("b", [amend_cats])
    ids = ["a#1", "b#1"]
    statuses = simulate(only: [], () => tasks.map_index(2, turn => {
      office.chief.post("{office.meeting}/rulings", ruling(2, [keep(ids[turn])])).status()
    }))

    expect statuses.sorted() == [201, 409]
    expect office.draft().text_at("set_aside.0") == if statuses[0] == 201 { "b#1" } else { "a#1" }
  })
}

test "an answer that races with a renumbering is never used in the new numbering" {
  with_meeting(town_code, office => {
    office.adopt("a", [repeal_cats])
    question = office.first_question()
    statuses = simulate(only: [], () => tasks.map_index(2, turn => {
      if turn == 0 { return office.upload("b", [insert(after("1"))]).status() }
      office.answer(question, "section 2").status()
    }))

    expect statuses == [200, 200] or statuses == [200, 409]
    expect office.commit(office.revision()).text_at("error") == "has_questions"
  })
}

test "an upload that races with a commit is either refused or stops the commit" {
  with_meeting(town_code, office => {
    office.adopt("a", [add_bees])
    statuses = simulate(only: [], () => tasks.map_index(3, turn => {
      if turn == 0 { office.upload("b", [amend_cats]).status() } else { office.commit(1).status() }
    }))

    expect statuses == [200, 409, 409] or statuses == [409, 200, 200]
    expect office.ann.get("/code").int_at("edition") == if statuses[0] == 200 { 1 } else { 2 }
  })
}

test "whatever races with a commit, only the draft that the chief clerk saw is committed" {
  rival = each(0..5)
  with_meeting(town_code, office => {
    office.adopt("a", [repeal_cats, insert(after("3"), section("Section 4 grants"))])
    office.adopt("b", [amend_cats])
    ruled = office.rule([keep("a#1")]).int_at("ruling")
    office.adopt("c", [insert(after("5"))])
    question = office.first_question()
    _ = office.answer(question, "section 2")
    seen = office.preview().text_at("text")

    statuses = simulate(only: [], () => tasks.map_index(2, turn => {
      if turn == 0 { return office.commit(5).status() }
      match rival {
        0 => office.answer(question, "section 1").status()
        1 => office.ann.delete("{office.meeting}/ordinances/c").status()
        2 => office.chief.delete("{office.meeting}/rulings/{ruled}").status()
        3 => office.chief.delete(office.meeting).status()
        else => office.exempt(["Section 4 grants"]).status()
      }
    }))

    if statuses[0] == 200 {
      // Exemptions outlast a meeting, so they can still change after its commit.
      expect statuses[1] == if rival == 4 { 204 } else { 409 }
      expect office.ann.get("/editions/2/text").body == seen
    } else {
      expect statuses == [if rival == 3 { 404 } else { 409 }, if rival == 0 { 200 } else { 204 }]
      expect office.ann.get("/code").int_at("edition") == 1
    }
  })
}

test "of commits that race, only those with the right digest and revision succeed" {
  with_meeting(town_code, office => {
    earlier = office.preview().text_at("digest")
    office.adopt("a", [add_bees])
    digest = office.preview().text_at("digest")
    approvals = [(1, earlier), (1, digest), (0, digest), (1, digest)]
    statuses = simulate(only: [], () => tasks.map_index(approvals.size, turn => {
      office.commit_seen(approvals[turn].0, approvals[turn].1).status()
    }))

    expect statuses == [409, 200, 409, 200] and office.ann.get("/code").int_at("edition") == 2
  })
}

// Each run has a different fault: a crash, a power loss, a full disk or a failed sync.
test "whatever fails, a meeting is applied whole, and only once" {
  with_meeting(town_code, office => {
    office.adopt("a", [add_bees])
    expected = office.preview().text_at("text")
    first_try = simulate(() => office.commit(1))

    edition = office.ann.get("/code").int_at("edition")
    if first_try.end is :status(200) { expect edition == 2 }
    expect office.ann.get("{office.meeting}/result").status()
      == if edition == 2 { 200 } else { 409 }
    expect office.commit(1).text_at("text") == expected
    expect office.ann.get("/code").int_at("edition") == 2
  })
}
