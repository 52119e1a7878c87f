// These tests break each rule in `State.rules` on purpose, which the routes never do.

fn with_a_code() -> State {
  var state = State {}
  wording = state.add_wording(Wording { heading: "Dogs", text: "Leash them." })
  _ = state.add_edition(Edition { entries: [Entry { depth: 0, wording }] })
  state
}

fn is_allowed(before: State, role: Int, make_edit: fn(edit State)) -> Bool {
  var after = copy before, tx = saved_state.fake_tx("someone", Moment.epoch(), role)
  make_edit(edit after)
  saved_state.run_rules(before, after, edit tx)
  tx.broken_rule is none
}

test "an edition never changes" {
  before = with_a_code()
  expect not is_allowed(before, chief_role, state => state.editions.remove(1))
  expect not is_allowed(before, chief_role, state => state.editions.put(1, Edition { entries: [] }))
  expect not is_allowed(before, chief_role, state => {
    state.wordings.put(0, Wording { heading: "Dogs", text: "Let them run." })
  })
}

test "only the chief clerk adds an edition" {
  role = each(0, chief_role)
  allowed =
    is_allowed(with_a_code(), role, state => { _ = state.add_edition(Edition { entries: [] }) })
  expect allowed == (role == chief_role)
}

fn with_a_meeting() -> State {
  var state = with_a_code()
  state.meetings.insert("m", Meeting { title: "March", edition: 1 })
  state.open_meeting = "m"
  state
}

test "the open meeting cites the edition in force" {
  expect not is_allowed(with_a_meeting(), chief_role, state => {
    _ = state.add_edition(Edition { entries: [] })
  })
}

test "a meeting's papers change only in a new revision" {
  ordinance = Ordinance { instructions: [], size: 0, uploaded_by: "ann" }
  expect not is_allowed(with_a_meeting(), 0, state => state.ordinances.put(("m", "a"), ordinance))
  expect not is_allowed(
    with_a_meeting(),
    0,
    state => state.exemptions.put("Section 8 aid", "chief"),
  )
  expect is_allowed(with_a_meeting(), 0, state => {
    state.meetings.put("m", Meeting { title: "March", edition: 1, revision: 1 })
    state.ordinances.put(("m", "a"), ordinance)
  })
}

test "a committed meeting never changes" {
  var before = with_a_code()
  commit = Commit { edition: 2, committed_by: "chief", committed_at: Moment.epoch() }
  before.meetings.insert("m", Meeting { title: "March", edition: 1, commit })
  expect not is_allowed(before, chief_role, state => state.meetings.remove("m"))
  expect not is_allowed(before, chief_role, state => {
    state.answers.put(("m", "q"), Answer { section: "1", was: "", words: "", answered_by: "ann" })
  })
}
