// These tests break each rule in `State.rules` on purpose, which the routes never do.

fn with_a_code() -> State {
  var state = State {}
  wording = state.add_wording(Wording { heading: "Dogs", text: "Leash them." })
  _ = state.add_edition(Edition { entries: [Entry { depth: 0, wording }] })
  state
}

fn is_allowed(before: State, role: Int, make_edit: fn(edit State)) -> Bool {
  broken_by(before, role, make_edit) is none
}

// Returns the name of the first rule that the edit breaks.
fn broken_by(before: State, role: Int, make_edit: fn(edit State)) -> Text? {
  var after = copy before, tx = saved_state.fake_tx("someone", Moment.epoch(), role)
  make_edit(edit after)
  saved_state.run_rules(before, after, edit tx)
  tx.broken_rule.map(rule => "{rule}")
}

test "an edition never changes" {
  before = with_a_code()
  expect not is_allowed(before, chief_role, state => state.editions.remove(1))
  expect not is_allowed(before, chief_role, state => state.editions.put(1, Edition { entries: [] }))
  expect not is_allowed(before, chief_role, state => {
    state.wordings.put(0, Wording { heading: "Dogs", text: "Let them run." })
  })
}

test "only the chief clerk adds an edition" {
  role = each(0, chief_role)
  allowed =
    is_allowed(with_a_code(), role, state => { _ = state.add_edition(Edition { entries: [] }) })
  expect allowed == (role == chief_role)
}

fn with_a_meeting() -> State {
  var state = with_a_code()
  state.meetings.insert("m", Meeting { title: "March", edition: 1 })
  state.open_meeting = "m"
  state
}

test "the open meeting cites the edition in force" {
  expect broken_by(with_a_code(), chief_role, state => {
    state.meetings.insert("m", Meeting { title: "March", edition: 0 })
    state.open_meeting = "m"
  }) == "the open meeting cites the edition in force"
}

test "a meeting keeps its edition, and its revision never goes back" {
  var before = with_a_meeting()
  meeting = before.revise("m")
  changed = each(Meeting { ..meeting, revision: 0 }, Meeting { ..meeting, edition: 2 })
  expect broken_by(before, chief_role, state => state.meetings.put("m", changed))
    == "a meeting keeps its edition, and its revision never goes back"
}

// Marks the meeting as having made edition 2, and adds this many editions.
fn State.commit_with(edit self, revision: Int, editions: Size) {
  commit = Commit { edition: 2, committed_by: "chief", committed_at: Moment.epoch() }
  @meetings.put("m", Meeting { title: "March", edition: 1, revision, commit })
  @open_meeting = none
  for _ in 0..editions { _ = @add_edition(Edition { entries: [] }) }
}

test "a commit adds one edition, and keeps its revision" {
  expect is_allowed(with_a_meeting(), chief_role, state => state.commit_with(0, 1))
  expect not is_allowed(with_a_meeting(), 0, state => state.commit_with(0, 1))

  (revision, editions) = each((1, 1), (0, 0), (0, 2))
  expect broken_by(with_a_meeting(), chief_role, state => state.commit_with(revision, editions))
    == "a commit adds one edition, and keeps its revision"
}

test "once there's a meeting, only a commit adds an edition" {
  var before = with_a_meeting()
  if each(false, true) { before.commit_with(0, 1) }
  expect broken_by(before, chief_role, state => { _ = state.add_edition(Edition { entries: [] }) })
    == "once there's a meeting, only a commit adds an edition"
}

test "only the chief clerk makes a ruling or an exemption" {
  (role, is_ruling) = (each(0, chief_role), each(true, false))
  clash = Clash { kind: :circular, section: 0, step_ids: ["a#1"] }
  allowed = is_allowed(with_a_meeting(), role, state => {
    _ = state.revise("m")
    if is_ruling {
      state.rulings.put(("m", 1), SavedRuling { clash, keep: [], ruled_by: "someone" })
    } else {
      state.exemptions.put("Section 8 aid", "someone")
    }
  })

  expect allowed == (role == chief_role)
}

test "a meeting's papers change only in a new revision" {
  ordinance = Ordinance { instructions: [], size: 0, uploaded_by: "ann" }
  expect not is_allowed(with_a_meeting(), 0, state => state.ordinances.put(("m", "a"), ordinance))
  expect not is_allowed(
    with_a_meeting(),
    chief_role,
    state => state.exemptions.put("Section 8 aid", "chief"),
  )
  expect is_allowed(with_a_meeting(), 0, state => {
    state.meetings.put("m", Meeting { title: "March", edition: 1, revision: 1 })
    state.ordinances.put(("m", "a"), ordinance)
  })
}

test "a committed meeting never changes" {
  var before = with_a_code()
  commit = Commit { edition: 2, committed_by: "chief", committed_at: Moment.epoch() }
  before.meetings.insert("m", Meeting { title: "March", edition: 1, commit })
  expect not is_allowed(before, chief_role, state => state.meetings.remove("m"))
  expect not is_allowed(before, chief_role, state => {
    state.answers.put(("m", "q"), Answer { section: "1", was: "", words: "", answered_by: "ann" })
  })
}

test "a discarded meeting leaves no papers" {
  var before = with_a_meeting()
  clash = Clash { kind: :same_place, section: none, step_ids: [] }
  match each(0..3) {
    0 => before.ordinances.put(("m", "a"), Ordinance { instructions: [], size: 0, uploaded_by: "" })
    1 => before.rulings.put(("m", 1), SavedRuling { clash, keep: [], ruled_by: "" })
    else =>
      before.answers.put(("m", "q"), Answer { section: "1", was: "", words: "", answered_by: "" })
  }

  expect broken_by(before, chief_role, state => {
    state.meetings.remove("m")
    state.open_meeting = none
  }) == "a discarded meeting leaves no papers"
}
