// The routes for previewing and committing a meeting's result.
import codec
import error
import json { Json }
import sha256 { Sha256 }
import server/http { Request, Response, SignedIn, Staff }
import server/saved_state { Tx }
import server/verbs { Verbs }
import ./code { Code, Wording }
import ./concordance
import ./drafts { Draft }
import ./outline { Depth, Part }
import ./progress { Progress, progress_of }
import ./route_options { whole_code }
import ./state { Commit, database, Edition, Entry, Meeting, State }
import ./refusals

pub fn add_routes(edit router: http.Router<Text>) {
  router.with(whole_code, group => {
    group.read("GET /meetings/:id/preview", preview)
    group.write("POST /meetings/:id/commit", commit)
    group.read("GET /meetings/:id/result", show_result)
  })
}

// A preview has no edition.
data Outcome is Json {
  revision: Int,
  edition: Int?,
  digest: Text,
  text: Text,
  table: List<concordance.Row>,
}

fn outcome_of(
  revision: Int,
  edition: Int?,
  before: Code,
  after: Code,
  origins: [Size?],
) -> Outcome {
  (text, rows) = (after.plain_text(), concordance.rows(before, after, origins))
  Outcome { revision, edition, digest: digest_of(text, rows), text, table: rows }
}

// The table goes first, since its JSON shows where it ends.
fn digest_of(text: Str, rows: List<concordance.Row>) -> Text {
  var hash = Sha256()
  hash.add(json.encode(rows))
  codec.hex(hash.digest_with(text))
}

// There's none while a clash needs a ruling.
fn preview_of(meeting: Meeting, so_far: Progress) -> Outcome? {
  draft = try so_far.draft
  outcome_of(meeting.revision, none, so_far.before, draft.code, draft.origins)
}

fn preview(_: SignedIn<Text>, request: Request, id: Str) -> Response {
  database.read(request, state => {
    meeting = state.meeting_in_progress(id)
    outcome = preview_of(meeting, progress_of(state, id, meeting)) else fail refusals.has_clashes()
    http.json_of(200, outcome)
  })
}

fn show_result(_: SignedIn<Text>, request: Request, id: Str) -> Response {
  database.read(request, state => http.json_of(200, result_of(state, id)))
}

fn result_of(state: State, id: Str) -> Outcome {
  meeting = error.found(state.meetings.get(id))
  done = meeting.commit else fail refusals.not_committed()
  edition = state.editions.get(done.edition) else panic("an edition is never removed")
  before = state.code_of(state.edition_cited_by(meeting))
  origins = edition.entries.map(entry => entry.origin)
  outcome_of(meeting.revision, done.edition, before, state.code_of(edition), origins)
}

// A new version of this program may make another draft at the same revision, so only a digest is
// sure to stand for what the chief clerk saw.
data Approval is Json { revision: Int, digest: Text? }

// The new code is built before the change, so that other writers needn't wait for that. Sending the
// same commit again changes nothing, and gets the same result.
fn commit(chief: Staff<Text>, request: Request, id: Str, approval: Approval) -> Response {
  claim before enact(state, meeting_id, _, _) {
    meeting_id == id and state.meetings.row(id)?.revision == approval.revision
  }

  // What it saves is just what `prepare` gave it for that digest.
  claim before enact(_, _, saved, _) { prepare(digest: approval.digest) returned saved }

  prepared = database.read(request, state => {
    if is_committed(state, id, approval) { none } else { some(prepare(state, id, approval.digest)) }
  })

  if prepared is some(enactment) {
    database.change(chief, (state, tx) => {
      if not is_committed(state, id, approval) { enact(edit state, id, enactment, tx) }
    })
  }

  database.read(request, state => {
    // An earlier request may have made the commit, and named no digest or another one.
    saved = result_of(state, id)
    if approval.digest is some(seen) and seen != saved.digest { fail refusals.stale_digest() }
    http.json_of(200, saved)
  })
}

// Fails unless the meeting is at the revision that the chief clerk approved.
fn is_committed(state: State, id: Str, approval: Approval) -> Bool {
  meeting = error.found(state.meetings.get(id))
  if meeting.revision != approval.revision { fail refusals.stale_revision() }
  meeting.commit is not none
}

type Source = stored(Int) | fresh(Wording)
data Line { depth: Depth, source: Source, origin: Size? }

// What a commit saves: the new edition's sections, and which rulings and answers went into them.
data Enactment {
  meeting: Text,
  revision: Int,
  lines: List<Line>,
  fixed_parts: List<Part>?,
  rulings: Set<Int>,
  questions: Set<Text>,
}

spec fn Source.wording_in(self, state: State) -> Wording? {
  match self {
    :stored(key) => state.wordings.row(key)
    :fresh(wording) => wording
  }
}

// Whether the lines have the draft's sections, word for word.
spec fn spell_out(state: State, lines: [Line], draft: Draft) -> Bool {
  lines.size == draft.origins.size and every position, line in lines {
    line.origin == draft.origins[position]
      and some(line.depth) == draft.code.outline.depths.get(position)
      and line.source.wording_in(state) == draft.code.wordings.get(position)
  }
}

// Whether the entries are the lines, with each fresh wording stored.
spec fn are_saved(state: State, lines: [Line], entries: [Entry]) -> Bool {
  entries.size == lines.size and every position, entry in entries {
    Line { depth, source, origin } = lines[position]
    entry.depth == depth and entry.origin == origin and match source {
      :stored(key) => entry.wording == key
      :fresh(wording) => state.wordings.row(entry.wording) == some(wording)
    }
  }
}

fn prepare(state: State, id: Str, digest: Text?) -> Enactment {
  claim if succeeds {
    result.meeting == id and state.meetings.row(id)?.revision == result.revision
  }

  // It's the meeting's draft, with nothing left to resolve.
  claim if succeeds {
    state.meetings.row(id) is some(meeting)
      and progress_of(state, id, meeting).draft is some(draft)
      and (every question in draft.questions { question.answer is not none })
      and spell_out(state, result.lines, draft)
      and result.fixed_parts == draft.code.outline.fixed_parts
  }

  // If there's a digest, it's that of the draft's preview.
  claim if succeeds and digest is some(seen) {
    state.meetings.row(id) is some(meeting)
      and preview_of(meeting, progress_of(state, id, meeting)) is some(shown)
      and shown.digest == seen
  }

  meeting = state.meeting_in_progress(id)
  so_far = progress_of(state, id, meeting)
  if digest is not none and digest != preview_of(meeting, so_far)?.digest {
    fail refusals.stale_digest()
  }

  draft = finished_draft(so_far)
  old_entries = state.edition_cited_by(meeting).entries
  lines = List.filled_by(draft.origins.size, position => {
    (origin, wording) = (draft.origins[position], draft.code.wordings[position])
    source: Source = if origin is some(section) and so_far.before.wordings[section] == wording {
      :stored(old_entries[section].wording)
    } else {
      :fresh(wording)
    }

    Line { depth: draft.code.outline.depths[position], source, origin }
  })

  ruling_keys = state.rulings.all().under(id).keys()
  Enactment {
    meeting: id,
    revision: meeting.revision,
    lines,
    fixed_parts: draft.code.outline.fixed_parts,
    rulings: Set.of(so_far.agenda.followed.map(index => ruling_keys[index].1)),
    questions: Set.of(draft.questions.map(question => question.id)),
  }
}

fn finished_draft(so_far: Progress) -> read Draft {
  claim succeeds
    == (so_far.draft is some(built)
      and every question in built.questions { question.answer is not none })

  draft = so_far.draft else fail refusals.has_clashes()
  if not draft.is_complete() { fail refusals.has_questions() }
  draft
}

fn enact(edit state: State, id: Str, enactment: Enactment, tx: Tx) {
  // It was prepared from this meeting as it stands.
  claim if succeeds {
    enactment.meeting == id and (old state).meetings.row(id)?.revision == enactment.revision
  }

  // The meeting's edition is then the one that was prepared.
  claim if succeeds {
    state.meetings.row(id)?.commit is some(done)
      and state.editions.row(done.edition) is some(edition)
      and are_saved(state, enactment.lines, edition.entries)
      and edition.fixed_parts == enactment.fixed_parts
  }

  var meeting = state.meeting_in_progress(id), entries = List<Entry>()
  if enactment.meeting != id or enactment.revision != meeting.revision {
    fail refusals.stale_revision()
  }

  for done, Line { depth, source, origin } in enactment.lines {
    invariant are_saved(state, enactment.lines[..done], entries)

    wording = match source {
      :stored(key) => key
      :fresh(new_wording) => state.add_wording(new_wording)
    }

    entries.push(Entry { depth, wording, origin })
  }

  // The meeting's record keeps only what had an effect.
  for key in state.rulings.all().under(id).keys() {
    if not enactment.rulings.has(key.1) { state.rulings.remove(key) }
  }

  for key in state.answers.all().under(id).keys() {
    if not enactment.questions.has(key.1) { state.answers.remove(key) }
  }

  edition = state.add_edition(Edition { entries, fixed_parts: enactment.fixed_parts })
  meeting.commit = Commit { edition, committed_by: tx.user_id, committed_at: tx.now }
  state.meetings.put(id, meeting)
  state.open_meeting = none
}
