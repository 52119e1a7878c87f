// The routes for opening a meeting and uploading its ordinances.
import error
import format
import json { Json }
import server/http { Created, Reply, Request, Response, SignedIn, Staff }
import server/verbs { Verbs }
import ./ordinances { Instruction }
import ./outline { Outline }
import ./route_options { whole_code }
import ./state { Answer, KeptInstruction, Commit, database, Meeting, Ordinance, State }
import ./refusals

pub fn add_routes(edit router: http.Router<Text>) {
  router.write("POST /meetings", open)
  router.read("GET /meetings", list)
  router.write("DELETE /meetings/:id/ordinances/:name", withdraw)
  router.with(http.Options { ..whole_code, max_body: 4 << 20 }, group => {
    group.read("GET /meetings/:id", show)
    group.write("DELETE /meetings/:id", discard)
    group.write("PUT /meetings/:id/ordinances/:name", upload)
  })
}

type Title = Text where 1 <= it.size <= 200
data NewMeeting is Json { title: Title }

data Summary is Json { id: Text, title: Text, cites_edition: Int, revision: Int, commit: Commit? }

fn summary_of(id: Str, meeting: Meeting) -> Summary {
  Meeting { title, edition, revision, commit } = meeting
  Summary { id, title, cites_edition: edition, revision, commit }
}

// Only one meeting is open at a time, since the next one cites the numbering that this one makes.
fn open(clerk: SignedIn<Text>, request: Request, new: NewMeeting) -> Response {
  database.write(request, clerk, (state, tx) => {
    if state.current_edition() == 0 { fail refusals.no_code() }
    if state.open_meeting is not none { fail refusals.meeting_open() }

    id = tx.new_id()
    meeting = Meeting { title: new.title, edition: state.current_edition() }
    state.meetings.insert(id, meeting)
    state.open_meeting = id
    Created(summary_of(id, meeting)).respond()
  })
}

data MeetingList is Json { meetings: List<Summary> }

fn list(_: SignedIn<Text>, request: Request) -> MeetingList {
  database.read(request, state => {
    meetings = state.meetings.all().to_list().map(((id, meeting)) => summary_of(id, meeting))
    MeetingList { meetings: meetings.sorted_by(summary => summary.cites_edition) }
  })
}

data OrdinanceView { name: Text, uploaded_by: Text, instructions: List<Instruction> }

data RulingView {
  ruling: Int,
  kind: Text,
  instructions: List<Text>,
  keep: List<KeptInstruction>,
  ruled_by: Text,
}

data Record is Json {
  summary: format.Flat<Summary>,
  ordinances: List<OrdinanceView>,
  rulings: List<RulingView>,
  answers: List<Answer>,
}

fn show(_: SignedIn<Text>, request: Request, id: Str) -> Response {
  database.read(request, state => http.json(200, to_json(record_of(state, id))))
}

fn record_of(state: State, id: Str) -> Record {
  Record {
    summary: format.Flat(summary_of(id, error.found(state.meetings.get(id)))),
    ordinances: state.ordinances.all().under(id).to_list().map((((_, name), saved)) => {
      OrdinanceView { name, uploaded_by: saved.uploaded_by, instructions: saved.instructions }
    }),
    rulings: state.rulings.all().under(id).to_list().map((((_, ruling), saved)) => RulingView {
      ruling,
      kind: saved.clash.kind.name,
      instructions: saved.clash.step_ids,
      keep: saved.keep,
      ruled_by: saved.ruled_by,
    }),
    answers: state.answers.all().under(id).values(),
  }
}

fn to_json<T: Json>(value: T) -> Text {
  json.encode_deep(value) catch _ { panic("an insertion's depth is limited as it's uploaded") }
}

fn discard(chief: Staff<Text>, request: Request, id: Str) -> Response {
  database.write(request, chief, (state, _) => {
    _ = state.meeting_in_progress(id)
    _ = state.ordinances.remove_range(:under(id))
    _ = state.rulings.remove_range(:under(id))
    _ = state.answers.remove_range(:under(id))
    state.meetings.remove(id)
    state.open_meeting = none
    http.empty(204)
  })
}

const max_instructions = 2_000
const max_levels = 20
const max_meeting_bytes = 16 << 20

const name_bytes = ascii_set_where(byte => byte.is_letter() or byte.is_digit() or byte is '-' | '.')

type Instructions = List<Instruction> where 1 <= it.size <= max_instructions
data Upload is Json { instructions: Instructions }

// Uploading under a name that's in use replaces that ordinance.
fn upload(clerk: SignedIn<Text>, request: Request, id: Str, name: Str, sent: Upload) -> Response {
  is_fit_name = name.size <= 60 and name.bytes.all(byte => name_bytes.has(byte))
  error.check(is_fit_name, "an ordinance's name has up to 60 letters, digits, hyphens and dots")

  // A meeting's edition never changes, so this can be checked before the write.
  database.read(request, state => {
    check_instructions(
      sent.instructions,
      state.edition_cited_by(error.found(state.meetings.get(id))).outline(),
    )
  })

  size = to_json(sent).size
  database.write(request, clerk, (state, tx) => {
    meeting = state.revise(id)
    state.ordinances.put((id, name), Ordinance {
      instructions: sent.instructions,
      size,
      uploaded_by: tx.user_id,
    })

    state.drop_rulings_on(id, name)
    check_room(state, id)
    http.json_of(200, summary_of(id, meeting))
  })
}

fn check_instructions(instructions: [Instruction], outline: Outline) {
  for index, instruction in instructions {
    if instruction is :insert(insert) and insert.section.levels() > max_levels {
      refusal = error.bad_request("nests more than {max_levels} levels of sections")
      fail error.with_field(refusal, "instructions[{index}]")
    }

    _ = instruction.action_in(outline) catch misfit {
      fail error.with_field(refusals.misfit_instruction(misfit), "instructions[{index}]")
    }
  }
}

fn check_room(state: State, id: Str) {
  var count = 0, size = 0
  for row in state.ordinances.all().under(id) {
    count += row.value().instructions.size
    size += row.value().size
  }

  if count > max_instructions or size > max_meeting_bytes {
    fail refusals.too_many_instructions(max_instructions)
  }
}

fn withdraw(clerk: SignedIn<Text>, request: Request, id: Str, name: Str) -> Response {
  database.write(request, clerk, (state, _) => {
    _ = state.revise(id)
    if not state.ordinances.has((id, name)) { fail error.not_found() }
    state.ordinances.remove((id, name))
    state.drop_rulings_on(id, name)
    http.empty(204)
  })
}
