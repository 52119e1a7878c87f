// The routes for seeing what a meeting still needs, and for resolving it.
import error
import json { Json }
import server/http { Created, Reply, Request, Response, SignedIn, Staff }
import server/verbs { Verbs }
import ./clashes { Clash }
import ./drafts { Question, Rewrite }
import ./exemptions { Exemptions }
import ./outline { Outline }
import ./progress { agenda_of, progress_of }
import ./route_options { whole_code }
import ./rulings { Ruling }
import ./state { Answer, KeptInstruction, database, SavedRuling, State }
import ./refusals

pub fn add_routes(edit router: http.Router<Text>) {
  router.write("DELETE /meetings/:id/rulings/:number", take_back_ruling)
  router.with(http.Options { ..whole_code, max_body: 4 << 20 }, group => {
    group.read("GET /meetings/:id/draft", show_draft)
    group.write("POST /meetings/:id/rulings", rule)
    group.write("POST /meetings/:id/answers", answer)
  })
}

data ClashView {
  clash: Int,
  kind: Text,
  explanation: Text,
  section: Text?,
  instructions: List<Text>,
  may_keep_all: Bool,
}

fn view_of(clash: Clash, index: Size, outline: Outline) -> ClashView {
  ClashView {
    clash: index + 1,
    kind: clash.kind.name,
    explanation: clash.kind.explanation,
    section: clash.section.map(section => outline.numbers[section]),
    instructions: clash.step_ids,
    may_keep_all: clash.kind.allows_all,
  }
}

data DraftView is Json {
  revision: Int,
  is_ready: Bool,
  clashes: List<ClashView>,
  set_aside: List<Text>,
  questions: List<Question> = [],
  rewrites: List<Rewrite> = [],
}

fn show_draft(_: SignedIn<Text>, request: Request, id: Str) -> Response {
  database.read(request, state => {
    meeting = state.meeting_in_progress(id)
    progress.Progress { before, agenda, draft } = progress_of(state, id, meeting)
    var view = DraftView {
      revision: meeting.revision,
      is_ready: draft is some(built) and built.is_complete(),
      clashes: List.filled_by(
        agenda.clashes.size,
        at => view_of(agenda.clashes[at], at, before.outline),
      ),
      set_aside: agenda.set_aside,
    }

    if draft is some(built) {
      view.questions = built.questions
      view.rewrites = built.rewrites
    }

    http.json_of(200, view)
  })
}

// `clash` is the clash's number in the draft of that revision.
data NewRuling is Json { revision: Int, clash: Int, keep: List<KeptInstruction> }
data Ruled is Json { ruling: Int, revision: Int }

const max_rulings = 2_000

fn rule(chief: Staff<Text>, request: Request, id: Str, sent: NewRuling) -> Response {
  // A refusal waits for the write, so that a repeat under an idempotency key gets its first reply.
  clash = database.read(request, state => {
    is_current = state.meetings.get(id)?.revision == sent.revision
    if is_current { some(clash_ruled_on(state, id, sent)) } else { none }
  })

  database.write(request, chief, (state, tx) => {
    revision = state.revise(id).revision
    if revision - 1 != sent.revision { fail refusals.stale_revision() }
    if state.rulings.count_under(id) >= max_rulings { fail refusals.too_many_rulings(max_rulings) }

    ruled_on = clash else fail refusals.stale_revision()
    ruling = SavedRuling { clash: ruled_on, keep: sent.keep, ruled_by: tx.user_id }
    state.rulings.insert((id, revision), ruling)
    Created(Ruled { ruling: revision, revision }).respond()
  })
}

// Fails unless the ruling is a valid one for its clash.
fn clash_ruled_on(state: State, id: Str, sent: NewRuling) -> Clash {
  outline = state.edition_cited_by(state.meeting_in_progress(id)).outline()
  agenda = agenda_of(state, id, outline)
  if sent.clash < 1 or sent.clash > agenda.clashes.size {
    fail error.with_field(error.bad_request("isn't one of the draft's clashes"), "clash")
  }

  clash = agenda.clashes[sent.clash - 1]
  kept = progress.kept_by(sent.keep, outline) catch misfit {
    fail error.with_field(refusals.misfit_ruling(misfit, outline), "keep")
  }

  if agenda.fault_in(outline, Ruling { clash, kept }) is some(fault) {
    fail error.with_field(error.bad_request("{fault.explanation}"), "keep")
  }

  clash
}

fn take_back_ruling(chief: Staff<Text>, request: Request, id: Str, number: Int) -> Response {
  database.write(request, chief, (state, _) => {
    _ = state.revise(id)
    if not state.rulings.has((id, number)) { fail error.not_found() }
    state.rulings.remove((id, number))
    http.empty(204)
  })
}

data NewAnswer { question: Text, words: Text }
type AnswerList = List<NewAnswer> where 1 <= it.size <= 10_000
data NewAnswers is Json { answers: AnswerList }
data Answered is Json { revision: Int }

// This takes no revision, so that clerks can answer side by side. If the numbering changes before
// an answer is saved, no question has its id any more, and it's never used.
fn answer(clerk: SignedIn<Text>, request: Request, id: Str, sent: NewAnswers) -> Response {
  checked = database.read(request, state => checked_answers(state, id, sent.answers))
  database.write(request, clerk, (state, tx) => {
    revision = state.revise(id).revision
    for (question, saved) in checked {
      state.answers.put((id, question), Answer { ..saved, answered_by: tx.user_id })
    }

    http.json_of(200, Answered { revision })
  })
}

fn checked_answers(state: State, id: Str, sent: [NewAnswer]) -> List<(Text, Answer)> {
  draft =
    progress_of(state, id, state.meeting_in_progress(id)).draft else fail refusals.has_clashes()
  questions = Map.of(draft.questions, question => (question.id, question))
  exemptions = Exemptions(state.exemptions.all().keys())
  var checked = List<(Text, Answer)>()
  for index, NewAnswer { question, words } in sent {
    asked = questions.get(question)
      else fail error.with_field(refusals.no_such_question(), "answers[{index}].question")

    // A reference can run on for a whole passage, and its answer has to hold all of that wording.
    longest = max(10_000, 2 * asked.words.size)
    if words.size > longest {
      refusal = error.bad_request("must have at most {longest} bytes")
      fail error.with_field(refusal, "answers[{index}].words")
    }

    if words != asked.words and not draft.can_take(asked, words, exemptions) {
      fail error.with_field(refusals.misfit_answer(), "answers[{index}].words")
    }

    checked.push(
      (question, Answer { section: asked.section, was: asked.words, words, answered_by: "" })
    )
  }

  checked
}
