// The routes for the list of phrases that aren't references.
import error
import json { Json }
import server/http { Request, Response, SignedIn, Staff }
import server/verbs { Verbs }
import ./exemptions { Phrase }
import ./state { database }

pub fn add_routes(edit router: http.Router<Text>) {
  router.read("GET /exemptions", show)
  router.with(http.Options { max_body: 1 << 20 }, group => group.write("PUT /exemptions", set))
}

data Listed is Json { phrases: List<Text> }

fn show(_: SignedIn<Text>, request: Request) -> Listed {
  database.read(request, state => Listed { phrases: state.exemptions.all().keys() })
}

type Phrases = List<Phrase> where it.size <= 2_000
data NewList is Json { phrases: Phrases }

fn set(chief: Staff<Text>, request: Request, sent: NewList) -> Response {
  if sent.phrases.find_where(phrase => not exemptions.is_usable(phrase)) is some(index) {
    refusal = error.bad_request("needs a citation, and other words before or after it")
    fail error.with_field(refusal, "phrases[{index}]")
  }

  database.write(request, chief, (state, tx) => {
    if copy state.open_meeting is some(id) { _ = state.revise(id) }
    _ = state.exemptions.remove_range(:all)
    for phrase in sent.phrases { state.exemptions.put(phrase, tx.user_id) }
    http.empty(204)
  })
}
