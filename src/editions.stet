// The routes for loading the code and reading its editions.
import error
import json { Json }
import server/http { Created, Reply, Request, Response, SignedIn, Staff }
import server/verbs { Verbs }
import ./code { Body, Heading, Section, Wording }
import ./outline { Depth, Number, Part }
import ./route_options { whole_code }
import ./state { database, Edition, Entry, State }
import ./refusals

pub fn add_routes(edit router: http.Router<Text>) {
  router.with(whole_code, group => {
    group.read("GET /code", show_current)
    group.read("GET /editions/:number", show)
    group.read("GET /editions/:number/text", show_text)
  })

  router.with(http.Options { ..whole_code, max_body: 32 << 20 }, group => {
    group.write("POST /editions", load)
  })
}

table Numbering | rule: Literal {
  sequential    | "sections run 1, 1.1, 1.2, 2 and so on"
  fixed         | "each is its parent's number and a last part of one to nine digits, higher than its earlier siblings'"
}

data LoadedSection { number: Number, heading: Heading = "", text: Body = "" }
type LoadedSections = List<LoadedSection> where 1 <= it.size <= 50_000
data LoadedCode is Json { sections: LoadedSections, numbering: Numbering = :sequential }
data Loaded is Json { edition: Int }

fn LoadedCode.shape(self) -> (List<Depth>, List<Part>?) {
  numbers = @sections.map(section => section.number)
  if @numbering is :sequential { return (outline.depths_of(numbers), none) }
  (depths, parts) = outline.read_fixed(numbers)
  (depths, parts)
}

fn load(chief: Staff<Text>, request: Request, loaded: LoadedCode) -> Response {
  (depths, fixed_parts) = loaded.shape() catch e {
    refusal = error.bad_request("is out of sequence: {loaded.numbering.rule}")
    fail error.with_field(refusal, "sections[{e.position}].number")
  }

  database.write(request, chief, (state, _) => {
    if state.meetings.size() > 0 { fail refusals.has_meetings() }

    var entries = List<Entry>()
    for position, section in loaded.sections {
      wording = state.add_wording(Wording { heading: section.heading, text: section.text })
      entries.push(Entry { depth: depths[position], wording })
    }

    Created(Loaded { edition: state.add_edition(Edition { entries, fixed_parts }) }).respond()
  })
}

data EditionView is Json { edition: Int, numbering: Numbering, sections: List<Section> }

fn edition_reply(state: State, number: Int) -> Response {
  code = state.code_of(error.found(state.editions.get(number)))
  numbering: Numbering = if code.outline.is_fixed() { :fixed } else { :sequential }
  http.json_of(200, EditionView { edition: number, numbering, sections: code.sections() })
}

fn show_current(_: SignedIn<Text>, request: Request) -> Response {
  database.read(request, state => edition_reply(state, state.current_edition()))
}

fn show(_: SignedIn<Text>, request: Request, number: Int) -> Response {
  database.read(request, state => edition_reply(state, number))
}

fn show_text(_: SignedIn<Text>, request: Request, number: Int) -> Response {
  database.read(request, state => {
    http.text(200, state.code_of(error.found(state.editions.get(number))).plain_text())
  })
}
