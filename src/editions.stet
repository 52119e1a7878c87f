// The routes for loading the code and reading its editions.
import error
import json { Json }
import server/http { Created, Reply, Request, Response, Staff }
import server/verbs { Verbs }
import ./code { Body, Heading, Wording }
import ./outline
import ./state { database, Edition, Entry }

// For a route that works through the whole code.
pub const whole_code = http.Options { cpu: 20s, memory: 1 << 30, time_limit: 120s }

pub fn add_routes(edit router: http.Router<Text>) {
  router.with(http.Options { ..whole_code, max_body: 32 << 20 }, group => {
    group.write("POST /editions", load)
  })
}

data LoadedSection { number: Text, heading: Heading = "", text: Body = "" }
type LoadedSections = List<LoadedSection> where 1 <= it.size <= 50_000
data LoadedCode is Json { sections: LoadedSections }
data Loaded is Json { edition: Int }

fn load(chief: Staff<Text>, request: Request, loaded: LoadedCode) -> Response {
  depths = outline.depths_of(loaded.sections.map(section => section.number)) catch e {
    refusal = error.bad_request("is out of sequence: sections run 1, 1.1, 1.2, 2 and so on")
    fail error.with_field(refusal, "sections[{e.position}].number")
  }

  database.write(request, chief, (state, _) => {
    var entries = List<Entry>()
    for position, section in loaded.sections {
      wording = state.add_wording(Wording { heading: section.heading, text: section.text })
      entries.push(Entry { depth: depths[position], wording })
    }

    Created(Loaded { edition: state.add_edition(Edition { entries }) }).respond()
  })
}
