// Takes the largest code and the largest meeting through the built server, in each numbering, and
// kills it on the way. The program's path is in PROGRAM, a free port in PORT, and its address in
// URL.
import exec
import json { Json }
import settings
import web

data Session is Json { token: Text }
data Section { number: Text, text: Text }
data Code is Json { numbering: Text, sections: List<Section> }
data Loaded is Json { edition: Int }
data Meeting is Json { id: Text, revision: Int }
data Row { new: Text? }
data Outcome is Json { digest: Text, text: Text, table: List<Row> }

// 2,000 chapters, each with 24 subsections, make 50,000 sections.
const chapters = 2_000
const subsections = 24
const largest_reply = 64 << 20
const filler = "No person shall keep more hens than the yard will bear. "

// Each numbering has a data folder of its own, since a code is only loaded once.
fn start(numbering: Literal) -> exec.Child {
  program = settings.program("PROGRAM") else panic("PROGRAM isn't set")
  options = exec.Start {
    output: :pipe,
    error: :inherit,
    overrides: exec.any_environment(),
    settings: [
      exec.EnvVar { name: "DATA", value: "{numbering}" },
      exec.EnvVar { name: "CHIEF_NAME", value: "chief" },
      exec.EnvVar { name: "CHIEF_PASSWORD", value: "chief password" },
    ],
  }

  :started(server) = exec.start(program, options) else panic("the server didn't start")
  if Exec.stream(server, :output)?.next() is none { panic("the server didn't start") }
  server
}

// A fixed code's subsections run 010, 020 and so on.
fn number_of(numbering: Str, chapter: Int, part: Int) -> Text {
  if numbering == "fixed" { "{chapter}.{(part * 10).zero_pad(3)}" } else { "{chapter}.{part}" }
}

fn range_of(numbering: Str, chapter: Int, first: Int, last: Int) -> Text {
  "{number_of(numbering, chapter, first)} through {number_of(numbering, chapter, last)}"
}

fn largest_code(numbering: Str) -> Code {
  var sections = List<Section>()
  for chapter in 1..=chapters {
    text = "{filler.repeat(10)}See sections {range_of(numbering, chapter, 4, 9)}."
    sections.push(Section { number: "{chapter}", text })
    for part in 1..=subsections {
      sections.push(Section { number: number_of(numbering, chapter, part), text })
    }
  }

  Code { numbering, sections }
}

// Inserts a section in the middle of each chapter's range. In a fixed code, each cites itself.
fn largest_ordinance(numbering: Str) -> Text {
  (kind, part) = if numbering == "fixed" { ("as", "065") } else { ("after", "6") }
  instructions = List.filled_by(chapters, index => {
    number = "{index + 1}.{part}"
    text: Text = if numbering == "fixed" { "See section {number}. ".repeat(80) } else { "New." }
    place = json.object().put(kind, number).finish()
    `{"do": "insert", "section": {"text": ` + json.quote(text) + `}, "at": ` + place + "}"
  })

  `{"instructions": [` + instructions.join(",") + "]}"
}

fn sending(method: Literal, body: Str) -> web.Request {
  web.Request { method, body: :bytes("application/json", body), max_body: largest_reply }
}

fn main() {
  check_largest("sequential", shift: 1)
  check_largest("fixed", shift: 0)
}

// `shift` is how far an insertion moves the subsections after it.
fn check_largest(numbering: Literal, shift: Int) {
  url = settings.url("URL") else panic("URL isn't set")
  var api = web.Client { site: web.site(url), timeout: 120s }, server = start(numbering)
  session = api.post_json<Session>("/login", `{"name": "chief", "password": "chief password"}`)
  api.auth = web.bearer_from_secret(copy session.token, url)

  _ = api.post_json<Loaded>("/editions", json.encode(largest_code(numbering)))
  id = api.post_json<Meeting>("/meetings", `{"title": "March"}`).id
  ordinance = largest_ordinance(numbering)
  _ = api.request("/meetings/{id}/ordinances/a", sending("PUT", ordinance))
  preview = api.request("/meetings/{id}/preview", web.Request { max_body: largest_reply }).body
  digest = json.decode<Outcome>(preview).digest
  approval = json.object().put("revision", 1).put("digest", digest).finish()
  committed = api.request("/meetings/{id}/commit", sending("POST", approval)).body

  _ = exec.stop(server, :kill, 0s)
  server = start(numbering)
  saved = api.request("/meetings/{id}/result", web.Request { max_body: largest_reply }).body
  if saved != committed { panic("the result changed after a restart") }

  outcome = json.decode<Outcome>(saved)
  if outcome.digest != digest { panic("the result isn't what was previewed") }
  if outcome.table.size != chapters * (subsections + 2) { panic("the table is the wrong size") }
  if outcome.table[subsections].new != number_of(numbering, 1, subsections + shift) {
    panic("the first chapter's last subsection has the wrong number")
  }

  (ahead, behind) =
    (range_of(numbering, chapters, 4, 6), range_of(numbering, chapters, 7 + shift, 9 + shift))
  rewritten = "{filler}See sections {ahead} and {behind}.\n"
  if outcome.text.count(rewritten) != subsections + 1 { panic("a range wasn't rewritten") }
  if numbering == "fixed" and outcome.text.count("See section {chapters}.065.") != 80 {
    panic("an own number wasn't kept")
  }

  if exec.stop(server, :term, 30s) is not :exited(0) { panic("the server didn't stop cleanly") }
}
