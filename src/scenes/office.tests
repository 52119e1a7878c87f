// What the scenes in this folder share. Each runs the real server on a simulated network, disk and
// clock, and calls it as the clerks would.
import json
import server/scenarios { anonymous, as_user, Reply, TestClient }
import ../helpers { fixed_numbers }
import ../main
import ./papers { ruling }

const chief_settings: List<Text> = ["CHIEF_NAME=chief", "CHIEF_PASSWORD=chief password"]

pub fn with_server(scene: fn()) { scenarios.run(main.main, settings: chief_settings, scene) }

// Loads the code, and opens a meeting on it.
pub fn with_meeting(code: Str, scene: fn(Office)) {
  with_server(() => {
    chief = log_in("chief")
    ann = hire(chief, "ann")
    expect chief.post("/editions", code).status() == 201
    scene(Office(chief, ann, "March"))
  })
}

pub fn log_in(name: Str) -> TestClient {
  as_user(name)
    .with_login(anonymous().post("/login", "name={name}&password={name}+password", :form))
}

pub fn hire(chief: TestClient, name: Str) -> TestClient {
  expect chief.post("/clerks", "name={name}&password={name}+password", :form).status() == 201
  log_in(name)
}

pub const town_code = `
  {"sections": [
    {"number": "1", "heading": "Definitions", "text": "Words have their usual meanings."},
    {"number": "2", "heading": "Dogs"},
    {"number": "2.1", "heading": "Leashes", "text": "Dogs are kept on a leash."},
    {"number": "3", "heading": "Cats", "text": "Cats wear a bell."},
    {"number": "4", "heading": "Hens", "text": "Six hens at most."},
    {"number": "5", "heading": "Fines", "text": "Breaking sections 2 through 4 costs $50."}
  ]}
  `

// Takes the numbers with spaces between them. The last section has the text, and the rest are
// blank.
pub fn code_of(numbers: Str, numbering: Str = "sequential", text: Str = "") -> Text {
  last = numbers.words().last()
  sections = numbers.words().map(number => {
    json.object().put("number", number).put("text", if number == last { text } else { "" }).finish()
  })

  json.object().put("numbering", numbering).raw_list("sections", sections).finish()
}

pub fn flat_code(text: Str = "") -> Text { code_of("1 2 3 4 5 6 7 8 9 10 11 12 13", text: text) }

pub fn nested_code(text: Str) -> Text {
  code_of("1 2 3 4 5 5.1 5.2 5.3 6 7 8 9 10 11 12 13", text: text)
}

pub fn fixed_code(text: Str = "") -> Text { code_of(fixed_numbers, "fixed", text) }

// The two people who work on a meeting, and that meeting's path.
pub data Office { chief: TestClient, ann: TestClient, meeting: Text }

// Opens a meeting.
pub fn Office.new(chief: TestClient, ann: TestClient, title: Str) -> Office {
  id = ann.post("/meetings", json.object().put("title", title).finish()).text_at("id")
  Office { chief, ann, meeting: "/meetings/{id}" }
}

pub fn Office.open_next(self, title: Str) -> Office { Office(@chief, @ann, title) }

pub fn Office.revision(self) -> Int { @ann.get(@meeting).int_at("revision") }

pub fn Office.upload(self, name: Str, instructions: [Text]) -> Reply {
  @ann.put(
    "{@meeting}/ordinances/{name}",
    json.object().raw_list("instructions", instructions).finish(),
  )
}

// Uploads an ordinance that has to be taken.
pub fn Office.adopt(self, name: Str, instructions: [Text]) {
  expect @upload(name, instructions).status() == 200
}

pub fn Office.exempt(self, phrases: [Text]) -> Reply {
  @chief.put("/exemptions", json.object().texts("phrases", phrases).finish())
}

pub fn Office.draft(self) -> Reply { @ann.get("{@meeting}/draft") }

// Returns each clash's kind and instructions.
pub fn Office.clashes(self) -> List<Text> {
  draft = @draft()
  List.filled_by(draft.int_at("clashes.size"), at => {
    draft.text_at("clashes.{at}.kind") + " " + draft.json_at("clashes.{at}.instructions")
  })
}

// Rules on the first clash of the current draft.
pub fn Office.rule(self, kept: [Text]) -> Reply {
  @chief.post("{@meeting}/rulings", ruling(@revision(), kept))
}

// Returns each question's words, reason and old sections.
pub fn Office.questions(self) -> List<(Text, Text, Text)> {
  draft = @draft()
  List.filled_by(
    draft.int_at("questions.size"),
    index => (
      draft.text_at("questions.{index}.words"),
      draft.text_at("questions.{index}.reason"),
      draft.json_at("questions.{index}.old_sections"),
    ),
  )
}

pub fn Office.first_question(self) -> Text { @draft().text_at("questions.0.id") }

pub fn Office.answer(self, question: Str, words: Str) -> Reply {
  answer = json.object().put("question", question).put("words", words).finish()
  @ann.post("{@meeting}/answers", json.object().raw_list("answers", [answer]).finish())
}

pub fn Office.answer_first(self, words: Str) {
  expect @answer(@first_question(), words).status() == 200
}

pub fn Office.preview(self) -> Reply { @ann.get("{@meeting}/preview") }

pub fn Office.commit(self, revision: Int) -> Reply {
  @chief.post("{@meeting}/commit", json.object().put("revision", revision).finish())
}

pub fn Office.commit_seen(self, revision: Int, digest: Str) -> Reply {
  approval = json.object().put("revision", revision).put("digest", digest).finish()
  @chief.post("{@meeting}/commit", approval)
}

// Commits the meeting, and returns the text of the section with this new number, or else the last.
pub fn Office.committed_text(self, number: Str? = none) -> Text {
  expect @commit(@revision()).status() == 200
  code = @ann.get("/code")
  position = numbers_in(code).words().list().find_last_where(it => number is none or number == it)
  code.text_at("sections.{position else panic("there's no such section")}.text")
}

// Returns all that the digest of a preview or a commit stands for.
pub fn outcome_in(reply: Reply) -> Text { reply.text_at("text") + reply.json_at("table") }

pub fn last_line(outcome: Reply) -> Text {
  outcome.text_at("text").trim_end().cut_last('\n').1 else ""
}

// Lists the table's rows, apart from those of sections that keep their numbers.
pub fn changes_in(outcome: Reply) -> List<Text> {
  List
    .filled_by(outcome.int_at("table.size"), at => {
      (outcome.json_at("table.{at}.old"), outcome.json_at("table.{at}.new"))
    })
    .filter(((was, now)) => was != now)
    .map(((was, now)) => "{was}>{now}".replace(`"`, ""))
}

pub fn numbers_in(edition: Reply) -> Text {
  List
    .filled_by(edition.int_at("sections.size"), at => edition.text_at("sections.{at}.number"))
    .join(" ")
}
