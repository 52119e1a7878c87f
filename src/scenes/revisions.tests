// Takes generated actions on a meeting, and watches its revisions, previews and editions.
import server/scenarios { kill, start }
import ./office { Office, outcome_in, town_code, with_meeting }
import ./papers { amend_cats, at_end, before, insert, keep, move, repeal_cats, section }

with scenarios

// The first two clash, the third is rewritten unless it's exempt, and the last leaves a blank.
const stock_instructions: List<Text> = [
  repeal_cats,
  amend_cats,
  insert(before("1"), section("Section 2 grants")),
  move("1", at_end),
  insert(at_end, section(text: "See section ___.")),
]

type Paper = a | b | c

// One commit in four approves the revision before the current one. `commit_seen` names the current
// revision with the digest of any preview so far, as a commit may after an upgrade.
type Action =
  | upload(Paper, u8)
  | withdraw(Paper)
  | rule(is_for_first: Bool)
  | take_back
  | answer(is_for_first: Bool)
  | exempt(Bool)
  | commit(u8)
  | commit_seen(u8)
  | discard
  | crash

type Actions = List<Action> where it.size <= 14

// What has been seen of the open meeting at each revision, with each digest, and of each edition.
type Witness {
  office: Office,
  previews: Map<Int, Text> = Map(),
  by_digest: Map<Text, Text> = Map(),
  editions: List<Text> = [],
}

fn Witness.look(edit self) {
  (revision, preview) = (@office.revision(), @office.preview())
  shown = if preview.status() == 200 { outcome_in(preview) } else { preview.text_at("error") }
  expect @previews.get_or_insert(revision, shown) == shown
  expect @previews.all((earlier, _) => earlier <= revision)
  if preview.status() == 200 {
    digest = preview.text_at("digest")
    expect @by_digest.all((other, outcome) => (other == digest) == (outcome == shown))
    @by_digest[digest] = shown
  }

  expect @office.ann.get("/code").int_at("edition") == @editions.size
  for index, text in @editions {
    expect @office.ann.get("/editions/{index + 1}/text").body == text
  }
}

fn Witness.open_next(edit self) {
  @office = @office.open_next("Next")
  @previews.clear()
}

fn Witness.commit(edit self, age: Int, digest: Text? = none) {
  draft = @office.draft()
  approved = draft.int_at("revision") - age
  reply = if digest is some(seen) {
    @office.commit_seen(approved, seen)
  } else {
    @office.commit(approved)
  }

  if age > 0 or (digest is some(seen) and @by_digest[seen] != @previews[approved]) {
    expect reply.text_at("error") == "stale_revision"
  } else if draft.int_at("clashes.size") > 0 {
    expect reply.text_at("error") == "has_clashes"
  } else if draft.json_at("questions").count(`"answer":`) < draft.int_at("questions.size") {
    expect reply.text_at("error") == "has_questions"
  } else {
    expect outcome_in(reply) == @previews[approved]
    expect @by_digest[reply.text_at("digest")] == outcome_in(reply)
    @editions.push(reply.text_at("text"))
    @open_next()
  }
}

fn Witness.act(edit self, action: Action) {
  Office { chief, ann, meeting } = copy @office
  match action {
    :upload(paper, draw) => {
      instruction = stock_instructions[Int(draw) % stock_instructions.size]
      number = if instruction.contains(`"3"`) { "3" } else { "1" }
      is_in_force = ann.get("/code").body.contains(`"number":"` + number + `"`)
      expect @office.upload(paper.name, [instruction]).status()
        == if is_in_force { 200 } else { 400 }
    }
    :withdraw(paper) => _ = ann.delete("{meeting}/ordinances/{paper.name}")
    :rule(is_for_first) => if @office.draft().int_at("clashes.size") > 0 {
      id = @office.draft().text_at("clashes.0.instructions.{if is_for_first { 0 } else { 1 }}")
      expect @office.rule([keep(id)]).status() == 201
    }
    :take_back => if ann.get(meeting).int_at("rulings.size") > 0 {
      number = ann.get(meeting).int_at("rulings.0.ruling")
      expect chief.delete("{meeting}/rulings/{number}").status() == 204
    }
    :answer(is_for_first) => if @office.draft().int_at("questions.size") > 0 {
      index = if is_for_first { 0 } else { @office.draft().int_at("questions.size") - 1 }
      question = @office.draft().text_at("questions.{index}.id")
      expect @office.answer(question, "rule {@office.revision()}").status() == 200
    }
    :exempt(is_listed) => {
      phrases: List<Text> = if is_listed { ["Section 2 grants"] } else { [] }
      expect @office.exempt(phrases).status() == 204
    }
    :commit(draw) => @commit(if draw % 4 == 3 { 1 } else { 0 })
    :commit_seen(draw) => @commit(0, @by_digest.keys().reversed()[Int(draw) % @by_digest.size])
    :discard => {
      expect chief.delete(meeting).status() == 204
      @open_next()
    }
    :crash => {
      kill()
      start([])
    }
  }
}

test "a revision has one draft, a commit is of that draft, and no edition changes" (
  actions: Actions,
) {
  set_time_limit(120s)
  with_meeting(town_code, office => {
    var witness = Witness { office, editions: [office.ann.get("/editions/1/text").body] }
    witness.look()
    for action in actions + [:commit(0)] {
      witness.act(action)
      witness.look()
    }
  })
}
