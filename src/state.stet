// The stored data, and the rules that every change to it has to pass.
import error
import json { Json }
import server/saved_state { Tx }
import server/store
import ./clashes { Clash }
import ./code { Code, Wording }
import ./ordinances { Instruction, Place }
import ./outline { Depth, Outline, Part }
import ./refusals

// A clerk's role is 0.
pub const chief_role = 1

// A section of an edition. Editions share the wordings that they have in common, so a meeting only
// stores what it changes. `origin` is its position in the edition before, if a meeting carried it
// over.
pub data Entry { depth: Depth, wording: Int, origin: Size? = none }

// A fixed code has the last part of each entry's number.
pub data Edition { entries: List<Entry>, fixed_parts: List<Part>? = none }

pub fn Edition.outline(self) -> Outline {
  Outline(@entries.map(entry => entry.depth), @fixed_parts)
}

// `edition` is the one that was in force before the meeting. `revision` goes up with each change
// that could alter the meeting's draft.
pub data Meeting { title: Text, edition: Int, revision: Int = 0, commit: Commit? = none }

// `edition` is the one that the meeting made.
pub data Commit { edition: Int, committed_by: Text, committed_at: Moment }

pub data Ordinance { instructions: List<Instruction>, size: Size, uploaded_by: Text }

// An instruction that a ruling keeps, such as "2027-04#1", and any new place that it gives it.
pub data KeptInstruction { instruction: Text, place: Place? = none }

pub data SavedRuling { clash: Clash, keep: List<KeptInstruction>, ruled_by: Text }

// A clerk's words for a citation that `was` in the section with this new number.
pub data Answer { section: Text, was: Text, words: Text, answered_by: Text }
pub Answer is Json  // A meeting's record shows all of it.

pub type State {
  pub editions: store.Table<Int, Edition> = store.Table(),  // numbered from 1
  pub wordings: store.Table<Int, Wording> = store.Table(),  // numbered from 0
  pub exemptions: store.Table<Text, Text> = store.Table(),  // who listed each phrase
  pub meetings: store.Table<Text, Meeting> = store.Table(),
  pub ordinances: store.Table<(Text, Text), Ordinance> = store.Table(),  // by meeting and name
  pub rulings: store.Table<(Text, Int), SavedRuling> = store.Table(),    // by meeting and revision
  pub answers: store.Table<(Text, Text), Answer> = store.Table(),        // by meeting and question
  pub open_meeting: Text? = none,
}

pub State is store.Tables

pub const database = saved_state.Database<State>.new()

// The number of the edition that's in force, or 0 before a code has been loaded.
pub fn State.current_edition(self) -> Int { @editions.size() }

pub fn State.code_of(self, edition: Edition) -> Code {
  claim result.wordings.size == edition.entries.size
    and result.outline.size() == edition.entries.size
    and result.outline.fixed_parts == edition.fixed_parts
  claim every position, entry in edition.entries {
    result.outline.depths[position] == entry.depth
      and some(result.wordings[position]) == @wordings.row(entry.wording)
  }

  wordings = edition.entries.map(entry => {
    @wordings.get(entry.wording) else panic("an edition's wordings are never removed")
  })

  Code { outline: edition.outline(), wordings }
}

// Returns the key that an Entry finds it by.
pub fn State.add_wording(edit self, take wording: Wording) -> Int {
  key = @wordings.size()
  @wordings.insert(key, wording)
  key
}

// Puts a new edition in force, and returns its number.
pub fn State.add_edition(edit self, take edition: Edition) -> Int {
  number = @current_edition() + 1
  @editions.insert(number, edition)
  number
}

pub fn State.edition_cited_by(self, meeting: Meeting) -> Edition {
  @editions.get(meeting.edition) else panic("an edition is never removed")
}

// Fails with 404 if there's no such meeting, or with 409 if it has been committed.
pub fn State.meeting_in_progress(self, id: Str) -> Meeting {
  meeting = error.found(@meetings.get(id))
  if meeting.commit is not none { fail refusals.committed() }
  meeting
}

// Call this in each change to a meeting in progress. It returns the meeting with its new revision.
pub fn State.revise(edit self, id: Str) -> Meeting {
  var meeting = @meeting_in_progress(id)
  meeting.revision += 1
  @meetings.put(id, meeting)
  meeting
}

// Call this when an ordinance changes, since those rulings were about its earlier instructions.
pub fn State.drop_rulings_on(edit self, id: Str, ordinance: Str) {
  for (key, ruling) in @rulings.all().under(id).to_list() {
    if ruling.clash.step_ids.any(step_id => step_id.starts_with("{ordinance}#")) {
      @rulings.remove(key)
    }
  }
}

// Returns whether a change took a meeting in progress to a later revision, or ended it.
fn is_revised(before: State, after: State, id: Str) -> Bool {
  earlier = before.meetings.get(id) else return false
  if earlier.commit is not none { return false }
  later = after.meetings.get(id) else return true
  later.commit is not none or later.revision > earlier.revision
}

// Returns whether the change committed this meeting at the revision that it had, and whether that
// made the one new edition, from the one that was in force.
fn is_enacted(before: State, after: State, id: Str) -> Bool {
  (earlier, later) =
    (before.meetings.get(id) else return false, after.meetings.get(id) else return false)
  earlier.commit is none
    and later.revision == earlier.revision
    and later.commit?.edition == after.current_edition()
    and after.current_edition() - 1 == before.current_edition()
}

// The rule on exemptions only looks at the open meeting, so there mustn't be another in progress.
spec fn State.has_one_meeting_in_progress(self) -> Bool {
  every id: Text {
    if @meetings.row(id) is some(meeting) and meeting.commit is none { @open_meeting == some(id) }
  }
}

pub proof fn starts_with_no_meeting() { claim State {}.has_one_meeting_in_progress() }

pub State is saved_state.Stored {
  keeps_members = true

  fn rules(before: State, after: State, edit tx: Tx) {
    // A new table won't compile until it's listed here.
    State { editions, wordings, exemptions, meetings, ordinances, rulings, answers, open_meeting } =
      after

    editions_stay = editions.all_old_rows(before.editions, _ => false)
      and wordings.all_old_rows(before.wordings, _ => false)

    kept_editions_stay = tx.keeps_rule("an edition never changes", editions_stay)
    proved require kept_editions_stay

    chief_publishes = editions.all_changes(before.editions, (_, _, _) => tx.role >= chief_role)
    tx.guard_rule("only the chief clerk adds an edition", chief_publishes)

    commits_stay = meetings.all_old_rows(before.meetings, meeting => meeting.commit is none)
    kept_commits_stay = tx.keeps_rule("a committed meeting never changes", commits_stay)
    proved require kept_commits_stay

    // Otherwise one revision could stand for two drafts.
    moves_on = meetings.all_changes(before.meetings, (_, earlier, later) => match (earlier, later) {
      (some(was), some(now)) => now.edition == was.edition and now.revision >= was.revision
      else => true
    })

    kept_moves_on =
      tx.keeps_rule("a meeting keeps its edition, and its revision never goes back", moves_on)
    proved require kept_moves_on

    commits_enact = meetings.all_changes(before.meetings, (id, _, later) => {
      later?.commit is none or is_enacted(before, after, id)
    })

    kept_commits_enact =
      tx.keeps_rule("a commit adds one edition, and keeps its revision", commits_enact)
    proved require kept_commits_enact

    editions_enacted = editions.all_changes(before.editions, (_, _, _) => {
      before.meetings.size() == 0
        or (before.open_meeting is some(id) and is_enacted(before, after, id))
    })

    // This is proved too, at the end, since it rests on there being one meeting in progress.
    tx.guard_rule("once there's a meeting, only a commit adds an edition", editions_enacted)

    chief_rules = rulings.all_changes(
      before.rulings,
      (_, _, ruling) => ruling is none or tx.role >= chief_role,
    ) and exemptions.all_changes(before.exemptions, (_, _, _) => tx.role >= chief_role)

    tx.guard_rule("only the chief clerk makes a ruling or an exemption", chief_rules)

    cites_current = open_meeting is none
      or (open_meeting is some(id) and meetings.get(id)?.edition == after.current_edition())

    tx.guard_rule("the open meeting cites the edition in force", cites_current)

    papers_go = meetings.all_changes(before.meetings, (id, _, later) => {
      later is not none
        or ordinances.count_under(id) + rulings.count_under(id) + answers.count_under(id) == 0
    })

    tx.guard_rule("a discarded meeting leaves no papers", papers_go)

    is_counted = ordinances.all_changes(
      before.ordinances,
      ((id, _), _, _) => is_revised(before, after, id),
    )
      and rulings.all_changes(before.rulings, ((id, _), _, _) => is_revised(before, after, id))
      and answers.all_changes(before.answers, ((id, _), _, _) => is_revised(before, after, id))
      and exemptions.all_changes(before.exemptions, (_, _, _) => {
        if open_meeting is some(id) { is_revised(before, after, id) } else { true }
      })

    kept_is_counted = tx.keeps_rule("a meeting's papers change only in a new revision", is_counted)
    proved require kept_is_counted

    if not tx.skips_proof {
      proved require if before.has_one_meeting_in_progress() {
        after.has_one_meeting_in_progress() and editions_enacted
      }
    }
  }
}
