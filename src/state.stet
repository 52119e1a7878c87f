// The stored data, and the rules that every change to it has to pass.
import server/saved_state { Tx }
import server/store
import ./code { Code, Wording }
import ./outline { Depth, Outline }

// A clerk's role is 0.
pub const chief_role = 1

// A section of an edition. Editions share the wordings that they have in common, so a meeting only
// stores what it changes.
pub data Entry { depth: Depth, wording: Int }

pub data Edition { entries: List<Entry> }

pub fn Edition.outline(self) -> Outline { Outline(@entries.map(entry => entry.depth)) }

pub type State {
  pub editions: store.Table<Int, Edition> = store.Table(),  // numbered from 1
  pub wordings: store.Table<Int, Wording> = store.Table(),  // numbered from 0
}

pub State is store.Tables

pub const database = saved_state.Database<State>.new()

// The number of the edition that's in force, or 0 before a code has been loaded.
pub fn State.current_edition(self) -> Int { @editions.size() }

pub fn State.code_of(self, edition: Edition) -> Code {
  wordings = edition.entries.map(entry => {
    @wordings.get(entry.wording) else panic("an edition's wordings are never removed")
  })

  Code { outline: edition.outline(), wordings }
}

// Returns the key that an Entry finds it by.
pub fn State.add_wording(edit self, take wording: Wording) -> Int {
  key = @wordings.size()
  @wordings.insert(key, wording)
  key
}

// Puts a new edition in force, and returns its number.
pub fn State.add_edition(edit self, take edition: Edition) -> Int {
  number = @current_edition() + 1
  @editions.insert(number, edition)
  number
}

pub State is saved_state.Stored {
  keeps_members = true

  fn rules(before: State, after: State, edit tx: Tx) {
    // A new table won't compile until it's listed here.
    State { editions, wordings } = after

    editions_stay = editions.all_old_rows(before.editions, _ => false)
      and wordings.all_old_rows(before.wordings, _ => false)

    kept_editions_stay = tx.keeps_rule("an edition never changes", editions_stay)
    proved require kept_editions_stay

    chief_publishes = editions.all_changes(before.editions, (_, _, _) => tx.role >= chief_role)
    tx.guard_rule("only the chief clerk adds an edition", chief_publishes)
  }
}
