// Works out where a meeting stands from its stored papers. None of this is stored, so it can't fall
// out of step with them.
import ./code { Code }
import ./drafts { Draft }
import ./exemptions { Exemptions }
import ./ordinances { Step }
import ./outline { Outline }
import ./rulings { Agenda, Kept, Ruling }
import ./state { KeptInstruction, Meeting, State }

pub fn agenda_of(state: State, id: Str, outline: Outline) -> Agenda {
  var steps = List<Step>(), made = List<Ruling>()
  {
    for row in state.ordinances.all().under(id) {
      steps.append(ordinances.steps_of(row.key().1, row.value().instructions, outline))
    }

    for row in state.rulings.all().under(id) {
      made.push(Ruling { clash: row.value().clash, kept: kept_by(row.value().keep, outline) })
    }
  } catch _ {
    panic("a section's number is checked before it's stored")
  }

  rulings.settle(outline, steps, made)
}

pub fn kept_by(keep: [KeptInstruction], outline: Outline) -> List<Kept> {
  var kept = List<Kept>()
  for KeptInstruction { instruction, place } in keep {
    spot = if place is some(new_place) { new_place.spot_in(outline) } else { none }
    kept.push(Kept { step_id: instruction, spot })
  }

  kept
}

// There's no draft while a clash needs a ruling, since the new numbering isn't known.
pub data Progress { before: Code, agenda: Agenda, draft: Draft? }

pub fn progress_of(state: State, id: Str, meeting: Meeting) -> Progress {
  claim (result.draft is none) == (result.agenda.clashes.size > 0)
  claim state.editions.row(meeting.edition) is some(edition)
    and identical(result.before, state.code_of(edition))

  before = state.code_of(state.edition_cited_by(meeting))
  agenda = agenda_of(state, id, before.outline)
  if not agenda.clashes.is_empty() { return Progress { before, agenda, draft: none } }

  var answers: drafts.Answers = Map()
  for row in state.answers.all().under(id) {
    answers[(row.key().1, row.value().was)] = row.value().words
  }

  draft = drafts.build(before, agenda.steps, answers, Exemptions(state.exemptions.all().keys()))
  Progress { before, agenda, draft }
}
