// The chief clerk's rulings on clashes, and the steps that are left after them.
import ./clashes { Clash }
import ./ordinances { Spot, Step }
import ./outline { Outline }

// With a `spot`, the step puts its section there instead.
pub data Kept { step_id: Text, spot: Spot? = none }

// The clash's other steps are set aside. Where they share a place, `kept` also gives their order.
pub data Ruling { clash: Clash, kept: List<Kept> }

pub data Agenda {
  steps: List<Step>,
  set_aside: List<Text>,  // step ids
  clashes: List<Clash>,   // those that still need a ruling
  followed: List<Size>,   // indexes of the rulings that had a clash to rule on
}

// Follows the rulings in the order that they were made. One whose clash is no longer there, as when
// an ordinance has been withdrawn since, has no effect.
pub fn settle(outline: Outline, adopted: [Step], rulings: [Ruling]) -> Agenda {
  var steps = copy adopted, found = clashes.find(outline, adopted), followed = List<Size>()
  var allowed = List<Clash>()  // those whose steps a ruling has let stand
  for index, ruling in rulings {
    if not found.has(ruling.clash) { continue }
    if ruling.clash.kind.allows_all { allowed.push(ruling.clash) }

    // A ruling on a shared place only orders the steps that stay there.
    for id in ruling.sent_away(steps) {
      for edit clash in allowed {
        if clash.kind is :same_place { clash.step_ids.retain(other => other != id) }
      }
    }

    steps = ruling.applied_to(steps)
    found = clashes.find(outline, steps)
    followed.push(index)
  }

  remaining = Set.of(steps.map(step => step.id))
  set_aside = adopted.map(step => step.id).filter(id => not remaining.has(id))
  found.retain(clash => not allowed.any(ruled_on => is_part_of(clash, ruled_on)))
  Agenda { steps, set_aside, clashes: found, followed }
}

// A ruling that lets several steps stand goes on holding if some of them are set aside later.
fn is_part_of(clash: Clash, ruled_on: Clash) -> Bool {
  clash.kind == ruled_on.kind
    and clash.section == ruled_on.section
    and clash.step_ids.all(id => ruled_on.step_ids.has(id))
}

// Returns the ids of the steps that it puts somewhere other than where they are.
fn Ruling.sent_away(self, steps: [Step]) -> List<Text> {
  @kept
    .filter(kept => kept.spot is not none)
    .filter(kept => steps.any(step => step.id == kept.step_id and step.action.spot() != kept.spot))
    .map(kept => kept.step_id)
}

fn Ruling.applied_to(self, steps: [Step]) -> List<Step> {
  contested = Set.of(@clash.step_ids)
  var ranks = Map<Text, Size>()
  for rank, kept in @kept { ranks[kept.step_id] = rank }

  var remaining = steps.filter(step => ranks.has(step.id) or not contested.has(step.id))
  for edit step in remaining {
    if ranks.get(step.id) is some(rank) and @kept[rank].spot is some(spot) {
      step.action.put_at(spot)
    }
  }

  if @clash.kind is :same_place { put_in_order(edit remaining, ranks) }
  remaining
}

// Order only matters among steps that share a place, so those go after all the others. One that's
// ranked against no other in its place keeps its turn in its own ordinance.
fn put_in_order(edit steps: List<Step>, ranks: Map<Text, Size>) {
  var ranked_at = Map<Spot?, Int>()
  for step in steps {
    if ranks.has(step.id) { ranked_at.increment(step.action.spot()) }
  }

  steps.sort_by_int(step => {
    if ranks.get(step.id) is some(rank) and ranked_at[step.action.spot()] > 1 { rank } else { -1 }
  })
}

pub table Fault | explanation: Literal {
  not_in_clash  | "may only list the clash's own instructions, once each"
  has_no_place  | "may only give a new place to an insertion or a move"
  still_clash   | "lists instructions that can't all be applied"
}

// Returns what's wrong with making this ruling next, if anything.
pub fn Agenda.fault_in(self, outline: Outline, ruling: Ruling) -> Fault? {
  var unlisted = Set.of(ruling.clash.step_ids)
  for Kept { step_id, spot } in ruling.kept {
    if not unlisted.has(step_id) { return :not_in_clash }
    _ = unlisted.swap_remove(step_id)
    if spot is not none and @steps.any(step => step.id == step_id and step.action.spot() is none) {
      return :has_no_place
    }
  }

  if ruling.clash.kind.allows_all { return none }
  if clashes.find(outline, ruling.applied_to(@steps)).has(ruling.clash) {
    :still_clash
  } else {
    none
  }
}
