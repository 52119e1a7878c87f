// Finds the steps of a meeting that can't all be applied, or that could be applied in more than one
// way.
import ./ordinances { Spot, Step }
import ./outline { ordinal_of, Outline }

// Where `allows_all` is true, the chief clerk may let all of the steps stand as they are.
pub table Kind      | allows_all: Bool | explanation: Str {
  same_section      | false            | "Both change this section, and only one of them can."
  inside_repealed   | false            | "The second acts inside a section that the first repeals."
  circular          | false            | "This section would end up inside itself."
  same_place        | true             | "Different ordinances put sections in one place, in no set order."
  out_of_repealed   | true             | "The second moves a subsection out of a section that the first repeals."
  landmark_repealed | true             | "The second puts a section beside one that the first repeals."
  landmark_moved    | true             | "The second puts a section beside one that the first moves away."
  same_number       | false            | "Two or more sections would end up with one number."
}

// `section` is a position in the old outline, or none for the end of the code. For `same_number`
// it's the parent, if there is one, and `ordinal` is the last part that's contested.
pub data Clash { kind: Kind, section: Size?, step_ids: List<Text>, ordinal: Int? = none }

pub fn find(outline: Outline, steps: [Step]) -> List<Clash> {
  survey = Survey(outline, steps)
  var clashes = List<Clash>()
  for index, step in steps {
    if step.action.target() is some(section) { clashes.append(survey.on_target(index, section)) }
    if step.action.spot() is some(spot) and survey.on_spot(index, spot) is some(clash) {
      clashes.push(clash)
    }

    if survey.circle_from(index) is some(clash) { clashes.push(clash) }
  }

  clashes + if outline.is_fixed() { survey.shared_numbers() } else { shared_places(steps) }
}

// The maps give the indexes of the steps that repeal each section, and of the first that moves or
// replaces it. Comparing a step with just its first rival keeps the list of clashes short. Any that
// this hides appear once that rival is set aside.
type Survey {
  outline: read Outline,
  steps: [Step],
  repeals: Map<Size, List<Size>> = Map(),
  moves: Map<Size, Size> = Map(),
  replacements: Map<Size, Size> = Map(),
}

fn Survey.new(outline: Outline, steps: [Step]) -> Survey {
  var survey = Survey { outline, steps }
  for index, step in reverse steps {
    match step.action {
      :repeal(section) => survey.repeals.get_or_insert(section, []).insert(0, index)
      :move(section, _) => survey.moves[section] = index
      :replace(section, _) => survey.replacements[section] = index
      :insert(_, _) => {}
    }
  }

  survey
}

fn Survey.pair(self, kind: Kind, section: Size, first: Size, second: Size) -> Clash {
  Clash { kind, section, step_ids: [@steps[first].id, @steps[second].id] }
}

// An ordinance's authors have seen its other instructions, so what they do together is intended.
// `outside` names an ordinance whose own repeals are passed over for that reason.
fn Survey.repeal_of(self, section: Size, outside: Str? = none) -> Size? {
  (try @repeals.get(section)).first_where(repeal => outside != @steps[repeal].ordinance)
}

// Returns a step that repeals this section, by itself or as part of a larger one.
fn Survey.repeal_over(self, section: Size?, outside: Str? = none) -> Size? {
  var above = section
  while above is some(ancestor) {
    if @repeal_of(ancestor, outside) is some(repeal) { return repeal }
    if @moves.has(ancestor) { return none }
    above = @outline.parents[ancestor]
  }

  none
}

fn Survey.on_target(self, index: Size, section: Size) -> List<Clash> {
  Step { ordinance, action, .. } = @steps[index]
  if action is :repeal(_) { return [] }  // Two repeals of one section agree.
  if @repeal_of(section) is some(repeal) { return [@pair(:same_section, section, repeal, index)] }

  var clashes = List<Clash>()
  is_move = action is :move(_, _)
  rival = if is_move { @moves.get(section) } else { @replacements.get(section) }
  if rival is some(first) and first != index {
    clashes.push(@pair(:same_section, section, first, index))
  }

  if not is_move and @repeal_over(section) is some(repeal) {
    clashes.push(@pair(:inside_repealed, section, repeal, index))
  }

  if is_move and @repeal_over(@outline.parents[section], outside: ordinance) is some(repeal) {
    clashes.push(@pair(:out_of_repealed, section, repeal, index))
  }

  clashes
}

fn Survey.on_spot(self, index: Size, spot: Spot) -> Clash? {
  landmark = try spot.landmark()
  if @repeal_over(spot.parent(@outline)) is some(repeal) {
    return @pair(:inside_repealed, landmark, repeal, index)
  }

  if spot is :into(_) | :numbered(_, _) { return none }
  if @repeal_of(landmark, outside: @steps[index].ordinance) is some(repeal) {
    return @pair(:landmark_repealed, landmark, repeal, index)
  }

  // Even within one ordinance, nothing says whether the section should follow its landmark.
  if @moves.get(landmark) is some(move) and move != index {
    return @pair(:landmark_moved, landmark, move, index)
  }

  none
}

// Follows a moved section's new parents upward, to see if they lead back to it. A circle is only
// reported from its first step.
fn Survey.circle_from(self, index: Size) -> Clash? {
  :move(section, spot) = @steps[index].action else return none
  if @moves.get(section) != some(index) { return none }

  var circle: List<Size> = [index], seen = Set<Size>(), above = try spot.parent(@outline)
  while above != section {
    if @moves.get(above) is some(move) and @steps[move].action is :move(_, next_spot) {
      if move < index or seen.has(move) { return none }
      seen.add(move)
      circle.push(move)
      above = try next_spot.parent(@outline)
    } else {
      above = try @outline.parents[above]
    }
  }

  Clash { kind: :circular, section, step_ids: circle.map(move => @steps[move].id) }
}

fn shared_places(steps: [Step]) -> List<Clash> {
  var arrivals = Map<Spot, List<Size>>()
  for index, step in steps {
    if step.action.spot() is some(spot) { arrivals.get_or_insert(spot, []).push(index) }
  }

  var clashes = List<Clash>()
  for spot, indexes in arrivals {
    if indexes.all(index => steps[index].ordinance == steps[indexes[0]].ordinance) { continue }
    step_ids = indexes.map(index => steps[index].id)
    clashes.push(Clash { kind: :same_place, section: spot.landmark(), step_ids })
  }

  clashes
}

fn Survey.shared_numbers(self) -> List<Clash> {
  var arrivals = Map<(Size?, Int), List<Size>>()
  for index, step in @steps {
    if step.action.spot() is some(:numbered(parent, part)) {
      arrivals.get_or_insert((parent, ordinal_of(part)), []).push(index)
    }
  }

  var clashes = List<Clash>()
  for (parent, ordinal), indexes in arrivals {
    // Several moves of one section only bring that one.
    moved = @steps[indexes[0]].action.target()
    is_one_section = indexes.size == 1
      or (moved is not none and indexes.all(index => @steps[index].action.target() == moved))

    is_held = @outline.subsection_numbered(parent, ordinal) is some(holder) and @stays_put(holder)
    if is_one_section and not is_held { continue }
    step_ids = indexes.map(index => @steps[index].id)
    clashes.push(Clash { kind: :same_number, section: parent, step_ids, ordinal })
  }

  clashes
}

fn Survey.stays_put(self, section: Size) -> Bool {
  not @moves.has(section) and @repeal_over(section) is none
}
