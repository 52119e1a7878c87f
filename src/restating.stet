// Proposes the words for a citation in the new numbering. It changes only the numbers where it can,
// and otherwise makes a range into a list. Its callers check what the proposal points to.
import ./authors { no_own_numbers, OwnNumbers }
import ./citations { Citation, Item }
import ./doubts { is_plural }
import ./links { Link }
import ./outline { Outline }
import ./provisions { Span }
import ./renumbering { Renumbering }
import ./choices
import ./scanning

// `spans` has what each item without an own number meant before the meeting. Repealed sections are
// left out. Returns none if nothing is left, or if a range such as "4(b) through 9(a)" or "4 to
// section 9", or one in a choice, would have to be broken up.
pub fn restate(
  change: Renumbering,
  citation: Citation,
  spans: [Span],
  own: OwnNumbers = no_own_numbers,
) -> Citation? {
  is_choice = choices.is_choice(citation)
  var items = List<Item>(), is_relisted = false, next = 0
  for item in citation.items {
    if own.are_in(item) {
      items.push(with_numbers(item, change.after, try own.span_of(item)))
      continue
    }

    was = spans[next]
    next += 1
    if carried_whole(change, was) is some(span) {
      items.push(with_numbers(item, change.after, span))
    } else {
      parts = try relist(item, change.after, pieces_of(change, was))
      if parts.size > 1 and is_choice { return none }
      if parts.size != 1 or not parts[0].is_range() { is_relisted = true }
      items.append(parts)
    }
  }

  if items.is_empty() { return none }
  if not is_relisted { return Citation { ..citation, items } }

  items[0].joiner = ""
  edit last = items[items.size - 1]
  if last.joiner == ", " { last.joiner = in_case_of(citation.keyword, " and ") }
  keyword = in_number(citation.keyword, is_several: items.size > 1 or items[0].is_range())
  Citation { ..citation, keyword, items }
}

// Returns the span between the same two sections, if that's still a fair way to cite it.
fn carried_whole(change: Renumbering, span: Span) -> Span? {
  moved = try between_same_ends(change, span)
  if span.first == span.last { return moved }
  if are_siblings(change.before, span) and not are_siblings(change.after, moved) { return none }
  if provisions.are_same(change, [span], [moved]) { moved } else { none }
}

fn between_same_ends(change: Renumbering, span: Span) -> Span? {
  (first, last) = (try change.destinations[span.first], try change.destinations[span.last])
  if first <= last { Span { first, last } } else { none }
}

fn are_siblings(outline: Outline, span: Span) -> Bool {
  outline.parents[span.first] == outline.parents[span.last]
}

// Returns where a range's sections are now, as runs of neighbors in reading order.
fn pieces_of(change: Renumbering, span: Span) -> List<Span> {
  var positions = List<Size>(), next = span.first
  while next <= span.last and (next == span.last or change.before.ends[next] <= span.last) {
    if change.destinations[next] is some(position) { positions.push(position) }
    next = change.before.ends[next]
  }

  var pieces = runs_of(change.after, positions.sorted())

  // "2 through 4.1" stops partway through section 4, which only "4 through 4.1" can say.
  if next < span.last
      and between_same_ends(change, Span { first: next, last: span.last }) is some(part) {
    pieces.push(part)
  }

  pieces
}

// A section that's now inside another of them needs no mention.
fn runs_of(outline: Outline, positions: [Size]) -> List<Span> {
  var runs = List<Span>()
  for position in positions {
    if edit runs.last() is some(run) {
      if position < outline.ends[run.last] { continue }
      if position == outline.ends[run.last]
          and outline.parents[position] == outline.parents[run.last] {
        run.last = position
        continue
      }
    }

    runs.push(Span { first: position, last: position })
  }

  runs
}

fn with_numbers(item: Item, outline: Outline, span: Span) -> Item {
  last: Text = if item.is_range() { outline.numbers[span.last] } else { "" }
  Item { ..item, first: outline.numbers[span.first], last }
}

fn relist(item: Item, outline: Outline, pieces: [Span]) -> List<Item>? {
  if pieces.is_empty() { return some([]) }
  if item.link.contains("(") or item.tail.contains("(") { return none }

  written = Link(item)
  if written.may_join_two_references() { return none }

  if pieces is [only] and only.first != only.last {
    return some([with_numbers(item, outline, only)])
  }

  link = if written.repeats_section() { in_case_of(item.link, " through ") } else { item.link }
  var items = List<Item>()
  for piece in pieces {
    (first, last) = (outline.numbers[piece.first], outline.numbers[piece.last])
    if piece.first == piece.last {
      items.push(Item { joiner: ", ", first })
    } else if outline.ends[piece.first] == piece.last {
      items.append([Item { joiner: ", ", first }, Item { joiner: ", ", first: last }])
    } else {
      items.push(Item { joiner: ", ", first, link, last })
    }
  }

  // "2 and 4 through 6" becomes "2, 4, 6 and 7".
  ends_list = item.joiner.lower_ascii().contains("and")
  items[if ends_list { items.size - 1 } else { 0 }].joiner = item.joiner
  items
}

fn in_case_of(sample: Str, words: Str) -> Text {
  if scanning.is_capitals(sample) { words.upper_ascii() } else { words }
}

fn in_number(keyword: Str, is_several: Bool) -> Text {
  if is_plural(keyword) == is_several { return keyword }
  if keyword.starts_with("§") {
    return if is_several { "§§" } else { "§" }
  }

  stem = keyword.trim_suffix(".")
  dot = keyword[stem.size..]
  if is_several { "{stem}{in_case_of(keyword, "s")}{dot}" } else { "{stem[..stem.size - 1]}{dot}" }
}
