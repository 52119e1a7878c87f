// Why no two sections have the same number: their parents' numbers differ, or else their last
// parts do.
part of outline

proof fn numbers_differ(parents: [Size?], fixed_parts: List<Part>?, one: Int, other: Int) {
  require 0 <= one < parents.size, 0 <= other < parents.size
  require every section, parent in parents {
    if parent is some(above) { above < section }
  }

  require last_parts_rise(parents, fixed_parts)
  claim if number_at(parents, fixed_parts, one) == number_at(parents, fixed_parts, other) {
    one == other
  }

  decreases one

  if parents[one] is some(above) and parents[other] is some(other_above) {
    numbers_differ(parents, fixed_parts, above, other_above)
  }
}

proof fn counted_parts_rise(parents: [Size?]) {
  claim last_parts_rise(parents, none)

  prove every later in 0..parents.size {
    every earlier in 0..later {
      if parents[earlier] == parents[later] { rank_of(parents, earlier) < rank_of(parents, later) }
    }
  } by {
    ranks_rise(parents, earlier, later)
  }
}

proof fn ranks_rise(parents: [Size?], one: Int, other: Int) {
  require 0 <= one < other < parents.size
  claim if parents[one] == parents[other] { rank_of(parents, one) < rank_of(parents, other) }
}
