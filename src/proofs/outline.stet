// Why no two sections have the same number: their parents' numbers differ, or else their ranks do.
part of outline

proof fn numbers_differ(parents: [Size?], one: Int, other: Int) {
  require 0 <= one < parents.size, 0 <= other < parents.size
  require every section, parent in parents {
    if parent is some(above) { above < section }
  }

  claim if number_at(parents, one) == number_at(parents, other) { one == other }
  decreases one

  if one < other { ranks_rise(parents, one, other) }
  if other < one { ranks_rise(parents, other, one) }

  if parents[one] is some(above) and parents[other] is some(other_above) {
    numbers_differ(parents, above, other_above)
  }
}

proof fn ranks_rise(parents: [Size?], one: Int, other: Int) {
  require 0 <= one < other < parents.size
  claim if parents[one] == parents[other] { rank_of(parents, one) < rank_of(parents, other) }
}
