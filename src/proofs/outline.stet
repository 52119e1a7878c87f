// Why no two sections have the same number: their parents' numbers differ, or else their ranks do.
part of outline

proof fn numbers_differ(parents: [Size?], one: Int, other: Int) {
  require 0 <= one < parents.size, 0 <= other < parents.size
  require every section, parent in parents {
    if parent is some(above) { above < section }
  }

  claim if number_at(parents, one) == number_at(parents, other) { one == other }
  decreases one

  (a, b) = (signed_decimal(rank_of(parents, one)), signed_decimal(rank_of(parents, other)))
  has_no_dot(rank_of(parents, one))
  has_no_dot(rank_of(parents, other))
  distinct_ints_print_differently(rank_of(parents, one), rank_of(parents, other))
  if one < other { ranks_rise(parents, one, other) }
  if other < one { ranks_rise(parents, other, one) }
  if parents[one] is some(above) {
    prove number_at(parents, one)[number_at(parents, above).size] == '.'
  }

  if parents[other] is some(above) {
    prove number_at(parents, other)[number_at(parents, above).size] == '.'
  }

  if parents[one] is some(above) and parents[other] is some(other_above) {
    numbers_differ(parents, above, other_above)
    splits_at_last_dot(number_at(parents, above), a, number_at(parents, other_above), b)
  }
}

proof fn has_no_dot(rank: Int) {
  require rank > 0
  claim every byte in signed_decimal(rank) { byte != '.' }
}

proof fn ranks_rise(parents: [Size?], one: Int, other: Int) {
  require 0 <= one < other < parents.size
  claim if parents[one] == parents[other] { rank_of(parents, one) < rank_of(parents, other) }
}

proof fn splits_at_last_dot(head: [u8], tail: [u8], other_head: [u8], other_tail: [u8]) {
  require every byte in tail { byte != '.' }
  require every byte in other_tail { byte != '.' }
  claim if head + ['.'] + tail == other_head + ['.'] + other_tail {
    head == other_head and tail == other_tail
  }

  prove (head + ['.'] + tail)[head.size] == '.'
  prove (other_head + ['.'] + other_tail)[other_head.size] == '.'
}
