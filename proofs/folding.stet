// The lemmas on dropping a fallback, and combining the values above it afresh.
part of layers

// Leaving out the first of what a ledger stores leaves out the first entry of its breakdown.
proof fn fallback_is_dropped<V: Equal + Owned + Copy, Name: Owned + Copy>(
  rule: Rule,
  below: Ledger<V, Name>,
  above: Ledger<V, Name>,
) {
  require is_balanced(rule, below), is_balanced(rule, above), above.has_fallback

  spec names = above.field.contributors[1..]
  spec values = above.values[1..]
  spec rest = after_fallback(shares_in(above))
  claim identical(joined(rest), values)
  claim identical(
    paired(below.field.contributors + names, below.values + values),
    shares_in(below) + rest,
  )

  pairs_join(above.field.contributors[..1], above.values[..1], names, values)
  prove identical(above.field.contributors[..1] + names, above.field.contributors)
  prove identical(above.values[..1] + values, above.values)
  pairing_loses_nothing(above.field.contributors[..1], above.values[..1])
  prove identical(rest, paired(names, values))
  pairing_loses_nothing(names, values)
  pairs_join(below.field.contributors, below.values, names, values)
}

// If combining one of the values fails, so does combining them all.
proof fn folding_step<K: FieldKey, V: Equal + Owned + Copy, E>(
  key: K,
  first: V,
  values: [V],
  at: Int,
  combine: pure fn(K, V, V) -> V fails E,
) {
  require 0 <= at < values.size
  claim if folded(key, first, values[..at], combine) returns so_far
      and combine(key, so_far, values[at]) fails problem {
    folded(key, first, values, combine) fails cause and identical(cause, problem)
  }

  if at < values.size - 1 {
    folding_step(key, first, values[..values.size - 1], at, combine)
  }
}
