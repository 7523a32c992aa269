// What the claims of `merge` say that it does to each field.
part of layers

// What merging does to one field's summary.
internal spec fn overlaid<K: FieldKey, V: Equal + Owned + Copy, Name: Owned + Copy, E>(
  key: K,
  below: Summary<V, Name>,
  above: Summary<V, Name>,
  combine: pure fn(K, V, V) -> V fails E,
) -> Summary<V, Name> fails E {
  if above.unset_by is not none { return above }
  if above.has_fallback and below.value is some(first) {
    rest = after_fallback(above.breakdown)
    value = folded(key, first, joined(rest), combine)
    return Summary { ..below, value, breakdown: below.breakdown + rest }
  }

  has_fallback = above.has_fallback and below.unset_by is none
  if key.merge_rule() is :replace and above.value is not none {
    return Summary { ..above, unset_by: below.unset_by, has_fallback }
  }

  left = withdrawn_from(below, above.withdrawals)
  Summary {
    value: if below.value is some(first) and above.value is some(second) {
      // This is one call of `combine`. Put this way, proofs can follow one that might overflow.
      some(folded(key, first, [second], combine))
    } else {
      above.value else below.value
    },
    items: left.items + above.items,
    breakdown: left.breakdown + above.breakdown,
    withdrawals: left.withdrawals,
    unset_by: below.unset_by,
    has_fallback: below.has_fallback or has_fallback,
  }
}

// A merged ledger follows that rule. None stands for a field that isn't mentioned.
spec fn is_merge_of<K: FieldKey, V: Equal + Owned + Copy, Name: Owned + Copy, E>(
  key: K,
  earlier: Ledger<V, Name>?,
  later: Ledger<V, Name>?,
  merged: Ledger<V, Name>?,
  combine: pure fn(K, V, V) -> V fails E,
) -> Bool {
  opaque
  if later is none { return identical(merged, earlier) }
  overlaid(key, summary(earlier), summary(later), combine) returns expected
    and identical(summary(merged), expected)
}

// How `combine` fails on the values that a merge has to combine, or none if there aren't two or it
// succeeds.
spec fn failure_of<K: FieldKey, V: Equal + Owned + Copy, Name: Owned + Copy, E>(
  key: K,
  earlier: Field<V, Name>?,
  later: Ledger<V, Name>?,
  combine: pure fn(K, V, V) -> V fails E,
) -> E? {
  above = summary(later)
  if key.merge_rule() is not :combine or above.unset_by is not none { return none }
  some(:single(first)) = earlier?.value else return none
  if above.has_fallback {
    if folded(key, first, joined(after_fallback(above.breakdown)), combine) fails problem {
      return problem
    }
  } else if above.value is some(second) and combine(key, first, second) fails problem {
    return problem
  }

  none
}

// A breakdown without its first entry, which is where a fallback is.
internal spec fn after_fallback<V: Equal + Owned + Copy, Name: Owned + Copy>(
  shares: [Share<V, Name>],
) -> [Share<V, Name>] {
  shares[min(1, shares.size)..]
}

// Combines some values onto a first one, in order.
internal spec fn folded<K: FieldKey, V: Equal + Owned + Copy, E>(
  key: K,
  first: V,
  values: [V],
  combine: pure fn(K, V, V) -> V fails E,
) -> V fails E {
  last = values.last() else return first
  combine(key, folded(key, first, values[..values.size - 1], combine), last)
}
