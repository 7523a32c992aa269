// A breakdown's entries add up to its field's value.
part of proved

// A list's breakdown adds up in any layer, as `breakdown` claims. Any other field's does if there's
// at most one contributor, as in a new layer, and merging keeps it so.
pub proof fn lone_values_add_up<K: FieldKey, V: Equal + Owned + Copy, Name: Owned + Copy>(
  layer: Layer<K, V, Name>,
  key: K,
  total: pure fn(K, V, V) -> V,
) {
  require key.merge_rule() is not :append, layer.contributors(key).size <= 1
  claim adds_up(key, summary(layer.ledger(key)), total)
}

pub proof fn merged_values_add_up<K: FieldKey, V: Equal + Owned + Copy, Name: Owned + Copy, E>(
  earlier: Layer<K, V, Name>,
  later: Layer<K, V, Name>,
  key: K,
  combine: pure fn(K, V, V) -> V fails E,
  total: pure fn(K, V, V) -> V,
) {
  require key.merge_rule() is not :append,
    is_associative(key, total),
    agrees_with(key, combine, total)
  require adds_up(key, summary(earlier.ledger(key)), total),
    adds_up(key, summary(later.ledger(key)), total)
  claim if merge(earlier, later, combine) returns merged {
    adds_up(key, summary(merged.ledger(key)), total)
  }

  overlay_agrees(key, summary(earlier.ledger(key)), summary(later.ledger(key)), combine, total)
  overlay_adds_up(key, summary(earlier.ledger(key)), summary(later.ledger(key)), total)
}

pub proof fn stacked_values_add_up<K: FieldKey, V: Equal + Owned + Copy, Name: Owned + Copy, E>(
  stack: [Layer<K, V, Name>],
  key: K,
  combine: pure fn(K, V, V) -> V fails E,
  total: pure fn(K, V, V) -> V,
) {
  require key.merge_rule() is not :append,
    is_associative(key, total),
    agrees_with(key, combine, total)
  require every layer in stack { adds_up(key, summary(layer.ledger(key)), total) }
  claim if merge_all(stack, combine) returns whole {
    adds_up(key, summary(whole.ledger(key)), total)
  }

  stack_agrees(key, stack, combine, total)
  stack_adds_up(key, stack, total)
}

// The entries of a field's breakdown, combined in order, give its value.
spec fn adds_up<K: FieldKey, V: Equal + Owned + Copy, Name: Owned + Copy>(
  key: K,
  field: Summary<V, Name>,
  total: pure fn(K, V, V) -> V,
) -> Bool {
  identical(field.value, total_of(key, joined(field.breakdown), total))
}

spec fn total_of<K: FieldKey, V: Equal + Owned + Copy>(
  key: K,
  values: [V],
  total: pure fn(K, V, V) -> V,
) -> V? {
  last = values.last() else return none
  if total_of(key, values[..values.size - 1], total) is some(before) {
    total(key, before, last)
  } else {
    last
  }
}
