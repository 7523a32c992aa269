// A withdrawal removes just the equal items beneath it, and counts each once.
part of proved

// Once a layer withdraws an item, the stack has an equal one only if that layer or a later one
// does.
pub proof fn withdrawn_items_never_return<K: FieldKey, V: Equal + Owned + Copy, Name: Owned + Copy, E>(
  stack: [Layer<K, V, Name>],
  at: Int,
  key: K,
  withdrawal: Withdrawal<V, Name>,
  combine: pure fn(K, V, V) -> V fails E,
) {
  require 0 <= at < stack.size, key.merge_rule() is :append
  require any made in stack[at].withdrawals(key) { identical(made, withdrawal) }
  require every layer in stack[at..] {
    every item in (layer.items(key) else []) { item != withdrawal.item }
  }

  claim if merge_all(stack, combine) returns whole {
    every item in (whole.items(key) else []) { item != withdrawal.item }
  }

  withdrawn_stays_out(key, stack, at, withdrawal, combine)
}

// An item is only lost if a later layer unsets the field or withdraws an equal one.
pub proof fn other_items_are_kept<K: FieldKey, V: Equal + Owned + Copy, Name: Owned + Copy, E>(
  stack: [Layer<K, V, Name>],
  at: Int,
  key: K,
  item: V,
  combine: pure fn(K, V, V) -> V fails E,
) {
  require 0 <= at < stack.size, key.merge_rule() is :append
  require holds(stack[at].items(key) else [], item)
  require every layer in stack[at + 1..] {
    layer.unset_by(key) is none and every made in layer.withdrawals(key) { item != made.item }
  }

  claim if merge_all(stack, combine) returns whole { holds(whole.items(key) else [], item) }

  unwithdrawn_stays_in(key, stack, at, item, combine)
}

// Short of an unset, a merge leaves each item in its list or counts it as removed, just once.
pub proof fn each_item_is_kept_or_counted<K: FieldKey, V: Equal + Owned + Copy, Name: Owned + Copy, E>(
  earlier: Layer<K, V, Name>,
  later: Layer<K, V, Name>,
  key: K,
  combine: pure fn(K, V, V) -> V fails E,
) {
  require key.merge_rule() is :append, later.unset_by(key) is none
  claim if merge(earlier, later, combine) returns merged {
    kept_or_counted(key, merged) == kept_or_counted(key, earlier) + kept_or_counted(key, later)
  }

  if merge(earlier, later, combine) returns merged {
    merge_overlays(key, earlier, later, combine)
    summary_is_well_formed(key, later)
    counts_match_losses(summary(earlier.ledger(key)).items, summary(later.ledger(key)).withdrawals)
    counts_are_summarized(key, earlier)
    counts_are_summarized(key, later)
    counts_are_summarized(key, merged)
  }
}

spec fn kept_or_counted<K: FieldKey, V: Equal + Owned + Copy, Name: Owned + Copy>(
  key: K,
  layer: Layer<K, V, Name>,
) -> Int {
  summary(layer.ledger(key)).items.size + layer.withdrawals(key).sum(made => made.removed)
}
