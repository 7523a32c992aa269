// What the claims of `merge_all` say that it does to each field. They say it in two ways: `stacked`
// lays each layer over those before it, and the rest read the field off its visible layers.
part of layers

// One field of a stack, with each layer laid over those before it. Nothing beneath an unset is
// looked at, so it can't cause a failure.
internal spec fn stacked<K: FieldKey, V: Equal + Owned + Copy, Name: Owned + Copy, E>(
  key: K,
  stack: [Layer<K, V, Name>],
  combine: pure fn(K, V, V) -> V fails E,
) -> Summary<V, Name> fails E {
  last = stack.last() else return Summary {}
  above = summary(last.ledger(key))
  if above.unset_by is not none { return above }
  overlaid(key, stacked(key, stack[..stack.size - 1], combine), above, combine)
}

spec fn is_stack_of<K: FieldKey, V: Equal + Owned + Copy, Name: Owned + Copy, E>(
  key: K,
  stack: [Layer<K, V, Name>],
  merged: Layer<K, V, Name>,
  combine: pure fn(K, V, V) -> V fails E,
) -> Bool {
  opaque
  stacked(key, stack, combine) returns expected and identical(summary(merged.ledger(key)), expected)
}

// The position of the last layer that unsets or replaces a field, or 0 if none does. A fallback
// replaces nothing.
spec fn first_visible<K: FieldKey, V: Equal + Owned + Copy, Name: Owned + Copy>(
  stack: [Layer<K, V, Name>],
  key: K,
) -> Int {
  claim 0 <= result <= stack.size

  last = stack.last() else return 0
  if hides(last, key) { stack.size - 1 } else { first_visible(stack[..stack.size - 1], key) }
}

spec fn hides<K: FieldKey, V: Equal + Owned + Copy, Name: Owned + Copy>(
  layer: Layer<K, V, Name>,
  key: K,
) -> Bool {
  ledger = layer.ledger(key) else return false
  ledger.field.unset_by is not none or (key.merge_rule() is :replace and not ledger.has_fallback)
}

// A field's contributors, its breakdown and its items if it's a list, are what the visible layers
// have left, in order.
spec fn is_made_from<K: FieldKey, V: Equal + Owned + Copy, Name: Owned + Copy>(
  key: K,
  visible: [Layer<K, V, Name>],
  merged: Layer<K, V, Name>,
) -> Bool {
  shares = surviving_shares(key, visible, [])
  identical(merged.contributors(key), names_in(shares))
    and identical(summary(merged.ledger(key)).breakdown, shares)
    and (key.merge_rule() is not :append
      or identical(merged.items(key) else [], surviving_items(key, visible, [])))
}

// What each of some layers has left of its items, after the withdrawals of the layers above it.
// `withdrawn` is what's withdrawn above them all.
spec fn surviving_items<K: FieldKey, V: Equal + Owned + Copy, Name: Owned + Copy>(
  key: K,
  visible: [Layer<K, V, Name>],
  withdrawn: [V],
) -> [V] {
  last = visible.last() else return []
  own = summary(last.ledger(key))
  surviving_items(key, visible[..visible.size - 1], withdrawn_items(own.withdrawals) + withdrawn)
    + items_left(own.items, withdrawn)
}

// The same for their breakdowns, which also lose any fallback that has a value beneath it.
spec fn surviving_shares<K: FieldKey, V: Equal + Owned + Copy, Name: Owned + Copy>(
  key: K,
  visible: [Layer<K, V, Name>],
  withdrawn: [V],
) -> [Share<V, Name>] {
  last = visible.last() else return []
  own = summary(last.ledger(key))
  beneath = visible[..visible.size - 1]
  is_stopped = own.has_fallback and gives_value(key, beneath)
  surviving_shares(key, beneath, withdrawn_items(own.withdrawals) + withdrawn)
    + shares_left(if is_stopped { after_fallback(own.breakdown) } else { own.breakdown }, withdrawn)
}

spec fn gives_value<K: FieldKey, V: Equal + Owned + Copy, Name: Owned + Copy>(
  key: K,
  visible: [Layer<K, V, Name>],
) -> Bool {
  visible.any(layer => layer.field(key)?.value is some(:single(_)))
}

spec fn has_value_from<K: FieldKey, V: Equal + Owned + Copy, Name: Owned + Copy, E>(
  key: K,
  visible: [Layer<K, V, Name>],
  merged: Layer<K, V, Name>,
  combine: pure fn(K, V, V) -> V fails E,
) -> Bool {
  key.merge_rule() is :append
    or (combined_value(key, visible, combine) returns expected
      and identical(merged.value(key), expected))
}

// The values that some layers give a field, combined from first to last, or none if they give none.
// A fallback is left out unless it comes first.
spec fn combined_value<K: FieldKey, V: Equal + Owned + Copy, Name: Owned + Copy, E>(
  key: K,
  visible: [Layer<K, V, Name>],
  combine: pure fn(K, V, V) -> V fails E,
) -> V? fails E {
  last = visible.last() else return none
  before = combined_value(key, visible[..visible.size - 1], combine)
  some(:single(later)) = last.field(key)?.value else return before
  earlier = before else return later
  own = summary(last.ledger(key))
  if own.has_fallback {
    folded(key, earlier, joined(after_fallback(own.breakdown)), combine)
  } else {
    combine(key, earlier, later)
  }
}

spec fn remembers<K: FieldKey, V: Equal + Owned + Copy, Name: Owned + Copy>(
  key: K,
  stack: [Layer<K, V, Name>],
  merged: Layer<K, V, Name>,
) -> Bool {
  (merged.field(key) is not none) == stack.any(layer => layer.field(key) is not none)
    and identical(merged.unset_by(key), last_unset(stack, key))
}

// The name in the last unset of a field, anywhere in a stack.
spec fn last_unset<K: FieldKey, V: Equal + Owned + Copy, Name: Owned + Copy>(
  stack: [Layer<K, V, Name>],
  key: K,
) -> Name? {
  last = stack.last() else return none
  last.unset_by(key) else last_unset(stack[..stack.size - 1], key)
}

spec fn is_unset_in<K: FieldKey, V: Equal + Owned + Copy, Name: Owned + Copy>(
  stack: [Layer<K, V, Name>],
  key: K,
) -> Bool {
  stack.any(layer => layer.unset_by(key) is not none)
}

internal spec fn all_keys<K: FieldKey, V: Equal + Owned + Copy, Name: Owned + Copy>(
  stack: [Layer<K, V, Name>],
) -> [K] {
  stack.flat_map(layer => layer.keys())
}
