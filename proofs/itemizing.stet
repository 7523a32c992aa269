// The lemmas behind proved.stet's laws about withdrawals and breakdowns.
part of proved

proof fn withdrawn_stays_out<K: FieldKey, V: Equal + Owned + Copy, Name: Owned + Copy, E>(
  key: K,
  stack: [Layer<K, V, Name>],
  at: Int,
  withdrawal: Withdrawal<V, Name>,
  combine: pure fn(K, V, V) -> V fails E,
) {
  require 0 <= at < stack.size, key.merge_rule() is :append
  require any made in stack[at].withdrawals(key) { identical(made, withdrawal) }
  require every layer in stack[at..] {
    every item in (layer.items(key) else []) { item != withdrawal.item }
  }

  claim if stacked(key, stack, combine) returns field {
    every item in field.items { item != withdrawal.item }
  }

  own = summary(stack[stack.size - 1].ledger(key))
  if at < stack.size - 1 {
    withdrawn_stays_out(key, stack[..stack.size - 1], at, withdrawal, combine)
  }

  if stacked(key, stack[..stack.size - 1], combine) returns below {
    prove every item in items_left(below.items, withdrawn_items(own.withdrawals)) {
      item != withdrawal.item
    }
  }
}

proof fn unwithdrawn_stays_in<K: FieldKey, V: Equal + Owned + Copy, Name: Owned + Copy, E>(
  key: K,
  stack: [Layer<K, V, Name>],
  at: Int,
  item: V,
  combine: pure fn(K, V, V) -> V fails E,
) {
  require 0 <= at < stack.size, key.merge_rule() is :append
  require holds(stack[at].items(key) else [], item)
  require every layer in stack[at + 1..] {
    layer.unset_by(key) is none and every made in layer.withdrawals(key) { item != made.item }
  }

  claim if stacked(key, stack, combine) returns field { holds(field.items, item) }

  own = summary(stack[stack.size - 1].ledger(key))
  if at < stack.size - 1 {
    unwithdrawn_stays_in(key, stack[..stack.size - 1], at, item, combine)
    prove own.unset_by is none and every other in withdrawn_items(own.withdrawals) { item != other }
  } else {
    prove holds(own.items, item)
  }

  if stacked(key, stack[..stack.size - 1], combine) returns below {
    left = items_left(below.items, withdrawn_items(own.withdrawals))
    prove holds(left, item) or holds(own.items, item)
  }
}

proof fn counts_match_losses<V: Equal + Owned + Copy, Name: Owned + Copy>(
  items: [V],
  tallies: [Tally<V, Name>],
) {
  claim items_left(items, withdrawn_items(tallies)).size + counted(recounted(items, tallies))
    == items.size + counted(tallies)

  if tallies.last() is some(last) {
    rest = tallies[..tallies.size - 1]
    counts_match_losses(items, rest)
    prove identical(withdrawn_items(tallies), withdrawn_items(rest) + [last.item])
    items_left_twice(items, withdrawn_items(rest), [last.item])
    one_is_withdrawn(items_left(items, withdrawn_items(rest)), last.item)
  }
}

spec fn counted<V: Equal + Owned + Copy, Name: Owned + Copy>(tallies: [Tally<V, Name>]) -> Int {
  tallies.sum(tally => tally.removed)
}

proof fn counts_are_summarized<K: FieldKey, V: Equal + Owned + Copy, Name: Owned + Copy>(
  key: K,
  layer: Layer<K, V, Name>,
) {
  claim layer.withdrawals(key).sum(made => made.removed)
    == counted(summary(layer.ledger(key)).withdrawals)
}

proof fn totals_join<K: FieldKey, V: Equal + Owned + Copy>(
  key: K,
  first: [V],
  second: [V],
  total: pure fn(K, V, V) -> V,
) {
  require is_associative(key, total)

  spec lower = total_of(key, first, total)
  spec upper = total_of(key, second, total)
  claim identical(
    total_of(key, first + second, total),
    if lower is some(x) and upper is some(y) { some(total(key, x, y)) } else { upper else lower },
  )

  if second.size > 0 { totals_join(key, first, second[..second.size - 1], total) }
}

proof fn overlay_adds_up<K: FieldKey, V: Equal + Owned + Copy, Name: Owned + Copy>(
  key: K,
  below: Summary<V, Name>,
  above: Summary<V, Name>,
  total: pure fn(K, V, V) -> V,
) {
  require is_associative(key, total), above.withdrawals.size == 0
  require adds_up(key, below, total), adds_up(key, above, total)
  claim adds_up(key, overlaid(key, below, above, total), total)

  no_withdrawals(below)
  totals_join(key, joined(below.breakdown), joined(above.breakdown), total)
  if above.has_fallback and below.value is some(first) {
    rest = joined(after_fallback(above.breakdown))
    totals_join(key, joined(below.breakdown), rest, total)
    fold_is_total(key, first, rest, total)
  }
}

proof fn stack_adds_up<K: FieldKey, V: Equal + Owned + Copy, Name: Owned + Copy>(
  key: K,
  stack: [Layer<K, V, Name>],
  total: pure fn(K, V, V) -> V,
) {
  require key.merge_rule() is not :append, is_associative(key, total)
  require every layer in stack { adds_up(key, summary(layer.ledger(key)), total) }
  claim adds_up(key, stacked(key, stack, total), total)

  if stack.last() is some(last) {
    rest = stack[..stack.size - 1]
    stack_adds_up(key, rest, total)
    overlay_adds_up(key, stacked(key, rest, total), summary(last.ledger(key)), total)
  }
}
