// The lemmas about withdrawals. The first let them be applied in several goes, or to a list in
// several parts.
part of layers

internal proof fn items_left_twice<V: Equal + Owned + Copy>(items: [V], first: [V], second: [V]) {
  claim identical(items_left(items_left(items, first), second), items_left(items, first + second))

  if items.last() is some(last) {
    rest = items[..items.size - 1]
    items_left_twice(rest, first, second)
    prove identical(items, rest + [last])
    items_left_join(rest, [last], first)
    items_left_join(rest, [last], first + second)
    items_left_join(items_left(rest, first), items_left([last], first), second)
  }
}

internal proof fn shares_left_join<V: Equal + Owned + Copy, Name: Owned + Copy>(
  first: [Share<V, Name>],
  second: [Share<V, Name>],
  withdrawn: [V],
) {
  claim identical(
    shares_left(first + second, withdrawn),
    shares_left(first, withdrawn) + shares_left(second, withdrawn),
  )

  if second.size > 0 {
    shares_left_join(first, second[..second.size - 1], withdrawn)
  }
}

internal proof fn shares_left_twice<V: Equal + Owned + Copy, Name: Owned + Copy>(
  shares: [Share<V, Name>],
  first: [V],
  second: [V],
) {
  claim identical(
    shares_left(shares_left(shares, first), second),
    shares_left(shares, first + second),
  )

  if shares.last() is some(last) {
    rest = shares[..shares.size - 1]
    shares_left_twice(rest, first, second)
    items_left_twice(last.values, first, second)
  }
}

internal proof fn no_withdrawals<V: Equal + Owned + Copy, Name: Owned + Copy>(
  field: Summary<V, Name>,
) {
  claim identical(items_left(field.items, []), field.items)
  claim identical(shares_left(field.breakdown, []), field.breakdown)
  claim identical(withdrawn_from(field, []), field)

  nothing_is_withdrawn(field.breakdown, [])
}

proof fn one_more_withdrawal<V: Equal + Owned + Copy, Name: Owned + Copy>(
  field: Summary<V, Name>,
  tallies: [Tally<V, Name>],
  tally: Tally<V, Name>,
) {
  spec before = withdrawn_from(field, tallies)
  spec removed = tally.removed + before.items.count(item => item == tally.item)
  claim identical(withdrawn_from(field, tallies + [tally]), Summary {
    ..before,
    items: items_left(before.items, [tally.item]),
    breakdown: shares_left(before.breakdown, [tally.item]),
    withdrawals: before.withdrawals + [Tally { ..tally, removed }],
  })

  prove identical(withdrawn_items(tallies + [tally]), withdrawn_items(tallies) + [tally.item])
  items_left_twice(field.items, withdrawn_items(tallies), [tally.item])
  shares_left_twice(field.breakdown, withdrawn_items(tallies), [tally.item])
}

proof fn recount_is_at<V: Equal + Owned + Copy, Name: Owned + Copy>(
  items: [V],
  tallies: [Tally<V, Name>],
  at: Int,
) {
  require 0 <= at < tallies.size

  spec reached =
    items_left(items, withdrawn_items(tallies[..at])).count(item => item == tallies[at].item)
  claim recounted(items, tallies).size == tallies.size
    and recounted(items, tallies)[at].removed == tallies[at].removed + reached

  if at < tallies.size - 1 { recount_is_at(items, tallies[..tallies.size - 1], at) }
}

internal proof fn nothing_is_counted<V: Equal + Owned + Copy, Name: Owned + Copy>(
  tallies: [Tally<V, Name>],
) {
  claim identical(recounted(List<V>(), tallies), tallies)

  if tallies.size > 0 { nothing_is_counted(tallies[..tallies.size - 1]) }
}

internal proof fn recounted_in_two_goes<V: Equal + Owned + Copy, Name: Owned + Copy>(
  items: [V],
  first: [Tally<V, Name>],
  second: [Tally<V, Name>],
) {
  claim identical(
    recounted(items, first + second),
    recounted(items, first) + recounted(items_left(items, withdrawn_items(first)), second),
  )

  if second.size > 0 {
    rest = second[..second.size - 1]
    recounted_in_two_goes(items, first, rest)
    items_left_twice(items, withdrawn_items(first), withdrawn_items(rest))
  }
}

internal proof fn recounted_in_two_parts<V: Equal + Owned + Copy, Name: Owned + Copy>(
  lower: [V],
  upper: [V],
  tallies: [Tally<V, Name>],
) {
  claim identical(recounted(lower + upper, tallies), recounted(lower, recounted(upper, tallies)))

  if tallies.size > 0 {
    rest = tallies[..tallies.size - 1]
    recounted_in_two_parts(lower, upper, rest)
    items_left_join(lower, upper, withdrawn_items(rest))
  }
}

// The rest are for laws/withdrawals.stet.
internal proof fn withdrawn_stays_out<K: FieldKey, V: Equal + Owned + Copy, Name: Owned + Copy, E>(
  key: K,
  stack: [Layer<K, V, Name>],
  at: Int,
  withdrawal: Withdrawal<V, Name>,
  combine: pure fn(K, V, V) -> V fails E,
) {
  require 0 <= at < stack.size, key.merge_rule() is :append
  require any made in stack[at].withdrawals(key) { identical(made, withdrawal) }
  require every layer in stack[at..] {
    every item in (layer.items(key) else []) { item != withdrawal.item }
  }

  claim if stacked(key, stack, combine) returns field {
    every item in field.items { item != withdrawal.item }
  }

  own = summary(stack[stack.size - 1].ledger(key))
  if at < stack.size - 1 {
    withdrawn_stays_out(key, stack[..stack.size - 1], at, withdrawal, combine)
  }

  if stacked(key, stack[..stack.size - 1], combine) returns below {
    prove every item in items_left(below.items, withdrawn_items(own.withdrawals)) {
      item != withdrawal.item
    }
  }
}

internal proof fn unwithdrawn_stays_in<K: FieldKey, V: Equal + Owned + Copy, Name: Owned + Copy, E>(
  key: K,
  stack: [Layer<K, V, Name>],
  at: Int,
  item: V,
  combine: pure fn(K, V, V) -> V fails E,
) {
  require 0 <= at < stack.size, key.merge_rule() is :append
  require holds(stack[at].items(key) else [], item)
  require every layer in stack[at + 1..] {
    layer.unset_by(key) is none and every made in layer.withdrawals(key) { item != made.item }
  }

  claim if stacked(key, stack, combine) returns field { holds(field.items, item) }

  own = summary(stack[stack.size - 1].ledger(key))
  if at < stack.size - 1 {
    unwithdrawn_stays_in(key, stack[..stack.size - 1], at, item, combine)
    prove own.unset_by is none and every other in withdrawn_items(own.withdrawals) { item != other }
  } else {
    prove holds(own.items, item)
  }

  if stacked(key, stack[..stack.size - 1], combine) returns below {
    left = items_left(below.items, withdrawn_items(own.withdrawals))
    prove holds(left, item) or holds(own.items, item)
  }
}

spec fn counted<V: Equal + Owned + Copy, Name: Owned + Copy>(tallies: [Tally<V, Name>]) -> Int {
  tallies.sum(tally => tally.removed)
}

internal proof fn counts_match_losses<V: Equal + Owned + Copy, Name: Owned + Copy>(
  items: [V],
  tallies: [Tally<V, Name>],
) {
  claim items_left(items, withdrawn_items(tallies)).size + counted(recounted(items, tallies))
    == items.size + counted(tallies)

  if tallies.last() is some(last) {
    rest = tallies[..tallies.size - 1]
    counts_match_losses(items, rest)
    prove identical(withdrawn_items(tallies), withdrawn_items(rest) + [last.item])
    items_left_twice(items, withdrawn_items(rest), [last.item])
    one_is_withdrawn(items_left(items, withdrawn_items(rest)), last.item)
  }
}

internal proof fn counts_are_summarized<K: FieldKey, V: Equal + Owned + Copy, Name: Owned + Copy>(
  key: K,
  layer: Layer<K, V, Name>,
) {
  claim layer.withdrawals(key).sum(made => made.removed)
    == counted(summary(layer.ledger(key)).withdrawals)
}
