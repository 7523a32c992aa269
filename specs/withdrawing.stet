// What claims say that a later layer's withdrawals do.
part of layers

// What a later layer's withdrawals do to a field.
internal spec fn withdrawn_from<V: Equal + Owned + Copy, Name: Owned + Copy>(
  below: Summary<V, Name>,
  tallies: [Tally<V, Name>],
) -> Summary<V, Name> {
  Summary {
    ..below,
    items: items_left(below.items, withdrawn_items(tallies)),
    breakdown: shares_left(below.breakdown, withdrawn_items(tallies)),
    withdrawals: below.withdrawals + recounted(below.items, tallies),
  }
}

internal spec fn withdrawn_items<V: Equal + Owned + Copy, Name: Owned + Copy>(
  tallies: [Tally<V, Name>],
) -> [V] {
  tallies.map(tally => tally.item)
}

// The items that equal none of those that were withdrawn, in their order.
spec fn items_left<V: Equal + Owned + Copy>(items: [V], withdrawn: [V]) -> [V] {
  items.filter(item => not withdrawn.any(other => item == other))
}

// What each contributor has left, leaving out those that gave items and have none.
spec fn shares_left<V: Equal + Owned + Copy, Name: Owned + Copy>(
  shares: [Share<V, Name>],
  withdrawn: [V],
) -> [Share<V, Name>] {
  last = shares.last() else return []
  before = shares_left(shares[..shares.size - 1], withdrawn)
  left = items_left(last.values, withdrawn)
  if last.values.size > 0 and left.size == 0 { return before }
  before + [Share { layer: last.layer, values: left }]
}

// Each withdrawal also counts the equal items that those before it left.
internal spec fn recounted<V: Equal + Owned + Copy, Name: Owned + Copy>(
  items: [V],
  tallies: [Tally<V, Name>],
) -> [Tally<V, Name>] {
  claim identical(withdrawn_items(result), withdrawn_items(tallies))

  last = tallies.last() else return []
  before = tallies[..tallies.size - 1]
  reached = items_left(items, withdrawn_items(before)).count(item => item == last.item)
  recounted(items, before) + [Tally { ..last, removed: last.removed + reached }]
}

internal spec fn holds<V: Equal + Owned + Copy>(items: [V], item: V) -> Bool {
  any other in items { identical(other, item) }
}
