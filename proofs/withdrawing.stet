// The lemmas that let withdrawals be applied in several goes, or to a list in several parts.
part of layers

internal proof fn items_left_twice<V: Equal + Owned + Copy>(items: [V], first: [V], second: [V]) {
  claim identical(items_left(items_left(items, first), second), items_left(items, first + second))

  if items.last() is some(last) {
    rest = items[..items.size - 1]
    items_left_twice(rest, first, second)
    prove identical(items, rest + [last])
    items_left_join(rest, [last], first)
    items_left_join(rest, [last], first + second)
    items_left_join(items_left(rest, first), items_left([last], first), second)
  }
}

internal proof fn shares_left_join<V: Equal + Owned + Copy, Name: Owned + Copy>(
  first: [Share<V, Name>],
  second: [Share<V, Name>],
  withdrawn: [V],
) {
  claim identical(
    shares_left(first + second, withdrawn),
    shares_left(first, withdrawn) + shares_left(second, withdrawn),
  )

  if second.size > 0 {
    shares_left_join(first, second[..second.size - 1], withdrawn)
  }
}

internal proof fn shares_left_twice<V: Equal + Owned + Copy, Name: Owned + Copy>(
  shares: [Share<V, Name>],
  first: [V],
  second: [V],
) {
  claim identical(
    shares_left(shares_left(shares, first), second),
    shares_left(shares, first + second),
  )

  if shares.last() is some(last) {
    rest = shares[..shares.size - 1]
    shares_left_twice(rest, first, second)
    items_left_twice(last.values, first, second)
  }
}

internal proof fn no_withdrawals<V: Equal + Owned + Copy, Name: Owned + Copy>(
  field: Summary<V, Name>,
) {
  claim identical(items_left(field.items, []), field.items)
  claim identical(shares_left(field.breakdown, []), field.breakdown)
  claim identical(withdrawn_from(field, []), field)

  nothing_is_withdrawn(field.breakdown, [])
}

proof fn one_more_withdrawal<V: Equal + Owned + Copy, Name: Owned + Copy>(
  field: Summary<V, Name>,
  tallies: [Tally<V, Name>],
  tally: Tally<V, Name>,
) {
  spec before = withdrawn_from(field, tallies)
  spec removed = tally.removed + before.items.count(item => item == tally.item)
  claim identical(withdrawn_from(field, tallies + [tally]), Summary {
    ..before,
    items: items_left(before.items, [tally.item]),
    breakdown: shares_left(before.breakdown, [tally.item]),
    withdrawals: before.withdrawals + [Tally { ..tally, removed }],
  })

  prove identical(withdrawn_items(tallies + [tally]), withdrawn_items(tallies) + [tally.item])
  items_left_twice(field.items, withdrawn_items(tallies), [tally.item])
  shares_left_twice(field.breakdown, withdrawn_items(tallies), [tally.item])
}

proof fn recount_is_at<V: Equal + Owned + Copy, Name: Owned + Copy>(
  items: [V],
  tallies: [Tally<V, Name>],
  at: Int,
) {
  require 0 <= at < tallies.size

  spec reached =
    items_left(items, withdrawn_items(tallies[..at])).count(item => item == tallies[at].item)
  claim recounted(items, tallies).size == tallies.size
    and recounted(items, tallies)[at].removed == tallies[at].removed + reached

  if at < tallies.size - 1 { recount_is_at(items, tallies[..tallies.size - 1], at) }
}

internal proof fn nothing_is_counted<V: Equal + Owned + Copy, Name: Owned + Copy>(
  tallies: [Tally<V, Name>],
) {
  claim identical(recounted(List<V>(), tallies), tallies)

  if tallies.size > 0 { nothing_is_counted(tallies[..tallies.size - 1]) }
}

internal proof fn recounted_in_two_goes<V: Equal + Owned + Copy, Name: Owned + Copy>(
  items: [V],
  first: [Tally<V, Name>],
  second: [Tally<V, Name>],
) {
  claim identical(
    recounted(items, first + second),
    recounted(items, first) + recounted(items_left(items, withdrawn_items(first)), second),
  )

  if second.size > 0 {
    rest = second[..second.size - 1]
    recounted_in_two_goes(items, first, rest)
    items_left_twice(items, withdrawn_items(first), withdrawn_items(rest))
  }
}

internal proof fn recounted_in_two_parts<V: Equal + Owned + Copy, Name: Owned + Copy>(
  lower: [V],
  upper: [V],
  tallies: [Tally<V, Name>],
) {
  claim identical(recounted(lower + upper, tallies), recounted(lower, recounted(upper, tallies)))

  if tallies.size > 0 {
    rest = tallies[..tallies.size - 1]
    recounted_in_two_parts(lower, upper, rest)
    items_left_join(lower, upper, withdrawn_items(rest))
  }
}
