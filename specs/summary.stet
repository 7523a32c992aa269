// How claims see a field. Like all that's in specs/, none of this is ever compiled.
//
// The code's types have limits on their numbers and lists, so a proof can't build them freely. Each
// has a twin here with no limits, and a function that gives it:
//
//   Ledger         Summary   summary     All that a layer knows about one field.
//   Contribution   Share     share_of    One entry of a breakdown.
//   Withdrawal     Tally     tally_of    One withdrawal and its count.
part of layers

// The default is a field that nobody has mentioned. Only a list has `items`, and only any other
// field has a `value`.
internal spec data Summary<V, Name> {
  value: V? = none,
  items: [V] = [],
  breakdown: [Share<V, Name>] = [],
  withdrawals: [Tally<V, Name>] = [],
  unset_by: Name? = none,
  has_fallback: Bool = false,
}

internal spec data Share<V, Name> { layer: Name, values: [V] }

internal spec data Tally<V, Name> { item: V, layer: Name, removed: Int }

// All that `field`, `breakdown`, `withdrawals` and a later merge read.
internal spec fn Layer.ledger(self, key: K) -> Ledger<V, Name>? { @fields.get(key) }

internal spec fn summary<V: Equal + Owned + Copy, Name: Owned + Copy>(
  found: Ledger<V, Name>?,
) -> Summary<V, Name> {
  ledger = found else return Summary {}
  Summary {
    value: if ledger.field.value is some(:single(value)) { value } else { none },
    items: if ledger.field.value is some(:list(items)) { items } else { [] },
    breakdown: shares_in(ledger),
    withdrawals: ledger.withdrawals.map(tally_of),
    unset_by: ledger.field.unset_by,
    has_fallback: ledger.has_fallback,
  }
}

spec fn share_of<V: Equal + Owned + Copy, Name: Owned + Copy>(
  entry: Contribution<V, Name>,
) -> Share<V, Name> {
  match entry.value {
    :single(value) => Share { layer: entry.layer, values: [value] }
    :list(items) => Share { layer: entry.layer, values: items }
  }
}

spec fn tally_of<V: Equal + Owned + Copy, Name: Owned + Copy>(
  withdrawal: Withdrawal<V, Name>,
) -> Tally<V, Name> {
  Tally { item: withdrawal.item, layer: withdrawal.layer, removed: withdrawal.removed }
}

// A field's breakdown.
spec fn shares_in<V: Equal + Owned + Copy, Name: Owned + Copy>(
  ledger: Ledger<V, Name>,
) -> [Share<V, Name>] {
  if ledger.field.value is some(:list(items)) {
    split(ledger.field.contributors, ledger.sizes, items)
  } else {
    paired(ledger.field.contributors, ledger.values)
  }
}

// Cuts the items into pieces of the given sizes, one for each name.
spec fn split<V: Equal + Owned + Copy, Name: Owned + Copy>(
  names: [Name],
  sizes: [Size],
  items: [V],
) -> [Share<V, Name>] {
  layer = names.last() else return []
  size = sizes.last() else return []
  cut = max(items.size - size, 0)
  split(names[..names.size - 1], sizes[..sizes.size - 1], items[..cut])
    + [Share { layer, values: items[cut..] }]
}

spec fn paired<V: Equal + Owned + Copy, Name: Owned + Copy>(
  names: [Name],
  values: [V],
) -> [Share<V, Name>] {
  layer = names.last() else return []
  value = values.last() else return []
  paired(names[..names.size - 1], values[..values.size - 1]) + [Share { layer, values: [value] }]
}

spec fn names_in<V: Equal + Owned + Copy, Name: Owned + Copy>(shares: [Share<V, Name>]) -> [Name] {
  shares.map(share => share.layer)
}

internal spec fn joined<V: Equal + Owned + Copy, Name: Owned + Copy>(
  shares: [Share<V, Name>],
) -> [V] {
  shares.flat_map(share => share.values)
}

// The values that a field holds, whether it has none, one or a list.
spec fn contents_of<V: Equal + Owned + Copy, Name: Owned + Copy>(field: Field<V, Name>?) -> [V] {
  match field?.value {
    none => []
    some(:single(value)) => [value]
    some(:list(items)) => items
  }
}

// A layer only has a ledger for a field that it gives a value, unsets or withdraws from.
spec fn is_sound<V: Equal + Owned + Copy, Name: Owned + Copy>(
  rule: Rule,
  ledger: Ledger<V, Name>,
) -> Bool {
  is_balanced(rule, ledger)
    and (ledger.field.value is not none
      or ledger.field.unset_by is not none
      or ledger.withdrawals.size > 0)
}

// A field has the kind of value that its rule calls for, and has contributors just if it has a
// value. Each has its part of that value. Only a list has withdrawals, and only a single value with
// no unset beneath it has a fallback. `has_removed` is never out of date, so it can't affect `==`.
spec fn is_balanced<V: Equal + Owned + Copy, Name: Owned + Copy>(
  rule: Rule,
  ledger: Ledger<V, Name>,
) -> Bool {
  count = ledger.field.contributors.size
  (rule is :append or ledger.withdrawals.size == 0)
    and ledger.has_removed == ledger.withdrawals.any(withdrawal => withdrawal.removed > 0)
    and (not ledger.has_fallback
      or (rule is not :append and count > 0 and ledger.field.unset_by is none))
    and (count > 0) == (ledger.field.value is not none)
    and ledger.sizes.size == (if rule is :append { count } else { 0 })
    and ledger.values.size == (if rule is :append { 0 } else { count })
    and match ledger.field.value {
      none => true
      some(:list(items)) => rule is :append and ledger.sizes.sum() == items.size
      some(:single(value)) => (rule is :combine and count > 1)
        or (rule is not :append and identical(ledger.values, [value]))
    }
}
