// The lemmas that relate what a ledger stores to its breakdown, and to what a withdrawal leaves.
part of layers

spec fn has_sizes<V: Equal + Owned + Copy, Name: Owned + Copy>(
  shares: [Share<V, Name>],
  sizes: [Size],
) -> Bool {
  shares.size == sizes.size and every at in 0..sizes.size { shares[at].values.size == sizes[at] }
}

proof fn split_loses_nothing<V: Equal + Owned + Copy, Name: Owned + Copy>(
  names: [Name],
  sizes: [Size],
  items: [V],
) {
  require names.size == sizes.size, sizes.sum() == items.size

  spec shares = split(names, sizes, items)
  claim identical(names_in(shares), names),
    has_sizes(shares, sizes),
    identical(joined(shares), items)

  if sizes.last() is some(size) {
    split_loses_nothing(
      names[..names.size - 1],
      sizes[..sizes.size - 1],
      items[..items.size - size],
    )
  }
}

proof fn split_is_unique<V: Equal + Owned + Copy, Name: Owned + Copy>(
  shares: [Share<V, Name>],
  sizes: [Size],
) {
  require has_sizes(shares, sizes)
  claim identical(split(names_in(shares), sizes, joined(shares)), shares)
  claim sizes.sum() == joined(shares).size

  if shares.last() is some(last) {
    rest = shares[..shares.size - 1]
    split_is_unique(rest, sizes[..sizes.size - 1])
    prove identical(joined(shares), joined(rest) + last.values)
  }
}

proof fn pairing_loses_nothing<V: Equal + Owned + Copy, Name: Owned + Copy>(
  names: [Name],
  values: [V],
) {
  require names.size == values.size

  spec shares = paired(names, values)
  claim identical(names_in(shares), names), identical(joined(shares), values)
  claim shares.size == names.size
  claim every at in 0..names.size { identical(shares[at].values, [values[at]]) }

  if names.size > 0 {
    pairing_loses_nothing(names[..names.size - 1], values[..values.size - 1])
  }
}

proof fn ledger_is_split<V: Equal + Owned + Copy, Name: Owned + Copy>(ledger: Ledger<V, Name>) {
  spec shares = shares_in(ledger)
  claim if is_balanced(:append, ledger) {
    identical(names_in(shares), ledger.field.contributors)
      and has_sizes(shares, ledger.sizes)
      and identical(joined(shares), contents_of(ledger.field))
  }

  if is_balanced(:append, ledger) and ledger.field.value is some(:list(items)) {
    split_loses_nothing(ledger.field.contributors, ledger.sizes, items)
  }
}

proof fn ledger_is_paired<V: Equal + Owned + Copy, Name: Owned + Copy>(
  rule: Rule,
  ledger: Ledger<V, Name>,
) {
  require is_balanced(rule, ledger)

  spec shares = shares_in(ledger)
  claim if rule is not :append {
    identical(names_in(shares), ledger.field.contributors)
      and identical(joined(shares), ledger.values)
      and shares.size == ledger.values.size
      and every at in 0..shares.size { identical(shares[at].values, [ledger.values[at]]) }
  }

  if rule is not :append {
    pairing_loses_nothing(ledger.field.contributors, ledger.values)
  }
}

// A share's items come right after those of the shares before it.
proof fn share_is_at<V: Equal + Owned + Copy, Name: Owned + Copy>(
  shares: [Share<V, Name>],
  at: Int,
) {
  require 0 <= at < shares.size

  spec start = joined(shares[..at]).size
  spec end = start + shares[at].values.size
  claim end == joined(shares[..at + 1]).size, end <= joined(shares).size
  claim identical(joined(shares)[start..end], shares[at].values)
}

proof fn one_is_withdrawn<V: Equal + Owned + Copy>(items: [V], item: V) {
  spec left = items_left(items, [item])
  claim identical(left, items.filter(other => other != item))
  claim left.size == items.count(other => other != item)
  claim left.size + items.count(other => other == item) == items.size
  claim if left.size == items.size { identical(left, items) }

  if items.size > 0 { one_is_withdrawn(items[..items.size - 1], item) }
}

internal proof fn items_left_join<V: Equal + Owned + Copy>(
  first: [V],
  second: [V],
  withdrawn: [V],
) {
  claim identical(
    items_left(first + second, withdrawn),
    items_left(first, withdrawn) + items_left(second, withdrawn),
  )
}

proof fn shares_left_join_up<V: Equal + Owned + Copy, Name: Owned + Copy>(
  shares: [Share<V, Name>],
  withdrawn: [V],
) {
  claim identical(joined(shares_left(shares, withdrawn)), items_left(joined(shares), withdrawn))

  if shares.last() is some(last) {
    rest = shares[..shares.size - 1]
    shares_left_join_up(rest, withdrawn)
  }
}

// Withdrawals that remove no item leave the breakdown alone.
proof fn nothing_is_withdrawn<V: Equal + Owned + Copy, Name: Owned + Copy>(
  shares: [Share<V, Name>],
  withdrawn: [V],
) {
  claim if items_left(joined(shares), withdrawn).size == joined(shares).size {
    identical(shares_left(shares, withdrawn), shares)
  }

  if shares.last() is some(last) {
    rest = shares[..shares.size - 1]
    nothing_is_withdrawn(rest, withdrawn)
    items_left_join(joined(rest), last.values, withdrawn)
  }
}

proof fn pairs_join<V: Equal + Owned + Copy, Name: Owned + Copy>(
  names: [Name],
  values: [V],
  more_names: [Name],
  more_values: [V],
) {
  require names.size == values.size, more_names.size == more_values.size
  claim identical(
    paired(names + more_names, values + more_values),
    paired(names, values) + paired(more_names, more_values),
  )

  if more_names.size > 0 {
    last = more_names.size - 1
    pairs_join(names, values, more_names[..last], more_values[..last])
  }
}

// Joining what two ledgers store joins their breakdowns.
proof fn ledgers_join<V: Equal + Owned + Copy, Name: Owned + Copy>(
  rule: Rule,
  below: Ledger<V, Name>,
  above: Ledger<V, Name>,
) {
  require is_balanced(rule, below), is_balanced(rule, above)

  spec names = below.field.contributors + above.field.contributors
  spec sizes = below.sizes + above.sizes
  spec shares = shares_in(below) + shares_in(above)
  claim if rule is :append {
    identical(split(names, sizes, contents_of(below.field) + contents_of(above.field)), shares)
  } else {
    identical(paired(names, below.values + above.values), shares)
  }

  if rule is :append {
    ledger_is_split(below)
    ledger_is_split(above)
    prove identical(names_in(shares), names)
    split_is_unique(shares, sizes)
  } else {
    pairs_join(below.field.contributors, below.values, above.field.contributors, above.values)
  }
}

// Leaving out the first of what a ledger stores leaves out the first entry of its breakdown.
proof fn fallback_is_dropped<V: Equal + Owned + Copy, Name: Owned + Copy>(
  rule: Rule,
  below: Ledger<V, Name>,
  above: Ledger<V, Name>,
) {
  require is_balanced(rule, below), is_balanced(rule, above), above.has_fallback

  spec names = above.field.contributors[1..]
  spec values = above.values[1..]
  spec rest = after_fallback(shares_in(above))
  claim identical(joined(rest), values)
  claim identical(
    paired(below.field.contributors + names, below.values + values),
    shares_in(below) + rest,
  )

  pairs_join(above.field.contributors[..1], above.values[..1], names, values)
  pairing_loses_nothing(names, values)
}

// A summary names the contributors, and is the default only for a field that isn't mentioned.
proof fn summary_is_faithful<K: FieldKey, V: Equal + Owned + Copy, Name: Owned + Copy>(
  key: K,
  layer: Layer<K, V, Name>,
) {
  spec own = summary(layer.ledger(key))
  claim identical(names_in(own.breakdown), layer.contributors(key))
  claim is_mentioned(own) == (layer.field(key) is not none)

  if layer.ledger(key) is some(ledger) {
    ledger_is_split(ledger)
    ledger_is_paired(key.merge_rule(), ledger)
  }
}

// What a ledger's balance says of its summary.
internal spec fn is_well_formed<K: FieldKey, V: Equal + Owned + Copy, Name: Owned + Copy>(
  key: K,
  field: Summary<V, Name>,
) -> Bool {
  if key.merge_rule() is :append { return field.value is none and not field.has_fallback }
  field.items.size == 0
    and field.withdrawals.size == 0
    and (field.breakdown.size > 0) == (field.value is not none)
    and (key.merge_rule() is :combine or field.breakdown.size <= 1)
    and (not field.has_fallback or (field.value is not none and field.unset_by is none))
}

internal proof fn summary_is_well_formed<K: FieldKey, V: Equal + Owned + Copy, Name: Owned + Copy>(
  key: K,
  layer: Layer<K, V, Name>,
) {
  claim is_well_formed(key, summary(layer.ledger(key)))
}

spec fn is_mentioned<V: Equal + Owned + Copy, Name: Owned + Copy>(field: Summary<V, Name>) -> Bool {
  field.breakdown.size > 0 or field.withdrawals.size > 0 or field.unset_by is not none
}

// A field has the kind of value that its rule calls for, so its summary loses nothing.
internal proof fn summary_says_all<K: FieldKey, V: Equal + Owned + Copy, Name: Owned + Copy>(
  key: K,
  a: Layer<K, V, Name>,
  b: Layer<K, V, Name>,
) {
  require identical(summary(a.ledger(key)), summary(b.ledger(key)))
  claim identical(a.ledger(key), b.ledger(key))

  if a.ledger(key) is some(first) and b.ledger(key) is some(second) {
    ledger_is_split(first)
    ledger_is_split(second)
    ledger_is_paired(key.merge_rule(), first)
    ledger_is_paired(key.merge_rule(), second)
  }
}
