// How a layer stores one field, and how building and merging edit it.
part of layers

// All that a layer knows about one field.
internal data Ledger<V, Name> {
  field: Field<V, Name> = Field {},
  // For a list, how many of its items each contributor has. If each had a list of its own, visiting
  // those would make a withdrawal several times slower.
  sizes: List<Size> = [],
  // For any other field, each contributor's own value.
  values: List<V> = [],
  // Those since the last unset. They've been applied to the items here, and a later merge still has
  // to apply them to whatever is beneath.
  withdrawals: List<Withdrawal<V, Name>> = [],
  // Whether any of those has removed an item, so that an append needn't read them all.
  has_removed: Bool = false,
  // Whether the first of `values` is a fallback, which a later merge has to drop if it finds a
  // value beneath. One that's above an unset can never meet a value, so it's kept as an ordinary
  // set.
  has_fallback: Bool = false,
}

// Appends to a list of the layer that's being built, which has no other contributor.
fn Ledger.add_items<V: Equal + Owned + Copy, Name: Owned + Copy>(
  edit self,
  name: Name,
  take items: List<V>,
) {
  proved require is_balanced(:append, self), @field.contributors.size <= 1
  claim is_sound(:append, self), is_appended(name, old items, old self, self)

  if edit @field.value is some(:list(so_far)) {
    so_far.append(items)
    @sizes[0] = so_far.size
    return
  }

  // A layer that has withdrawn all its own items didn't give only an empty list.
  if items.is_empty() and @has_removed { return }
  @sizes = [items.size]
  @field.contributors = [name]
  @field.value = :list(items)
}

// This edits in place, so that a list isn't copied again for each layer that adds to it.
fn merge_field<K: FieldKey, V: Equal + Owned + Copy, Name: Owned + Copy, E>(
  key: K,
  edit earlier: Ledger<V, Name>,
  take later: Ledger<V, Name>,
  combine: pure fn(K, V, V) -> V fails E,
) fails E {
  proved require is_balanced(key.merge_rule(), earlier), is_sound(key.merge_rule(), later)
  claim if succeeds { is_sound(key.merge_rule(), earlier) }
  claim if succeeds { is_merge_of(key, old earlier, old later, earlier, combine) }

  spec failure = failure_of(key, (old earlier).field, old later, combine)
  claim if failure is some(cause) { fails problem and identical(problem, cause) } else { succeeds }

  if later.field.unset_by is not none {
    earlier = later
    return
  }

  earlier.apply_withdrawals(later.withdrawals)
  spec below = earlier
  spec above = later
  proof ledgers_join(key.merge_rule(), below, above)

  if later.field.value is none { return }
  if later.has_fallback and edit earlier.field.value is some(:single(value)) {
    // The later value includes the fallback, and `combine` can't be undone, so any values above the
    // fallback are combined afresh. Keeping their total ready would take calls of `combine` that an
    // ordinary set doesn't make, and those might fail.
    proof fallback_is_dropped(key.merge_rule(), below, above)
    combine_onto(key, edit value, later.values[1..], combine)
    earlier.field.contributors.extend(later.field.contributors[1..])
    earlier.values.extend(later.values[1..])
    return
  }

  if key.merge_rule() is :replace or earlier.field.value is none {
    earlier.field.value = later.field.value
    earlier.field.contributors = later.field.contributors
    earlier.sizes = later.sizes
    earlier.values = later.values
    earlier.has_fallback = later.has_fallback and earlier.field.unset_by is none
    return
  }

  earlier.field.value = match (earlier.field.value.take(), take later.field.value) {
    (some(:list(first)), some(:list(second))) => :list(first + second)
    (some(:single(first)), some(:single(second))) => :single(combine(key, first, second))
    else => panic("a field has the kind of value that its rule calls for")
  }

  earlier.field.contributors.append(later.field.contributors)
  earlier.sizes.append(later.sizes)
  earlier.values.append(later.values)
}

fn combine_onto<K: FieldKey, V: Equal + Owned + Copy, E>(
  key: K,
  edit value: V,
  values: [V],
  combine: pure fn(K, V, V) -> V fails E,
) fails E {
  claim if folded(key, old value, values, combine) fails cause {
    fails problem and identical(problem, cause)
  } else {
    succeeds and identical(value, folded(key, old value, values, combine))
  }

  for at, own in values {
    invariant folded(key, old value, values[..at], combine) returns so_far
      and identical(value, so_far)

    value = combine(key, value, own)
  }
}

// Carries out a later layer's withdrawals, and adds what each removes here to its count.
fn Ledger.apply_withdrawals<V: Equal + Owned + Copy, Name: Owned + Copy>(
  edit self,
  withdrawals: [Withdrawal<V, Name>],
) {
  proved require withdrawals.is_empty() or is_balanced(:append, self)
  claim if withdrawals.is_empty() { identical(self, old self) } else { is_balanced(:append, self) }
  claim @withdrawals.size >= withdrawals.size
  claim identical(summary(self), withdrawn_from(summary(old self), withdrawals.map(tally_of)))

  // A count only stops a merge if it would pass the largest Int.
  claim before count_overflowed {
    any tally in recounted(summary(old self).items, withdrawals.map(tally_of)) {
      tally.removed > Int.max_value()
    }
  }

  proof no_withdrawals(summary(self))
  for at, withdrawal in withdrawals {
    // Only a list has withdrawals, so any other field is left as it was.
    invariant if at == 0 { identical(self, old self) } else { is_balanced(:append, self) }
    invariant identical(
      summary(self),
      withdrawn_from(summary(old self), withdrawals[..at].map(tally_of)),
    )

    proof one_more_withdrawal(
      summary(old self),
      withdrawals[..at].map(tally_of),
      tally_of(withdrawal),
    )
    prove identical(
      withdrawals[..at + 1].map(tally_of),
      withdrawals[..at].map(tally_of) + [tally_of(withdrawal)],
    )
    proof recount_is_at(summary(old self).items, withdrawals.map(tally_of), at)
    removed = withdrawal.removed.checked_add(@remove_item(withdrawal.item)) else count_overflowed()
    @record_withdrawal(Withdrawal { ..withdrawal, removed })
  }
}

// Items are counted as they're removed, one at a time, so it would take centuries to get here.
internal fn count_overflowed() -> never {
  panic("a withdrawal has removed too many items to count")
}

fn Ledger.record_withdrawal<V: Equal + Owned + Copy, Name: Owned + Copy>(
  edit self,
  take withdrawal: Withdrawal<V, Name>,
) {
  proved require is_balanced(:append, self)
  claim is_sound(:append, self), identical(@withdrawals, old @withdrawals + [old withdrawal])
  claim identical(@field, old @field), identical(@sizes, old @sizes)

  if withdrawal.removed > 0 { @has_removed = true }
  @withdrawals.push(withdrawal)
}

// Removes every equal item, and each contributor whose last item that takes. Returns how many items
// it removed. Nothing is copied, since a long list may meet many withdrawals.
fn Ledger.remove_item<V: Equal + Owned + Copy, Name: Owned + Copy>(edit self, item: V) -> Int {
  proved require is_balanced(:append, self)
  claim is_balanced(:append, self)
  claim result == contents_of(old @field).count(other => other == item)
  claim identical(contents_of(@field), items_left(contents_of(old @field), [item]))
  claim identical(shares_in(self), shares_left(shares_in(old self), [item]))
  claim identical(@withdrawals, old @withdrawals), identical(@field.unset_by, old @field.unset_by)

  spec shares = shares_in(self)
  proof ledger_is_split(self)
  proof one_is_withdrawn(contents_of(@field), item)
  proof shares_left_join_up(shares, [item])
  proof nothing_is_withdrawn(shares, [item])

  some(:list(items)) = edit @field.value else return 0
  removed = items.count(other => other == item)
  if removed == 0 { return 0 }

  names = replace(edit @field.contributors, [])
  sizes = replace(edit @sizes, [])
  var start = 0
  for at, name in take names {
    invariant start == joined(shares[..at]).size
    invariant identical(@field.contributors, names_in(shares_left(shares[..at], [item])))
    invariant has_sizes(shares_left(shares[..at], [item]), @sizes)

    proof share_is_at(shares, at)
    proof one_is_withdrawn(shares[at].values, item)
    left = items[start..start + sizes[at]].count(other => other != item)
    start += sizes[at]
    if left > 0 or sizes[at] == 0 {
      @field.contributors.push(name)
      @sizes.push(left)
    }
  }

  items.retain(other => other != item)
  proof split_is_unique(shares_left(shares, [item]), @sizes)
  if @sizes.is_empty() { @field.value = none }
  removed
}
