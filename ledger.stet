// How a layer stores one field, and the edits that building and merging make to it.
part of layers

// All that a layer knows about one field.
internal data Ledger<V, Name> {
  field: Field<V, Name> = Field {},
  // For a list, how many of its items each contributor has. If each had a list of its own, visiting
  // those would make a withdrawal several times slower.
  sizes: List<Size> = [],
  // For any other field, each contributor's own value.
  values: List<V> = [],
  // Those since the last unset. They've been applied to the items here, and a later merge still has
  // to apply them to whatever is beneath.
  withdrawals: List<Withdrawal<V, Name>> = [],
  // Whether any of those has removed an item, so that an append needn't read them all.
  has_removed: Bool = false,
  // Whether the first of `values` is a fallback, which a later merge has to drop if it finds a
  // value beneath. One that's above an unset can never meet a value, so it's kept as an ordinary
  // set.
  has_fallback: Bool = false,
}

// `set`, `offer`, `append` and `withdraw` are for a layer that's being built, whose fields have no
// other contributor.
fn Ledger.set<V: Equal + Owned + Copy, Name: Owned + Copy>(edit self, name: Name, take value: V) {
  @values = [value]
  @field.contributors = [name]
  @field.value = :single(value)
  @has_fallback = false
}

// Offers a fallback, which is a set if there's no value yet.
fn Ledger.offer<V: Equal + Owned + Copy, Name: Owned + Copy>(edit self, name: Name, take value: V) {
  if @field.value is not none { return }
  @set(name, value)
  @has_fallback = @field.unset_by is none
}

fn Ledger.append<V: Equal + Owned + Copy, Name: Owned + Copy>(
  edit self,
  name: Name,
  take items: List<V>,
) {
  proved require is_balanced(:append, self), @field.contributors.size <= 1
  claim is_sound(:append, self), is_appended(name, old items, old self, self)

  if edit @field.value is some(:list(so_far)) {
    so_far.append(items)
    @sizes[0] = so_far.size
    return
  }

  // A layer that has withdrawn all its own items didn't give only an empty list.
  if items.is_empty() and @has_removed { return }
  @sizes = [items.size]
  @field.contributors = [name]
  @field.value = :list(items)
}

fn Ledger.withdraw<V: Equal + Owned + Copy, Name: Owned + Copy>(
  edit self,
  name: Name,
  take item: V,
) {
  proved require is_balanced(:append, self), @field.contributors.size <= 1
  claim is_sound(:append, self), is_withdrawn(name, old item, old self, self)

  proof lone_share_is_left(self, item)
  removed = @remove_item(item)
  proof ledger_is_split(self)
  @record_withdrawal(Withdrawal { item, layer: name, removed })
}

// Carries out a later layer's withdrawals, and adds what each removes here to its count.
fn Ledger.apply_withdrawals<V: Equal + Owned + Copy, Name: Owned + Copy>(
  edit self,
  withdrawals: [Withdrawal<V, Name>],
) {
  proved require withdrawals.is_empty() or is_balanced(:append, self)
  claim if withdrawals.is_empty() { identical(self, old self) } else { is_balanced(:append, self) }
  claim @withdrawals.size >= withdrawals.size
  claim identical(summary(self), withdrawn_from(summary(old self), withdrawals.map(tally_of)))

  // A count only stops a merge if it would pass the largest Int.
  claim before count_overflowed {
    any tally in recounted(summary(old self).items, withdrawals.map(tally_of)) {
      tally.removed > Int.max_value()
    }
  }

  proof no_withdrawals(summary(self))
  for at, withdrawal in withdrawals {
    // Only a list has withdrawals, so any other field is left as it was.
    invariant if at == 0 { identical(self, old self) } else { is_balanced(:append, self) }
    invariant identical(
      summary(self),
      withdrawn_from(summary(old self), withdrawals[..at].map(tally_of)),
    )

    proof one_more_withdrawal(
      summary(old self),
      withdrawals[..at].map(tally_of),
      tally_of(withdrawal),
    )
    prove identical(
      withdrawals[..at + 1].map(tally_of),
      withdrawals[..at].map(tally_of) + [tally_of(withdrawal)],
    )
    proof recount_is_at(summary(old self).items, withdrawals.map(tally_of), at)
    removed = withdrawal.removed.checked_add(@remove_item(withdrawal.item)) else count_overflowed()
    @record_withdrawal(Withdrawal { ..withdrawal, removed })
  }
}

// Items are counted as they're removed, one at a time, so it would take centuries to get here.
internal fn count_overflowed() -> never {
  panic("a withdrawal has removed too many items to count")
}

fn Ledger.record_withdrawal<V: Equal + Owned + Copy, Name: Owned + Copy>(
  edit self,
  take withdrawal: Withdrawal<V, Name>,
) {
  proved require is_balanced(:append, self)
  claim is_sound(:append, self), identical(@withdrawals, old @withdrawals + [old withdrawal])
  claim identical(@field, old @field), identical(@sizes, old @sizes)

  if withdrawal.removed > 0 { @has_removed = true }
  @withdrawals.push(withdrawal)
}

// Removes every equal item, and each contributor whose last item that takes. Returns how many items
// it removed. Nothing is copied, since a long list may meet many withdrawals.
fn Ledger.remove_item<V: Equal + Owned + Copy, Name: Owned + Copy>(edit self, item: V) -> Int {
  proved require is_balanced(:append, self)
  claim is_balanced(:append, self)
  claim result == contents_of(old @field).count(other => other == item)
  claim identical(contents_of(@field), items_left(contents_of(old @field), [item]))
  claim identical(shares_in(self), shares_left(shares_in(old self), [item]))
  claim identical(@withdrawals, old @withdrawals), identical(@field.unset_by, old @field.unset_by)

  spec shares = shares_in(self)
  proof ledger_is_split(self)
  proof one_is_withdrawn(contents_of(@field), item)
  proof shares_left_join_up(shares, [item])
  proof nothing_is_withdrawn(shares, [item])

  some(:list(items)) = edit @field.value else return 0
  removed = items.count(other => other == item)
  if removed == 0 { return 0 }

  names = replace(edit @field.contributors, [])
  sizes = replace(edit @sizes, [])
  var start = 0
  for at, name in take names {
    invariant start == joined(shares[..at]).size
    invariant identical(@field.contributors, names_in(shares_left(shares[..at], [item])))
    invariant has_sizes(shares_left(shares[..at], [item]), @sizes)

    proof share_is_at(shares, at)
    proof one_is_withdrawn(shares[at].values, item)
    left = items[start..start + sizes[at]].count(other => other != item)
    start += sizes[at]
    if left > 0 or sizes[at] == 0 {
      @field.contributors.push(name)
      @sizes.push(left)
    }
  }

  items.retain(other => other != item)
  proof split_is_unique(shares_left(shares, [item]), @sizes)
  if @sizes.is_empty() { @field.value = none }
  removed
}
