// Merges layers of partial values, such as defaults and overrides, and records which layers
// contributed to each field.

pub module

part proofs/building, proofs/ledger, proofs/merge_all, proofs/withdrawing

// What a later layer's value does to an earlier one's. Any field can be unset, whatever its rule.
pub type Rule = replace | append | combine

// The user's type for field keys. The rule comes from the key, and not from an argument, so layers
// that are built or merged in different places can't disagree about it.
pub trait FieldKey: Key + Copy + Owned { merge_rule(self) -> Rule uses nothing }

// One thing that a layer says. `append` and `withdraw` are for list fields, and `set` and
// `fallback` are for the others. A withdrawal removes every equal item beneath it. A fallback is a
// set that does nothing if the field has a value beneath it.
pub type Change<K, V> = set(K, V) | append(K, List<V>) | unset(K) | withdraw(K, V) | fallback(K, V)

// Why a layer's changes were refused, with the key of the first bad one.
pub type Mistake<K> = needs_append(K) | needs_set(K) | set_twice(K) | needs_list(K)

pub Mistake<K: Shown> is Shown {
  fn text(self) -> Text {
    match self {
      :needs_append(key) => "{key} is a list, so it's appended to and can't be set"
      :needs_set(key) => "{key} isn't a list, so it's set and can't be appended to"
      :set_twice(key) => "{key} is combined, so one layer can give it only one value"
      :needs_list(key) => "{key} isn't a list, so nothing can be withdrawn from it"
    }
  }
}

// A field holds a list if its rule is `append`, and a single value otherwise.
pub type Value<V> = single(V) | list(List<V>)

// A field's value, and the layers that are responsible for it.
pub data Field<V, Name> {
  // This is none if the field has no contributor, as when it was unset and hasn't been refilled.
  value: Value<V>? = none,
  // The layers that the value came from, earliest first.
  contributors: List<Name> = [],
  // The last layer that unset the field. It stays when the field is refilled, since a later merge
  // still has to discard whatever is beneath.
  unset_by: Name? = none,
}

// One entry of a breakdown: a contributor, and what it gave before any joining or combining.
pub data Contribution<V, Name> { layer: Name, value: Value<V> }

// An item that a layer withdrew from a list, and how many equal items that removed.
pub data Withdrawal<V, Name> { item: V, layer: Name, removed: Int }

// All that a layer knows about one field.
internal data Ledger<V, Name> {
  field: Field<V, Name> = Field {},
  // For a list, how many of its items each contributor has. If each had a list of its own, visiting
  // those would make a withdrawal several times slower.
  sizes: List<Size> = [],
  // For any other field, each contributor's own value.
  values: List<V> = [],
  // Those since the last unset. They've been applied to the items here, and a later merge still has
  // to apply them to whatever is beneath.
  withdrawals: List<Withdrawal<V, Name>> = [],
  // Whether any of those has removed an item, so that an append needn't read them all.
  has_removed: Bool = false,
  // Whether the first of `values` is a fallback, which a later merge has to drop if it finds a
  // value beneath. One that's above an unset can never meet a value, so it's kept as an ordinary
  // set.
  has_fallback: Bool = false,
}

// One layer, or any number of adjacent ones that have been merged.
pub type Layer<K: FieldKey, V: Equal + Owned + Copy, Name: Owned + Copy> {
  fields: Map<K, Ledger<V, Name>>,
}
  claim every key, ledger in @fields { is_sound(key.merge_rule(), ledger) }

Layer is Equal

pub fn Layer.empty() -> Layer<K, V, Name> { Layer { fields: Map() } }

// Builds a layer by applying its changes in order.
pub fn Layer.of(name: Name, take changes: List<Change<K, V>>) -> Layer<K, V, Name>
    fails Mistake<K> {
  claim if succeeds {
    every key: K { is_record_of(old changes, name, key, result.field(key)) }
  }

  claim if succeeds {
    every key: K { has_values_given(old changes, key, result.field(key)) }
  }

  claim if succeeds {
    every key: K {
      identical(summary(result.ledger(key)).withdrawals, withdrawals_made(old changes, name, key))
    }
  }

  claim if succeeds {
    every key: K {
      summary(result.ledger(key)).has_fallback == is_only_offered(old changes, key)
    }
  }

  claim if succeeds {
    identical(result.keys(), first_mentions((old changes).map(key_of)))
  }

  // It fails just when some change is a mistake, and then reports the first.
  claim if first_mistake(old changes) is some(mistake) {
    fails problem and identical(problem, mistake)
  } else {
    succeeds
  }

  cleared_at = last_clearings(changes)
  var fields = Map<K, Ledger<V, Name>>()
  for at, change in take changes {
    invariant every key: K {
      (cleared_at.get(key) is some(position) and position >= at)
        or is_built((old changes)[..at], name, key, fields.get(key))
    }

    invariant identical(fields.keys(), first_mentions((old changes)[..at].map(key_of)))

    // A list field never holds a single value, which an append would overwrite.
    invariant every key, ledger in fields { is_sound(key.merge_rule(), ledger) }
    invariant every _, ledger in fields { ledger.field.contributors.size <= 1 }
    invariant first_mistake((old changes)[..at]) is none

    spec before = fields
    spec made = change
    spec changed = key_of(change)
    prove if changed.merge_rule() is not :append {
      (fields.get(changed)?.field.value is not none) == is_given((old changes)[..at], changed)
    } by {
      built_is_explained((old changes)[..at], name, changed, fields.get(changed))
    }

    prove identical(
      (old changes)[..at + 1].map(key_of),
      (old changes)[..at].map(key_of) + [changed],
    )

    is_fallback = change is :fallback(_, _)
    match take change {
      :set(key, value) | :fallback(key, value) => {
        if key.merge_rule() is :append { fail Mistake.needs_append(key) }
        edit ledger = fields.get_or_insert(key, Ledger {})

        // There's no combining function here, and keeping either value would lose the other.
        if key.merge_rule() is :combine and ledger.field.value is not none {
          fail Mistake.set_twice(key)
        }

        if not is_fallback or ledger.field.value is none {
          ledger.values = [value]
          ledger.field.contributors = [name]
          ledger.field.value = :single(value)
          ledger.has_fallback = is_fallback and ledger.field.unset_by is none
        }
      }
      :append(key, items) => {
        if key.merge_rule() is not :append { fail Mistake.needs_set(key) }
        fields.get_or_insert(key, Ledger {}).add_items(name, items)
      }
      :unset(key) => fields[key] = Ledger { field: Field { unset_by: name } }
      :withdraw(key, item) => {
        if key.merge_rule() is not :append { fail Mistake.needs_list(key) }
        edit ledger = fields.get_or_insert(key, Ledger {})
        proof lone_share_is_left(ledger, item)

        // If a later change will discard the list, there's no need to search it.
        is_discarded = cleared_at.get(key) is some(position) and position > at
        removed = if is_discarded { 0 } else { ledger.remove(item) }
        proof ledger_is_split(ledger)
        ledger.record(Withdrawal { item, layer: name, removed })

        // Saying this here, apart from the other kinds of change, keeps the search short.
        prove is_discarded or is_after(name, made, before.get(changed) else Ledger {}, ledger)
      }
    }

    // Taking the changed field apart from the others keeps the search short.
    prove every key: K {
      key == changed or identical(fields.get(key), before.get(key))
    }

    prove (cleared_at.get(changed) is some(position) and position > at)
      or is_after(name, made, before.get(changed) else Ledger {}, fields[changed])
    prove every key: K {
      if not (cleared_at.get(key) is some(position) and position > at) {
        is_built((old changes)[..at + 1], name, key, fields.get(key))
      }
    } by {
      building_step(old changes, at, name, key, before.get(key), fields.get(key))
    }
  }

  prove every key: K {
    is_record_of(old changes, name, key, fields.get(key)?.field)
      and has_values_given(old changes, key, fields.get(key)?.field)
      and identical(summary(fields.get(key)).withdrawals, withdrawals_made(old changes, name, key))
      and summary(fields.get(key)).has_fallback == is_only_offered(old changes, key)
  } by {
    built_is_explained(old changes, name, key, fields.get(key))
  }

  Layer { fields }
}

// For each list that's unset, the position of the last change that unsets it. Unsets before the
// first withdrawal can't spare one, so they're left out, and most layers need no entries.
fn last_clearings<K: FieldKey, V: Equal + Owned + Copy>(changes: [Change<K, V>]) -> Map<K, Int> {
  claim every key, at in result { is_cleared_at(changes, key, at) }

  var positions = Map<K, Int>()
  first = changes.find_where(change => change is :withdraw(_, _)) else return positions
  for at in first..changes.size {
    if changes[at] is :unset(key) and key.merge_rule() is :append { positions[key] = at }
  }

  positions
}

// Appends to a list of the layer that's being built, which has no other contributor.
fn Ledger.add_items<V: Equal + Owned + Copy, Name: Owned + Copy>(
  edit self,
  name: Name,
  take items: List<V>,
) {
  proved require is_balanced(:append, self), @field.contributors.size <= 1
  claim is_sound(:append, self), is_appended(name, old items, old self, self)

  if edit @field.value is some(:list(so_far)) {
    so_far.append(items)
    @sizes[0] = so_far.size
    return
  }

  // A layer that has withdrawn all its own items didn't give only an empty list.
  if items.is_empty() and @has_removed { return }
  @sizes = [items.size]
  @field.contributors = [name]
  @field.value = :list(items)
}

// Carries out a later layer's withdrawals, and adds what each removes here to its count.
fn Ledger.apply<V: Equal + Owned + Copy, Name: Owned + Copy>(
  edit self,
  withdrawals: [Withdrawal<V, Name>],
) {
  proved require withdrawals.is_empty() or is_balanced(:append, self)
  claim if withdrawals.is_empty() { identical(self, old self) } else { is_balanced(:append, self) }
  claim @withdrawals.size >= withdrawals.size
  claim identical(summary(self), withdrawn_from(summary(old self), withdrawals.map(tally_of)))

  // A count only stops a merge if it would pass the largest Int.
  claim before count_overflowed {
    any tally in recounted(summary(old self).items, withdrawals.map(tally_of)) {
      tally.removed > Int.max_value()
    }
  }

  proof no_withdrawals(summary(self))
  for at, withdrawal in withdrawals {
    // Only a list has withdrawals, so any other field is left as it was.
    invariant if at == 0 { identical(self, old self) } else { is_balanced(:append, self) }
    invariant identical(
      summary(self),
      withdrawn_from(summary(old self), withdrawals[..at].map(tally_of)),
    )

    proof one_more_withdrawal(
      summary(old self),
      withdrawals[..at].map(tally_of),
      tally_of(withdrawal),
    )
    prove identical(
      withdrawals[..at + 1].map(tally_of),
      withdrawals[..at].map(tally_of) + [tally_of(withdrawal)],
    )
    proof recount_is_at(summary(old self).items, withdrawals.map(tally_of), at)
    removed = withdrawal.removed.checked_add(@remove(withdrawal.item)) else count_overflowed()
    @record(Withdrawal { ..withdrawal, removed })
  }
}

fn Ledger.record<V: Equal + Owned + Copy, Name: Owned + Copy>(
  edit self,
  take withdrawal: Withdrawal<V, Name>,
) {
  proved require is_balanced(:append, self)
  claim is_sound(:append, self), identical(@withdrawals, old @withdrawals + [old withdrawal])
  claim identical(@field, old @field), identical(@sizes, old @sizes)

  if withdrawal.removed > 0 { @has_removed = true }
  @withdrawals.push(withdrawal)
}

// Items are counted as they're removed, one at a time, so it would take centuries to get here.
internal fn count_overflowed() -> never {
  panic("a withdrawal has removed too many items to count")
}

// Removes every equal item, and each contributor whose last item that takes. Returns how many items
// it removed. Nothing is copied, since a long list may meet many withdrawals.
fn Ledger.remove<V: Equal + Owned + Copy, Name: Owned + Copy>(edit self, item: V) -> Int {
  proved require is_balanced(:append, self)
  claim is_balanced(:append, self)
  claim result == values_in(old @field).count(other => other == item)
  claim identical(values_in(@field), items_left(values_in(old @field), [item]))
  claim identical(shares_in(self), shares_left(shares_in(old self), [item]))
  claim identical(@withdrawals, old @withdrawals), identical(@field.unset_by, old @field.unset_by)

  spec shares = shares_in(self)
  proof ledger_is_split(self)
  proof one_is_withdrawn(values_in(@field), item)
  proof shares_left_join_up(shares, [item])
  proof nothing_is_withdrawn(shares, [item])

  some(:list(items)) = edit @field.value else return 0
  removed = items.count(other => other == item)
  if removed == 0 { return 0 }

  names = replace(edit @field.contributors, [])
  sizes = replace(edit @sizes, [])
  var start = 0
  for at, name in take names {
    invariant start == joined(shares[..at]).size
    invariant identical(@field.contributors, names_in(shares_left(shares[..at], [item])))
    invariant has_sizes(shares_left(shares[..at], [item]), @sizes)

    proof share_is_at(shares, at)
    proof one_is_withdrawn(shares[at].values, item)
    left = items[start..start + sizes[at]].count(other => other != item)
    start += sizes[at]
    if left > 0 or sizes[at] == 0 {
      @field.contributors.push(name)
      @sizes.push(left)
    }
  }

  items.retain(other => other != item)
  proof split_is_unique(shares_left(shares, [item]), @sizes)
  if @sizes.is_empty() { @field.value = none }
  removed
}

// Returns none if no layer has mentioned the field.
pub fn Layer.field(self, key: K) -> read Field<V, Name>? {
  from self

  ledger = try @fields.get(key)
  ledger.field
}

// The value of a field that's replaced or combined, or none if it's unset or was never given.
pub fn Layer.value(self, key: K) -> read V? {
  from self
  require key.merge_rule() is not :append
  claim if @field(key)?.value is some(:single(value)) {
    identical(result, some(value))
  } else {
    result is none
  }

  field = try @field(key)
  if field.value is some(:single(value)) { value } else { none }
}

// The list of a field that's appended to, or none if it has no contributor.
pub fn Layer.items(self, key: K) -> [V]? {
  from self
  require key.merge_rule() is :append
  claim if @field(key)?.value is some(:list(items)) {
    identical(result, some(items))
  } else {
    result is none
  }

  field = try @field(key)
  if field.value is some(:list(items)) { items[..] } else { none }
}

// The layers that the field's value came from, earliest first. There are none if it has no value.
pub fn Layer.contributors(self, key: K) -> [Name] {
  from self
  claim identical(result, @field(key)?.contributors else [])

  field = @field(key) else return []
  field.contributors
}

// What each contributor gave, in the same order: its items for a list, the winning value for a
// replaced field, and its own value for a combined one. It's empty if the field has no value.
pub fn Layer.breakdown(self, key: K) -> List<Contribution<V, Name>> {
  // It names just the contributors, and a list's entries join up to the list.
  claim identical(names_in(result.map(share_of)), @contributors(key))
  claim every entry in result { (entry.value is :list(_)) == (key.merge_rule() is :append) }
  claim if key.merge_rule() is :append {
    identical(joined(result.map(share_of)), @items(key) else [])
  }

  // There are entries just if there's a value, and a lone entry is that value.
  claim result.is_empty() == (@field(key)?.value is none)
  claim if result.size == 1 { identical(some(result[0].value), @field(key)?.value) }

  // The claims on building and merging say what that holds.
  claim identical(result.map(share_of), summary(@ledger(key)).breakdown)

  ledger = @fields.get(key) else return []
  spec shares = shares_in(ledger)
  proof ledger_is_split(ledger)
  proof ledger_is_paired(key.merge_rule(), ledger)

  var entries = List<Contribution<V, Name>>(), start = 0
  for at, layer in ledger.field.contributors {
    invariant identical(entries.map(share_of), shares[..at])
    invariant every entry in entries { (entry.value is :list(_)) == (key.merge_rule() is :append) }
    invariant key.merge_rule() is not :append or start == joined(shares[..at]).size

    proof share_is_at(shares, at)
    if ledger.field.value is some(:list(items)) {
      end = start + ledger.sizes[at]
      entries.push(Contribution { layer, value: :list(items[start..end]) })
      start = end
    } else {
      entries.push(Contribution { layer, value: :single(ledger.values[at]) })
    }
  }

  entries
}

// The field's withdrawals since its last unset, in the order made. An item is counted by the first
// one that reached it, so a count of 0 shows a withdrawal that has nothing left to do.
pub fn Layer.withdrawals(self, key: K) -> [Withdrawal<V, Name>] {
  from self
  claim identical(result.map(tally_of), summary(@ledger(key)).withdrawals)

  ledger = @fields.get(key) else return []
  ledger.withdrawals
}

// The last layer that unset the field, whether or not it has been refilled since.
pub fn Layer.unset_by(self, key: K) -> read Name? {
  from self
  claim identical(result, @field(key)?.unset_by)

  field = try @field(key)
  try field.unset_by
}

// Every field that has been mentioned, even if it has no value, in order of first mention.
pub fn Layer.keys(self) -> List<K> {
  claim every key: K { result.has(key) == (@field(key) is not none) }
  claim result.all_distinct(key => key)

  @fields.keys()
}

// Merges `later` over `earlier`. Where both have a value for a combined field, it calls
// `combine(key, earlier_value, later_value)`, which has to be associative for each key, and the
// same in every merge. It needn't be commutative. If it fails, so does the merge.
pub fn merge<K: FieldKey, V: Equal + Owned + Copy, Name: Owned + Copy, E>(
  take earlier: Layer<K, V, Name>,
  later: Layer<K, V, Name>,
  combine: pure fn(K, V, V) -> V fails E,
) -> Layer<K, V, Name> fails E {
  claim if succeeds {
    every key: K {
      is_merge_of(key, earlier.ledger(key), later.ledger(key), result.ledger(key), combine)
    }
  }

  claim if succeeds {
    identical(
      result.keys(),
      earlier.keys() + later.keys().filter(key => earlier.field(key) is none),
    )
  }

  // It fails just when values that it keeps can't be combined, and then with that failure.
  claim fails == any key: K {
    failure_of(key, earlier.field(key), later.ledger(key), combine) is not none
  }

  claim if fails problem {
    any key: K {
      identical(failure_of(key, earlier.field(key), later.ledger(key), combine), some(problem))
    }
  }

  merge_kept(earlier, later, _ => false, combine)
}

// Merges all but the fields that the caller is going to discard. Those only keep their place in the
// order of the keys, so `combine` is never given their values, and their lists aren't searched.
fn merge_kept<K: FieldKey, V: Equal + Owned + Copy, Name: Owned + Copy, E>(
  take earlier: Layer<K, V, Name>,
  later: Layer<K, V, Name>,
  is_discarded: pure fn(K) -> Bool,
  combine: pure fn(K, V, V) -> V fails E,
) -> Layer<K, V, Name> fails E {
  claim if succeeds {
    every key: K {
      is_discarded(key)
        or is_merge_of(key, earlier.ledger(key), later.ledger(key), result.ledger(key), combine)
    }
  }

  claim if succeeds {
    identical(
      result.keys(),
      earlier.keys() + later.keys().filter(key => earlier.field(key) is none),
    )
  }

  claim if succeeds {
    every key: K {
      is_discarded(key) or failure_of(key, earlier.field(key), later.ledger(key), combine) is none
    }
  }

  claim if fails problem {
    any key: K {
      not is_discarded(key)
        and identical(
          failure_of(key, earlier.field(key), later.ledger(key), combine),
          some(problem),
        )
    }
  }

  var fields = take earlier.fields
  spec var done = 0
  for key, ledger in later.fields {
    invariant done == later.fields.size - _rest.size()
    invariant every other: K {
      if _rest.has(other) {
        identical(fields.get(other), (old earlier).ledger(other))
      } else {
        is_discarded(other)
          or is_merge_of(
            other,
            (old earlier).ledger(other),
            later.ledger(other),
            fields.get(other),
            combine,
          )
      }
    }

    invariant every other: K {
      _rest.has(other)
        or is_discarded(other)
        or failure_of(other, (old earlier).field(other), later.ledger(other), combine) is none
    }

    invariant every other, kept in fields { is_sound(other.merge_rule(), kept) }
    invariant identical(
      fields.keys(),
      (old earlier).keys()
        + later.keys()[..done].filter(other => (old earlier).field(other) is none),
    )

    spec before = fields
    prove identical(before.get(key), (old earlier).ledger(key))
      and identical(later.keys()[done], key)
    proof filter_one_more(later.keys(), done, other => (old earlier).field(other) is none)

    // Combining might fail, and a withdrawal reads the whole list. Anything else is quicker to
    // merge than to ask about.
    is_worth_skipping = key.merge_rule() is :combine or not ledger.withdrawals.is_empty()
    if is_worth_skipping and is_discarded(key) {
      fields[key] = ledger
    } else {
      merge_field(key, edit fields.get_or_insert(key, Ledger {}), ledger, combine)
      proof blank_is_unmentioned(key, before.get(key), ledger, fields[key], combine)
    }

    // Taking the changed field apart from the others keeps the search short.
    prove every other: K {
      other == key or identical(fields.get(other), before.get(other))
    }

    prove identical(
      fields.keys(),
      if before.has(key) { before.keys() } else { before.keys() + [key] },
    )
    spec done += 1
  }

  Layer { fields }
}

// Merges a stack of layers, from the earliest to the latest. `combine` is as it is for `merge`,
// and is never given a value that a later layer unsets.
pub fn merge_all<K: FieldKey, V: Equal + Owned + Copy, Name: Owned + Copy, E>(
  stack: [Layer<K, V, Name>],
  combine: pure fn(K, V, V) -> V fails E,
) -> Layer<K, V, Name> fails E {
  // A field has the contributors, the breakdown and the items of the layers that nothing later
  // hides, less what a later layer withdraws, and any fallback that has a value beneath it.
  claim if succeeds {
    every key: K {
      is_made_from(key, stack[first_visible(stack, key)..], result)
    }
  }

  // Any other field has those values, combined in order. A replaced field has at most one.
  claim if succeeds {
    every key: K {
      has_value_from(key, stack[first_visible(stack, key)..], result, combine)
    }
  }

  // It has just the fields that some layer mentions, and remembers the last unset of each.
  claim if succeeds {
    every key: K { remembers(key, stack, result) }
  }

  claim if succeeds { identical(result.keys(), first_mentions(all_keys(stack))) }

  // It only fails on values that would have been kept.
  claim if fails problem {
    any key: K {
      combined_value(key, stack[first_visible(stack, key)..], combine) fails cause
        and identical(cause, problem)
    }
  }

  // Each field is its layers laid over one another, from its last unset onward.
  claim if succeeds {
    every key: K { is_stack_of(key, stack, result, combine) }
  }

  claim if fails problem {
    any key: K {
      stacked(key, stack, combine) fails cause and identical(cause, problem)
    }
  }

  unset_at = last_unsets(stack)
  var merged = Layer<K, V, Name>.empty()
  for at, layer in stack {
    invariant every key: K {
      is_unset_in(stack[at..], key) or is_stack_of(key, stack[..at], merged, combine)
    }

    invariant identical(merged.keys(), first_mentions(all_keys(stack[..at])))

    spec above = stack[at + 1..]
    proof keys_step(stack, at, merged)
    prove every key: K {
      (unset_at.get(key) is some(position) and position > at) == is_unset_in(above, key)
    }

    prove every key: K {
      if not is_unset_in(above, key)
          and failure_of(key, merged.field(key), layer.ledger(key), combine) is some(problem) {
        stacked(key, stack, combine) fails cause
          and identical(cause, problem)
          and combined_value(key, stack[first_visible(stack, key)..], combine) fails same
          and identical(same, problem)
      }
    } by {
      failure_step(key, stack, at, merged, combine)
      stacked_value(key, stack, combine)
    }

    spec below = merged

    // If a layer above will discard a field, any value will do.
    merged = merge_kept(merged, layer, key => {
      unset_at.get(key) is some(position) and position > at
    }, combine)

    prove every key: K {
      if not is_unset_in(above, key) { is_stack_of(key, stack[..at + 1], merged, combine) }
    } by {
      success_step(key, stack, at, below, merged, combine)
    }
  }

  prove every key: K {
    is_made_from(key, stack[first_visible(stack, key)..], merged)
      and has_value_from(key, stack[first_visible(stack, key)..], merged, combine)
      and remembers(key, stack, merged)
  } by {
    stack_is_explained(key, stack, merged, combine)
  }

  merged
}

// For each field that's unset, the position of the last layer that unsets it.
fn last_unsets<K: FieldKey, V: Equal + Owned + Copy, Name: Owned + Copy>(
  stack: [Layer<K, V, Name>],
) -> Map<K, Int> {
  claim every key: K {
    result.get(key) == stack.find_last_where(layer => layer.unset_by(key) is not none)
  }

  var positions = Map<K, Int>()
  for at, layer in stack {
    invariant every key: K {
      positions.get(key) == stack[..at].find_last_where(other => other.unset_by(key) is not none)
    }

    spec before = positions
    for key, ledger in layer.fields {
      invariant every other: K {
        positions.get(other)
          == if not _rest.has(other) and layer.unset_by(other) is not none {
            some(at)
          } else {
            before.get(other)
          }
      }

      if ledger.field.unset_by is not none { positions[key] = at }
    }
  }

  positions
}

// This edits in place, so that a list isn't copied again for each layer that adds to it.
fn merge_field<K: FieldKey, V: Equal + Owned + Copy, Name: Owned + Copy, E>(
  key: K,
  edit earlier: Ledger<V, Name>,
  take later: Ledger<V, Name>,
  combine: pure fn(K, V, V) -> V fails E,
) fails E {
  proved require is_balanced(key.merge_rule(), earlier), is_sound(key.merge_rule(), later)
  claim if succeeds { is_sound(key.merge_rule(), earlier) }
  claim if succeeds { is_merge_of(key, old earlier, old later, earlier, combine) }

  spec failure = failure_of(key, (old earlier).field, old later, combine)
  claim if failure is some(cause) { fails problem and identical(problem, cause) } else { succeeds }

  if later.field.unset_by is not none {
    earlier = later
    return
  }

  earlier.apply(later.withdrawals)
  spec below = earlier
  spec above = later
  proof ledgers_join(key.merge_rule(), below, above)

  if later.field.value is none { return }
  if later.has_fallback and edit earlier.field.value is some(:single(value)) {
    // The later value includes the fallback, and `combine` can't be undone, so any values above the
    // fallback are combined afresh. Keeping their total ready would take calls of `combine` that an
    // ordinary set doesn't make, and those might fail.
    proof fallback_is_dropped(key.merge_rule(), below, above)
    combine_onto(key, edit value, later.values[1..], combine)
    earlier.field.contributors.extend(later.field.contributors[1..])
    earlier.values.extend(later.values[1..])
    return
  }

  if key.merge_rule() is :replace or earlier.field.value is none {
    earlier.field.value = later.field.value
    earlier.field.contributors = later.field.contributors
    earlier.sizes = later.sizes
    earlier.values = later.values
    earlier.has_fallback = later.has_fallback and earlier.field.unset_by is none
    return
  }

  earlier.field.value = match (earlier.field.value.take(), take later.field.value) {
    (some(:list(first)), some(:list(second))) => :list(first + second)
    (some(:single(first)), some(:single(second))) => :single(combine(key, first, second))
    else => panic("a field has the kind of value that its rule calls for")
  }

  earlier.field.contributors.append(later.field.contributors)
  earlier.sizes.append(later.sizes)
  earlier.values.append(later.values)
}

fn combine_onto<K: FieldKey, V: Equal + Owned + Copy, E>(
  key: K,
  edit value: V,
  values: [V],
  combine: pure fn(K, V, V) -> V fails E,
) fails E {
  claim if folded(key, old value, values, combine) fails cause {
    fails problem and identical(problem, cause)
  } else {
    succeeds and identical(value, folded(key, old value, values, combine))
  }

  for at, own in values {
    invariant folded(key, old value, values[..at], combine) returns so_far
      and identical(value, so_far)

    value = combine(key, value, own)
  }
}

// The claims above are written in terms of these definitions, which are never compiled.

// A layer only has a ledger for a field that it gives a value, unsets or withdraws from.
spec fn is_sound<V: Equal + Owned + Copy, Name: Owned + Copy>(
  rule: Rule,
  ledger: Ledger<V, Name>,
) -> Bool {
  is_balanced(rule, ledger)
    and (ledger.field.value is not none
      or ledger.field.unset_by is not none
      or ledger.withdrawals.size > 0)
}

// A field has the kind of value that its rule calls for, and has contributors just if it has a
// value. Each has its part of that value. Only a list has withdrawals, and only a single value with
// no unset beneath it has a fallback. `has_removed` is never out of date, so it can't affect `==`.
spec fn is_balanced<V: Equal + Owned + Copy, Name: Owned + Copy>(
  rule: Rule,
  ledger: Ledger<V, Name>,
) -> Bool {
  count = ledger.field.contributors.size
  (rule is :append or ledger.withdrawals.size == 0)
    and ledger.has_removed == ledger.withdrawals.any(withdrawal => withdrawal.removed > 0)
    and (not ledger.has_fallback
      or (rule is not :append and count > 0 and ledger.field.unset_by is none))
    and (count > 0) == (ledger.field.value is not none)
    and ledger.sizes.size == (if rule is :append { count } else { 0 })
    and ledger.values.size == (if rule is :append { 0 } else { count })
    and match ledger.field.value {
      none => true
      some(:list(items)) => rule is :append and ledger.sizes.sum() == items.size
      some(:single(value)) => (rule is :combine and count > 1)
        or (rule is not :append and identical(ledger.values, [value]))
    }
}

// An entry of a breakdown, in a form that proofs can build.
internal spec data Share<V, Name> { layer: Name, values: [V] }

internal spec fn share_of<V: Equal + Owned + Copy, Name: Owned + Copy>(
  entry: Contribution<V, Name>,
) -> Share<V, Name> {
  match entry.value {
    :single(value) => Share { layer: entry.layer, values: [value] }
    :list(items) => Share { layer: entry.layer, values: items }
  }
}

// A field's breakdown.
spec fn shares_in<V: Equal + Owned + Copy, Name: Owned + Copy>(
  ledger: Ledger<V, Name>,
) -> [Share<V, Name>] {
  if ledger.field.value is some(:list(items)) {
    split(ledger.field.contributors, ledger.sizes, items)
  } else {
    paired(ledger.field.contributors, ledger.values)
  }
}

// Cuts the items into pieces of the given sizes, one for each name.
spec fn split<V: Equal + Owned + Copy, Name: Owned + Copy>(
  names: [Name],
  sizes: [Size],
  items: [V],
) -> [Share<V, Name>] {
  layer = names.last() else return []
  size = sizes.last() else return []
  cut = max(items.size - size, 0)
  split(names[..names.size - 1], sizes[..sizes.size - 1], items[..cut])
    + [Share { layer, values: items[cut..] }]
}

spec fn paired<V: Equal + Owned + Copy, Name: Owned + Copy>(
  names: [Name],
  values: [V],
) -> [Share<V, Name>] {
  layer = names.last() else return []
  value = values.last() else return []
  paired(names[..names.size - 1], values[..values.size - 1]) + [Share { layer, values: [value] }]
}

internal spec fn names_in<V: Equal + Owned + Copy, Name: Owned + Copy>(
  shares: [Share<V, Name>],
) -> [Name] {
  shares.map(share => share.layer)
}

internal spec fn joined<V: Equal + Owned + Copy, Name: Owned + Copy>(
  shares: [Share<V, Name>],
) -> [V] {
  shares.flat_map(share => share.values)
}

// The items that equal none of those that were withdrawn, in their order.
internal spec fn items_left<V: Equal + Owned + Copy>(items: [V], withdrawn: [V]) -> [V] {
  items.filter(item => not withdrawn.any(other => item == other))
}

// What each contributor has left, leaving out those that gave items and have none.
internal spec fn shares_left<V: Equal + Owned + Copy, Name: Owned + Copy>(
  shares: [Share<V, Name>],
  withdrawn: [V],
) -> [Share<V, Name>] {
  last = shares.last() else return []
  before = shares_left(shares[..shares.size - 1], withdrawn)
  left = items_left(last.values, withdrawn)
  if last.values.size > 0 and left.size == 0 { return before }
  before + [Share { layer: last.layer, values: left }]
}

// The values that a field holds, whether it has none, one or a list.
spec fn values_in<V: Equal + Owned + Copy, Name: Owned + Copy>(field: Field<V, Name>?) -> [V] {
  match field?.value {
    none => []
    some(:single(value)) => [value]
    some(:list(items)) => items
  }
}

spec fn key_of<K: FieldKey, V: Equal + Owned + Copy>(change: Change<K, V>) -> K {
  match change {
    :set(key, _) | :append(key, _) | :unset(key) | :withdraw(key, _) | :fallback(key, _) => key
  }
}

spec fn is_cleared_at<K: FieldKey, V: Equal + Owned + Copy>(
  changes: [Change<K, V>],
  key: K,
  at: Int,
) -> Bool {
  key.merge_rule() is :append and changes.get(at) is some(:unset(cleared)) and cleared == key
}

// Each key once, in order of first mention.
internal spec fn first_mentions<K: FieldKey>(keys: [K]) -> [K] {
  claim every key: K { result.has(key) == keys.has(key) }

  last = keys.last() else return []
  before = first_mentions(keys[..keys.size - 1])
  if before.has(last) { before } else { before + [last] }
}

internal spec fn all_keys<K: FieldKey, V: Equal + Owned + Copy, Name: Owned + Copy>(
  stack: [Layer<K, V, Name>],
) -> [K] {
  stack.flat_map(layer => layer.keys())
}

// Whether a field has been set, offered a fallback or appended to since it was last unset.
spec fn is_given<K: FieldKey, V: Equal + Owned + Copy>(changes: [Change<K, V>], key: K) -> Bool {
  last = changes.last() else return false
  if key_of(last) == key and last is not :withdraw(_, _) {
    last is not :unset(_)
  } else {
    is_given(changes[..changes.size - 1], key)
  }
}

// Whether any item has been appended since then, even if it was withdrawn.
spec fn is_given_items<K: FieldKey, V: Equal + Owned + Copy>(
  changes: [Change<K, V>],
  key: K,
) -> Bool {
  last = changes.last() else return false
  if last is :unset(changed) and changed == key { return false }
  if last is :append(changed, items) and changed == key and items.size > 0 { return true }
  is_given_items(changes[..changes.size - 1], key)
}

// A field that's given something has a value, unless it was given items and has none left.
spec fn is_filled<K: FieldKey, V: Equal + Owned + Copy>(changes: [Change<K, V>], key: K) -> Bool {
  is_given(changes, key)
    and (values_given(changes, key).size > 0 or not is_given_items(changes, key))
}

// Whether a field is mentioned, and only ever by fallbacks.
internal spec fn is_only_offered<K: FieldKey, V: Equal + Owned + Copy>(
  changes: [Change<K, V>],
  key: K,
) -> Bool {
  changes.any(change => key_of(change) == key)
    and not changes.any(change => key_of(change) == key and change is not :fallback(_, _))
}

// The withdrawals since a field was last unset, each with the number of equal items that it met.
spec fn withdrawals_made<K: FieldKey, V: Equal + Owned + Copy, Name: Owned + Copy>(
  changes: [Change<K, V>],
  name: Name,
  key: K,
) -> [Tally<V, Name>] {
  last = changes.last() else return []
  before = changes[..changes.size - 1]
  if last is :unset(changed) and changed == key { return [] }
  if last is :withdraw(changed, item) and changed == key {
    removed = values_given(before, key).count(other => other == item)
    return withdrawals_made(before, name, key) + [Tally { item, layer: name, removed }]
  }

  withdrawals_made(before, name, key)
}

// Since a field was last unset: the value that it was last set to, or else its first fallback, or
// the items that were appended and haven't been withdrawn.
spec fn values_given<K: FieldKey, V: Equal + Owned + Copy>(changes: [Change<K, V>], key: K) -> [V] {
  last = changes.last() else return []
  before = values_given(changes[..changes.size - 1], key)
  if key_of(last) == key { values_after(before, last) } else { before }
}

spec fn values_after<K: FieldKey, V: Equal + Owned + Copy>(
  before: [V],
  change: Change<K, V>,
) -> [V] {
  match change {
    :set(_, value) => [value]
    :append(_, items) => before + items
    :unset(_) => []
    :withdraw(_, item) => before.filter(other => other != item)
    :fallback(_, value) => if before.is_empty() { [value] } else { before }
  }
}

// Why the first bad change is refused, or none if they're all good.
spec fn first_mistake<K: FieldKey, V: Equal + Owned + Copy>(
  changes: [Change<K, V>],
) -> Mistake<K>? {
  last = changes.last() else return none
  before = changes[..changes.size - 1]
  if first_mistake(before) is some(mistake) { return mistake }
  match last {
    :set(key, _) | :fallback(key, _) if key.merge_rule() is :append => :needs_append(key)
    :set(key, _) | :fallback(key, _) if key.merge_rule() is :combine and is_given(before, key) => {
      :set_twice(key)
    }
    :append(key, _) if key.merge_rule() is not :append => :needs_set(key)
    :withdraw(key, _) if key.merge_rule() is not :append => :needs_list(key)
    else => none
  }
}

// A new layer's field has a value if its changes leave it one, and holds just what was given.
spec fn has_values_given<K: FieldKey, V: Equal + Owned + Copy, Name: Owned + Copy>(
  changes: [Change<K, V>],
  key: K,
  found: Field<V, Name>?,
) -> Bool {
  (found?.value is not none) == is_filled(changes, key)
    and identical(values_in(found), values_given(changes, key))
}

// A new layer has just the fields that its changes mention. It names itself once for each that has
// a value, and remembers each that it unset.
spec fn is_record_of<K: FieldKey, V: Equal + Owned + Copy, Name: Owned + Copy>(
  changes: [Change<K, V>],
  name: Name,
  key: K,
  found: Field<V, Name>?,
) -> Bool {
  is_changed = changes.any(change => key_of(change) == key)
  is_unset = changes.any(change => change is :unset(changed) and changed == key)
  field = found else return not is_changed

  is_changed
    and (field.value is none or identical(field.contributors, [name]))
    and if is_unset { identical(field.unset_by, some(name)) } else { field.unset_by is none }
}

// What merging does to one field, where none stands for a field that isn't mentioned.
spec fn is_merge_of<K: FieldKey, V: Equal + Owned + Copy, Name: Owned + Copy, E>(
  key: K,
  earlier: Ledger<V, Name>?,
  later: Ledger<V, Name>?,
  merged: Ledger<V, Name>?,
  combine: pure fn(K, V, V) -> V fails E,
) -> Bool {
  opaque
  if later is none { return identical(merged, earlier) }
  below = summary(earlier)
  above = summary(later)
  after = summary(merged)
  if above.unset_by is not none { return identical(after, above) }
  if above.has_fallback and below.value is some(first) {
    rest = after_fallback(above.breakdown)
    return folded(key, first, joined(rest), combine) returns value
      and identical(after, Summary { ..below, value, breakdown: below.breakdown + rest })
  }

  has_fallback = above.has_fallback and below.unset_by is none
  if key.merge_rule() is :replace and above.value is not none {
    return identical(after, Summary { ..above, unset_by: below.unset_by, has_fallback })
  }

  left = withdrawn_from(below, above.withdrawals)
  identical(after.items, left.items + above.items)
    and identical(after.breakdown, left.breakdown + above.breakdown)
    and identical(after.withdrawals, left.withdrawals)
    and identical(after.unset_by, below.unset_by)
    and after.has_fallback == (below.has_fallback or has_fallback)
    and if below.value is some(first) and above.value is some(second) {
      combine(key, first, second) returns both and identical(after.value, some(both))
    } else {
      identical(after.value, above.value else below.value)
    }
}

// A breakdown without its first entry, which is where a fallback is.
internal spec fn after_fallback<V: Equal + Owned + Copy, Name: Owned + Copy>(
  shares: [Share<V, Name>],
) -> [Share<V, Name>] {
  shares[min(1, shares.size)..]
}

// Combines some values onto a first one, in order.
internal spec fn folded<K: FieldKey, V: Equal + Owned + Copy, E>(
  key: K,
  first: V,
  values: [V],
  combine: pure fn(K, V, V) -> V fails E,
) -> V fails E {
  last = values.last() else return first
  combine(key, folded(key, first, values[..values.size - 1], combine), last)
}

// How `combine` fails on the values that a merge has to combine, or none if there aren't two or it
// succeeds.
spec fn failure_of<K: FieldKey, V: Equal + Owned + Copy, Name: Owned + Copy, E>(
  key: K,
  earlier: Field<V, Name>?,
  later: Ledger<V, Name>?,
  combine: pure fn(K, V, V) -> V fails E,
) -> E? {
  above = summary(later)
  if key.merge_rule() is not :combine or above.unset_by is not none { return none }
  some(:single(first)) = earlier?.value else return none
  if above.has_fallback {
    if folded(key, first, joined(after_fallback(above.breakdown)), combine) fails problem {
      return problem
    }
  } else if above.value is some(second) and combine(key, first, second) fails problem {
    return problem
  }

  none
}

// The position of the last layer that unsets or replaces a field, or 0 if none does. A fallback
// replaces nothing.
spec fn first_visible<K: FieldKey, V: Equal + Owned + Copy, Name: Owned + Copy>(
  stack: [Layer<K, V, Name>],
  key: K,
) -> Int {
  claim 0 <= result <= stack.size

  last = stack.last() else return 0
  if hides(last, key) { stack.size - 1 } else { first_visible(stack[..stack.size - 1], key) }
}

spec fn hides<K: FieldKey, V: Equal + Owned + Copy, Name: Owned + Copy>(
  layer: Layer<K, V, Name>,
  key: K,
) -> Bool {
  ledger = layer.ledger(key) else return false
  ledger.field.unset_by is not none or (key.merge_rule() is :replace and not ledger.has_fallback)
}

spec fn gives_value<K: FieldKey, V: Equal + Owned + Copy, Name: Owned + Copy>(
  key: K,
  visible: [Layer<K, V, Name>],
) -> Bool {
  visible.any(layer => layer.field(key)?.value is some(:single(_)))
}

// What each of some layers has left of its items, after the withdrawals of the layers above it.
// `withdrawn` is what's withdrawn above them all.
spec fn surviving_items<K: FieldKey, V: Equal + Owned + Copy, Name: Owned + Copy>(
  key: K,
  visible: [Layer<K, V, Name>],
  withdrawn: [V],
) -> [V] {
  last = visible.last() else return []
  own = summary(last.ledger(key))
  surviving_items(key, visible[..visible.size - 1], items_in(own.withdrawals) + withdrawn)
    + items_left(own.items, withdrawn)
}

// The same for their breakdowns, which also lose any fallback that has a value beneath it.
spec fn surviving_shares<K: FieldKey, V: Equal + Owned + Copy, Name: Owned + Copy>(
  key: K,
  visible: [Layer<K, V, Name>],
  withdrawn: [V],
) -> [Share<V, Name>] {
  last = visible.last() else return []
  own = summary(last.ledger(key))
  beneath = visible[..visible.size - 1]
  is_stopped = own.has_fallback and gives_value(key, beneath)
  surviving_shares(key, beneath, items_in(own.withdrawals) + withdrawn)
    + shares_left(if is_stopped { after_fallback(own.breakdown) } else { own.breakdown }, withdrawn)
}

// A field's contributors, its breakdown and its items if it's a list, are what the visible layers
// have left, in order.
spec fn is_made_from<K: FieldKey, V: Equal + Owned + Copy, Name: Owned + Copy>(
  key: K,
  visible: [Layer<K, V, Name>],
  merged: Layer<K, V, Name>,
) -> Bool {
  shares = surviving_shares(key, visible, [])
  identical(merged.contributors(key), names_in(shares))
    and identical(summary(merged.ledger(key)).breakdown, shares)
    and (key.merge_rule() is not :append
      or identical(merged.items(key) else [], surviving_items(key, visible, [])))
}

// The values that some layers give a field, combined from first to last, or none if they give none.
// A fallback is left out unless it comes first.
spec fn combined_value<K: FieldKey, V: Equal + Owned + Copy, Name: Owned + Copy, E>(
  key: K,
  visible: [Layer<K, V, Name>],
  combine: pure fn(K, V, V) -> V fails E,
) -> V? fails E {
  last = visible.last() else return none
  before = combined_value(key, visible[..visible.size - 1], combine)
  some(:single(later)) = last.field(key)?.value else return before
  earlier = before else return later
  own = summary(last.ledger(key))
  if own.has_fallback {
    folded(key, earlier, joined(after_fallback(own.breakdown)), combine)
  } else {
    combine(key, earlier, later)
  }
}

spec fn has_value_from<K: FieldKey, V: Equal + Owned + Copy, Name: Owned + Copy, E>(
  key: K,
  visible: [Layer<K, V, Name>],
  merged: Layer<K, V, Name>,
  combine: pure fn(K, V, V) -> V fails E,
) -> Bool {
  key.merge_rule() is :append
    or (combined_value(key, visible, combine) returns expected
      and identical(merged.value(key), expected))
}

// The name in the last unset of a field, anywhere in a stack.
spec fn last_unset<K: FieldKey, V: Equal + Owned + Copy, Name: Owned + Copy>(
  stack: [Layer<K, V, Name>],
  key: K,
) -> Name? {
  last = stack.last() else return none
  last.unset_by(key) else last_unset(stack[..stack.size - 1], key)
}

spec fn is_unset_in<K: FieldKey, V: Equal + Owned + Copy, Name: Owned + Copy>(
  stack: [Layer<K, V, Name>],
  key: K,
) -> Bool {
  stack.any(layer => layer.unset_by(key) is not none)
}

spec fn remembers<K: FieldKey, V: Equal + Owned + Copy, Name: Owned + Copy>(
  key: K,
  stack: [Layer<K, V, Name>],
  merged: Layer<K, V, Name>,
) -> Bool {
  (merged.field(key) is not none) == stack.any(layer => layer.field(key) is not none)
    and identical(merged.unset_by(key), last_unset(stack, key))
}

// All that `field`, `breakdown`, `withdrawals` and a later merge read.
internal spec fn Layer.ledger(self, key: K) -> Ledger<V, Name>? { @fields.get(key) }

// A withdrawal in a form that proofs can build, with no limit on its count.
internal spec data Tally<V, Name> { item: V, layer: Name, removed: Int }

spec fn tally_of<V: Equal + Owned + Copy, Name: Owned + Copy>(
  withdrawal: Withdrawal<V, Name>,
) -> Tally<V, Name> {
  Tally { item: withdrawal.item, layer: withdrawal.layer, removed: withdrawal.removed }
}

internal spec fn items_in<V: Equal + Owned + Copy, Name: Owned + Copy>(
  tallies: [Tally<V, Name>],
) -> [V] {
  tallies.map(tally => tally.item)
}

// Each withdrawal also counts the equal items that those before it left.
internal spec fn recounted<V: Equal + Owned + Copy, Name: Owned + Copy>(
  items: [V],
  tallies: [Tally<V, Name>],
) -> [Tally<V, Name>] {
  claim identical(items_in(result), items_in(tallies))

  last = tallies.last() else return []
  before = tallies[..tallies.size - 1]
  reached = items_left(items, items_in(before)).count(item => item == last.item)
  recounted(items, before) + [Tally { ..last, removed: last.removed + reached }]
}

// A field in a form that proofs can build, with no limit on its lists. The default is a field that
// nobody has mentioned.
internal spec data Summary<V, Name> {
  value: V? = none,
  items: [V] = [],
  breakdown: [Share<V, Name>] = [],
  withdrawals: [Tally<V, Name>] = [],
  unset_by: Name? = none,
  has_fallback: Bool = false,
}

internal spec fn summary<V: Equal + Owned + Copy, Name: Owned + Copy>(
  found: Ledger<V, Name>?,
) -> Summary<V, Name> {
  ledger = found else return Summary {}
  Summary {
    value: if ledger.field.value is some(:single(value)) { value } else { none },
    items: if ledger.field.value is some(:list(items)) { items } else { [] },
    breakdown: shares_in(ledger),
    withdrawals: ledger.withdrawals.map(tally_of),
    unset_by: ledger.field.unset_by,
    has_fallback: ledger.has_fallback,
  }
}

// What a later layer's withdrawals do to a field.
internal spec fn withdrawn_from<V: Equal + Owned + Copy, Name: Owned + Copy>(
  below: Summary<V, Name>,
  tallies: [Tally<V, Name>],
) -> Summary<V, Name> {
  Summary {
    ..below,
    items: items_left(below.items, items_in(tallies)),
    breakdown: shares_left(below.breakdown, items_in(tallies)),
    withdrawals: below.withdrawals + recounted(below.items, tallies),
  }
}

// What merging does to one field's summary.
internal spec fn overlaid<K: FieldKey, V: Equal + Owned + Copy, Name: Owned + Copy, E>(
  key: K,
  below: Summary<V, Name>,
  above: Summary<V, Name>,
  combine: pure fn(K, V, V) -> V fails E,
) -> Summary<V, Name> fails E {
  if above.unset_by is not none { return above }
  if above.has_fallback and below.value is some(first) {
    rest = after_fallback(above.breakdown)
    value = folded(key, first, joined(rest), combine)
    return Summary { ..below, value, breakdown: below.breakdown + rest }
  }

  has_fallback = above.has_fallback and below.unset_by is none
  if key.merge_rule() is :replace and above.value is not none {
    return Summary { ..above, unset_by: below.unset_by, has_fallback }
  }

  left = withdrawn_from(below, above.withdrawals)
  Summary {
    value: if below.value is some(first) and above.value is some(second) {
      some(combine(key, first, second))
    } else {
      above.value else below.value
    },
    items: left.items + above.items,
    breakdown: left.breakdown + above.breakdown,
    withdrawals: left.withdrawals,
    unset_by: below.unset_by,
    has_fallback: below.has_fallback or has_fallback,
  }
}

// One field of a stack, with each layer laid over those before it. Nothing beneath an unset is
// looked at, so it can't cause a failure.
internal spec fn stacked<K: FieldKey, V: Equal + Owned + Copy, Name: Owned + Copy, E>(
  key: K,
  stack: [Layer<K, V, Name>],
  combine: pure fn(K, V, V) -> V fails E,
) -> Summary<V, Name> fails E {
  last = stack.last() else return Summary {}
  above = summary(last.ledger(key))
  if above.unset_by is not none { return above }
  overlaid(key, stacked(key, stack[..stack.size - 1], combine), above, combine)
}

spec fn is_stack_of<K: FieldKey, V: Equal + Owned + Copy, Name: Owned + Copy, E>(
  key: K,
  stack: [Layer<K, V, Name>],
  merged: Layer<K, V, Name>,
  combine: pure fn(K, V, V) -> V fails E,
) -> Bool {
  opaque
  stacked(key, stack, combine) returns expected and identical(summary(merged.ledger(key)), expected)
}
