// Merges layers of partial values, such as defaults and overrides, and records which layers
// contributed to each field.

pub module

part ledger
part specs/summary, specs/building, specs/withdrawing, specs/merging, specs/stacking
part proofs/building, proofs/ledger, proofs/merge_all, proofs/withdrawing

// What a later layer's value does to an earlier one's. Any field can be unset, whatever its rule.
pub type Rule = replace | append | combine

// The user's type for field keys. The rule comes from the key, and not from an argument, so layers
// that are built or merged in different places can't disagree about it.
pub trait FieldKey: Key + Copy + Owned { merge_rule(self) -> Rule uses nothing }

// One thing that a layer says. `append` and `withdraw` are for list fields, and `set` and
// `fallback` are for the others. A withdrawal removes every equal item beneath it. A fallback is a
// set that does nothing if the field has a value beneath it.
pub type Change<K, V> = set(K, V) | append(K, List<V>) | unset(K) | withdraw(K, V) | fallback(K, V)

// Why a layer's changes were refused, with the key of the first bad one.
pub type Mistake<K> = needs_append(K) | needs_set(K) | set_twice(K) | needs_list(K)

pub Mistake<K: Shown> is Shown {
  fn text(self) -> Text {
    match self {
      :needs_append(key) => "{key} is a list, so it's appended to and can't be set"
      :needs_set(key) => "{key} isn't a list, so it's set and can't be appended to"
      :set_twice(key) => "{key} is combined, so one layer can give it only one value"
      :needs_list(key) => "{key} isn't a list, so nothing can be withdrawn from it"
    }
  }
}

// A field holds a list if its rule is `append`, and a single value otherwise.
pub type Value<V> = single(V) | list(List<V>)

// A field's value, and the layers that are responsible for it.
pub data Field<V, Name> {
  // This is none if the field has no contributor, as when it was unset and hasn't been refilled.
  value: Value<V>? = none,
  // The layers that the value came from, earliest first.
  contributors: List<Name> = [],
  // The last layer that unset the field. It stays when the field is refilled, since a later merge
  // still has to discard whatever is beneath.
  unset_by: Name? = none,
}

// One entry of a breakdown: a contributor, and what it gave before any joining or combining.
pub data Contribution<V, Name> { layer: Name, value: Value<V> }

// An item that a layer withdrew from a list, and how many equal items that removed.
pub data Withdrawal<V, Name> { item: V, layer: Name, removed: Int }

// One layer, or any number of adjacent ones that have been merged.
pub type Layer<K: FieldKey, V: Equal + Owned + Copy, Name: Owned + Copy> {
  fields: Map<K, Ledger<V, Name>>,
}
  claim every key, ledger in @fields { is_sound(key.merge_rule(), ledger) }

Layer is Equal

pub fn Layer.empty() -> Layer<K, V, Name> { Layer { fields: Map() } }

// Builds a layer by applying its changes in order.
pub fn Layer.of(name: Name, take changes: List<Change<K, V>>) -> Layer<K, V, Name>
    fails Mistake<K> {
  claim if succeeds {
    every key: K { is_record_of(old changes, name, key, result.field(key)) }
  }

  claim if succeeds {
    every key: K { has_values_given(old changes, key, result.field(key)) }
  }

  claim if succeeds {
    every key: K {
      identical(summary(result.ledger(key)).withdrawals, withdrawals_made(old changes, name, key))
    }
  }

  claim if succeeds {
    every key: K {
      summary(result.ledger(key)).has_fallback == is_only_offered(old changes, key)
    }
  }

  claim if succeeds {
    identical(result.keys(), first_mentions((old changes).map(key_of)))
  }

  // It fails just when some change is a mistake, and then reports the first.
  claim if first_mistake(old changes) is some(mistake) {
    fails problem and identical(problem, mistake)
  } else {
    succeeds
  }

  cleared_at = last_clearings(changes)
  var fields = Map<K, Ledger<V, Name>>()
  for at, change in take changes {
    invariant every key: K {
      (cleared_at.get(key) is some(position) and position >= at)
        or is_built((old changes)[..at], name, key, fields.get(key))
    }

    invariant identical(fields.keys(), first_mentions((old changes)[..at].map(key_of)))

    // A list field never holds a single value, which an append would overwrite.
    invariant every key, ledger in fields { is_sound(key.merge_rule(), ledger) }
    invariant every _, ledger in fields { ledger.field.contributors.size <= 1 }
    invariant first_mistake((old changes)[..at]) is none

    spec before = fields
    spec made = change
    spec changed = key_of(change)
    prove if changed.merge_rule() is not :append {
      (fields.get(changed)?.field.value is not none) == is_given((old changes)[..at], changed)
    } by {
      built_is_explained((old changes)[..at], name, changed, fields.get(changed))
    }

    prove identical(
      (old changes)[..at + 1].map(key_of),
      (old changes)[..at].map(key_of) + [changed],
    )

    is_fallback = change is :fallback(_, _)
    match take change {
      :set(key, value) | :fallback(key, value) => {
        if key.merge_rule() is :append { fail Mistake.needs_append(key) }
        edit ledger = fields.get_or_insert(key, Ledger {})

        // There's no combining function here, and keeping either value would lose the other.
        if key.merge_rule() is :combine and ledger.field.value is not none {
          fail Mistake.set_twice(key)
        }

        if not is_fallback or ledger.field.value is none {
          ledger.values = [value]
          ledger.field.contributors = [name]
          ledger.field.value = :single(value)
          ledger.has_fallback = is_fallback and ledger.field.unset_by is none
        }
      }
      :append(key, items) => {
        if key.merge_rule() is not :append { fail Mistake.needs_set(key) }
        fields.get_or_insert(key, Ledger {}).add_items(name, items)
      }
      :unset(key) => fields[key] = Ledger { field: Field { unset_by: name } }
      :withdraw(key, item) => {
        if key.merge_rule() is not :append { fail Mistake.needs_list(key) }
        edit ledger = fields.get_or_insert(key, Ledger {})
        proof lone_share_is_left(ledger, item)

        // If a later change will discard the list, there's no need to search it.
        is_discarded = cleared_at.get(key) is some(position) and position > at
        removed = if is_discarded { 0 } else { ledger.remove_item(item) }
        proof ledger_is_split(ledger)
        ledger.record_withdrawal(Withdrawal { item, layer: name, removed })

        // Saying this here, apart from the other kinds of change, keeps the search short.
        prove is_discarded or is_after(name, made, before.get(changed) else Ledger {}, ledger)
      }
    }

    // Taking the changed field apart from the others keeps the search short.
    prove every key: K {
      key == changed or identical(fields.get(key), before.get(key))
    }

    prove (cleared_at.get(changed) is some(position) and position > at)
      or is_after(name, made, before.get(changed) else Ledger {}, fields[changed])
    prove every key: K {
      if not (cleared_at.get(key) is some(position) and position > at) {
        is_built((old changes)[..at + 1], name, key, fields.get(key))
      }
    } by {
      building_step(old changes, at, name, key, before.get(key), fields.get(key))
    }
  }

  prove every key: K {
    is_record_of(old changes, name, key, fields.get(key)?.field)
      and has_values_given(old changes, key, fields.get(key)?.field)
      and identical(summary(fields.get(key)).withdrawals, withdrawals_made(old changes, name, key))
      and summary(fields.get(key)).has_fallback == is_only_offered(old changes, key)
  } by {
    built_is_explained(old changes, name, key, fields.get(key))
  }

  Layer { fields }
}

// For each list that's unset, the position of the last change that unsets it. Unsets before the
// first withdrawal can't spare one, so they're left out, and most layers need no entries.
fn last_clearings<K: FieldKey, V: Equal + Owned + Copy>(changes: [Change<K, V>]) -> Map<K, Int> {
  claim every key, at in result { is_cleared_at(changes, key, at) }

  var positions = Map<K, Int>()
  first = changes.find_where(change => change is :withdraw(_, _)) else return positions
  for at in first..changes.size {
    if changes[at] is :unset(key) and key.merge_rule() is :append { positions[key] = at }
  }

  positions
}

// Returns none if no layer has mentioned the field.
pub fn Layer.field(self, key: K) -> read Field<V, Name>? {
  from self

  ledger = try @fields.get(key)
  ledger.field
}

// The value of a field that's replaced or combined, or none if it's unset or was never given.
pub fn Layer.value(self, key: K) -> read V? {
  from self
  require key.merge_rule() is not :append
  claim if @field(key)?.value is some(:single(value)) {
    identical(result, some(value))
  } else {
    result is none
  }

  field = try @field(key)
  if field.value is some(:single(value)) { value } else { none }
}

// The list of a field that's appended to, or none if it has no contributor.
pub fn Layer.items(self, key: K) -> [V]? {
  from self
  require key.merge_rule() is :append
  claim if @field(key)?.value is some(:list(items)) {
    identical(result, some(items))
  } else {
    result is none
  }

  field = try @field(key)
  if field.value is some(:list(items)) { items[..] } else { none }
}

// The layers that the field's value came from, earliest first. There are none if it has no value.
pub fn Layer.contributors(self, key: K) -> [Name] {
  from self
  claim identical(result, @field(key)?.contributors else [])

  field = @field(key) else return []
  field.contributors
}

// What each contributor gave, in the same order: its items for a list, the winning value for a
// replaced field, and its own value for a combined one. It's empty if the field has no value.
pub fn Layer.breakdown(self, key: K) -> List<Contribution<V, Name>> {
  // It names just the contributors, and a list's entries join up to the list.
  claim identical(names_in(result.map(share_of)), @contributors(key))
  claim every entry in result { (entry.value is :list(_)) == (key.merge_rule() is :append) }
  claim if key.merge_rule() is :append {
    identical(joined(result.map(share_of)), @items(key) else [])
  }

  // There are entries just if there's a value, and a lone entry is that value.
  claim result.is_empty() == (@field(key)?.value is none)
  claim if result.size == 1 { identical(some(result[0].value), @field(key)?.value) }

  // The claims on building and merging say what that holds.
  claim identical(result.map(share_of), summary(@ledger(key)).breakdown)

  ledger = @fields.get(key) else return []
  spec shares = shares_in(ledger)
  proof ledger_is_split(ledger)
  proof ledger_is_paired(key.merge_rule(), ledger)

  var entries = List<Contribution<V, Name>>(), start = 0
  for at, layer in ledger.field.contributors {
    invariant identical(entries.map(share_of), shares[..at])
    invariant every entry in entries { (entry.value is :list(_)) == (key.merge_rule() is :append) }
    invariant key.merge_rule() is not :append or start == joined(shares[..at]).size

    proof share_is_at(shares, at)
    if ledger.field.value is some(:list(items)) {
      end = start + ledger.sizes[at]
      entries.push(Contribution { layer, value: :list(items[start..end]) })
      start = end
    } else {
      entries.push(Contribution { layer, value: :single(ledger.values[at]) })
    }
  }

  entries
}

// The field's withdrawals since its last unset, in the order made. An item is counted by the first
// one that reached it, so a count of 0 shows a withdrawal that has nothing left to do.
pub fn Layer.withdrawals(self, key: K) -> [Withdrawal<V, Name>] {
  from self
  claim identical(result.map(tally_of), summary(@ledger(key)).withdrawals)

  ledger = @fields.get(key) else return []
  ledger.withdrawals
}

// The last layer that unset the field, whether or not it has been refilled since.
pub fn Layer.unset_by(self, key: K) -> read Name? {
  from self
  claim identical(result, @field(key)?.unset_by)

  field = try @field(key)
  try field.unset_by
}

// Every field that has been mentioned, even if it has no value, in order of first mention.
pub fn Layer.keys(self) -> List<K> {
  claim every key: K { result.has(key) == (@field(key) is not none) }
  claim result.all_distinct(key => key)

  @fields.keys()
}

// Merges `later` over `earlier`. Where both have a value for a combined field, it calls
// `combine(key, earlier_value, later_value)`, which has to be associative for each key, and the
// same in every merge. It needn't be commutative. If it fails, so does the merge.
pub fn merge<K: FieldKey, V: Equal + Owned + Copy, Name: Owned + Copy, E>(
  take earlier: Layer<K, V, Name>,
  later: Layer<K, V, Name>,
  combine: pure fn(K, V, V) -> V fails E,
) -> Layer<K, V, Name> fails E {
  claim if succeeds {
    every key: K {
      is_merge_of(key, earlier.ledger(key), later.ledger(key), result.ledger(key), combine)
    }
  }

  claim if succeeds {
    identical(
      result.keys(),
      earlier.keys() + later.keys().filter(key => earlier.field(key) is none),
    )
  }

  // It fails just when values that it keeps can't be combined, and then with that failure.
  claim fails == any key: K {
    failure_of(key, earlier.field(key), later.ledger(key), combine) is not none
  }

  claim if fails problem {
    any key: K {
      identical(failure_of(key, earlier.field(key), later.ledger(key), combine), some(problem))
    }
  }

  merge_kept(earlier, later, _ => false, combine)
}

// Merges all but the fields that the caller is going to discard. Those only keep their place in the
// order of the keys, so `combine` is never given their values, and their lists aren't searched.
fn merge_kept<K: FieldKey, V: Equal + Owned + Copy, Name: Owned + Copy, E>(
  take earlier: Layer<K, V, Name>,
  later: Layer<K, V, Name>,
  is_discarded: pure fn(K) -> Bool,
  combine: pure fn(K, V, V) -> V fails E,
) -> Layer<K, V, Name> fails E {
  claim if succeeds {
    every key: K {
      is_discarded(key)
        or is_merge_of(key, earlier.ledger(key), later.ledger(key), result.ledger(key), combine)
    }
  }

  claim if succeeds {
    identical(
      result.keys(),
      earlier.keys() + later.keys().filter(key => earlier.field(key) is none),
    )
  }

  claim if succeeds {
    every key: K {
      is_discarded(key) or failure_of(key, earlier.field(key), later.ledger(key), combine) is none
    }
  }

  claim if fails problem {
    any key: K {
      not is_discarded(key)
        and identical(
          failure_of(key, earlier.field(key), later.ledger(key), combine),
          some(problem),
        )
    }
  }

  var fields = take earlier.fields
  spec var done = 0
  for key, ledger in later.fields {
    invariant done == later.fields.size - _rest.size()
    invariant every other: K {
      if _rest.has(other) {
        identical(fields.get(other), (old earlier).ledger(other))
      } else {
        is_discarded(other)
          or is_merge_of(
            other,
            (old earlier).ledger(other),
            later.ledger(other),
            fields.get(other),
            combine,
          )
      }
    }

    invariant every other: K {
      _rest.has(other)
        or is_discarded(other)
        or failure_of(other, (old earlier).field(other), later.ledger(other), combine) is none
    }

    invariant every other, kept in fields { is_sound(other.merge_rule(), kept) }
    invariant identical(
      fields.keys(),
      (old earlier).keys()
        + later.keys()[..done].filter(other => (old earlier).field(other) is none),
    )

    spec before = fields
    prove identical(before.get(key), (old earlier).ledger(key))
      and identical(later.keys()[done], key)
    proof filter_one_more(later.keys(), done, other => (old earlier).field(other) is none)

    // Combining might fail, and a withdrawal reads the whole list. Anything else is quicker to
    // merge than to ask about.
    is_worth_skipping = key.merge_rule() is :combine or not ledger.withdrawals.is_empty()
    if is_worth_skipping and is_discarded(key) {
      fields[key] = ledger
    } else {
      merge_field(key, edit fields.get_or_insert(key, Ledger {}), ledger, combine)
      proof blank_is_unmentioned(key, before.get(key), ledger, fields[key], combine)
    }

    // Taking the changed field apart from the others keeps the search short.
    prove every other: K {
      other == key or identical(fields.get(other), before.get(other))
    }

    prove identical(
      fields.keys(),
      if before.has(key) { before.keys() } else { before.keys() + [key] },
    )
    spec done += 1
  }

  Layer { fields }
}

// Merges a stack of layers, from the earliest to the latest. `combine` is as it is for `merge`,
// and is never given a value that a later layer unsets.
pub fn merge_all<K: FieldKey, V: Equal + Owned + Copy, Name: Owned + Copy, E>(
  stack: [Layer<K, V, Name>],
  combine: pure fn(K, V, V) -> V fails E,
) -> Layer<K, V, Name> fails E {
  // A field has the contributors, the breakdown and the items of the layers that nothing later
  // hides, less what a later layer withdraws, and any fallback that has a value beneath it.
  claim if succeeds {
    every key: K {
      is_made_from(key, stack[first_visible(stack, key)..], result)
    }
  }

  // Any other field has those values, combined in order. A replaced field has at most one.
  claim if succeeds {
    every key: K {
      has_value_from(key, stack[first_visible(stack, key)..], result, combine)
    }
  }

  // It has just the fields that some layer mentions, and remembers the last unset of each.
  claim if succeeds {
    every key: K { remembers(key, stack, result) }
  }

  claim if succeeds { identical(result.keys(), first_mentions(all_keys(stack))) }

  // It only fails on values that would have been kept.
  claim if fails problem {
    any key: K {
      combined_value(key, stack[first_visible(stack, key)..], combine) fails cause
        and identical(cause, problem)
    }
  }

  // Each field is its layers laid over one another, from its last unset onward.
  claim if succeeds {
    every key: K { is_stack_of(key, stack, result, combine) }
  }

  claim if fails problem {
    any key: K {
      stacked(key, stack, combine) fails cause and identical(cause, problem)
    }
  }

  unset_at = last_unsets(stack)
  var merged = Layer<K, V, Name>.empty()
  for at, layer in stack {
    invariant every key: K {
      is_unset_in(stack[at..], key) or is_stack_of(key, stack[..at], merged, combine)
    }

    invariant identical(merged.keys(), first_mentions(all_keys(stack[..at])))

    spec above = stack[at + 1..]
    proof keys_step(stack, at, merged)
    prove every key: K {
      (unset_at.get(key) is some(position) and position > at) == is_unset_in(above, key)
    }

    prove every key: K {
      if not is_unset_in(above, key)
          and failure_of(key, merged.field(key), layer.ledger(key), combine) is some(problem) {
        stacked(key, stack, combine) fails cause
          and identical(cause, problem)
          and combined_value(key, stack[first_visible(stack, key)..], combine) fails same
          and identical(same, problem)
      }
    } by {
      failure_step(key, stack, at, merged, combine)
      stacked_value(key, stack, combine)
    }

    spec below = merged

    // If a layer above will discard a field, any value will do.
    merged = merge_kept(merged, layer, key => {
      unset_at.get(key) is some(position) and position > at
    }, combine)

    prove every key: K {
      if not is_unset_in(above, key) { is_stack_of(key, stack[..at + 1], merged, combine) }
    } by {
      success_step(key, stack, at, below, merged, combine)
    }
  }

  prove every key: K {
    is_made_from(key, stack[first_visible(stack, key)..], merged)
      and has_value_from(key, stack[first_visible(stack, key)..], merged, combine)
      and remembers(key, stack, merged)
  } by {
    stack_is_explained(key, stack, merged, combine)
  }

  merged
}

// For each field that's unset, the position of the last layer that unsets it.
fn last_unsets<K: FieldKey, V: Equal + Owned + Copy, Name: Owned + Copy>(
  stack: [Layer<K, V, Name>],
) -> Map<K, Int> {
  claim every key: K {
    result.get(key) == stack.find_last_where(layer => layer.unset_by(key) is not none)
  }

  var positions = Map<K, Int>()
  for at, layer in stack {
    invariant every key: K {
      positions.get(key) == stack[..at].find_last_where(other => other.unset_by(key) is not none)
    }

    spec before = positions
    for key, ledger in layer.fields {
      invariant every other: K {
        positions.get(other)
          == if not _rest.has(other) and layer.unset_by(other) is not none {
            some(at)
          } else {
            before.get(other)
          }
      }

      if ledger.field.unset_by is not none { positions[key] = at }
    }
  }

  positions
}
