// The lemmas behind the claims of `Layer.of`.
part of layers

// What's true after the changes before `at`. A field that's still to be unset may be a placeholder.
spec fn is_built_up_to<K: FieldKey, V: Equal + Owned + Copy, Name: Owned + Copy>(
  changes: [Change<K, V>],
  at: Int,
  name: Name,
  lookahead: Lookahead<K>,
  fields: Map<K, Ledger<V, Name>>,
) -> Bool {
  0 <= at <= changes.size
    and is_one_layer(fields)
    and first_mistake(changes[..at]) is none
    and identical(fields.keys(), first_mentions(changes[..at].map(key_of)))
    and every key: K {
      lookahead.is_discarded(key, at - 1) or is_built(changes[..at], name, key, fields.get(key))
    }
}

// A list field never holds a single value, which an append would overwrite, and no field has a
// second contributor.
spec fn is_one_layer<K: FieldKey, V: Equal + Owned + Copy, Name: Owned + Copy>(
  fields: Map<K, Ledger<V, Name>>,
) -> Bool {
  every key, ledger in fields {
    is_balanced(key.merge_rule(), ledger) and ledger.field.contributors.size <= 1
  }
}

// Each unset that the lookahead found is really there, and is of a list.
spec fn foresees<K: FieldKey, V: Equal + Owned + Copy>(
  lookahead: Lookahead<K>,
  changes: [Change<K, V>],
) -> Bool {
  every key, at in lookahead.last_unsets {
    key.merge_rule() is :append and changes.get(at) is some(:unset(unset)) and unset == key
  }
}

// What's true of each field after some of a layer's changes.
spec fn is_built<K: FieldKey, V: Equal + Owned + Copy, Name: Owned + Copy>(
  changes: [Change<K, V>],
  name: Name,
  key: K,
  found: Ledger<V, Name>?,
) -> Bool {
  opaque
  is_record_of(changes, name, key, found?.field)
    and has_values_given(changes, key, found?.field)
    and identical(summary(found).withdrawals, withdrawals_made(changes, name, key))
    and is_given_items(changes, key)
      == (key.merge_rule() is :append and found is some(ledger) and has_had_items(ledger))
    and (is_given(changes, key) or not is_given_items(changes, key))
    and summary(found).has_fallback == is_only_offered(changes, key)
    and (found is none or is_sound(key.merge_rule(), found else Ledger {}))
}

spec fn has_had_items<V: Equal + Owned + Copy, Name: Owned + Copy>(
  ledger: Ledger<V, Name>,
) -> Bool {
  contents_of(ledger.field).size > 0 or ledger.withdrawals.any(withdrawal => withdrawal.removed > 0)
}

// Why a change is refused, given the fields so far.
spec fn mistake_in<K: FieldKey, V: Equal + Owned + Copy, Name: Owned + Copy>(
  change: Change<K, V>,
  fields: Map<K, Ledger<V, Name>>,
) -> Mistake<K>? {
  key = key_of(change)
  match change {
    :set(_, _) | :fallback(_, _) if key.merge_rule() is :append => :needs_append(key)
    :set(_, _) | :fallback(_, _)
      if key.merge_rule() is :combine and fields.get(key)?.field.value is not none =>
        :set_twice(key)
    :append(_, _) if key.merge_rule() is not :append => :needs_set(key)
    :withdraw(_, _) if key.merge_rule() is not :append => :needs_list(key)
    else => none
  }
}

// What one change does to all the fields.
spec fn is_made<K: FieldKey, V: Equal + Owned + Copy, Name: Owned + Copy>(
  name: Name,
  change: Change<K, V>,
  is_discarded: Bool,
  before: Map<K, Ledger<V, Name>>,
  after: Map<K, Ledger<V, Name>>,
) -> Bool {
  changed = key_of(change)
  ledger = after.get(changed) else return false
  is_balanced(changed.merge_rule(), ledger)
    and ledger.field.contributors.size <= 1
    and (is_discarded or is_after(name, change, before.get(changed) else Ledger {}, ledger))
    and identical(
      after.keys(),
      if before.has(changed) { before.keys() } else { before.keys() + [changed] },
    )
    and every key: K { key == changed or identical(after.get(key), before.get(key)) }
}

// What one change does to its field.
spec fn is_after<K: FieldKey, V: Equal + Owned + Copy, Name: Owned + Copy>(
  name: Name,
  change: Change<K, V>,
  before: Ledger<V, Name>,
  after: Ledger<V, Name>,
) -> Bool {
  is_sound(key_of(change).merge_rule(), after) and match change {
    :set(key, value) => key.merge_rule() is not :append
      and is_set(name, value, before, after)
      and not after.has_fallback
    :append(key, items) => key.merge_rule() is :append and is_appended(name, items, before, after)
    :unset(_) => after.field.value is none
      and identical(after.field.unset_by, some(name))
      and after.withdrawals.size == 0
    :withdraw(key, item) => key.merge_rule() is :append and is_withdrawn(name, item, before, after)
    :fallback(key, value) => key.merge_rule() is not :append
      and if before.field.value is none {
        is_set(name, value, before, after) and after.has_fallback == (before.field.unset_by is none)
      } else {
        identical(after, before)
      }
  }
}

spec fn is_set<V: Equal + Owned + Copy, Name: Owned + Copy>(
  name: Name,
  value: V,
  before: Ledger<V, Name>,
  after: Ledger<V, Name>,
) -> Bool {
  identical(after.field.value, some(:single(value)))
    and identical(after.field.contributors, [name])
    and identical(after.field.unset_by, before.field.unset_by)
    and identical(after.withdrawals, before.withdrawals)
}

spec fn is_appended<V: Equal + Owned + Copy, Name: Owned + Copy>(
  name: Name,
  items: [V],
  before: Ledger<V, Name>,
  after: Ledger<V, Name>,
) -> Bool {
  identical(contents_of(after.field), contents_of(before.field) + items)
    and (after.field.value is not none)
      == (before.field.value is not none or items.size > 0 or not has_had_items(before))
    and (after.field.value is none
      or identical(
        after.field.contributors,
        if before.field.value is none { [name] } else { before.field.contributors },
      ))
    and identical(after.field.unset_by, before.field.unset_by)
    and identical(after.withdrawals, before.withdrawals)
}

spec fn is_withdrawn<V: Equal + Owned + Copy, Name: Owned + Copy>(
  name: Name,
  item: V,
  before: Ledger<V, Name>,
  after: Ledger<V, Name>,
) -> Bool {
  items = contents_of(before.field)
  last = after.withdrawals.last() else return false
  identical(contents_of(after.field), items.filter(other => other != item))
    and (after.field.value is not none)
      == (before.field.value is not none and (items.size == 0 or contents_of(after.field).size > 0))
    and (after.field.value is none
      or identical(after.field.contributors, before.field.contributors))
    and identical(after.field.unset_by, before.field.unset_by)
    and identical(after.withdrawals, before.withdrawals + [last])
    and identical(tally_of(last), Tally {
      item,
      layer: name,
      removed: items.count(other => other == item),
    })
}

// The loop cites these three before each change, after each, and at its end.
proof fn mistake_is_first<K: FieldKey, V: Equal + Owned + Copy, Name: Owned + Copy>(
  changes: [Change<K, V>],
  at: Int,
  name: Name,
  lookahead: Lookahead<K>,
  fields: Map<K, Ledger<V, Name>>,
) {
  require 0 <= at < changes.size, foresees(lookahead, changes)
  require is_built_up_to(changes, at, name, lookahead, fields)
  claim identical(first_mistake(changes[..at + 1]), mistake_in(changes[at], fields))
}

proof fn one_more_change<K: FieldKey, V: Equal + Owned + Copy, Name: Owned + Copy>(
  changes: [Change<K, V>],
  at: Int,
  name: Name,
  lookahead: Lookahead<K>,
  before: Map<K, Ledger<V, Name>>,
  after: Map<K, Ledger<V, Name>>,
) {
  require 0 <= at < changes.size, foresees(lookahead, changes)
  require is_built_up_to(changes, at, name, lookahead, before)
  require first_mistake(changes[..at + 1]) is none
  require is_made(name, changes[at], lookahead.is_discarded(key_of(changes[at]), at), before, after)
  claim is_built_up_to(changes, at + 1, name, lookahead, after)

  prove identical(changes[..at + 1].map(key_of), changes[..at].map(key_of) + [key_of(changes[at])])
  prove every key: K {
    if not lookahead.is_discarded(key, at) {
      is_built(changes[..at + 1], name, key, after.get(key))
    }
  } by {
    building_step(changes, at, name, key, before.get(key), after.get(key))
  }
}

proof fn all_are_built<K: FieldKey, V: Equal + Owned + Copy, Name: Owned + Copy>(
  changes: [Change<K, V>],
  name: Name,
  lookahead: Lookahead<K>,
  fields: Map<K, Ledger<V, Name>>,
) {
  require foresees(lookahead, changes),
    is_built_up_to(changes, changes.size, name, lookahead, fields)
  claim every key: K {
    is_record_of(changes, name, key, fields.get(key)?.field)
      and has_values_given(changes, key, fields.get(key)?.field)
      and identical(summary(fields.get(key)).withdrawals, withdrawals_made(changes, name, key))
      and summary(fields.get(key)).has_fallback == is_only_offered(changes, key)
      and (fields.get(key) is none or is_sound(key.merge_rule(), fields.get(key) else Ledger {}))
  }
}

proof fn building_step<K: FieldKey, V: Equal + Owned + Copy, Name: Owned + Copy>(
  changes: [Change<K, V>],
  at: Int,
  name: Name,
  key: K,
  before: Ledger<V, Name>?,
  after: Ledger<V, Name>?,
) {
  require 0 <= at < changes.size
  require (changes[at] is :unset(cleared) and cleared == key)
    or is_built(changes[..at], name, key, before)
  require if key == key_of(changes[at]) {
    after is some(ledger) and is_after(name, changes[at], before else Ledger {}, ledger)
  } else {
    identical(after, before)
  }

  claim is_built(changes[..at + 1], name, key, after)

  done = changes[..at + 1]
  prove identical(done[..at], changes[..at]) and identical(done.last(), some(changes[at]))
  if changes[at] is :withdraw(_, item) { one_is_withdrawn(contents_of(before?.field), item) }
  prove is_record_of(done, name, key, after?.field)
  prove identical(contents_of(after?.field), values_given(done, key))
  prove identical(summary(after).withdrawals, withdrawals_made(done, name, key))
  prove is_given_items(done, key)
    == (key.merge_rule() is :append and after is some(ledger) and has_had_items(ledger))
  prove is_given(done, key) or not is_given_items(done, key)
  prove (after?.field.value is not none) == is_filled(done, key)
  prove summary(after).has_fallback == is_only_offered(done, key)
}

internal proof fn offer_is_given<K: FieldKey, V: Equal + Owned + Copy>(
  changes: [Change<K, V>],
  at: Int,
  key: K,
) {
  require 0 <= at < changes.size, changes[at] is :fallback(offered, _) and offered == key
  require every change in changes[at..] { not (change is :unset(cleared) and cleared == key) }
  claim is_given(changes, key)
  claim if first_mistake(changes) is none {
    key.merge_rule() is not :append and is_filled(changes, key)
  }

  if at < changes.size - 1 { offer_is_given(changes[..changes.size - 1], at, key) }
}

// A list with at most one contributor keeps it, unless a withdrawal takes its last item.
proof fn lone_share_is_left<V: Equal + Owned + Copy, Name: Owned + Copy>(
  ledger: Ledger<V, Name>,
  item: V,
) {
  require is_balanced(:append, ledger), ledger.field.contributors.size <= 1

  spec items = contents_of(ledger.field)
  claim identical(items_left(items, [item]), items.filter(other => other != item))
  claim identical(
    names_in(shares_left(shares_in(ledger), [item])),
    if items.size > 0 and items_left(items, [item]).size == 0 {
      []
    } else {
      ledger.field.contributors
    },
  )
}
