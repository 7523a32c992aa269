// What the claims of `Layer.of` say that a list of changes does.
part of layers

// A new layer has just the fields that its changes mention. It names itself once for each that has
// a value, and remembers each that it unset.
spec fn is_record_of<K: FieldKey, V: Equal + Owned + Copy, Name: Owned + Copy>(
  changes: [Change<K, V>],
  name: Name,
  key: K,
  found: Field<V, Name>?,
) -> Bool {
  is_changed = changes.any(change => key_of(change) == key)
  is_unset = changes.any(change => change is :unset(changed) and changed == key)
  field = found else return not is_changed

  is_changed
    and (field.value is none or identical(field.contributors, [name]))
    and if is_unset { identical(field.unset_by, some(name)) } else { field.unset_by is none }
}

// A new layer's field has a value if its changes leave it one, and holds just what was given.
spec fn has_values_given<K: FieldKey, V: Equal + Owned + Copy, Name: Owned + Copy>(
  changes: [Change<K, V>],
  key: K,
  found: Field<V, Name>?,
) -> Bool {
  (found?.value is not none) == is_filled(changes, key)
    and identical(contents_of(found), values_given(changes, key))
}

// A field that's given something has a value, unless it was given items and has none left.
spec fn is_filled<K: FieldKey, V: Equal + Owned + Copy>(changes: [Change<K, V>], key: K) -> Bool {
  is_given(changes, key)
    and (values_given(changes, key).size > 0 or not is_given_items(changes, key))
}

// Whether a field has been set, offered a fallback or appended to since it was last unset.
spec fn is_given<K: FieldKey, V: Equal + Owned + Copy>(changes: [Change<K, V>], key: K) -> Bool {
  last = changes.last() else return false
  if key_of(last) == key and last is not :withdraw(_, _) {
    last is not :unset(_)
  } else {
    is_given(changes[..changes.size - 1], key)
  }
}

// Whether any item has been appended since then, even if it was withdrawn.
spec fn is_given_items<K: FieldKey, V: Equal + Owned + Copy>(
  changes: [Change<K, V>],
  key: K,
) -> Bool {
  last = changes.last() else return false
  if last is :unset(changed) and changed == key { return false }
  if last is :append(changed, items) and changed == key and items.size > 0 { return true }
  is_given_items(changes[..changes.size - 1], key)
}

// Since a field was last unset: the value that it was last set to, or else its first fallback, or
// the items that were appended and haven't been withdrawn.
spec fn values_given<K: FieldKey, V: Equal + Owned + Copy>(changes: [Change<K, V>], key: K) -> [V] {
  last = changes.last() else return []
  before = values_given(changes[..changes.size - 1], key)
  if key_of(last) == key { values_after(before, last) } else { before }
}

spec fn values_after<K: FieldKey, V: Equal + Owned + Copy>(
  before: [V],
  change: Change<K, V>,
) -> [V] {
  match change {
    :set(_, value) => [value]
    :append(_, items) => before + items
    :unset(_) => []
    :withdraw(_, item) => before.filter(other => other != item)
    :fallback(_, value) => if before.is_empty() { [value] } else { before }
  }
}

// The withdrawals since a field was last unset, each with the number of equal items that it met.
spec fn withdrawals_made<K: FieldKey, V: Equal + Owned + Copy, Name: Owned + Copy>(
  changes: [Change<K, V>],
  name: Name,
  key: K,
) -> [Tally<V, Name>] {
  last = changes.last() else return []
  before = changes[..changes.size - 1]
  if last is :unset(changed) and changed == key { return [] }
  if last is :withdraw(changed, item) and changed == key {
    removed = values_given(before, key).count(other => other == item)
    return withdrawals_made(before, name, key) + [Tally { item, layer: name, removed }]
  }

  withdrawals_made(before, name, key)
}

// Whether a field is mentioned, and only ever by fallbacks.
internal spec fn is_only_offered<K: FieldKey, V: Equal + Owned + Copy>(
  changes: [Change<K, V>],
  key: K,
) -> Bool {
  changes.any(change => key_of(change) == key)
    and not changes.any(change => key_of(change) == key and change is not :fallback(_, _))
}

// Why the first bad change is refused, or none if they're all good.
spec fn first_mistake<K: FieldKey, V: Equal + Owned + Copy>(
  changes: [Change<K, V>],
) -> Mistake<K>? {
  last = changes.last() else return none
  before = changes[..changes.size - 1]
  if first_mistake(before) is some(mistake) { return mistake }
  match last {
    :set(key, _) | :fallback(key, _) if key.merge_rule() is :append => :needs_append(key)
    :set(key, _) | :fallback(key, _) if key.merge_rule() is :combine and is_given(before, key) => {
      :set_twice(key)
    }
    :append(key, _) if key.merge_rule() is not :append => :needs_set(key)
    :withdraw(key, _) if key.merge_rule() is not :append => :needs_list(key)
    else => none
  }
}

// Each key once, in order of first mention.
internal spec fn first_mentions<K: FieldKey>(keys: [K]) -> [K] {
  claim every key: K { result.has(key) == keys.has(key) }

  last = keys.last() else return []
  before = first_mentions(keys[..keys.size - 1])
  if before.has(last) { before } else { before + [last] }
}

spec fn key_of<K: FieldKey, V: Equal + Owned + Copy>(change: Change<K, V>) -> K {
  match change {
    :set(key, _) | :append(key, _) | :unset(key) | :withdraw(key, _) | :fallback(key, _) => key
  }
}
