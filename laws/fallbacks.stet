// A fallback fills a field that has no value, and changes no other.
part of proved

// If a layer only offers fallbacks for a field that has a value beneath it, the stack's field is
// what it would be without that layer, in its value, its contributors and all else.
pub proof fn fallbacks_never_change_a_value<K: FieldKey, V: Equal + Owned + Copy, Name: Owned + Copy, E>(
  beneath: [Layer<K, V, Name>],
  name: Name,
  changes: List<Change<K, V>>,
  above: [Layer<K, V, Name>],
  key: K,
  combine: pure fn(K, V, V) -> V fails E,
) {
  require beneath.size + above.size < Size.max_items(), is_only_offered(changes, key)

  claim if Layer.of(name, changes) returns offering
      and merge_all(beneath, combine) returns lower
      and lower.field(key)?.value is some(:single(_))
      and merge_all(beneath + [offering] + above, combine) returns whole
      and merge_all(beneath + above, combine) returns without {
    identical(whole.ledger(key), without.ledger(key))
  }

  if Layer.of(name, changes) returns offering
      and merge_all(beneath, combine) returns lower
      and lower.field(key)?.value is some(:single(_))
      and merge_all(beneath + [offering] + above, combine) returns whole
      and merge_all(beneath + above, combine) returns without {
    summary_is_well_formed(key, offering)
    prove summary(offering.ledger(key)).has_fallback and offering.contributors(key).size == 1
    stopped_fallback_is_ignored(key, beneath, offering, above, combine)
    summary_says_all(key, whole, without)
  }
}

// Nor does a fallback change a value that its own layer gave, or let a value beneath stop that one.
pub proof fn fallbacks_never_change_their_own_layer<K: FieldKey, V: Equal + Owned + Copy, Name: Owned + Copy>(
  name: Name,
  changes: List<Change<K, V>>,
  key: K,
  offer: V,
) {
  require changes.size < Size.max_items()

  claim if Layer.of(name, changes) returns before
      and before.field(key)?.value is not none
      and Layer.of(name, changes + [:fallback(key, offer)]) returns after {
    identical(after.ledger(key), before.ledger(key))
  }
}

// A stack's field has a value if a layer offers it a fallback, and nothing unsets it afterward.
pub proof fn offered_fields_have_values<K: FieldKey, V: Equal + Owned + Copy, Name: Owned + Copy, E>(
  beneath: [Layer<K, V, Name>],
  name: Name,
  changes: List<Change<K, V>>,
  at: Int,
  above: [Layer<K, V, Name>],
  key: K,
  combine: pure fn(K, V, V) -> V fails E,
) {
  require beneath.size + above.size < Size.max_items()
  require 0 <= at < changes.size, changes[at] is :fallback(offered, _) and offered == key
  require every change in changes[at..] { not (change is :unset(cleared) and cleared == key) }
  require every layer in above { layer.unset_by(key) is none }

  claim if Layer.of(name, changes) returns offering
      and merge_all(beneath + [offering] + above, combine) returns whole {
    whole.value(key) is not none
  }

  offer_is_given(changes, at, key)
  if Layer.of(name, changes) returns offering {
    prove offering.value(key) is not none
    value_stays(key, beneath, offering, above, combine)
  }
}
