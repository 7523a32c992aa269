// The lemmas behind laws/fallbacks.stet.
part of proved

proof fn stopped_fallback_is_ignored<K: FieldKey, V: Equal + Owned + Copy, Name: Owned + Copy, E>(
  key: K,
  beneath: [Layer<K, V, Name>],
  offering: Layer<K, V, Name>,
  above: [Layer<K, V, Name>],
  combine: pure fn(K, V, V) -> V fails E,
) {
  spec own = summary(offering.ledger(key))

  require own.has_fallback and own.breakdown.size == 1 and own.unset_by is none

  claim if stacked(key, beneath, combine) returns lower
      and lower.value is not none
      and stacked(key, beneath + [offering] + above, combine) returns whole {
    stacked(key, beneath + above, combine) returns without and identical(whole, without)
  }

  if above.size > 0 {
    rest = above[..above.size - 1]
    stopped_fallback_is_ignored(key, beneath, offering, rest, combine)
    prove identical(
      (beneath + [offering] + above)[..beneath.size + above.size],
      beneath + [offering] + rest,
    )
    prove identical((beneath + above)[..beneath.size + rest.size], beneath + rest)
  }
}

proof fn value_stays<K: FieldKey, V: Equal + Owned + Copy, Name: Owned + Copy, E>(
  key: K,
  beneath: [Layer<K, V, Name>],
  giving: Layer<K, V, Name>,
  above: [Layer<K, V, Name>],
  combine: pure fn(K, V, V) -> V fails E,
) {
  require summary(giving.ledger(key)).value is not none
  require every layer in above { layer.unset_by(key) is none }
  claim if stacked(key, beneath + [giving] + above, combine) returns whole {
    whole.value is not none
  }

  if above.size > 0 {
    rest = above[..above.size - 1]
    value_stays(key, beneath, giving, rest, combine)
  }
}
