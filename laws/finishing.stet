// Every call returns or fails, as long as the user's own functions do and no count passes the
// largest Int. These claims aren't on the calls themselves, where they'd be false in any program
// whose `combine` can overflow.
part of proved

pub fn building_always_ends<K: FieldKey, V: Equal + Owned + Copy, Name: Owned + Copy>(
  name: Name,
  take changes: List<Change<K, V>>,
) -> Layer<K, V, Name> {
  claim never panics
  claim terminates

  Layer.of(name, changes)
}

pub fn itemizing_always_ends<K: FieldKey, V: Equal + Owned + Copy, Name: Owned + Copy>(
  layer: Layer<K, V, Name>,
  key: K,
) -> List<Contribution<V, Name>> {
  claim never panics
  claim terminates

  layer.breakdown(key)
}

// A merge's one panic is only reached through `Ledger.apply_withdrawals`, whose claim says when.
pub fn merging_always_ends<K: FieldKey, V: Equal + Owned + Copy, Name: Owned + Copy, E>(
  take earlier: Layer<K, V, Name>,
  later: Layer<K, V, Name>,
  combine: pure fn(K, V, V) -> V fails E,
) -> Layer<K, V, Name> fails E {
  claim never panics except [count_overflowed]
  claim never uses count_overflowed except [Ledger.apply_withdrawals, combine]
  claim terminates

  merge(earlier, later, combine)
}

pub fn stacking_always_ends<K: FieldKey, V: Equal + Owned + Copy, Name: Owned + Copy, E>(
  stack: [Layer<K, V, Name>],
  combine: pure fn(K, V, V) -> V fails E,
) -> Layer<K, V, Name> fails E {
  claim never panics except [count_overflowed]
  claim never uses count_overflowed except [Ledger.apply_withdrawals, combine]
  claim terminates

  merge_all(stack, combine)
}

// Where nothing is withdrawn, there's no exception.
pub fn merging_without_withdrawals_never_panics<K: FieldKey, V: Equal + Owned + Copy, Name: Owned + Copy, E>(
  take earlier: Layer<K, V, Name>,
  later: Layer<K, V, Name>,
  combine: pure fn(K, V, V) -> V fails E,
) -> Layer<K, V, Name> fails E {
  proved require withdraws_nothing(later)
  claim never panics

  merge(earlier, later, combine)
}

pub fn stacking_without_withdrawals_never_panics<K: FieldKey, V: Equal + Owned + Copy, Name: Owned + Copy, E>(
  stack: [Layer<K, V, Name>],
  combine: pure fn(K, V, V) -> V fails E,
) -> Layer<K, V, Name> fails E {
  proved require every layer in stack { withdraws_nothing(layer) }
  claim never panics

  merge_all(stack, combine)
}

// The proofs that nothing panics need this in terms of ledgers. The claim says what a user sees.
spec fn withdraws_nothing<K: FieldKey, V: Equal + Owned + Copy, Name: Owned + Copy>(
  layer: Layer<K, V, Name>,
) -> Bool {
  claim result == every key: K { layer.withdrawals(key).is_empty() }

  every key: K { (layer.ledger(key)?.withdrawals else []).size == 0 }
}
