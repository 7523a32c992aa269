// What's unset never comes back.
part of proved

// Once a layer unsets a field, nothing beneath it can be seen, whatever is merged over that layer
// ahead of time.
pub proof fn unset_values_never_return<K: FieldKey, V: Equal + Owned + Copy, Name: Owned + Copy>(
  beneath: Layer<K, V, Name>,
  unsetting: Layer<K, V, Name>,
  refilling: Layer<K, V, Name>,
  key: K,
  combine: pure fn(K, V, V) -> V,
) {
  require unsetting.unset_by(key) is not none

  claim if merge(unsetting, refilling, combine) returns upper
      and merge(beneath, upper, combine) returns merged {
    merged.unset_by(key) is not none and identical(merged.ledger(key), upper.ledger(key))
  }

  if merge(unsetting, refilling, combine) returns upper
      and merge(beneath, upper, combine) returns merged {
    merge_overlays(key, unsetting, refilling, combine)
    merge_overlays(key, beneath, upper, combine)
    summary_says_all(key, merged, upper)
  }
}

// Nor can it be seen in a stack of any depth: the field is the same without the layers beneath.
pub proof fn unset_hides_the_stack_beneath<K: FieldKey, V: Equal + Owned + Copy, Name: Owned + Copy, E>(
  stack: [Layer<K, V, Name>],
  at: Int,
  key: K,
  combine: pure fn(K, V, V) -> V fails E,
) {
  require 0 <= at < stack.size, stack[at].unset_by(key) is not none

  claim if merge_all(stack, combine) returns whole
      and merge_all(stack[at..], combine) returns upper {
    whole.unset_by(key) is not none and identical(whole.ledger(key), upper.ledger(key))
  }

  if merge_all(stack, combine) returns whole and merge_all(stack[at..], combine) returns upper {
    unset_restarts(key, stack, at, combine)
    summary_says_all(key, whole, upper)
  }
}
