// How layers are grouped changes nothing, and nor does the empty layer.
part of proved

// The spec's law: any run of adjacent layers, even an empty one, can be merged ahead of time.
pub proof fn any_run_can_be_merged_first<K: FieldKey, V: Equal + Owned + Copy, Name: Owned + Copy, E>(
  stack: [Layer<K, V, Name>],
  start: Int,
  end: Int,
  key: K,
  combine: pure fn(K, V, V) -> V fails E,
  total: pure fn(K, V, V) -> V,
) {
  require 0 <= start <= end <= stack.size < Size.max_items()
  require is_associative(key, total),
    agrees_with(key, combine, total),
    can_regroup(key, stack, total)

  claim if merge_all(stack, combine) returns whole
      and merge_all(stack[start..end], combine) returns run
      and merge_all(stack[..start] + [run] + stack[end..], combine) returns grouped {
    identical(grouped.ledger(key), whole.ledger(key))
  }

  if merge_all(stack, combine) returns whole
      and merge_all(stack[start..end], combine) returns run
      and merge_all(stack[..start] + [run] + stack[end..], combine) returns grouped {
    stack_agrees(key, stack, combine, total)
    stack_agrees(key, stack[start..end], combine, total)
    stack_agrees(key, stack[..start] + [run] + stack[end..], combine, total)
    run_is_replaceable(key, stack, start, end, run, total)
    summary_says_all(key, grouped, whole)
  }
}

// Doing so doesn't change the order of the keys either.
pub proof fn any_run_keeps_the_order_of_keys<K: FieldKey, V: Equal + Owned + Copy, Name: Owned + Copy, E>(
  stack: [Layer<K, V, Name>],
  start: Int,
  end: Int,
  combine: pure fn(K, V, V) -> V fails E,
) {
  require 0 <= start <= end <= stack.size < Size.max_items()

  claim if merge_all(stack, combine) returns whole
      and merge_all(stack[start..end], combine) returns run
      and merge_all(stack[..start] + [run] + stack[end..], combine) returns grouped {
    identical(grouped.keys(), whole.keys())
  }

  if merge_all(stack[start..end], combine) returns run {
    run_keeps_mentions(stack, start, end, run)
  }
}

pub proof fn merging_is_associative<K: FieldKey, V: Equal + Owned + Copy, Name: Owned + Copy>(
  a: Layer<K, V, Name>,
  b: Layer<K, V, Name>,
  c: Layer<K, V, Name>,
  key: K,
  combine: pure fn(K, V, V) -> V,
) {
  require is_associative(key, combine), can_regroup(key, [b, c], combine)

  claim if merge(a, b, combine) returns ab
      and merge(b, c, combine) returns bc
      and merge(ab, c, combine) returns left
      and merge(a, bc, combine) returns right {
    identical(left.ledger(key), right.ledger(key))
  }

  if merge(a, b, combine) returns ab
      and merge(b, c, combine) returns bc
      and merge(ab, c, combine) returns left
      and merge(a, bc, combine) returns right {
    merge_overlays(key, a, b, combine)
    merge_overlays(key, b, c, combine)
    merge_overlays(key, ab, c, combine)
    merge_overlays(key, a, bc, combine)
    summary_is_well_formed(key, a)
    overlaying_is_associative(
      key,
      summary(a.ledger(key)),
      summary(b.ledger(key)),
      summary(c.ledger(key)),
      combine,
    )
    summary_says_all(key, left, right)
  }
}

// Putting a layer on top of a stack is one `merge`, whatever `combine` does.
pub proof fn stacking_is_merging<K: FieldKey, V: Equal + Owned + Copy, Name: Owned + Copy, E>(
  stack: [Layer<K, V, Name>],
  key: K,
  combine: pure fn(K, V, V) -> V fails E,
) {
  require stack.size > 0

  spec below = stack[..stack.size - 1]
  spec top = stack[stack.size - 1]

  claim if merge_all(below, combine) returns lower
      and merge(lower, top, combine) returns merged
      and merge_all(stack, combine) returns whole {
    identical(merged.ledger(key), whole.ledger(key))
  }

  // If either way succeeds, the other doesn't fail.
  claim if merge_all(below, combine) returns lower and merge_all(stack, combine) succeeds {
    not (merge(lower, top, combine) fails _)
  }

  claim if merge_all(below, combine) returns lower and merge(lower, top, combine) succeeds {
    not (merge_all(stack, combine) fails _)
  }

  if merge_all(below, combine) returns lower
      and merge(lower, top, combine) returns merged
      and merge_all(stack, combine) returns whole {
    merge_overlays(key, lower, top, combine)
    summary_says_all(key, merged, whole)
  }
}

// A stack can be cut anywhere, and its two parts joined by `merge`.
pub proof fn parts_can_be_merged<K: FieldKey, V: Equal + Owned + Copy, Name: Owned + Copy, E>(
  stack: [Layer<K, V, Name>],
  cut: Int,
  key: K,
  combine: pure fn(K, V, V) -> V fails E,
  total: pure fn(K, V, V) -> V,
) {
  require 0 <= cut <= stack.size
  require is_associative(key, total),
    agrees_with(key, combine, total),
    can_regroup(key, stack, total)

  claim if merge_all(stack, combine) returns whole
      and merge_all(stack[..cut], combine) returns lower
      and merge_all(stack[cut..], combine) returns upper
      and merge(lower, upper, combine) returns joined {
    identical(joined.ledger(key), whole.ledger(key))
  }

  if merge_all(stack, combine) returns whole
      and merge_all(stack[..cut], combine) returns lower
      and merge_all(stack[cut..], combine) returns upper
      and merge(lower, upper, combine) returns joined {
    stack_agrees(key, stack, combine, total)
    stack_agrees(key, stack[..cut], combine, total)
    stack_agrees(key, stack[cut..], combine, total)
    stack_splits(key, stack[..cut], stack[cut..], total)
    prove identical(stack[..cut] + stack[cut..], stack)
    merge_overlays(key, lower, upper, combine)
    overlay_agrees(key, summary(lower.ledger(key)), summary(upper.ledger(key)), combine, total)
    summary_says_all(key, joined, whole)
  }
}

pub proof fn empty_layer_changes_nothing<K: FieldKey, V: Equal + Owned + Copy, Name: Owned + Copy, E>(
  layer: Layer<K, V, Name>,
  key: K,
  combine: pure fn(K, V, V) -> V fails E,
) {
  claim if merge(Layer.empty(), layer, combine) returns merged {
    identical(merged.ledger(key), layer.ledger(key)) and identical(merged.keys(), layer.keys())
  }

  claim if merge(layer, Layer.empty(), combine) returns merged {
    identical(merged.ledger(key), layer.ledger(key)) and identical(merged.keys(), layer.keys())
  }

  // These merges can't fail, even if `combine` always does.
  claim not (merge(Layer.empty(), layer, combine) fails _)
  claim not (merge(layer, Layer.empty(), combine) fails _)

  if merge(Layer.empty(), layer, combine) returns merged {
    merge_overlays(key, Layer.empty(), layer, combine)
    nothing_is_counted(summary(layer.ledger(key)).withdrawals)
    summary_says_all(key, merged, layer)
  }
}

spec fn is_associative<K: FieldKey, V: Equal + Owned + Copy>(
  key: K,
  total: pure fn(K, V, V) -> V,
) -> Bool {
  every x: V, y: V, z: V {
    identical(total(key, total(key, x, y), z), total(key, x, total(key, y, z)))
  }
}

// Wherever `combine` succeeds, it gives what `total` does, as a checked sum does a wrapping one.
spec fn agrees_with<K: FieldKey, V: Equal + Owned + Copy, E>(
  key: K,
  combine: pure fn(K, V, V) -> V fails E,
  total: pure fn(K, V, V) -> V,
) -> Bool {
  every x: V, y: V {
    if combine(key, x, y) returns both { identical(both, total(key, x, y)) }
  }
}

// Dropping a fallback combines the entries above it afresh, so a combined field that has one can
// only be regrouped if its layers add up. The laws above show that they do, if `combine` is the
// same in every merge.
spec fn can_regroup<K: FieldKey, V: Equal + Owned + Copy, Name: Owned + Copy>(
  key: K,
  stack: [Layer<K, V, Name>],
  total: pure fn(K, V, V) -> V,
) -> Bool {
  key.merge_rule() is not :combine
    or (every layer in stack { not summary(layer.ledger(key)).has_fallback })
    or (every layer in stack { adds_up(key, summary(layer.ledger(key)), total) })
}
