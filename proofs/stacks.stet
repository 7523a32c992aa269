// The lemmas behind laws/grouping.stet and laws/unsets.stet.
part of proved

// A stack that doesn't fail has the same field under `total`, so the other lemmas needn't consider
// failures.
proof fn stack_agrees<K: FieldKey, V: Equal + Owned + Copy, Name: Owned + Copy, E>(
  key: K,
  stack: [Layer<K, V, Name>],
  combine: pure fn(K, V, V) -> V fails E,
  total: pure fn(K, V, V) -> V,
) {
  require agrees_with(key, combine, total)
  claim if stacked(key, stack, combine) returns field {
    identical(field, stacked(key, stack, total))
  }

  if stack.last() is some(last) {
    rest = stack[..stack.size - 1]
    stack_agrees(key, rest, combine, total)
    overlay_agrees(key, stacked(key, rest, total), summary(last.ledger(key)), combine, total)
  }
}

proof fn overlay_agrees<K: FieldKey, V: Equal + Owned + Copy, Name: Owned + Copy, E>(
  key: K,
  below: Summary<V, Name>,
  above: Summary<V, Name>,
  combine: pure fn(K, V, V) -> V fails E,
  total: pure fn(K, V, V) -> V,
) {
  require agrees_with(key, combine, total)
  claim if overlaid(key, below, above, combine) returns field {
    identical(field, overlaid(key, below, above, total))
  }

  if below.value is some(first) {
    fold_agrees(key, first, joined(after_fallback(above.breakdown)), combine, total)
  }
}

proof fn fold_agrees<K: FieldKey, V: Equal + Owned + Copy, E>(
  key: K,
  first: V,
  values: [V],
  combine: pure fn(K, V, V) -> V fails E,
  total: pure fn(K, V, V) -> V,
) {
  require agrees_with(key, combine, total)
  claim if folded(key, first, values, combine) returns value {
    identical(value, folded(key, first, values, total))
  }

  if values.size > 0 {
    fold_agrees(key, first, values[..values.size - 1], combine, total)
  }
}

proof fn folds_join<K: FieldKey, V: Equal + Owned + Copy>(
  key: K,
  first: V,
  lower: [V],
  upper: [V],
  total: pure fn(K, V, V) -> V,
) {
  claim identical(
    folded(key, first, lower + upper, total),
    folded(key, folded(key, first, lower, total), upper, total),
  )

  if upper.size > 0 {
    folds_join(key, first, lower, upper[..upper.size - 1], total)
  }
}

// Combining values onto a first one, one at a time, is combining it with their total.
proof fn fold_is_total<K: FieldKey, V: Equal + Owned + Copy>(
  key: K,
  first: V,
  values: [V],
  total: pure fn(K, V, V) -> V,
) {
  require is_associative(key, total)
  claim identical(
    folded(key, first, values, total),
    if total_of(key, values, total) is some(sum) { total(key, first, sum) } else { first },
  )

  if values.size > 0 { fold_is_total(key, first, values[..values.size - 1], total) }
}

proof fn overlay_is_well_formed<K: FieldKey, V: Equal + Owned + Copy, Name: Owned + Copy>(
  key: K,
  below: Summary<V, Name>,
  above: Summary<V, Name>,
  total: pure fn(K, V, V) -> V,
) {
  require is_well_formed(key, below), is_well_formed(key, above)
  claim is_well_formed(key, overlaid(key, below, above, total))
}

proof fn stack_is_well_formed<K: FieldKey, V: Equal + Owned + Copy, Name: Owned + Copy>(
  key: K,
  stack: [Layer<K, V, Name>],
  total: pure fn(K, V, V) -> V,
) {
  claim is_well_formed(key, stacked(key, stack, total))
  claim if stacked(key, stack, total).has_fallback {
    any layer in stack { summary(layer.ledger(key)).has_fallback }
  }

  if stack.last() is some(last) {
    rest = stack[..stack.size - 1]
    stack_is_well_formed(key, rest, total)
    overlay_is_well_formed(key, stacked(key, rest, total), summary(last.ledger(key)), total)
  }
}

proof fn overlaying_is_associative<K: FieldKey, V: Equal + Owned + Copy, Name: Owned + Copy>(
  key: K,
  a: Summary<V, Name>,
  b: Summary<V, Name>,
  c: Summary<V, Name>,
  total: pure fn(K, V, V) -> V,
) {
  require is_associative(key, total)
  require is_well_formed(key, a), is_well_formed(key, b), is_well_formed(key, c)
  require key.merge_rule() is not :combine or not b.has_fallback or adds_up(key, c, total)
  claim identical(
    overlaid(key, overlaid(key, a, b, total), c, total),
    overlaid(key, a, overlaid(key, b, c, total), total),
  )

  if b.has_fallback or c.has_fallback {
    fallbacks_are_associative(key, a, b, c, total)
  } else {
    others_are_associative(key, a, b, c, total)
  }
}

proof fn fallbacks_are_associative<K: FieldKey, V: Equal + Owned + Copy, Name: Owned + Copy>(
  key: K,
  a: Summary<V, Name>,
  b: Summary<V, Name>,
  c: Summary<V, Name>,
  total: pure fn(K, V, V) -> V,
) {
  require is_associative(key, total), b.has_fallback or c.has_fallback
  require is_well_formed(key, a), is_well_formed(key, b), is_well_formed(key, c)
  require key.merge_rule() is not :combine or not b.has_fallback or adds_up(key, c, total)
  claim identical(
    overlaid(key, overlaid(key, a, b, total), c, total),
    overlaid(key, a, overlaid(key, b, c, total), total),
  )

  no_withdrawals(a)
  no_withdrawals(b)
  no_withdrawals(overlaid(key, a, b, total))

  // These are the entries that `b` and `c` keep over a value.
  lower = after_fallback(b.breakdown)
  upper = if c.has_fallback { after_fallback(c.breakdown) } else { c.breakdown }
  if a.value is some(first) and b.value is some(second) {
    if b.has_fallback {
      prove identical(after_fallback(b.breakdown + upper), lower + upper)
      prove identical(joined(lower + upper), joined(lower) + joined(upper))
      folds_join(key, first, joined(lower), joined(upper), total)
      fold_is_total(key, folded(key, first, joined(lower), total), joined(upper), total)
    } else {
      // The prover finds this case by itself. Both groupings combine the total of what `c` keeps.
      fold_is_total(key, second, joined(upper), total)
    }
  }
}

proof fn others_are_associative<K: FieldKey, V: Equal + Owned + Copy, Name: Owned + Copy>(
  key: K,
  a: Summary<V, Name>,
  b: Summary<V, Name>,
  c: Summary<V, Name>,
  total: pure fn(K, V, V) -> V,
) {
  require is_associative(key, total), not b.has_fallback, not c.has_fallback
  claim identical(
    overlaid(key, overlaid(key, a, b, total), c, total),
    overlaid(key, a, overlaid(key, b, c, total), total),
  )

  // These are what `b` and `c` withdraw, and what's left of `a` beneath `b`.
  first = withdrawn_items(b.withdrawals)
  second = withdrawn_items(c.withdrawals)
  left = withdrawn_from(a, b.withdrawals)
  carried = recounted(b.items, c.withdrawals)
  prove identical(withdrawn_items(b.withdrawals + carried), first + second)
  items_left_twice(a.items, first, second)
  items_left_join(left.items, b.items, second)
  shares_left_twice(a.breakdown, first, second)
  shares_left_join(left.breakdown, b.breakdown, second)
  recounted_in_two_goes(a.items, b.withdrawals, carried)
  recounted_in_two_parts(left.items, b.items, c.withdrawals)
}

// A stack's field is that of its upper part, laid over that of its lower part.
proof fn stack_splits<K: FieldKey, V: Equal + Owned + Copy, Name: Owned + Copy>(
  key: K,
  lower: [Layer<K, V, Name>],
  upper: [Layer<K, V, Name>],
  total: pure fn(K, V, V) -> V,
) {
  require is_associative(key, total), can_regroup(key, upper, total)
  claim identical(
    stacked(key, lower + upper, total),
    overlaid(key, stacked(key, lower, total), stacked(key, upper, total), total),
  )

  if upper.last() is some(last) {
    rest = upper[..upper.size - 1]
    stack_splits(key, lower, rest, total)
    stack_is_well_formed(key, lower, total)
    stack_is_well_formed(key, rest, total)
    summary_is_well_formed(key, last)
    overlaying_is_associative(
      key,
      stacked(key, lower, total),
      stacked(key, rest, total),
      summary(last.ledger(key)),
      total,
    )
  } else {
    no_withdrawals(stacked(key, lower, total))
  }
}

proof fn run_is_replaceable<K: FieldKey, V: Equal + Owned + Copy, Name: Owned + Copy>(
  key: K,
  stack: [Layer<K, V, Name>],
  start: Int,
  end: Int,
  run: Layer<K, V, Name>,
  total: pure fn(K, V, V) -> V,
) {
  require 0 <= start <= end <= stack.size,
    is_associative(key, total),
    can_regroup(key, stack, total)
  require identical(summary(run.ledger(key)), stacked(key, stack[start..end], total))
  claim identical(
    stacked(key, stack[..start] + [run] + stack[end..], total),
    stacked(key, stack, total),
  )

  stack_splits(key, stack[..start], stack[start..end], total)

  // Up to the end of the run, the two stacks have the same field.
  prove identical(stacked(key, stack[..start] + [run], total), stacked(key, stack[..end], total))

  // Both stacks lay the same upper part over that.
  stack_splits(key, stack[..start] + [run], stack[end..], total)

  // The prover finds this half by itself, but the argument needs both.
  stack_splits(key, stack[..end], stack[end..], total)
}

proof fn unset_restarts<K: FieldKey, V: Equal + Owned + Copy, Name: Owned + Copy, E>(
  key: K,
  stack: [Layer<K, V, Name>],
  at: Int,
  combine: pure fn(K, V, V) -> V fails E,
) {
  require 0 <= at < stack.size, stack[at].unset_by(key) is not none
  claim if stacked(key, stack, combine) returns whole {
    whole.unset_by is not none and identical(stacked(key, stack[at..], combine), whole)
  }

  if at < stack.size - 1 { unset_restarts(key, stack[..stack.size - 1], at, combine) }
}

proof fn merge_overlays<K: FieldKey, V: Equal + Owned + Copy, Name: Owned + Copy, E>(
  key: K,
  earlier: Layer<K, V, Name>,
  later: Layer<K, V, Name>,
  combine: pure fn(K, V, V) -> V fails E,
) {
  claim if merge(earlier, later, combine) returns merged {
    overlaid(key, summary(earlier.ledger(key)), summary(later.ledger(key)), combine) returns both
      and identical(summary(merged.ledger(key)), both)
  }

  no_withdrawals(summary(earlier.ledger(key)))
}

// Dropping the repeats from one stretch of keys doesn't move any key's first mention.
proof fn repeats_are_ignored<K: FieldKey>(before: [K], keys: [K], after: [K]) {
  decreases keys.size + after.size
  claim identical(
    first_mentions(before + first_mentions(keys) + after),
    first_mentions(before + keys + after),
  )

  if after.size > 0 {
    repeats_are_ignored(before, keys, after[..after.size - 1])
  } else if keys.size > 0 {
    repeats_are_ignored(before, keys[..keys.size - 1], after)
  }
}

proof fn run_keeps_mentions<K: FieldKey, V: Equal + Owned + Copy, Name: Owned + Copy>(
  stack: [Layer<K, V, Name>],
  start: Int,
  end: Int,
  run: Layer<K, V, Name>,
) {
  require 0 <= start <= end <= stack.size
  require identical(run.keys(), first_mentions(all_keys(stack[start..end])))
  claim identical(
    first_mentions(all_keys(stack[..start] + [run] + stack[end..])),
    first_mentions(all_keys(stack)),
  )

  before = all_keys(stack[..start])
  after = all_keys(stack[end..])
  prove identical(stack, stack[..start] + stack[start..end] + stack[end..])
  prove identical(all_keys(stack), before + all_keys(stack[start..end]) + after)
  repeats_are_ignored(before, all_keys(stack[start..end]), after)
}
