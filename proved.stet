// The laws that relate several merges. This file is only here for its proofs, and the package's
// users can't import it.

// The code that the claims are about.
import ./layers {
  Change, Contribution, FieldKey, Layer, Ledger, Withdrawal, count_overflowed, merge, merge_all,
}

// The definitions that they're written in.
import ./layers {
  Summary, after_fallback, all_keys, first_mentions, folded, holds, is_only_offered, is_well_formed,
  joined, overlaid, recounted, stacked, summary, withdrawn_from, withdrawn_items,
}

// The lemmas that their proofs cite.
import ./layers {
  counts_are_summarized, counts_match_losses, items_left_join, items_left_twice, no_withdrawals,
  nothing_is_counted, offer_is_given, recounted_in_two_goes, recounted_in_two_parts,
  shares_left_join, shares_left_twice, summary_is_well_formed, summary_says_all,
  unwithdrawn_stays_in, withdrawn_stays_out,
}

part proofs/breakdowns, proofs/fallbacks, proofs/stacks

// The laws compare ledgers, and no reader can tell two identical ones apart.
pub proof fn a_ledger_decides_every_answer<K: FieldKey, V: Equal + Owned + Copy, Name: Owned + Copy>(
  a: Layer<K, V, Name>,
  b: Layer<K, V, Name>,
  key: K,
) {
  require identical(a.ledger(key), b.ledger(key))
  claim identical(a.field(key), b.field(key)), identical(a.withdrawals(key), b.withdrawals(key))
  claim if a.breakdown(key) returns first and b.breakdown(key) returns second {
    identical(first, second)
  }
}

pub proof fn merging_is_associative<K: FieldKey, V: Equal + Owned + Copy, Name: Owned + Copy>(
  a: Layer<K, V, Name>,
  b: Layer<K, V, Name>,
  c: Layer<K, V, Name>,
  key: K,
  combine: pure fn(K, V, V) -> V,
) {
  require is_associative(key, combine), can_regroup(key, [b, c], combine)

  claim if merge(a, b, combine) returns ab
      and merge(b, c, combine) returns bc
      and merge(ab, c, combine) returns left
      and merge(a, bc, combine) returns right {
    identical(left.ledger(key), right.ledger(key))
  }

  if merge(a, b, combine) returns ab
      and merge(b, c, combine) returns bc
      and merge(ab, c, combine) returns left
      and merge(a, bc, combine) returns right {
    merge_overlays(key, a, b, combine)
    merge_overlays(key, b, c, combine)
    merge_overlays(key, ab, c, combine)
    merge_overlays(key, a, bc, combine)
    summary_is_well_formed(key, a)
    overlaying_is_associative(
      key,
      summary(a.ledger(key)),
      summary(b.ledger(key)),
      summary(c.ledger(key)),
      combine,
    )
    summary_says_all(key, left, right)
  }
}

// The spec's law: any run of adjacent layers, even an empty one, can be merged ahead of time.
pub proof fn any_run_can_be_merged_first<K: FieldKey, V: Equal + Owned + Copy, Name: Owned + Copy, E>(
  stack: [Layer<K, V, Name>],
  start: Int,
  end: Int,
  key: K,
  combine: pure fn(K, V, V) -> V fails E,
  total: pure fn(K, V, V) -> V,
) {
  require 0 <= start <= end <= stack.size < Size.max_items()
  require is_associative(key, total),
    agrees_with(key, combine, total),
    can_regroup(key, stack, total)

  claim if merge_all(stack, combine) returns whole
      and merge_all(stack[start..end], combine) returns run
      and merge_all(stack[..start] + [run] + stack[end..], combine) returns grouped {
    identical(grouped.ledger(key), whole.ledger(key))
  }

  if merge_all(stack, combine) returns whole
      and merge_all(stack[start..end], combine) returns run
      and merge_all(stack[..start] + [run] + stack[end..], combine) returns grouped {
    stack_agrees(key, stack, combine, total)
    stack_agrees(key, stack[start..end], combine, total)
    stack_agrees(key, stack[..start] + [run] + stack[end..], combine, total)
    run_is_replaceable(key, stack, start, end, run, total)
    summary_says_all(key, grouped, whole)
  }
}

// Doing so doesn't change the order of the keys either.
pub proof fn any_run_keeps_the_order_of_keys<K: FieldKey, V: Equal + Owned + Copy, Name: Owned + Copy, E>(
  stack: [Layer<K, V, Name>],
  start: Int,
  end: Int,
  combine: pure fn(K, V, V) -> V fails E,
) {
  require 0 <= start <= end <= stack.size < Size.max_items()

  claim if merge_all(stack, combine) returns whole
      and merge_all(stack[start..end], combine) returns run
      and merge_all(stack[..start] + [run] + stack[end..], combine) returns grouped {
    identical(grouped.keys(), whole.keys())
  }

  if merge_all(stack[start..end], combine) returns run {
    run_keeps_mentions(stack, start, end, run)
  }
}

// Putting a layer on top of a stack is one `merge`, whatever `combine` does.
pub proof fn stacking_is_merging<K: FieldKey, V: Equal + Owned + Copy, Name: Owned + Copy, E>(
  stack: [Layer<K, V, Name>],
  key: K,
  combine: pure fn(K, V, V) -> V fails E,
) {
  require stack.size > 0

  spec below = stack[..stack.size - 1]
  spec top = stack[stack.size - 1]

  claim if merge_all(below, combine) returns lower
      and merge(lower, top, combine) returns merged
      and merge_all(stack, combine) returns whole {
    identical(merged.ledger(key), whole.ledger(key))
  }

  // If either way succeeds, the other doesn't fail.
  claim if merge_all(below, combine) returns lower and merge_all(stack, combine) succeeds {
    not (merge(lower, top, combine) fails _)
  }

  claim if merge_all(below, combine) returns lower and merge(lower, top, combine) succeeds {
    not (merge_all(stack, combine) fails _)
  }

  if merge_all(below, combine) returns lower
      and merge(lower, top, combine) returns merged
      and merge_all(stack, combine) returns whole {
    merge_overlays(key, lower, top, combine)
    summary_says_all(key, merged, whole)
  }
}

// A stack can be cut anywhere, and its two parts joined by `merge`.
pub proof fn parts_can_be_merged<K: FieldKey, V: Equal + Owned + Copy, Name: Owned + Copy, E>(
  stack: [Layer<K, V, Name>],
  cut: Int,
  key: K,
  combine: pure fn(K, V, V) -> V fails E,
  total: pure fn(K, V, V) -> V,
) {
  require 0 <= cut <= stack.size
  require is_associative(key, total),
    agrees_with(key, combine, total),
    can_regroup(key, stack, total)

  claim if merge_all(stack, combine) returns whole
      and merge_all(stack[..cut], combine) returns lower
      and merge_all(stack[cut..], combine) returns upper
      and merge(lower, upper, combine) returns joined {
    identical(joined.ledger(key), whole.ledger(key))
  }

  if merge_all(stack, combine) returns whole
      and merge_all(stack[..cut], combine) returns lower
      and merge_all(stack[cut..], combine) returns upper
      and merge(lower, upper, combine) returns joined {
    stack_agrees(key, stack, combine, total)
    stack_agrees(key, stack[..cut], combine, total)
    stack_agrees(key, stack[cut..], combine, total)
    stack_splits(key, stack[..cut], stack[cut..], total)
    prove identical(stack[..cut] + stack[cut..], stack)
    merge_overlays(key, lower, upper, combine)
    overlay_agrees(key, summary(lower.ledger(key)), summary(upper.ledger(key)), combine, total)
    summary_says_all(key, joined, whole)
  }
}

pub proof fn empty_layer_changes_nothing<K: FieldKey, V: Equal + Owned + Copy, Name: Owned + Copy, E>(
  layer: Layer<K, V, Name>,
  key: K,
  combine: pure fn(K, V, V) -> V fails E,
) {
  claim if merge(Layer.empty(), layer, combine) returns merged {
    identical(merged.ledger(key), layer.ledger(key)) and identical(merged.keys(), layer.keys())
  }

  claim if merge(layer, Layer.empty(), combine) returns merged {
    identical(merged.ledger(key), layer.ledger(key)) and identical(merged.keys(), layer.keys())
  }

  // These merges can't fail, even if `combine` always does.
  claim not (merge(Layer.empty(), layer, combine) fails _)
  claim not (merge(layer, Layer.empty(), combine) fails _)

  if merge(Layer.empty(), layer, combine) returns merged {
    merge_overlays(key, Layer.empty(), layer, combine)
    nothing_is_counted(summary(layer.ledger(key)).withdrawals)
    summary_says_all(key, merged, layer)
  }
}

// Once a layer unsets a field, nothing beneath it can be seen, whatever is merged over that layer
// ahead of time.
pub proof fn unset_values_never_return<K: FieldKey, V: Equal + Owned + Copy, Name: Owned + Copy>(
  beneath: Layer<K, V, Name>,
  unsetting: Layer<K, V, Name>,
  refilling: Layer<K, V, Name>,
  key: K,
  combine: pure fn(K, V, V) -> V,
) {
  require unsetting.unset_by(key) is not none

  claim if merge(unsetting, refilling, combine) returns upper
      and merge(beneath, upper, combine) returns merged {
    merged.unset_by(key) is not none and identical(merged.ledger(key), upper.ledger(key))
  }

  if merge(unsetting, refilling, combine) returns upper
      and merge(beneath, upper, combine) returns merged {
    merge_overlays(key, unsetting, refilling, combine)
    merge_overlays(key, beneath, upper, combine)
    summary_says_all(key, merged, upper)
  }
}

// Nor can it be seen in a stack of any depth: the field is the same without the layers beneath.
pub proof fn unset_hides_the_stack_beneath<K: FieldKey, V: Equal + Owned + Copy, Name: Owned + Copy, E>(
  stack: [Layer<K, V, Name>],
  at: Int,
  key: K,
  combine: pure fn(K, V, V) -> V fails E,
) {
  require 0 <= at < stack.size, stack[at].unset_by(key) is not none

  claim if merge_all(stack, combine) returns whole
      and merge_all(stack[at..], combine) returns upper {
    whole.unset_by(key) is not none and identical(whole.ledger(key), upper.ledger(key))
  }

  if merge_all(stack, combine) returns whole and merge_all(stack[at..], combine) returns upper {
    unset_restarts(key, stack, at, combine)
    summary_says_all(key, whole, upper)
  }
}

// Once a layer withdraws an item, the stack has an equal one only if that layer or a later one
// does.
pub proof fn withdrawn_items_never_return<K: FieldKey, V: Equal + Owned + Copy, Name: Owned + Copy, E>(
  stack: [Layer<K, V, Name>],
  at: Int,
  key: K,
  withdrawal: Withdrawal<V, Name>,
  combine: pure fn(K, V, V) -> V fails E,
) {
  require 0 <= at < stack.size, key.merge_rule() is :append
  require any made in stack[at].withdrawals(key) { identical(made, withdrawal) }
  require every layer in stack[at..] {
    every item in (layer.items(key) else []) { item != withdrawal.item }
  }

  claim if merge_all(stack, combine) returns whole {
    every item in (whole.items(key) else []) { item != withdrawal.item }
  }

  withdrawn_stays_out(key, stack, at, withdrawal, combine)
}

// An item is only lost if a later layer unsets the field or withdraws an equal one.
pub proof fn other_items_are_kept<K: FieldKey, V: Equal + Owned + Copy, Name: Owned + Copy, E>(
  stack: [Layer<K, V, Name>],
  at: Int,
  key: K,
  item: V,
  combine: pure fn(K, V, V) -> V fails E,
) {
  require 0 <= at < stack.size, key.merge_rule() is :append
  require holds(stack[at].items(key) else [], item)
  require every layer in stack[at + 1..] {
    layer.unset_by(key) is none and every made in layer.withdrawals(key) { item != made.item }
  }

  claim if merge_all(stack, combine) returns whole { holds(whole.items(key) else [], item) }

  unwithdrawn_stays_in(key, stack, at, item, combine)
}

// Short of an unset, a merge leaves each item in its list or counts it as removed, just once.
pub proof fn each_item_is_kept_or_counted<K: FieldKey, V: Equal + Owned + Copy, Name: Owned + Copy, E>(
  earlier: Layer<K, V, Name>,
  later: Layer<K, V, Name>,
  key: K,
  combine: pure fn(K, V, V) -> V fails E,
) {
  require key.merge_rule() is :append, later.unset_by(key) is none
  claim if merge(earlier, later, combine) returns merged {
    kept_or_counted(key, merged) == kept_or_counted(key, earlier) + kept_or_counted(key, later)
  }

  if merge(earlier, later, combine) returns merged {
    merge_overlays(key, earlier, later, combine)
    summary_is_well_formed(key, later)
    counts_match_losses(summary(earlier.ledger(key)).items, summary(later.ledger(key)).withdrawals)
    counts_are_summarized(key, earlier)
    counts_are_summarized(key, later)
    counts_are_summarized(key, merged)
  }
}

// If a layer only offers fallbacks for a field that has a value beneath it, the stack's field is
// what it would be without that layer, in its value, its contributors and all else.
pub proof fn fallbacks_never_change_a_value<K: FieldKey, V: Equal + Owned + Copy, Name: Owned + Copy, E>(
  beneath: [Layer<K, V, Name>],
  name: Name,
  changes: List<Change<K, V>>,
  above: [Layer<K, V, Name>],
  key: K,
  combine: pure fn(K, V, V) -> V fails E,
) {
  require beneath.size + above.size < Size.max_items(), is_only_offered(changes, key)

  claim if Layer.of(name, changes) returns offering
      and merge_all(beneath, combine) returns lower
      and lower.field(key)?.value is some(:single(_))
      and merge_all(beneath + [offering] + above, combine) returns whole
      and merge_all(beneath + above, combine) returns without {
    identical(whole.ledger(key), without.ledger(key))
  }

  if Layer.of(name, changes) returns offering
      and merge_all(beneath, combine) returns lower
      and lower.field(key)?.value is some(:single(_))
      and merge_all(beneath + [offering] + above, combine) returns whole
      and merge_all(beneath + above, combine) returns without {
    summary_is_well_formed(key, offering)
    prove summary(offering.ledger(key)).has_fallback and offering.contributors(key).size == 1
    stopped_fallback_is_ignored(key, beneath, offering, above, combine)
    summary_says_all(key, whole, without)
  }
}

// Nor does a fallback change a value that its own layer gave, or let a value beneath stop that one.
pub proof fn fallbacks_never_change_their_own_layer<K: FieldKey, V: Equal + Owned + Copy, Name: Owned + Copy>(
  name: Name,
  changes: List<Change<K, V>>,
  key: K,
  offer: V,
) {
  require changes.size < Size.max_items()

  claim if Layer.of(name, changes) returns before
      and before.field(key)?.value is not none
      and Layer.of(name, changes + [:fallback(key, offer)]) returns after {
    identical(after.ledger(key), before.ledger(key))
  }
}

// A stack's field has a value if a layer offers it a fallback, and nothing unsets it afterward.
pub proof fn offered_fields_have_values<K: FieldKey, V: Equal + Owned + Copy, Name: Owned + Copy, E>(
  beneath: [Layer<K, V, Name>],
  name: Name,
  changes: List<Change<K, V>>,
  at: Int,
  above: [Layer<K, V, Name>],
  key: K,
  combine: pure fn(K, V, V) -> V fails E,
) {
  require beneath.size + above.size < Size.max_items()
  require 0 <= at < changes.size, changes[at] is :fallback(offered, _) and offered == key
  require every change in changes[at..] { not (change is :unset(cleared) and cleared == key) }
  require every layer in above { layer.unset_by(key) is none }

  claim if Layer.of(name, changes) returns offering
      and merge_all(beneath + [offering] + above, combine) returns whole {
    whole.value(key) is not none
  }

  offer_is_given(changes, at, key)
  if Layer.of(name, changes) returns offering {
    prove offering.value(key) is not none
    value_stays(key, beneath, offering, above, combine)
  }
}

// A list's breakdown adds up in any layer, as `breakdown` claims. Any other field's does if there's
// at most one contributor, as in a new layer, and merging keeps it so.
pub proof fn lone_values_add_up<K: FieldKey, V: Equal + Owned + Copy, Name: Owned + Copy>(
  layer: Layer<K, V, Name>,
  key: K,
  total: pure fn(K, V, V) -> V,
) {
  require key.merge_rule() is not :append, layer.contributors(key).size <= 1
  claim adds_up(key, summary(layer.ledger(key)), total)
}

pub proof fn merged_values_add_up<K: FieldKey, V: Equal + Owned + Copy, Name: Owned + Copy, E>(
  earlier: Layer<K, V, Name>,
  later: Layer<K, V, Name>,
  key: K,
  combine: pure fn(K, V, V) -> V fails E,
  total: pure fn(K, V, V) -> V,
) {
  require key.merge_rule() is not :append,
    is_associative(key, total),
    agrees_with(key, combine, total)
  require adds_up(key, summary(earlier.ledger(key)), total),
    adds_up(key, summary(later.ledger(key)), total)
  claim if merge(earlier, later, combine) returns merged {
    adds_up(key, summary(merged.ledger(key)), total)
  }

  merge_overlays(key, earlier, later, combine)
  overlay_agrees(key, summary(earlier.ledger(key)), summary(later.ledger(key)), combine, total)
  overlay_adds_up(key, summary(earlier.ledger(key)), summary(later.ledger(key)), total)
}

pub proof fn stacked_values_add_up<K: FieldKey, V: Equal + Owned + Copy, Name: Owned + Copy, E>(
  stack: [Layer<K, V, Name>],
  key: K,
  combine: pure fn(K, V, V) -> V fails E,
  total: pure fn(K, V, V) -> V,
) {
  require key.merge_rule() is not :append,
    is_associative(key, total),
    agrees_with(key, combine, total)
  require every layer in stack { adds_up(key, summary(layer.ledger(key)), total) }
  claim if merge_all(stack, combine) returns whole {
    adds_up(key, summary(whole.ledger(key)), total)
  }

  stack_agrees(key, stack, combine, total)
  stack_adds_up(key, stack, total)
}

// Every call returns or fails, as long as the user's own functions do and no count passes the
// largest Int. These claims aren't on the calls themselves, where they'd be false in any program
// whose `combine` can overflow.
pub fn building_always_ends<K: FieldKey, V: Equal + Owned + Copy, Name: Owned + Copy>(
  name: Name,
  take changes: List<Change<K, V>>,
) -> Layer<K, V, Name> {
  claim never panics
  claim terminates

  Layer.of(name, changes)
}

pub fn itemizing_always_ends<K: FieldKey, V: Equal + Owned + Copy, Name: Owned + Copy>(
  layer: Layer<K, V, Name>,
  key: K,
) -> List<Contribution<V, Name>> {
  claim never panics
  claim terminates

  layer.breakdown(key)
}

// A merge's one panic is only reached through `Ledger.apply_withdrawals`, whose claim says when.
pub fn merging_always_ends<K: FieldKey, V: Equal + Owned + Copy, Name: Owned + Copy, E>(
  take earlier: Layer<K, V, Name>,
  later: Layer<K, V, Name>,
  combine: pure fn(K, V, V) -> V fails E,
) -> Layer<K, V, Name> fails E {
  claim never panics except [count_overflowed]
  claim never uses count_overflowed except [Ledger.apply_withdrawals, combine]
  claim terminates

  merge(earlier, later, combine)
}

pub fn stacking_always_ends<K: FieldKey, V: Equal + Owned + Copy, Name: Owned + Copy, E>(
  stack: [Layer<K, V, Name>],
  combine: pure fn(K, V, V) -> V fails E,
) -> Layer<K, V, Name> fails E {
  claim never panics except [count_overflowed]
  claim never uses count_overflowed except [Ledger.apply_withdrawals, combine]
  claim terminates

  merge_all(stack, combine)
}

// Where nothing is withdrawn, there's no exception.
pub fn merging_without_withdrawals_never_panics<K: FieldKey, V: Equal + Owned + Copy, Name: Owned + Copy, E>(
  take earlier: Layer<K, V, Name>,
  later: Layer<K, V, Name>,
  combine: pure fn(K, V, V) -> V fails E,
) -> Layer<K, V, Name> fails E {
  proved require withdraws_nothing(later)
  claim never panics

  merge(earlier, later, combine)
}

pub fn stacking_without_withdrawals_never_panics<K: FieldKey, V: Equal + Owned + Copy, Name: Owned + Copy, E>(
  stack: [Layer<K, V, Name>],
  combine: pure fn(K, V, V) -> V fails E,
) -> Layer<K, V, Name> fails E {
  proved require every layer in stack { withdraws_nothing(layer) }
  claim never panics

  merge_all(stack, combine)
}

// The prover's stand-in for any type takes equal values to be identical, which floats needn't be.
// These calls have the claims of building, merging and itemizing proved for floats too.
pub fn floats_are_covered<K: FieldKey, E>(
  take changes: List<Change<K, F64>>,
  stack: [Layer<K, F64, Int>],
  key: K,
  combine: pure fn(K, F64, F64) -> F64 fails E,
) -> List<Contribution<F64, Int>> {
  merge(merge_all(stack, combine), Layer.of(0, changes), combine).breakdown(key)
}

// The proofs that nothing panics need this in terms of ledgers. The claim says what a user sees.
spec fn withdraws_nothing<K: FieldKey, V: Equal + Owned + Copy, Name: Owned + Copy>(
  layer: Layer<K, V, Name>,
) -> Bool {
  claim result == every key: K { layer.withdrawals(key).is_empty() }

  every key: K { (layer.ledger(key)?.withdrawals else []).size == 0 }
}

spec fn kept_or_counted<K: FieldKey, V: Equal + Owned + Copy, Name: Owned + Copy>(
  key: K,
  layer: Layer<K, V, Name>,
) -> Int {
  summary(layer.ledger(key)).items.size + layer.withdrawals(key).sum(made => made.removed)
}

// The entries of a field's breakdown, combined in order, give its value.
spec fn adds_up<K: FieldKey, V: Equal + Owned + Copy, Name: Owned + Copy>(
  key: K,
  field: Summary<V, Name>,
  total: pure fn(K, V, V) -> V,
) -> Bool {
  identical(field.value, total_of(key, joined(field.breakdown), total))
}

// Dropping a fallback combines the entries above it afresh, so a combined field that has one can
// only be regrouped if its layers add up. The laws above show that they do, if `combine` is the
// same in every merge.
spec fn can_regroup<K: FieldKey, V: Equal + Owned + Copy, Name: Owned + Copy>(
  key: K,
  stack: [Layer<K, V, Name>],
  total: pure fn(K, V, V) -> V,
) -> Bool {
  key.merge_rule() is not :combine
    or (every layer in stack { not summary(layer.ledger(key)).has_fallback })
    or (every layer in stack { adds_up(key, summary(layer.ledger(key)), total) })
}

spec fn total_of<K: FieldKey, V: Equal + Owned + Copy>(
  key: K,
  values: [V],
  total: pure fn(K, V, V) -> V,
) -> V? {
  last = values.last() else return none
  if total_of(key, values[..values.size - 1], total) is some(before) {
    total(key, before, last)
  } else {
    last
  }
}

spec fn is_associative<K: FieldKey, V: Equal + Owned + Copy>(
  key: K,
  total: pure fn(K, V, V) -> V,
) -> Bool {
  every x: V, y: V, z: V {
    identical(total(key, total(key, x, y), z), total(key, x, total(key, y, z)))
  }
}

// Wherever `combine` succeeds, it gives what `total` does, as a checked sum does a wrapping one.
spec fn agrees_with<K: FieldKey, V: Equal + Owned + Copy, E>(
  key: K,
  combine: pure fn(K, V, V) -> V fails E,
  total: pure fn(K, V, V) -> V,
) -> Bool {
  every x: V, y: V {
    if combine(key, x, y) returns both { identical(both, total(key, x, y)) }
  }
}
