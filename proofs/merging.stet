// The lemmas behind the claims of `merge` and `merge_all`.
part of layers

// Merging into a new, blank ledger is merging over a field that isn't mentioned.
proof fn blank_is_unmentioned<K: FieldKey, V: Equal + Owned + Copy, Name: Owned + Copy, E>(
  key: K,
  earlier: Ledger<V, Name>?,
  later: Ledger<V, Name>,
  merged: Ledger<V, Name>,
  combine: pure fn(K, V, V) -> V fails E,
) {
  require is_merge_of(key, some(earlier else Ledger {}), later, merged, combine)
  claim is_merge_of(key, earlier, later, merged, combine)
}

proof fn filter_one_more<K: FieldKey>(keys: [K], at: Int, is_kept: fn(K) -> Bool) {
  require 0 <= at < keys.size
  claim identical(
    keys[..at + 1].filter(is_kept),
    keys[..at].filter(is_kept) + if is_kept(keys[at]) { [keys[at]] } else { [] },
  )
}

// The three steps say what one pass of the loop does, where `below` is the layers before `at`.
proof fn success_step<K: FieldKey, V: Equal + Owned + Copy, Name: Owned + Copy, E>(
  key: K,
  stack: [Layer<K, V, Name>],
  at: Int,
  below: Layer<K, V, Name>,
  merged: Layer<K, V, Name>,
  combine: pure fn(K, V, V) -> V fails E,
) {
  require 0 <= at < stack.size
  require stack[at].unset_by(key) is not none or is_stack_of(key, stack[..at], below, combine)
  require is_merge_of(key, below.ledger(key), stack[at].ledger(key), merged.ledger(key), combine)
  claim is_stack_of(key, stack[..at + 1], merged, combine)

  no_withdrawals(summary(below.ledger(key)))
}

proof fn failure_step<K: FieldKey, V: Equal + Owned + Copy, Name: Owned + Copy, E>(
  key: K,
  stack: [Layer<K, V, Name>],
  at: Int,
  below: Layer<K, V, Name>,
  combine: pure fn(K, V, V) -> V fails E,
) {
  require 0 <= at < stack.size, not is_unset_in(stack[at + 1..], key)
  require stack[at].unset_by(key) is not none or is_stack_of(key, stack[..at], below, combine)
  claim if failure_of(key, below.field(key), stack[at].ledger(key), combine) is some(problem) {
    stacked(key, stack, combine) fails cause and identical(cause, problem)
  }

  if at < stack.size - 1 {
    failure_step(key, stack[..stack.size - 1], at, below, combine)
  }
}

proof fn keys_step<K: FieldKey, V: Equal + Owned + Copy, Name: Owned + Copy>(
  stack: [Layer<K, V, Name>],
  at: Int,
  below: Layer<K, V, Name>,
) {
  require 0 <= at < stack.size, identical(below.keys(), first_mentions(all_keys(stack[..at])))
  claim identical(
    first_mentions(all_keys(stack[..at + 1])),
    below.keys() + stack[at].keys().filter(key => below.field(key) is none),
  )

  mentions_join(all_keys(stack[..at]), stack[at].keys(), key => below.field(key) is none)
}

// A layer's keys are distinct, so each is either new or was mentioned before that layer.
proof fn mentions_join<K: FieldKey>(before: [K], keys: [K], is_new: fn(K) -> Bool) {
  require keys.all_distinct(key => key), every key: K { is_new(key) == not before.has(key) }
  claim identical(first_mentions(before + keys), first_mentions(before) + keys.filter(is_new))

  if keys.size > 0 {
    mentions_join(before, keys[..keys.size - 1], is_new)
    prove identical((before + keys)[..before.size + keys.size - 1], before + keys[..keys.size - 1])
  }
}

// The loop only keeps track of `stacked`, and the claims about the visible layers follow from that.
proof fn stack_is_explained<K: FieldKey, V: Equal + Owned + Copy, Name: Owned + Copy, E>(
  key: K,
  stack: [Layer<K, V, Name>],
  merged: Layer<K, V, Name>,
  combine: pure fn(K, V, V) -> V fails E,
) {
  require is_stack_of(key, stack, merged, combine)
  claim is_made_from(key, stack[first_visible(stack, key)..], merged)
  claim has_value_from(key, stack[first_visible(stack, key)..], merged, combine)
  claim remembers(key, stack, merged)

  summary_is_faithful(key, merged)
  no_withdrawals(summary(merged.ledger(key)))
  stacked_lists(key, stack, [], combine)
  stacked_value(key, stack, combine)
  stacked_history(key, stack, combine)
}

proof fn stacked_lists<K: FieldKey, V: Equal + Owned + Copy, Name: Owned + Copy, E>(
  key: K,
  stack: [Layer<K, V, Name>],
  withdrawn: [V],
  combine: pure fn(K, V, V) -> V fails E,
) {
  spec visible = stack[first_visible(stack, key)..]
  claim if stacked(key, stack, combine) returns field {
    identical(shares_left(field.breakdown, withdrawn), surviving_shares(key, visible, withdrawn))
      and identical(items_left(field.items, withdrawn), surviving_items(key, visible, withdrawn))
  }

  if stack.last() is some(last) {
    rest = stack[..stack.size - 1]
    own = summary(last.ledger(key))
    if hides(last, key) {
      prove own.unset_by is not none or own.value is not none
    } else if stacked(key, rest, combine) returns below {
      stacked_lists(key, rest, withdrawn_items(own.withdrawals) + withdrawn, combine)
      left = withdrawn_from(below, own.withdrawals)
      items_left_twice(below.items, withdrawn_items(own.withdrawals), withdrawn)
      shares_left_twice(below.breakdown, withdrawn_items(own.withdrawals), withdrawn)
      shares_left_join(left.breakdown, own.breakdown, withdrawn)
      stacked_has_value(key, rest, combine)
      summary_is_well_formed(key, last)
      shares_left_join(below.breakdown, after_fallback(own.breakdown), withdrawn)
      no_withdrawals(below)
    }
  }
}

proof fn stacked_has_value<K: FieldKey, V: Equal + Owned + Copy, Name: Owned + Copy, E>(
  key: K,
  stack: [Layer<K, V, Name>],
  combine: pure fn(K, V, V) -> V fails E,
) {
  claim if stacked(key, stack, combine) returns field {
    (field.value is not none) == gives_value(key, stack[first_visible(stack, key)..])
      and is_well_formed(key, field)
  }

  if stack.last() is some(last) {
    stacked_has_value(key, stack[..stack.size - 1], combine)
    summary_is_well_formed(key, last)
    if stacked(key, stack[..stack.size - 1], combine) returns below { no_withdrawals(below) }
  }
}

proof fn stacked_value<K: FieldKey, V: Equal + Owned + Copy, Name: Owned + Copy, E>(
  key: K,
  stack: [Layer<K, V, Name>],
  combine: pure fn(K, V, V) -> V fails E,
) {
  claim if stacked(key, stack, combine) returns field {
    identical(field.value, combined_value(key, stack[first_visible(stack, key)..], combine))
  }

  claim if stacked(key, stack, combine) fails _ { key.merge_rule() is not :replace }
  claim if stacked(key, stack, combine) fails problem {
    combined_value(key, stack[first_visible(stack, key)..], combine) fails cause
      and identical(cause, problem)
  }

  if stack.last() is some(last) {
    stacked_value(key, stack[..stack.size - 1], combine)
    summary_is_well_formed(key, last)
  }
}

proof fn stacked_history<K: FieldKey, V: Equal + Owned + Copy, Name: Owned + Copy, E>(
  key: K,
  stack: [Layer<K, V, Name>],
  combine: pure fn(K, V, V) -> V fails E,
) {
  claim if stacked(key, stack, combine) returns field {
    identical(field.unset_by, last_unset(stack, key))
      and is_mentioned(field) == stack.any(layer => layer.field(key) is not none)
  }

  if stack.last() is some(last) {
    stacked_history(key, stack[..stack.size - 1], combine)
    summary_is_faithful(key, last)
    stacked_has_value(key, stack[..stack.size - 1], combine)
    if stacked(key, stack[..stack.size - 1], combine) returns below { no_withdrawals(below) }
  }
}
