// Merges two layers, or a stack of them.
//
// `stet prove` calls this file's claims on failures "empty". That's no gap. Claims are proved again
// for each program, and the note is about the scripts in test/, whose `combine` can't fail. They're
// also proved for proved.stet, where `combine` may fail in any way, and there they aren't empty.
part of layers

// Merges `later` over `earlier`. Where both have a value for a combined field, it calls
// `combine(key, earlier_value, later_value)`, which has to be associative for each key, and the
// same in every merge. It needn't be commutative. If it fails, so does the merge.
pub fn merge<K: FieldKey, V: Equal + Owned + Copy, Name: Owned + Copy, E>(
  take earlier: Layer<K, V, Name>,
  later: Layer<K, V, Name>,
  combine: pure fn(K, V, V) -> V fails E,
) -> Layer<K, V, Name> fails E {
  claim if succeeds {
    every key: K {
      is_merge_of(key, earlier.ledger(key), later.ledger(key), result.ledger(key), combine)
    }
  }

  claim if succeeds {
    identical(
      result.keys(),
      earlier.keys() + later.keys().filter(key => earlier.field(key) is none),
    )
  }

  // It fails just when values that it keeps can't be combined, and then with that failure. The top
  // of this file says why `stet prove` calls that empty.
  claim fails == any key: K {
    failure_of(key, earlier.field(key), later.ledger(key), combine) is not none
  }

  claim if fails problem {
    any key: K {
      identical(failure_of(key, earlier.field(key), later.ledger(key), combine), some(problem))
    }
  }

  merge_skipping(earlier, later, _ => false, combine)
}

// Merges a stack of layers, from the earliest to the latest. `combine` is as it is for `merge`,
// and is never given a value that a later layer unsets.
pub fn merge_all<K: FieldKey, V: Equal + Owned + Copy, Name: Owned + Copy, E>(
  stack: [Layer<K, V, Name>],
  combine: pure fn(K, V, V) -> V fails E,
) -> Layer<K, V, Name> fails E {
  // A field has the contributors, the breakdown and the items of the layers that nothing later
  // hides, less what a later layer withdraws, and any fallback that has a value beneath it.
  claim if succeeds {
    every key: K {
      is_made_from(key, stack[first_visible(stack, key)..], result)
    }
  }

  // Any other field has those values, combined in order. A replaced field has at most one.
  claim if succeeds {
    every key: K {
      has_value_from(key, stack[first_visible(stack, key)..], result, combine)
    }
  }

  // It has just the fields that some layer mentions, and remembers the last unset of each.
  claim if succeeds {
    every key: K { remembers(key, stack, result) }
  }

  claim if succeeds { identical(result.keys(), first_mentions(all_keys(stack))) }

  // It only fails on values that would have been kept. This is called empty too, for the same
  // reason as `merge`'s claim.
  claim if fails problem {
    any key: K {
      combined_value(key, stack[first_visible(stack, key)..], combine) fails cause
        and identical(cause, problem)
    }
  }

  // Each field is its layers laid over one another, from its last unset onward.
  claim if succeeds {
    every key: K { is_stack_of(key, stack, result, combine) }
  }

  claim if fails problem {
    any key: K {
      stacked(key, stack, combine) fails cause and identical(cause, problem)
    }
  }

  lookahead = Lookahead.in_stack(stack)
  var merged = Layer<K, V, Name>.empty()
  for at, layer in stack {
    invariant every key: K {
      is_unset_in(stack[at..], key) or is_stack_of(key, stack[..at], merged, combine)
    }

    invariant identical(merged.keys(), first_mentions(all_keys(stack[..at])))

    spec above = stack[at + 1..]
    proof keys_step(stack, at, merged)
    prove every key: K { lookahead.is_discarded(key, at) == is_unset_in(above, key) }

    prove every key: K {
      if not is_unset_in(above, key)
          and failure_of(key, merged.field(key), layer.ledger(key), combine) is some(problem) {
        stacked(key, stack, combine) fails cause
          and identical(cause, problem)
          and combined_value(key, stack[first_visible(stack, key)..], combine) fails same
          and identical(same, problem)
      }
    } by {
      failure_step(key, stack, at, merged, combine)
      stacked_value(key, stack, combine)
    }

    spec below = merged
    merged = merge_skipping(merged, layer, key => lookahead.is_discarded(key, at), combine)

    prove every key: K {
      if not is_unset_in(above, key) { is_stack_of(key, stack[..at + 1], merged, combine) }
    } by {
      success_step(key, stack, at, below, merged, combine)
    }
  }

  prove every key: K {
    is_made_from(key, stack[first_visible(stack, key)..], merged)
      and has_value_from(key, stack[first_visible(stack, key)..], merged, combine)
      and remembers(key, stack, merged)
  } by {
    stack_is_explained(key, stack, merged, combine)
  }

  merged
}

// Merges `later` over `earlier`, but skips a discarded field if it would be costly to merge. So any
// discarded field may be left with a placeholder, and lookahead.stet says why that's never seen.
fn merge_skipping<K: FieldKey, V: Equal + Owned + Copy, Name: Owned + Copy, E>(
  take earlier: Layer<K, V, Name>,
  later: Layer<K, V, Name>,
  is_discarded: pure fn(K) -> Bool,
  combine: pure fn(K, V, V) -> V fails E,
) -> Layer<K, V, Name> fails E {
  claim if succeeds {
    every key: K {
      is_discarded(key)
        or is_merge_of(key, earlier.ledger(key), later.ledger(key), result.ledger(key), combine)
    }
  }

  claim if succeeds {
    identical(
      result.keys(),
      earlier.keys() + later.keys().filter(key => earlier.field(key) is none),
    )
  }

  claim if succeeds {
    every key: K {
      is_discarded(key) or failure_of(key, earlier.field(key), later.ledger(key), combine) is none
    }
  }

  claim if fails problem {
    any key: K {
      not is_discarded(key)
        and identical(
          failure_of(key, earlier.field(key), later.ledger(key), combine),
          some(problem),
        )
    }
  }

  var fields = take earlier.fields
  spec var done = 0
  for key, ledger in later.fields {
    invariant done == later.fields.size - _rest.size()
    invariant every other: K {
      if _rest.has(other) {
        identical(fields.get(other), (old earlier).ledger(other))
      } else {
        is_discarded(other)
          or is_merge_of(
            other,
            (old earlier).ledger(other),
            later.ledger(other),
            fields.get(other),
            combine,
          )
      }
    }

    invariant every other: K {
      _rest.has(other)
        or is_discarded(other)
        or failure_of(other, (old earlier).field(other), later.ledger(other), combine) is none
    }

    invariant every other, kept in fields { is_sound(other.merge_rule(), kept) }
    invariant identical(
      fields.keys(),
      (old earlier).keys()
        + later.keys()[..done].filter(other => (old earlier).field(other) is none),
    )

    spec before = fields
    prove identical(before.get(key), (old earlier).ledger(key))
      and identical(later.keys()[done], key)
    proof filter_one_more(later.keys(), done, other => (old earlier).field(other) is none)

    is_costly = key.merge_rule() is :combine or not ledger.withdrawals.is_empty()
    if is_costly and is_discarded(key) {
      fields[key] = ledger  // This is only a placeholder.
    } else {
      merge_field(key, edit fields.get_or_insert(key, Ledger {}), ledger, combine)
      proof blank_is_unmentioned(key, before.get(key), ledger, fields[key], combine)
    }

    // Taking the changed field apart from the others keeps the search short.
    prove every other: K {
      other == key or identical(fields.get(other), before.get(other))
    }

    prove identical(
      fields.keys(),
      if before.has(key) { before.keys() } else { before.keys() + [key] },
    )
    spec done += 1
  }

  Layer { fields }
}

// This edits in place, so that a list isn't copied again for each layer that adds to it.
fn merge_field<K: FieldKey, V: Equal + Owned + Copy, Name: Owned + Copy, E>(
  key: K,
  edit earlier: Ledger<V, Name>,
  take later: Ledger<V, Name>,
  combine: pure fn(K, V, V) -> V fails E,
) fails E {
  proved require is_balanced(key.merge_rule(), earlier), is_sound(key.merge_rule(), later)
  claim if succeeds { is_sound(key.merge_rule(), earlier) }
  claim if succeeds { is_merge_of(key, old earlier, old later, earlier, combine) }

  spec failure = failure_of(key, (old earlier).field, old later, combine)
  claim if failure is some(cause) { fails problem and identical(problem, cause) } else { succeeds }

  if later.field.unset_by is not none {
    earlier = later
    return
  }

  earlier.apply_withdrawals(later.withdrawals)
  spec below = earlier
  spec above = later
  proof ledgers_join(key.merge_rule(), below, above)

  if later.field.value is none { return }
  if later.has_fallback and edit earlier.field.value is some(:single(value)) {
    // The later value includes the fallback, and `combine` can't be undone, so any values above the
    // fallback are combined afresh. Keeping their total ready would take calls of `combine` that an
    // ordinary set doesn't make, and those might fail.
    proof fallback_is_dropped(key.merge_rule(), below, above)
    combine_onto(key, edit value, later.values[1..], combine)
    earlier.field.contributors.extend(later.field.contributors[1..])
    earlier.values.extend(later.values[1..])
    return
  }

  if key.merge_rule() is :replace or earlier.field.value is none {
    earlier.field.value = later.field.value
    earlier.field.contributors = later.field.contributors
    earlier.sizes = later.sizes
    earlier.values = later.values
    earlier.has_fallback = later.has_fallback and earlier.field.unset_by is none
    return
  }

  earlier.field.value = match (earlier.field.value.take(), take later.field.value) {
    (some(:list(first)), some(:list(second))) => :list(first + second)
    (some(:single(first)), some(:single(second))) => :single(combine(key, first, second))
    else => panic("a field has the kind of value that its rule calls for")
  }

  earlier.field.contributors.append(later.field.contributors)
  earlier.sizes.append(later.sizes)
  earlier.values.append(later.values)
}

fn combine_onto<K: FieldKey, V: Equal + Owned + Copy, E>(
  key: K,
  edit value: V,
  values: [V],
  combine: pure fn(K, V, V) -> V fails E,
) fails E {
  claim if folded(key, old value, values, combine) fails cause {
    fails problem and identical(problem, cause)
  } else {
    succeeds and identical(value, folded(key, old value, values, combine))
  }

  for at, own in values {
    invariant folded(key, old value, values[..at], combine) returns so_far
      and identical(value, so_far)

    value = combine(key, value, own)
  }
}
