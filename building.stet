// Builds a layer from its changes.
part of layers

// Builds a layer by applying its changes in order.
pub fn Layer.of(name: Name, take changes: List<Change<K, V>>) -> Layer<K, V, Name>
    fails Mistake<K> {
  claim if succeeds {
    every key: K { is_record_of(old changes, name, key, result.field(key)) }
  }

  claim if succeeds {
    every key: K { has_values_given(old changes, key, result.field(key)) }
  }

  claim if succeeds {
    every key: K {
      identical(summary(result.ledger(key)).withdrawals, withdrawals_made(old changes, name, key))
    }
  }

  claim if succeeds {
    every key: K {
      summary(result.ledger(key)).has_fallback == is_only_offered(old changes, key)
    }
  }

  claim if succeeds {
    identical(result.keys(), first_mentions((old changes).map(key_of)))
  }

  // It fails just when some change is a mistake, and then reports the first.
  claim if first_mistake(old changes) is some(mistake) {
    fails problem and identical(problem, mistake)
  } else {
    succeeds
  }

  lookahead = Lookahead.in_changes(changes)
  var fields = Map<K, Ledger<V, Name>>()
  for at, change in take changes {
    invariant is_built_up_to(old changes, at, name, lookahead, fields)

    spec before = fields
    spec made = change
    proof mistake_is_first(old changes, at, name, lookahead, fields)

    match take change {
      :set(key, value) => ledger_to_set(edit fields, key).set(name, value)
      :fallback(key, value) => ledger_to_set(edit fields, key).offer(name, value)
      :append(key, items) => ledger_to_append_to(edit fields, key).append(name, items)
      :withdraw(key, item) => {
        edit ledger = ledger_to_withdraw_from(edit fields, key)
        if not lookahead.is_discarded(key, at) { ledger.withdraw(name, item) }
      }
      :unset(key) => fields[key] = Ledger { field: Field { unset_by: name } }
    }

    prove is_made(name, made, lookahead.is_discarded(key_of(made), at), before, fields) by {
      cases made
    }

    proof one_more_change(old changes, at, name, lookahead, before, fields)
  }

  proof all_are_built(old changes, name, lookahead, fields)
  Layer { fields }
}

// These three refuse a change that's a mistake, and otherwise find or add its field's ledger.
fn ledger_to_set<K: FieldKey, V: Equal + Owned + Copy, Name: Owned + Copy>(
  edit fields: Map<K, Ledger<V, Name>>,
  key: K,
) -> edit Ledger<V, Name> fails Mistake<K> {
  if key.merge_rule() is :append { fail Mistake.needs_append(key) }
  edit ledger = fields.get_or_insert(key, Ledger {})

  // There's no combining function here, and keeping either value would lose the other.
  if key.merge_rule() is :combine and ledger.field.value is not none { fail Mistake.set_twice(key) }
  ledger
}

fn ledger_to_append_to<K: FieldKey, V: Equal + Owned + Copy, Name: Owned + Copy>(
  edit fields: Map<K, Ledger<V, Name>>,
  key: K,
) -> edit Ledger<V, Name> fails Mistake<K> {
  if key.merge_rule() is not :append { fail Mistake.needs_set(key) }
  fields.get_or_insert(key, Ledger {})
}

fn ledger_to_withdraw_from<K: FieldKey, V: Equal + Owned + Copy, Name: Owned + Copy>(
  edit fields: Map<K, Ledger<V, Name>>,
  key: K,
) -> edit Ledger<V, Name> fails Mistake<K> {
  if key.merge_rule() is not :append { fail Mistake.needs_list(key) }
  fields.get_or_insert(key, Ledger {})
}
