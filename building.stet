// Builds a layer from its changes.
part of layers

// Builds a layer by applying its changes in order.
pub fn Layer.of(name: Name, take changes: List<Change<K, V>>) -> Layer<K, V, Name>
    fails Mistake<K> {
  claim if succeeds {
    every key: K { is_record_of(old changes, name, key, result.field(key)) }
  }

  claim if succeeds {
    every key: K { has_values_given(old changes, key, result.field(key)) }
  }

  claim if succeeds {
    every key: K {
      identical(summary(result.ledger(key)).withdrawals, withdrawals_made(old changes, name, key))
    }
  }

  claim if succeeds {
    every key: K {
      summary(result.ledger(key)).has_fallback == is_only_offered(old changes, key)
    }
  }

  claim if succeeds {
    identical(result.keys(), first_mentions((old changes).map(key_of)))
  }

  // It fails just when some change is a mistake, and then reports the first.
  claim if first_mistake(old changes) is some(mistake) {
    fails problem and identical(problem, mistake)
  } else {
    succeeds
  }

  lookahead = Lookahead.in_changes(changes)
  var fields = Map<K, Ledger<V, Name>>()
  for at, change in take changes {
    invariant every key: K {
      lookahead.is_discarded(key, at - 1)
        or is_built((old changes)[..at], name, key, fields.get(key))
    }

    invariant identical(fields.keys(), first_mentions((old changes)[..at].map(key_of)))

    // A list field never holds a single value, which an append would overwrite.
    invariant every key, ledger in fields { is_balanced(key.merge_rule(), ledger) }
    invariant every _, ledger in fields { ledger.field.contributors.size <= 1 }
    invariant first_mistake((old changes)[..at]) is none

    spec before = fields
    spec made = change
    spec changed = key_of(change)
    prove if changed.merge_rule() is not :append {
      (fields.get(changed)?.field.value is not none) == is_given((old changes)[..at], changed)
    } by {
      built_is_explained((old changes)[..at], name, changed, fields.get(changed))
    }

    prove identical(
      (old changes)[..at + 1].map(key_of),
      (old changes)[..at].map(key_of) + [changed],
    )

    is_fallback = change is :fallback(_, _)
    match take change {
      :set(key, value) | :fallback(key, value) => {
        if key.merge_rule() is :append { fail Mistake.needs_append(key) }
        edit ledger = fields.get_or_insert(key, Ledger {})

        // There's no combining function here, and keeping either value would lose the other.
        if key.merge_rule() is :combine and ledger.field.value is not none {
          fail Mistake.set_twice(key)
        }

        if not is_fallback or ledger.field.value is none {
          ledger.values = [value]
          ledger.field.contributors = [name]
          ledger.field.value = :single(value)
          ledger.has_fallback = is_fallback and ledger.field.unset_by is none
        }
      }
      :append(key, items) => {
        if key.merge_rule() is not :append { fail Mistake.needs_set(key) }
        fields.get_or_insert(key, Ledger {}).add_items(name, items)
      }
      :unset(key) => fields[key] = Ledger { field: Field { unset_by: name } }
      :withdraw(key, item) => {
        if key.merge_rule() is not :append { fail Mistake.needs_list(key) }
        edit ledger = fields.get_or_insert(key, Ledger {})
        is_discarded = lookahead.is_discarded(key, at)
        if not is_discarded {
          proof lone_share_is_left(ledger, item)
          removed = ledger.remove_item(item)
          proof ledger_is_split(ledger)
          ledger.record_withdrawal(Withdrawal { item, layer: name, removed })
        }

        // Saying this here, apart from the other kinds of change, keeps the search short.
        prove is_discarded or is_after(name, made, before.get(changed) else Ledger {}, ledger)
      }
    }

    // Taking the changed field apart from the others keeps the search short.
    prove every key: K {
      key == changed or identical(fields.get(key), before.get(key))
    }

    prove lookahead.is_discarded(changed, at)
      or is_after(name, made, before.get(changed) else Ledger {}, fields[changed])
    prove every key: K {
      if not lookahead.is_discarded(key, at) {
        is_built((old changes)[..at + 1], name, key, fields.get(key))
      }
    } by {
      building_step(old changes, at, name, key, before.get(key), fields.get(key))
    }
  }

  prove every key: K {
    is_record_of(old changes, name, key, fields.get(key)?.field)
      and has_values_given(old changes, key, fields.get(key)?.field)
      and identical(summary(fields.get(key)).withdrawals, withdrawals_made(old changes, name, key))
      and summary(fields.get(key)).has_fallback == is_only_offered(old changes, key)
  } by {
    built_is_explained(old changes, name, key, fields.get(key))
  }

  Layer { fields }
}
