// Skips work on a field that's about to be unset.
//
// `Layer.of` goes through changes, and `merge_all` goes through layers. In either, a field is
// *discarded* at one position if something at a later position unsets it. Both look ahead for those
// unsets, and *skip* what's costly on a discarded field: withdrawing, which reads the whole list,
// and combining, which might also fail. Anything else is quicker to do than to ask about.
//
// After a skip, the field's ledger is only a *placeholder*. Building leaves the one that it had,
// and merging takes the later layer's. What it holds is wrong, but can never be seen:
// - The unset comes before the call returns, and replaces the whole ledger without reading it. Only
//   the key's place in the order of the keys lasts, and a placeholder keeps that.
// - Until then, it can't cause a failure. A merge skips all that could fail on it. Building only
//   skips on lists, and no mistake depends on what a list holds.
//
// The claims of both calls don't mention skipping, so their proofs show that it changes no answer.
part of layers

type Lookahead<K: FieldKey> {
  // The position of the last change or layer that unsets each field.
  last_unsets: Map<K, Int>,
}

// Whether a change or layer after the one at `at` unsets the field.
fn Lookahead.is_discarded(self, key: K, at: Int) -> Bool {
  @last_unsets.get(key) is some(position) and position > at
}

// Building only skips withdrawals, so this leaves out fields that aren't lists, and unsets before
// the first withdrawal. Most layers then need no entries.
fn Lookahead.in_changes<K: FieldKey, V: Equal + Owned + Copy>(
  changes: [Change<K, V>],
) -> Lookahead<K> {
  claim foresees(result, changes)

  var last_unsets = Map<K, Int>()
  first = changes.find_where(change => change is :withdraw(_, _)) else changes.size
  for at in first..changes.size {
    if changes[at] is :unset(key) and key.merge_rule() is :append { last_unsets[key] = at }
  }

  Lookahead { last_unsets }
}

fn Lookahead.in_stack<K: FieldKey, V: Equal + Owned + Copy, Name: Owned + Copy>(
  stack: [Layer<K, V, Name>],
) -> Lookahead<K> {
  claim every key: K {
    result.last_unsets.get(key) == stack.find_last_where(layer => layer.unset_by(key) is not none)
  }

  var last_unsets = Map<K, Int>()
  for at, layer in stack {
    invariant every key: K {
      last_unsets.get(key) == stack[..at].find_last_where(other => other.unset_by(key) is not none)
    }

    spec before = last_unsets
    for key, ledger in layer.fields {
      invariant every other: K {
        last_unsets.get(other)
          == if not _rest.has(other) and layer.unset_by(other) is not none {
            some(at)
          } else {
            before.get(other)
          }
      }

      if ledger.field.unset_by is not none { last_unsets[key] = at }
    }
  }

  Lookahead { last_unsets }
}
