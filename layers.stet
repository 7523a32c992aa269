// Merges layers of partial values, such as defaults and overrides, and records which layers
// contributed to each field.
//
// This file has the public types and the methods that read a layer. `Layer.of` is in building.stet,
// and `merge` and `merge_all` are in merging.stet. Both edit fields through ledger.stet, and skip
// work with lookahead.stet. specs/ defines the terms that claims use, and proofs/ has their lemmas.
// proved.stet and laws/ have the claims that relate several calls, or say that one finishes.

pub module

part building, merging, ledger, lookahead
part specs/summary, specs/building, specs/withdrawing, specs/merging, specs/stacking
part proofs/building, proofs/ledger, proofs/merging, proofs/withdrawing

// What a later layer's value does to an earlier one's. Any field can be unset, whatever its rule.
pub type Rule = replace | append | combine

// The user's type for field keys. The rule comes from the key, and not from an argument, so layers
// that are built or merged in different places can't disagree about it.
pub trait FieldKey: Key + Copy + Owned { merge_rule(self) -> Rule uses nothing }

// One thing that a layer says. `append` and `withdraw` are for list fields, and `set` and
// `fallback` are for the others. A withdrawal removes every equal item beneath it. A fallback is a
// set that does nothing if the field has a value beneath it.
pub type Change<K, V> = set(K, V) | append(K, List<V>) | unset(K) | withdraw(K, V) | fallback(K, V)

// Why a layer's changes were refused, with the key of the first bad one.
pub type Mistake<K> = needs_append(K) | needs_set(K) | set_twice(K) | needs_list(K)

pub Mistake<K: Shown> is Shown {
  fn text(self) -> Text {
    match self {
      :needs_append(key) => "{key} is a list, so it's appended to and can't be set"
      :needs_set(key) => "{key} isn't a list, so it's set and can't be appended to"
      :set_twice(key) => "{key} is combined, so one layer can give it only one value"
      :needs_list(key) => "{key} isn't a list, so nothing can be withdrawn from it"
    }
  }
}

// A field holds a list if its rule is `append`, and a single value otherwise.
pub type Value<V> = single(V) | list(List<V>)

// A field's value, and the layers that are responsible for it.
pub data Field<V, Name> {
  // This is none if the field has no contributor, as when it was unset and hasn't been refilled.
  value: Value<V>? = none,
  // The layers that the value came from, earliest first.
  contributors: List<Name> = [],
  // The last layer that unset the field. It stays when the field is refilled, since a later merge
  // still has to discard whatever is beneath.
  unset_by: Name? = none,
}

// One entry of a breakdown: a contributor, and what it gave before any joining or combining.
pub data Contribution<V, Name> { layer: Name, value: Value<V> }

// An item that a layer withdrew from a list, and how many equal items that removed.
pub data Withdrawal<V, Name> { item: V, layer: Name, removed: Int }

// One layer, or any number of adjacent ones that have been merged.
pub type Layer<K: FieldKey, V: Equal + Owned + Copy, Name: Owned + Copy> {
  fields: Map<K, Ledger<V, Name>>,
}
  claim every key, ledger in @fields { is_sound(key.merge_rule(), ledger) }

Layer is Equal

pub fn Layer.empty() -> Layer<K, V, Name> { Layer { fields: Map() } }

// Returns none if no layer has mentioned the field.
pub fn Layer.field(self, key: K) -> read Field<V, Name>? {
  from self

  ledger = try @fields.get(key)
  ledger.field
}

// The value of a field that's replaced or combined, or none if it's unset or was never given.
pub fn Layer.value(self, key: K) -> read V? {
  from self
  require key.merge_rule() is not :append
  claim if @field(key)?.value is some(:single(value)) {
    identical(result, some(value))
  } else {
    result is none
  }

  field = try @field(key)
  if field.value is some(:single(value)) { value } else { none }
}

// The list of a field that's appended to, or none if it has no contributor.
pub fn Layer.items(self, key: K) -> [V]? {
  from self
  require key.merge_rule() is :append
  claim if @field(key)?.value is some(:list(items)) {
    identical(result, some(items))
  } else {
    result is none
  }

  field = try @field(key)
  if field.value is some(:list(items)) { items[..] } else { none }
}

// The layers that the field's value came from, earliest first. There are none if it has no value.
pub fn Layer.contributors(self, key: K) -> [Name] {
  from self
  claim identical(result, @field(key)?.contributors else [])

  field = @field(key) else return []
  field.contributors
}

// What each contributor gave, in the same order: its items for a list, the winning value for a
// replaced field, and its own value for a combined one. It's empty if the field has no value.
pub fn Layer.breakdown(self, key: K) -> List<Contribution<V, Name>> {
  // It names just the contributors, and a list's entries join up to the list.
  claim identical(names_in(result.map(share_of)), @contributors(key))
  claim every entry in result { (entry.value is :list(_)) == (key.merge_rule() is :append) }
  claim if key.merge_rule() is :append {
    identical(joined(result.map(share_of)), @items(key) else [])
  }

  // There are entries just if there's a value, and a lone entry is that value.
  claim result.is_empty() == (@field(key)?.value is none)
  claim if result.size == 1 { identical(some(result[0].value), @field(key)?.value) }

  // The claims on building and merging say what that holds.
  claim identical(result.map(share_of), summary(@ledger(key)).breakdown)

  ledger = @fields.get(key) else return []
  spec shares = shares_in(ledger)
  proof ledger_is_split(ledger)
  proof ledger_is_paired(key.merge_rule(), ledger)

  var entries = List<Contribution<V, Name>>(), start = 0
  for at, layer in ledger.field.contributors {
    invariant identical(entries.map(share_of), shares[..at])
    invariant every entry in entries { (entry.value is :list(_)) == (key.merge_rule() is :append) }
    invariant key.merge_rule() is not :append or start == joined(shares[..at]).size

    proof share_is_at(shares, at)
    if ledger.field.value is some(:list(items)) {
      end = start + ledger.sizes[at]
      entries.push(Contribution { layer, value: :list(items[start..end]) })
      start = end
    } else {
      entries.push(Contribution { layer, value: :single(ledger.values[at]) })
    }
  }

  entries
}

// The field's withdrawals since its last unset, in the order made. An item is counted by the first
// one that reached it, so a count of 0 shows a withdrawal that has nothing left to do.
pub fn Layer.withdrawals(self, key: K) -> [Withdrawal<V, Name>] {
  from self
  claim identical(result.map(tally_of), summary(@ledger(key)).withdrawals)

  ledger = @fields.get(key) else return []
  ledger.withdrawals
}

// The last layer that unset the field, whether or not it has been refilled since.
pub fn Layer.unset_by(self, key: K) -> read Name? {
  from self
  claim identical(result, @field(key)?.unset_by)

  field = try @field(key)
  try field.unset_by
}

// Every field that has been mentioned, even if it has no value, in order of first mention.
pub fn Layer.keys(self) -> List<K> {
  claim every key: K { result.has(key) == (@field(key) is not none) }
  claim result.all_distinct(key => key)

  @fields.keys()
}
