# layers
Merges layers of partial values, such as defaults, a project file and flags, later over earlier. Each field is replaced, appended to or combined, any layer can unset it, offer it a fallback or withdraw items from its list, and the result says which layers it came from and what each gave. You bring the types for keys, values and layer names. Values need `==`, but no order or hash.

Add it to a Stet project with `stet add DIR local/layers`, where DIR is this folder.

```stet
import local/layers { FieldKey, Layer, Rule, merge_all }

type Term = unit_price | fees | discount

Term is FieldKey {
  fn merge_rule(self) -> Rule {
    match self {
      :unit_price => :replace
      :fees => :append
      :discount => :combine
    }
  }
}

type Terms = Layer<Term, Int, Text>  // The types of its keys, values and layer names.

fn main() {
  standard = Terms.of("standard", [:set(:unit_price, 900), :append(:fees, [50, 7]), :set(:discount, 5)])
  regional = Terms.of("regional", [:set(:unit_price, 850), :append(:fees, [20])])
  partner = Terms.of("partner", [:fallback(:unit_price, 700)])  // Unless a price is already agreed.
  customer = Terms.of("customer", [:withdraw(:fees, 50), :set(:discount, 10)])
  terms = merge_all([standard, regional, partner, customer], (_key, earlier, later) => earlier + later)

  if terms.value(:unit_price) is some(price) {
    Console.print("{price} each, from {terms.contributors(:unit_price).join(" and ")}")
  }

  if terms.value(:discount) is some(discount) {
    Console.print("{discount} off, from {terms.contributors(:discount).join(" and ")}")
  }

  for entry in terms.breakdown(:fees) {
    if entry.value is :list(fees) { Console.print("{entry.layer} fees: {fees}") }
  }

  for waiver in terms.withdrawals(:fees) {
    Console.print("{waiver.layer} waived {waiver.item}, which removed {waiver.removed}")
  }
}
```
This prints:
```
850 each, from regional
15 off, from standard and customer
standard fees: [7]
regional fees: [20]
customer waived 50, which removed 1
```
demo/main.stet is a longer program, whose values are of several kinds.

## Rules
Your key type gives each field its rule, so layers can't disagree about it. It has to be a type that you declare, so wrap a Text in a `data` record, as under [Text keys](#text-keys). If the rules are only known at run time, put the rule in the key, as test/speed_of_large_merges.stet does, and make all your keys in one place. Two keys that differ only in their rule are separate fields, and unsetting one leaves the other.

| Rule | A layer says | The merged field has | Its contributors are |
|-|-|-|-|
| `:replace` | `:set(key, value)` | the last value | the last layer to set it |
| `:append` | `:append(key, items)` | the lists, joined in order | each layer that gave a list, unless withdrawals emptied it |
| `:combine` | `:set(key, value)` | the values, combined in order | each layer that gave a value |

`:unset(key)` discards the value, the contributors and the withdrawals beneath it. A merged layer remembers the unset even after the field is refilled, so you can merge any run of adjacent layers ahead of time, and stack the result like any other layer.

**Runs that you stack together mustn't share a layer, or it counts twice.** Names are only labels, so nothing notices or refuses that. Say that standard gives discount 5 and fee 50, and regional withdraws the fee. If you merge standard with regional, and standard with customer, and then merge those two, the discount is 10 and the waived fee is back. Put each layer in just one run instead: merge standard with regional, and then put customer alone on top. The discount is then 5, and the fee stays waived. One run can still be the base of any number of separate stacks.

`:fallback(key, value)` sets a replaced or combined field only if it has no value beneath, from an earlier layer or an earlier change of the same layer. Later layers then treat it like any other set. If there's a value beneath, even 0 or an empty text, it does nothing and its layer isn't a contributor. A field that was unset has no value, so a fallback above the unset is used. A merged run remembers its fallback: stack the run over a value, and the fallback drops out while the run's other values stay.

`:withdraw(key, item)` removes every equal item beneath it from a list, whether an earlier layer gave it or an earlier change of the same layer. The other items keep their order and their sources, and an equal item that's appended afterward stays. The item needn't be there. A layer that gave items and has none left is no longer a contributor, though one that gave only an empty list still is, and a list with no contributor has no value. A merged run carries its withdrawals, which go on removing and counting items when you stack it over other layers. Items match by `==`, so a NaN can't be withdrawn.

## Text keys
Declare the record with `data`, so that a refusal can show its key.

```stet
import local/layers { FieldKey, Layer, Rule }

data Setting { name: Text }

Setting is FieldKey {
  fn merge_rule(self) -> Rule {
    match @name {
      "fees" | "taxes" => :append
      "discount" => :combine
      else => :replace
    }
  }
}

fn main() {
  fees = Setting { name: "fees" }
  _ = Layer<Setting, Int, Text>.of("customer", [:set(fees, 50)])  // A mistake: fees is a list.
}
```
Nothing catches that refusal, so the program stops with:
```
error: Setting { name: "fees" } is a list, so it's appended to and can't be set
```
**A plain record, `type Setting { name: Text }`, hides both the field and the reason.** Stet won't log what such a record holds, so the same program prints only `error: Mistake`. So does a `data` key with a plain record inside it. `stet check` warns of both. If you need a plain record, give it a `text` method, with `Setting is Shown`.

## Calls
| Call | What it does |
|-|-|
| `Layer.of(name, changes)` | Builds a layer, applying its changes in order. It fails with a `Mistake` if a change doesn't suit its field's rule, or if a combined field is set twice with no unset between. A fallback counts as a set, used or not. |
| `Layer.empty()` | Returns the layer that says nothing. |
| `merge(earlier, later, combine)` | Merges two layers. |
| `merge_all(stack, combine)` | Merges a list of layers, earliest first. |
| `value(key)` | Returns a replaced or combined field's value, or none. It panics if the rule is `:append`. |
| `items(key)` | Returns an appended field's list, or none. It panics if the rule is anything else. |
| `contributors(key)` | Names the layers that the value came from, earliest first. |
| `unset_by(key)` | Names the last layer that unset the field, even if it has been refilled. |
| `field(key)` | Returns all of those in one record, for any rule, or none if no layer mentioned the field. |
| `breakdown(key)` | Returns a `Contribution { layer, value }` for each contributor, in the same order. The value is `:list` of the items that it has left, or `:single` of the winning value or of its own value before any combining. These are copies. |
| `withdrawals(key)` | Returns a `Withdrawal { item, layer, removed }` for each withdrawal since the last unset, in the order made. An item is counted by the first one that reached it, so `removed` is 0 for one that has gone stale. |
| `keys()` | Lists the fields that were mentioned, including those with no value, in order of first mention. |

`combine(key, earlier, later)` is only called for combined fields. It's up to you to keep it associative for each key, and to pass the same one to every merge. Adding floats isn't associative. If it fails, the merge fails with it. It's never given a value that a later layer in the same call unsets, so an unset can settle a conflict beneath it. Nor is it given a fallback that does nothing. But a run that you merge ahead of time can't know about the layers above or beneath it, and fails on its own conflicts. When a run's fallback drops out, each of its other values takes another call.

`merge_all` takes time in proportion to what the layers hold, plus a list's items and contributors for each withdrawal that stays on record, plus your `combine` calls. Those only borrow their values, so one that joins texts or lists copies all that came before, each time. In a stack of many thousands of layers, use `:append` for those.

`Layer.of` takes time in proportion to what its changes hold, plus a list's items for each withdrawal that stays on record. A withdrawal costs the same however long its list is if the same call unsets it, by a later layer of a `merge_all` or a later change of a `Layer.of`.

## What's proved
These hold for any rules, keys and names, and for any values whose `==` is true just when they're the same. Building, merging and `breakdown` are proved for floats too, but the laws aren't. The laws are in laws/, and the other claims are on the calls themselves.

**Building a layer**
- `Layer.of` fails just when a change doesn't suit its rule or a combined field is set twice, and it reports the first such change.
- Otherwise the layer has just the fields that its changes mention. Since its last unset, each holds the last value that it was set to, or else its first fallback, or the items that were appended and not then withdrawn. A list that was given items and has none left has no value.
- The layer names itself once for each field that has a value. It remembers each unset, and each withdrawal since then with the number of items that it removed.
- A field's value gives way to a value beneath just if the layer says nothing but fallbacks about that field.

**Merging**
- `merge` replaces, appends or combines each field as its rule says, later over earlier, and leaves alone a field that only one side mentions.
- The later layer's withdrawals first remove the earlier one's equal items, in order, and each adds what it removed to its count. A contributor that loses its last item is dropped.
- The later layer's fallback is dropped if the earlier one has a value. If the later layer is a merged run, its other values are then combined onto the earlier value, in order.
- `merge_all` builds each field's value, contributors and breakdown from the layers in order, starting at the last one that unset or replaced it. It leaves out what a later layer withdraws, and any fallback that has a value beneath it.
- Its result has just the fields that some layer mentions. It remembers the last unset of each, and the withdrawals since then with their counts.
- `merge` and `merge_all` fail just when `combine` fails on values that the result would have kept, and with a failure that it gave.

**Reading**
- `value`, `items`, `contributors` and `unset_by` agree with `field`.
- `breakdown` and `withdrawals` give just what building and merging are claimed to record.
- `keys` lists just the fields that `field` finds, once each, in order of first mention.

**The laws**
- Merging any run of adjacent layers ahead of time with `merge_all` changes no value, contributor, unset, breakdown or withdrawal, counts included, and not the order of the keys. Nor does any field change if you cut a stack in two and join the parts with `merge`, or regroup three layers.
- Once a stack has merged, putting a layer on top with `merge` gives the same fields as `merge_all` of the longer stack. If either way succeeds, the other doesn't fail.
- The empty layer changes no field on either side, and merging with it can't fail.
- Nothing beneath an unset comes back, in a stack of any depth, even if the field is refilled and those layers are merged first.
- Once a layer withdraws an item, a stack has an equal one only if that layer or a later one does. An item is only lost if a later layer unsets the field or withdraws an equal one.
- If a layer only offers fallbacks for a field that has a value beneath it, the stack's field is just what it would be without that layer, contributors included. Nor does a fallback change a field that its own layer has already given a value.
- A stack's field has a value if a layer offers it a fallback and nothing unsets it afterward.
- Short of an unset, `merge` keeps each item or counts it as removed: the items and the counts add up to the same total before and after.
- A breakdown names just the field's contributors, in order, and is empty just when there's no value. A list's entries join up to the list, and a lone entry is the value. A combined field's entries, combined in order, give its value: that's true of a new layer, and `merge` and `merge_all` keep it true.
- `Layer.of`, `merge`, `merge_all` and `breakdown` always finish. `Layer.of` and `breakdown` never panic, and nor do `merge` and `merge_all` where nothing is withdrawn. With withdrawals, a merge only panics if a withdrawal that it carries out would get a count above the largest Int.

**Where the proofs stop**
- The laws compare merges that succeed. One grouping may fail where another doesn't.
- Two laws need an associative `combine` that's the same in every merge: that merging ahead of time changes nothing, and that a combined field's entries give its value. Nothing checks yours. If it can fail, it has to agree with some associative function wherever it succeeds, as a checked sum does with a wrapping one.
- Regrouping three layers with `merge` alone is proved for a `combine` that can't fail.
- Finishing without a panic depends on your own code doing so: `combine`, `merge_rule`, hashing your keys, and comparing your keys and values. It also supposes that memory doesn't run out.

## What's only tested or checked
- Calling `value` on a list field, or `items` on any other, is caught at run time, by a panic. Tests cover both.
- A merge checks each withdrawal's count, and panics if it would pass the largest Int, which would take centuries of removing items. That `merge_all` doesn't count a withdrawal that it goes on to unset is only tested.
- If `combine` would fail on several fields, tests show that a merge reports the first that it meets, going through each layer's keys in order. The proof allows any of them.
- That `combine` isn't even called on a discarded value or a fallback that does nothing, where it might panic, is only tested.
- If `combine` fails on the same values however they're grouped, tests show that merging a run ahead of time, where that succeeds, doesn't change whether the stack fails.
- Values with an `equals` of their own, or that hold floats inside them, are only tested.
- The text of each `Mistake` is only tested, and so is `==` on layers. test/readme.sh checks what this page's programs print.
- So is speed. A script merges a million layers, and three layers of a million fields, and drops a fallback from a run of a million layers. It also makes 1,000 withdrawals from a list of 100,000 texts, which takes about half a second if one layer gave them, and two seconds if each came from its own.
- That a list isn't searched for a withdrawal that the same call unsets is tested on generated changes. test/speed_of_list_changes.stet also allows a second to withdraw and unset 100,000 texts, or to build a layer from three stretches of up to 100,000 appends, withdrawals or unsets.

tests/stack_model.tests also compares stacks, groupings and failures with a slow model, and tests/list_model.tests compares withdrawals and their counts with another. Both are written separately from the claims.
