# layers
This package merges settings that arrive in layers, such as defaults, a project file and flags. Each layer speaks of only a few fields, and later layers go over earlier ones. The result gives each field's value, and says which layers it came from.

Add it to a Stet project with `stet add DIR local/layers`, where DIR is this folder.

## Merge some layers
Declare a type for your keys, and give each key a rule. Then build each layer with `Layer.of`, and pass them to `merge_all`, earliest first, with a function that combines two values.

```stet
import local/layers { FieldKey, Layer, Rule, merge_all }

type Term = price | fees | discount

Term is FieldKey {
  fn merge_rule(self) -> Rule {
    match self {
      :price => :replace
      :fees => :append
      :discount => :combine
    }
  }
}

type Terms = Layer<Term, Int, Text>  // The types of its keys, values and layer names.

fn main() {
  standard = Terms.of("standard", [:set(:price, 900), :append(:fees, [50, 7]), :set(:discount, 5)])
  regional = Terms.of("regional", [:set(:price, 850), :append(:fees, [20])])
  customer = Terms.of("customer", [:set(:discount, 10)])
  terms = merge_all([standard, regional, customer], (_key, earlier, later) => earlier + later)

  if terms.value(:price) is some(price) {
    Console.print("{price} each, from {terms.contributors(:price).join(" and ")}")
  }

  if terms.items(:fees) is some(fees) {
    Console.print("fees of {fees}, from {terms.contributors(:fees).join(" and ")}")
  }

  if terms.value(:discount) is some(discount) {
    Console.print("{discount} off, from {terms.contributors(:discount).join(" and ")}")
  }
}
```
This prints:
```
850 each, from regional
fees of [50, 7, 20], from standard and regional
15 off, from standard and customer
```

| Rule | A layer says | The merged field has | Its contributors are |
|-|-|-|-|
| `:replace` | `:set(key, value)` | the last value | the last layer to set it |
| `:append` | `:append(key, items)` | the lists, joined in order | each layer that gave a list, unless withdrawals emptied it |
| `:combine` | `:set(key, value)` | the values, combined in order | each layer that gave a value |

A layer can also [unset a field, offer it a fallback or withdraw an item](#unsets-fallbacks-and-withdrawals). Values need `==`, but no order or hash. demo/main.stet is a longer program, whose values are of several kinds.

## Calls
| Call | What it does |
|-|-|
| `Layer.of(name, changes)` | Builds a layer, applying its changes in order. It fails with a `Mistake` if a change doesn't suit its field's rule, or if a combined field is set twice with no unset between. A fallback counts as a set, used or not. |
| `Layer.empty()` | Returns the layer that says nothing. |
| `merge(earlier, later, combine)` | Merges two layers into one. |
| `merge_all(stack, combine)` | Merges a list of layers, earliest first. |
| `value(key)` | Returns a replaced or combined field's value, or none. **It panics if the rule is `:append`.** |
| `items(key)` | Returns an appended field's list, or none. **It panics if the rule is anything else.** |
| `contributors(key)` | Names the layers that the value came from, earliest first. |
| `unset_by(key)` | Names the last layer that unset the field, even if it has been refilled. |
| `field(key)` | Returns all of those in one record, for any rule, or none if no layer mentioned the field. |
| `breakdown(key)` | Returns a `Contribution { layer, value }` for each contributor, in order. The value is a copy of the `:list` of items that it has left, or of its own `:single` value before any combining. |
| `withdrawals(key)` | Returns a `Withdrawal { item, layer, removed }` for each withdrawal since the last unset, in the order made. An item is counted by the first one that reached it, so `removed` is 0 for one that has gone stale. |
| `keys()` | Lists the fields that were mentioned, including those with no value, in order of first mention. |

## Add layers one at a time, and walk every field
To add layers as they arrive, start from the earliest, and put each on top with `merge`. Other ways are [much slower](#costs). To walk every field, call `field` for each of `keys()`, since `value` would panic at the first list.

```stet
import local/layers { FieldKey, Layer, Rule, merge }

type Setting = compiler | include | cache

Setting is FieldKey {
  fn merge_rule(self) -> Rule { if self is :include { :append } else { :replace } }
}

type Settings = Layer<Setting, Text, Text>

fn main() {
  arriving = [
    Settings.of("defaults", [:set(:compiler, "cc"), :append(:include, ["std", "old"])]),
    Settings.of("project", [:append(:include, ["vendor"]), :withdraw(:include, "old")]),
    Settings.of("plugin", [:fallback(:compiler, "gcc"), :fallback(:cache, ".cache")]),
    Settings.of("flags", [:unset(:cache)]),
  ]

  var settings = Settings.empty()
  for layer in arriving {
    settings = merge(settings, layer, (_key, _earlier, later) => later)
  }

  for key in settings.keys() {
    match settings.field(key)?.value {
      some(:single(value)) => Console.print("{key} is {value}")
      some(:list(items)) => Console.print("{key} has {items.join(" and ")}")
      none => Console.print("{key} has no value")
    }
  }
}
```
This prints:
```
compiler is cc
include has std and vendor
cache has no value
```

## Unsets, fallbacks and withdrawals
Each of these acts on what's beneath it, which comes from earlier layers and from earlier changes of its own layer.

`:unset(key)` discards a field's value, contributors and withdrawals.

`:fallback(key, value)` sets a replaced or combined field only if it has no value, as after an unset. Later layers then treat it like any other set. Any value stops it, even 0 or an empty text, and then its layer isn't a contributor.

`:withdraw(key, item)` removes every equal item from a list, if there are any. The other items keep their order and their sources, and an equal item that's appended afterward stays. A layer that gave items and has none left is no longer a contributor, though one that gave only an empty list still is. A list with no contributor has no value. Items match by `==`, so a NaN can't be withdrawn.

## Merging ahead of time
You can merge any run of adjacent layers ahead of time, and stack the result like any other layer. The run remembers its unsets, even of fields that it refills. Its withdrawals go on removing and counting items. If it's stacked over a value, its fallback drops out and its other values stay.

**Runs that you stack together mustn't share a layer, or it counts twice.** Names are only labels, so nothing notices that. Say that standard gives discount 5 and fee 50, and regional withdraws the fee. If you merge standard with regional, and standard with customer, and then merge those two, the discount is 10 and the waived fee is back. Merge standard with regional instead, and put customer alone on top. One run can still be the base of any number of separate stacks.

## The combining function
`combine(key, earlier, later)` is only called for combined fields. **It's up to you to keep it associative for each key, and to pass the same one to every merge.** Nothing checks that, and adding floats isn't associative.

If it fails, the merge fails with it. It's never given a value that a later layer in the same call unsets, or a fallback that does nothing. But a run that's merged ahead of time can't know about the layers above or beneath it, and fails on its own conflicts. So one grouping may fail where another doesn't, as when a checked sum overflows.

## Keys
Your key type gives each field its rule, so layers can't disagree about it. If the rules are only known at run time, put the rule in the key, and make all your keys in one place. **Two keys that differ only in their rule are separate fields,** and unsetting one leaves the other.

A key has to be of a type that you declare, so wrap a Text in a record. Declare that with `data`, so that a refusal can show its key.

```stet
import local/layers { FieldKey, Layer, Rule }

data Setting { name: Text }

Setting is FieldKey {
  fn merge_rule(self) -> Rule { if @name == "fees" { :append } else { :replace } }
}

fn main() {
  fees = Setting { name: "fees" }
  _ = Layer<Setting, Int, Text>.of("customer", [:set(fees, 50)])  // A mistake: fees is a list.
}
```
Nothing catches that refusal, so the program stops with:
```
error: Setting { name: "fees" } is a list, so it's appended to and can't be set
```
**A plain record, `type Setting { name: Text }`, hides both the field and the reason.** Stet won't log what it holds, so the same program prints only `error: Mistake`. So does a `data` key with a plain record inside it. `stet check` warns of both. If you need a plain record, give it a `text` method, with `Setting is Shown`.

## Costs
`Layer.of` takes time in proportion to what its changes hold, and `merge_all` to what all its layers hold. `merge` takes time in proportion to what the later layer holds, since it edits the earlier one in place. But if you use the earlier one again, even just after catching a failure, it's copied first.

So add layers from the bottom up. For 10,000 small layers, `base = merge(base, layer, …)` in a loop took 0.03 seconds. Merging from the top down took 10 seconds, and `merge_all([base, layer], …)` in a loop took 13, because both copy all that's been merged so far each time.

Two things cost more:
- Each withdrawal reads its list's items and contributors, unless the same call goes on to unset the list. A thousand withdrawals from 100,000 texts take about half a second if one layer gave them, and two seconds if each came from its own.
- `combine` only borrows its values, so one that joins texts or lists copies all that came before, each time. In a stack of many thousands of layers, use `:append` for those. When a run's fallback drops out, each of its other values takes another call.

## What's proved
These hold for any keys, rules and names, and for any values whose `==` is true just when they're the same. The first two are proved for floats too.
- `Layer.of` refuses just the mistakes above, and reports the first. Otherwise each field's value, contributors, unset, breakdown and withdrawals are as this page describes, and so is the order of the keys.
- The same goes for the results of `merge` and `merge_all`. They fail just when `combine` fails on values that would have been kept, and with a failure that it gave.
- Merging a run ahead of time changes no field, nor how it's explained. The empty layer changes nothing on either side.
- Nothing beneath an unset comes back, and nor does a withdrawn item unless it's appended again. No other item is lost, and `merge` counts each item that it withdraws once.
- A fallback never changes a value beneath it, and a field has a value if it was offered one since its last unset.
- A breakdown names just the field's contributors, and its entries, joined or combined in order, give the value.
- Building, merging and `breakdown` always finish. They don't panic, unless a merge would take a withdrawal's count past the largest Int. That would take centuries of removing items.

The proofs have these limits:
- Where they compare merges, they only cover those that succeed.
- Merging ahead of time, and a combined field's breakdown, need an associative `combine` that's the same in every merge. If it can fail, it has to agree with an associative function wherever it succeeds, as a checked sum does with a wrapping one. Regrouping three layers with `merge` alone is only proved for one that can't fail.
- Finishing without a panic supposes that memory doesn't run out, and that your own code does so too: `combine`, `merge_rule`, and hashing or comparing your keys and values.

## What's only tested
- Values with an `equals` of their own, or that hold floats inside them, are only tested. So are `==` on layers, the text of each `Mistake`, and that `value`, `items` and a count that's too large do panic.
- Tests show that `combine` isn't even called on a value that's unset or a fallback that does nothing. They also show that a withdrawal isn't searched for or counted if the same call unsets it.
- If `combine` would fail on several fields, tests show that a merge reports the first that it meets, going through each layer's keys in order.
- If `combine` fails on the same values however they're grouped, tests show that merging a run ahead of time, where that succeeds, doesn't change whether the stack fails.
- Speed is only tested, with up to a million layers or fields, by the scripts in test/. Another of those checks what this page's programs print.

The tests also compare stacks, groupings, failures and withdrawals with two slow models, which are written separately from the claims.
