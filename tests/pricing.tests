// Worked examples of breakdowns and withdrawals.
import layers { Change, Field, Layer, merge, merge_all }
import ./helpers/pricing { Term, Terms, add, gave, gave_items, resolve, withdrew }

test "a replaced field is itemized by its winner, and a combined one by each layer's own value" {
  terms = resolve([
    Terms.of("standard", [:set(:price, 900), :set(:discount, 5)]),
    Terms.of("regional", [:set(:price, 850), :set(:discount, 0)]),
    Terms.of("customer", [:set(:discount, 10)]),
  ])

  expect terms.breakdown(:price) == [gave("regional", 850)]
  expect terms.value(:discount) == 15
  expect terms.breakdown(:discount)
    == [gave("standard", 5), gave("regional", 0), gave("customer", 10)]
  expect terms.breakdown(:fees).is_empty()
  expect terms.withdrawals(each(Term.all)).is_empty()
}

test "a list has one entry for each layer, even where two share a name" {
  terms = resolve([
    Terms.of("file", [:append(:fees, [1]), :append(:fees, [2])]),
    Terms.of("file", [:append(:fees, [])]),
    Terms.of("file", [:append(:fees, [3])]),
  ])

  expect terms.breakdown(:fees)
    == [gave_items("file", [1, 2]), gave_items("file", []), gave_items("file", [3])]
}

test "a withdrawal removes every equal item beneath it, and the rest keep their sources" {
  terms = resolve([
    Terms.of("standard", [:append(:fees, [50, 7, 50])]),
    Terms.of("regional", [:append(:fees, [20, 50])]),
    Terms.of("customer", [:withdraw(:fees, 50)]),
  ])

  expect terms.items(:fees) == [7, 20] and terms.contributors(:fees) == ["standard", "regional"]
  expect terms.breakdown(:fees) == [gave_items("standard", [7]), gave_items("regional", [20])]
  expect terms.withdrawals(:fees) == [withdrew("customer", 50, 3)]
  expect terms.unset_by(:fees) is none
}

test "an item that's appended afterward stays, and a merged run goes on withdrawing" {
  standard = Terms.of("standard", [:append(:fees, [50, 7])])
  regional = Terms.of("regional", [:withdraw(:fees, 50), :withdraw(:fees, 9)])
  customer = Terms.of("customer", [:append(:fees, [50, 9])])

  terms = resolve([standard, regional, customer])
  expect terms.items(:fees) == [7, 50, 9]
  expect terms.breakdown(:fees) == [gave_items("standard", [7]), gave_items("customer", [50, 9])]
  expect terms.withdrawals(:fees) == [withdrew("regional", 50, 1), withdrew("regional", 9, 0)]

  run = merge(regional, customer, add)
  expect run.items(:fees) == [50, 9]
  expect run.withdrawals(:fees) == [withdrew("regional", 50, 0), withdrew("regional", 9, 0)]
  expect merge(standard, run, add) == terms
}

test "a large count goes on growing when its run is stacked" {
  many = List.filled(100_000, 50)
  standard = Terms.of("standard", [:append(:fees, many), :append(:fees, [7])])
  regional = Terms.of("regional", [:append(:fees, many)])
  customer = Terms.of("customer", [:withdraw(:fees, 50)])

  terms = resolve([standard, regional, customer])
  expect terms.items(:fees) == [7] and terms.contributors(:fees) == ["standard"]
  expect terms.withdrawals(:fees) == [withdrew("customer", 50, 200_000)]

  run = merge(regional, customer, add)
  expect run.withdrawals(:fees) == [withdrew("customer", 50, 100_000)]
  expect merge(standard, run, add) == terms
}

test "a list that loses every item has no value, unless some layer gave an empty one" {
  stack = [
    Terms.of("standard", [:append(:fees, [50])]),
    Terms.of("regional", [:withdraw(:fees, 50)]),
    Terms.of("customer", [:withdraw(:fees, 50)]),
  ]

  terms = resolve(stack)
  expect terms.field(:fees) == Field {} and terms.items(:fees) is none
  expect terms.breakdown(:fees).is_empty() and terms.keys() == [:fees]
  expect terms.withdrawals(:fees) == [withdrew("regional", 50, 1), withdrew("customer", 50, 0)]

  based = resolve([Terms.of("base", [:append(:fees, [])])] + stack)
  expect based.items(:fees) is some([]) and based.breakdown(:fees) == [gave_items("base", [])]
}

test "a withdrawal reaches the earlier changes of its own layer" {
  standard = Terms.of("standard", [:append(:fees, [50, 7])])
  customer =
    Terms.of("customer", [:append(:fees, [50, 3]), :withdraw(:fees, 50), :append(:fees, [50])])

  terms = resolve([standard, customer])
  expect terms.items(:fees) == [7, 3, 50]
  expect terms.breakdown(:fees) == [gave_items("standard", [7]), gave_items("customer", [3, 50])]
  expect terms.withdrawals(:fees) == [withdrew("customer", 50, 2)]
  expect customer.withdrawals(:fees) == [withdrew("customer", 50, 1)]
}

test "an unset discards the withdrawals beneath it, and hides its items from those above" {
  terms = resolve([
    Terms.of("standard", [:append(:fees, [50, 7])]),
    Terms.of("regional", [:withdraw(:fees, 7)]),
    Terms.of("promo", [:unset(:fees), :append(:fees, [50, 20])]),
    Terms.of("customer", [:withdraw(:fees, 50)]),
  ])

  expect terms.items(:fees) == [20] and terms.unset_by(:fees) == "promo"
  expect terms.breakdown(:fees) == [gave_items("promo", [20])]
  expect terms.withdrawals(:fees) == [withdrew("customer", 50, 1)]
}

test "a layer that two runs share counts twice, so README.md says to stack it once" {
  standard = Terms.of("standard", [:set(:discount, 5), :append(:fees, [50])])
  regional = Terms.of("regional", [:withdraw(:fees, 50)])
  customer = Terms.of("customer", [:set(:price, 850)])
  base = merge(standard, regional, add)

  twice = resolve([base, merge(standard, customer, add)])
  expect twice.value(:discount) == 10
  expect twice.breakdown(:discount) == [gave("standard", 5), gave("standard", 5)]
  expect twice.items(:fees) == [50] and twice.contributors(:fees) == ["standard"]

  once = resolve([base, customer])
  expect once.value(:discount) == 5 and once.items(:fees) is none
}

test "a cleared list keeps its place among the keys, and other lists keep their withdrawals" {
  terms = resolve([
    Terms.of("standard", [:append(:fees, [50]), :set(:price, 900), :append(:taxes, [3, 4])]),
    Terms.of("customer", [:withdraw(:fees, 50), :withdraw(:taxes, 3)]),
    Terms.of("reset", [:unset(:fees)]),
  ])

  expect terms.keys() == [:fees, :price, :taxes] and terms.items(:fees) is none
  expect terms.items(:taxes) == [4] and terms.contributors(:taxes) == ["standard"]
  expect terms.withdrawals(:taxes) == [withdrew("customer", 3, 1)]
}

test "of layers with the same name, only the one that's emptied is dropped" {
  terms = resolve([
    Terms.of("file", [:append(:fees, [1])]),
    Terms.of("file", [:append(:fees, [2])]),
    Terms.of("file", [:append(:fees, [1, 3])]),
    Terms.of("flags", [:withdraw(:fees, 1)]),
  ])

  expect terms.items(:fees) == [2, 3] and terms.contributors(:fees) == ["file", "file"]
  expect terms.breakdown(:fees) == [gave_items("file", [2]), gave_items("file", [3])]
  expect terms.withdrawals(:fees) == [withdrew("flags", 1, 2)]
}

test "a layer that withdraws all its own items isn't a contributor, even with an empty list" {
  var changes: List<Change<Term, Int>> = [:append(:fees, [50]), :withdraw(:fees, 50)]
  changes.insert(each(0..=2), :append(:fees, []))
  expect Terms.of("customer", changes).field(:fees) == Field {}

  // An unset starts it afresh.
  afresh = Terms.of("customer", changes + [:unset(:fees), :append(:fees, [])])
  expect afresh.breakdown(:fees) == [gave_items("customer", [])]
}

test "a layer that gives only an empty list is a contributor, whatever it withdraws" {
  terms = resolve([
    Terms.of("standard", [:append(:fees, [50])]),
    Terms.of("customer", [:withdraw(:fees, 50), :append(:fees, []), :withdraw(:fees, 50)]),
  ])

  expect terms.items(:fees) is some([]) and terms.contributors(:fees) == ["customer"]
}

fn keep_later(_key: Term, _earlier: F64, later: F64) -> F64 { later }

test "floats match by their own equality" {
  nan = 0.0 / 0.0
  standard = Layer<Term, F64, Text>.of("standard", [:append(:fees, [-0.0, nan, 1.5, 0.0])])
  customer = Layer<Term, F64, Text>.of("customer", [:withdraw(:fees, 0.0), :withdraw(:fees, nan)])
  terms = merge(standard, customer, keep_later)
  expect terms.items(:fees) is some([first, second]) and first.is_nan() and second == 1.5
  expect terms.withdrawals(:fees).map(withdrawal => withdrawal.removed) == [2, 0]

  // A run that's merged ahead of time counts the same items.
  stacked =
    merge(standard, terms, keep_later).withdrawals(:fees).map(withdrawal => withdrawal.removed)
  whole = merge_all([standard, standard, customer], keep_later)
  expect stacked == [4, 0]
    and whole.withdrawals(:fees).map(withdrawal => withdrawal.removed) == [4, 0]
}

// A charge is the same one whatever its amount.
type Charge { code: Text, amount: F64 }

Charge is Equal {
  fn equals(self, other: Charge) -> Bool { @code == other.code }
}

test "so do values whose type says when two are equal" {
  charges = [Charge { code: "post", amount: 2.5 }, Charge { code: "wrap", amount: 2.5 }]
  terms = Layer<Term, Charge, Text>.of("customer", [
    :append(:fees, charges),
    :withdraw(:fees, Charge { code: "post", amount: 0.0 }),
  ])

  expect terms.items(:fees) is some([kept]) and kept.code == "wrap"
}
