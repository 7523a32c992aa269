// What a withdrawal removes, and what it counts.
import layers { Change, Field, merge }
import ./helpers/pricing { Term, Terms, add, gave_items, resolve, withdrew }

test "a withdrawal removes every equal item beneath it, and the rest keep their sources" {
  terms = resolve([
    Terms.of("standard", [:append(:fees, [50, 7, 50])]),
    Terms.of("regional", [:append(:fees, [20, 50])]),
    Terms.of("customer", [:withdraw(:fees, 50)]),
  ])

  expect terms.items(:fees) == [7, 20] and terms.contributors(:fees) == ["standard", "regional"]
  expect terms.breakdown(:fees) == [gave_items("standard", [7]), gave_items("regional", [20])]
  expect terms.withdrawals(:fees) == [withdrew("customer", 50, 3)]
  expect terms.unset_by(:fees) is none
}

test "an item that's appended afterward stays, and a merged run goes on withdrawing" {
  standard = Terms.of("standard", [:append(:fees, [50, 7])])
  regional = Terms.of("regional", [:withdraw(:fees, 50), :withdraw(:fees, 9)])
  customer = Terms.of("customer", [:append(:fees, [50, 9])])

  terms = resolve([standard, regional, customer])
  expect terms.items(:fees) == [7, 50, 9]
  expect terms.breakdown(:fees) == [gave_items("standard", [7]), gave_items("customer", [50, 9])]
  expect terms.withdrawals(:fees) == [withdrew("regional", 50, 1), withdrew("regional", 9, 0)]

  run = merge(regional, customer, add)
  expect run.items(:fees) == [50, 9]
  expect run.withdrawals(:fees) == [withdrew("regional", 50, 0), withdrew("regional", 9, 0)]
  expect merge(standard, run, add) == terms
}

test "a large count goes on growing when its run is stacked" {
  many = List.filled(100_000, 50)
  standard = Terms.of("standard", [:append(:fees, many), :append(:fees, [7])])
  regional = Terms.of("regional", [:append(:fees, many)])
  customer = Terms.of("customer", [:withdraw(:fees, 50)])

  terms = resolve([standard, regional, customer])
  expect terms.items(:fees) == [7] and terms.contributors(:fees) == ["standard"]
  expect terms.withdrawals(:fees) == [withdrew("customer", 50, 200_000)]

  run = merge(regional, customer, add)
  expect run.withdrawals(:fees) == [withdrew("customer", 50, 100_000)]
  expect merge(standard, run, add) == terms
}

test "a list that loses every item has no value, unless some layer gave an empty one" {
  stack = [
    Terms.of("standard", [:append(:fees, [50])]),
    Terms.of("regional", [:withdraw(:fees, 50)]),
    Terms.of("customer", [:withdraw(:fees, 50)]),
  ]

  terms = resolve(stack)
  expect terms.field(:fees) == Field {} and terms.items(:fees) is none
  expect terms.breakdown(:fees).is_empty() and terms.keys() == [:fees]
  expect terms.withdrawals(:fees) == [withdrew("regional", 50, 1), withdrew("customer", 50, 0)]

  based = resolve([Terms.of("base", [:append(:fees, [])])] + stack)
  expect based.items(:fees) is some([]) and based.breakdown(:fees) == [gave_items("base", [])]
}

test "a withdrawal reaches the earlier changes of its own layer" {
  standard = Terms.of("standard", [:append(:fees, [50, 7])])
  customer =
    Terms.of("customer", [:append(:fees, [50, 3]), :withdraw(:fees, 50), :append(:fees, [50])])

  terms = resolve([standard, customer])
  expect terms.items(:fees) == [7, 3, 50]
  expect terms.breakdown(:fees) == [gave_items("standard", [7]), gave_items("customer", [3, 50])]
  expect terms.withdrawals(:fees) == [withdrew("customer", 50, 2)]
  expect customer.withdrawals(:fees) == [withdrew("customer", 50, 1)]
}

test "of layers with the same name, only the one that's emptied is dropped" {
  terms = resolve([
    Terms.of("file", [:append(:fees, [1])]),
    Terms.of("file", [:append(:fees, [2])]),
    Terms.of("file", [:append(:fees, [1, 3])]),
    Terms.of("flags", [:withdraw(:fees, 1)]),
  ])

  expect terms.items(:fees) == [2, 3] and terms.contributors(:fees) == ["file", "file"]
  expect terms.breakdown(:fees) == [gave_items("file", [2]), gave_items("file", [3])]
  expect terms.withdrawals(:fees) == [withdrew("flags", 1, 2)]
}

test "a layer that withdraws all its own items isn't a contributor, even with an empty list" {
  var changes: List<Change<Term, Int>> = [:append(:fees, [50]), :withdraw(:fees, 50)]
  changes.insert(each(0..=2), :append(:fees, []))
  expect Terms.of("customer", changes).field(:fees) == Field {}

  // An unset starts it afresh.
  afresh = Terms.of("customer", changes + [:unset(:fees), :append(:fees, [])])
  expect afresh.breakdown(:fees) == [gave_items("customer", [])]
}

test "a layer that gives only an empty list is a contributor, whatever it withdraws" {
  terms = resolve([
    Terms.of("standard", [:append(:fees, [50])]),
    Terms.of("customer", [:withdraw(:fees, 50), :append(:fees, []), :withdraw(:fees, 50)]),
  ])

  expect terms.items(:fees) is some([]) and terms.contributors(:fees) == ["customer"]
}
