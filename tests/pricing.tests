// Worked examples of breakdowns, withdrawals and fallbacks, each tried in every grouping of its
// layers.
import layers { Change, Contribution, Field, FieldKey, Layer, Rule, Withdrawal, merge, merge_all }

table Term | rule: Rule {
  fees     | :append
  taxes    | :append
  price    | :replace
  discount | :combine
}

Term is FieldKey {
  fn merge_rule(self) -> Rule { @rule }
}

type Terms = Layer<Term, Int, Text>

fn add(_key: Term, earlier: Int, later: Int) -> Int { earlier + later }

// Merges a stack, and expects the same layer whichever neighbors are merged first.
fn resolve(stack: [Terms]) -> Terms {
  whole = merge_all(stack, add)
  var rest = copy stack
  while rest.size > 1 {
    at = each(0..rest.size - 1)
    later = rest.remove(at + 1)
    rest[at] = merge(rest[at], later, add)
    expect merge_all(rest, add) == whole
  }

  whole
}

fn gave(layer: Text, value: Int) -> Contribution<Int, Text> {
  Contribution { layer, value: :single(value) }
}

fn gave_items(layer: Text, items: List<Int>) -> Contribution<Int, Text> {
  Contribution { layer, value: :list(items) }
}

fn withdrew(layer: Text, item: Int, removed: Int) -> Withdrawal<Int, Text> {
  Withdrawal { item, layer, removed }
}

test "a replaced field is itemized by its winner, and a combined one by each layer's own value" {
  terms = resolve([
    Terms.of("standard", [:set(:price, 900), :set(:discount, 5)]),
    Terms.of("regional", [:set(:price, 850), :set(:discount, 0)]),
    Terms.of("customer", [:set(:discount, 10)]),
  ])

  expect terms.breakdown(:price) == [gave("regional", 850)]
  expect terms.value(:discount) == 15
  expect terms.breakdown(:discount)
    == [gave("standard", 5), gave("regional", 0), gave("customer", 10)]
  expect terms.breakdown(:fees).is_empty()
  expect terms.withdrawals(each(Term.all)).is_empty()
}

test "a list has one entry for each layer, even where two share a name" {
  terms = resolve([
    Terms.of("file", [:append(:fees, [1]), :append(:fees, [2])]),
    Terms.of("file", [:append(:fees, [])]),
    Terms.of("file", [:append(:fees, [3])]),
  ])

  expect terms.breakdown(:fees)
    == [gave_items("file", [1, 2]), gave_items("file", []), gave_items("file", [3])]
}

test "layers that differ only in a breakdown aren't equal" {
  one = resolve([Terms.of("a", [:set(:discount, 1)]), Terms.of("b", [:set(:discount, 2)])])
  other = resolve([Terms.of("a", [:set(:discount, 2)]), Terms.of("b", [:set(:discount, 1)])])
  expect one.field(:discount) == other.field(:discount) and one != other
}

test "a withdrawal removes every equal item beneath it, and the rest keep their sources" {
  terms = resolve([
    Terms.of("standard", [:append(:fees, [50, 7, 50])]),
    Terms.of("regional", [:append(:fees, [20, 50])]),
    Terms.of("customer", [:withdraw(:fees, 50)]),
  ])

  expect terms.items(:fees) == [7, 20] and terms.contributors(:fees) == ["standard", "regional"]
  expect terms.breakdown(:fees) == [gave_items("standard", [7]), gave_items("regional", [20])]
  expect terms.withdrawals(:fees) == [withdrew("customer", 50, 3)]
  expect terms.unset_by(:fees) is none
}

test "an item that's appended afterward stays, and a merged run goes on withdrawing" {
  standard = Terms.of("standard", [:append(:fees, [50, 7])])
  regional = Terms.of("regional", [:withdraw(:fees, 50), :withdraw(:fees, 9)])
  customer = Terms.of("customer", [:append(:fees, [50, 9])])

  terms = resolve([standard, regional, customer])
  expect terms.items(:fees) == [7, 50, 9]
  expect terms.breakdown(:fees) == [gave_items("standard", [7]), gave_items("customer", [50, 9])]
  expect terms.withdrawals(:fees) == [withdrew("regional", 50, 1), withdrew("regional", 9, 0)]

  run = merge(regional, customer, add)
  expect run.items(:fees) == [50, 9]
  expect run.withdrawals(:fees) == [withdrew("regional", 50, 0), withdrew("regional", 9, 0)]
  expect merge(standard, run, add) == terms
}

test "a large count goes on growing when its run is stacked" {
  many = List.filled(100_000, 50)
  standard = Terms.of("standard", [:append(:fees, many), :append(:fees, [7])])
  regional = Terms.of("regional", [:append(:fees, many)])
  customer = Terms.of("customer", [:withdraw(:fees, 50)])

  terms = resolve([standard, regional, customer])
  expect terms.items(:fees) == [7] and terms.contributors(:fees) == ["standard"]
  expect terms.withdrawals(:fees) == [withdrew("customer", 50, 200_000)]

  run = merge(regional, customer, add)
  expect run.withdrawals(:fees) == [withdrew("customer", 50, 100_000)]
  expect merge(standard, run, add) == terms
}

test "a list that loses every item has no value, unless some layer gave an empty one" {
  stack = [
    Terms.of("standard", [:append(:fees, [50])]),
    Terms.of("regional", [:withdraw(:fees, 50)]),
    Terms.of("customer", [:withdraw(:fees, 50)]),
  ]

  terms = resolve(stack)
  expect terms.field(:fees) == Field {} and terms.items(:fees) is none
  expect terms.breakdown(:fees).is_empty() and terms.keys() == [:fees]
  expect terms.withdrawals(:fees) == [withdrew("regional", 50, 1), withdrew("customer", 50, 0)]

  based = resolve([Terms.of("base", [:append(:fees, [])])] + stack)
  expect based.items(:fees) is some([]) and based.breakdown(:fees) == [gave_items("base", [])]
}

test "a withdrawal reaches the earlier changes of its own layer" {
  standard = Terms.of("standard", [:append(:fees, [50, 7])])
  customer =
    Terms.of("customer", [:append(:fees, [50, 3]), :withdraw(:fees, 50), :append(:fees, [50])])

  terms = resolve([standard, customer])
  expect terms.items(:fees) == [7, 3, 50]
  expect terms.breakdown(:fees) == [gave_items("standard", [7]), gave_items("customer", [3, 50])]
  expect terms.withdrawals(:fees) == [withdrew("customer", 50, 2)]
  expect customer.withdrawals(:fees) == [withdrew("customer", 50, 1)]
}

test "an unset discards the withdrawals beneath it, and hides its items from those above" {
  terms = resolve([
    Terms.of("standard", [:append(:fees, [50, 7])]),
    Terms.of("regional", [:withdraw(:fees, 7)]),
    Terms.of("promo", [:unset(:fees), :append(:fees, [50, 20])]),
    Terms.of("customer", [:withdraw(:fees, 50)]),
  ])

  expect terms.items(:fees) == [20] and terms.unset_by(:fees) == "promo"
  expect terms.breakdown(:fees) == [gave_items("promo", [20])]
  expect terms.withdrawals(:fees) == [withdrew("customer", 50, 1)]
}

test "a layer that two runs share counts twice, so README.md says to stack it once" {
  standard = Terms.of("standard", [:set(:discount, 5), :append(:fees, [50])])
  regional = Terms.of("regional", [:withdraw(:fees, 50)])
  customer = Terms.of("customer", [:set(:price, 850)])
  base = merge(standard, regional, add)

  twice = resolve([base, merge(standard, customer, add)])
  expect twice.value(:discount) == 10
  expect twice.breakdown(:discount) == [gave("standard", 5), gave("standard", 5)]
  expect twice.items(:fees) == [50] and twice.contributors(:fees) == ["standard"]

  once = resolve([base, customer])
  expect once.value(:discount) == 5 and once.items(:fees) is none
}

test "a cleared list keeps its place among the keys, and other lists keep their withdrawals" {
  terms = resolve([
    Terms.of("standard", [:append(:fees, [50]), :set(:price, 900), :append(:taxes, [3, 4])]),
    Terms.of("customer", [:withdraw(:fees, 50), :withdraw(:taxes, 3)]),
    Terms.of("reset", [:unset(:fees)]),
  ])

  expect terms.keys() == [:fees, :price, :taxes] and terms.items(:fees) is none
  expect terms.items(:taxes) == [4] and terms.contributors(:taxes) == ["standard"]
  expect terms.withdrawals(:taxes) == [withdrew("customer", 3, 1)]
}

test "of layers with the same name, only the one that's emptied is dropped" {
  terms = resolve([
    Terms.of("file", [:append(:fees, [1])]),
    Terms.of("file", [:append(:fees, [2])]),
    Terms.of("file", [:append(:fees, [1, 3])]),
    Terms.of("flags", [:withdraw(:fees, 1)]),
  ])

  expect terms.items(:fees) == [2, 3] and terms.contributors(:fees) == ["file", "file"]
  expect terms.breakdown(:fees) == [gave_items("file", [2]), gave_items("file", [3])]
  expect terms.withdrawals(:fees) == [withdrew("flags", 1, 2)]
}

test "only a list can be withdrawn from, and the first mistake is still the one reported" {
  expect Terms.of("customer", [:withdraw(:price, 900)]) fails :needs_list(:price)
  expect Terms.of("customer", [:withdraw(:discount, 5)]) fails :needs_list(:discount)
  expect Terms.of("customer", [:set(:fees, 1), :withdraw(:price, 900)]) fails :needs_append(:fees)
}

test "a layer that withdraws all its own items isn't a contributor, even with an empty list" {
  var changes: List<Change<Term, Int>> = [:append(:fees, [50]), :withdraw(:fees, 50)]
  changes.insert(each(0..=2), :append(:fees, []))
  expect Terms.of("customer", changes).field(:fees) == Field {}

  // An unset starts it afresh.
  afresh = Terms.of("customer", changes + [:unset(:fees), :append(:fees, [])])
  expect afresh.breakdown(:fees) == [gave_items("customer", [])]
}

test "a layer that gives only an empty list is a contributor, whatever it withdraws" {
  terms = resolve([
    Terms.of("standard", [:append(:fees, [50])]),
    Terms.of("customer", [:withdraw(:fees, 50), :append(:fees, []), :withdraw(:fees, 50)]),
  ])

  expect terms.items(:fees) is some([]) and terms.contributors(:fees) == ["customer"]
}

test "layers that differ only in a withdrawal aren't equal" {
  waiver = Terms.of("customer", [:withdraw(:fees, 50)])
  expect waiver != Terms.of("customer", [:withdraw(:fees, 7)])
  expect waiver != Terms.of("regional", [:withdraw(:fees, 50)])
  expect waiver != Terms.of("customer", [:append(:fees, [50]), :withdraw(:fees, 50)])
}

fn keep_later(_key: Term, _earlier: F64, later: F64) -> F64 { later }

test "floats match by their own equality" {
  nan = 0.0 / 0.0
  standard = Layer<Term, F64, Text>.of("standard", [:append(:fees, [-0.0, nan, 1.5, 0.0])])
  customer = Layer<Term, F64, Text>.of("customer", [:withdraw(:fees, 0.0), :withdraw(:fees, nan)])
  terms = merge(standard, customer, keep_later)
  expect terms.items(:fees) is some([first, second]) and first.is_nan() and second == 1.5
  expect terms.withdrawals(:fees).map(withdrawal => withdrawal.removed) == [2, 0]

  // A run that's merged ahead of time counts the same items.
  stacked =
    merge(standard, terms, keep_later).withdrawals(:fees).map(withdrawal => withdrawal.removed)
  whole = merge_all([standard, standard, customer], keep_later)
  expect stacked == [4, 0]
    and whole.withdrawals(:fees).map(withdrawal => withdrawal.removed) == [4, 0]
}

// A charge is the same one whatever its amount.
type Charge { code: Text, amount: F64 }

Charge is Equal {
  fn equals(self, other: Charge) -> Bool { @code == other.code }
}

test "so do values whose type says when two are equal" {
  charges = [Charge { code: "post", amount: 2.5 }, Charge { code: "wrap", amount: 2.5 }]
  terms = Layer<Term, Charge, Text>.of("customer", [
    :append(:fees, charges),
    :withdraw(:fees, Charge { code: "post", amount: 0.0 }),
  ])

  expect terms.items(:fees) is some([kept]) and kept.code == "wrap"
}

test "a fallback is only used if there's no value beneath it" {
  partner = Terms.of("partner", [:fallback(:price, 700)])
  terms = resolve([Terms.of("standard", [:set(:price, 900)]), partner])
  expect terms.value(:price) == 900 and terms.breakdown(:price) == [gave("standard", 900)]

  alone = resolve([partner])
  expect alone.value(:price) == 700 and alone.breakdown(:price) == [gave("partner", 700)]
}

test "the first fallback wins, until a later layer sets the field" {
  offers = [
    Terms.of("partner", [:fallback(:price, 700)]),
    Terms.of("promo", [:fallback(:price, 600)]),
  ]
  terms = resolve(offers)
  expect terms.value(:price) == 700 and terms.contributors(:price) == ["partner"]

  agreed = resolve(offers + [Terms.of("customer", [:set(:price, 650)])])
  expect agreed.value(:price) == 650 and agreed.contributors(:price) == ["customer"]
}

test "even a 0 stops a fallback" {
  terms = resolve([
    Terms.of("standard", [:set(:discount, 0)]),
    Terms.of("partner", [:fallback(:discount, 5)]),
  ])

  expect terms.value(:discount) == 0 and terms.breakdown(:discount) == [gave("standard", 0)]
}

test "later layers combine with a fallback, and their values stay if it's dropped" {
  stack = [
    Terms.of("partner", [:fallback(:discount, 5)]),
    Terms.of("customer", [:set(:discount, 10)]),
  ]

  terms = resolve(stack)
  expect terms.value(:discount) == 15
  expect terms.breakdown(:discount) == [gave("partner", 5), gave("customer", 10)]

  based = resolve([Terms.of("standard", [:set(:discount, 3)])] + stack)
  expect based.value(:discount) == 13
  expect based.breakdown(:discount) == [gave("standard", 3), gave("customer", 10)]
}

test "a fallback above an unset is used, and one beneath it is discarded" {
  partner = Terms.of("partner", [:fallback(:price, 700)])
  terms = resolve([
    Terms.of("standard", [:set(:price, 900)]),
    Terms.of("regional", [:unset(:price)]),
    partner,
  ])

  expect terms.field(:price)
    == Field { value: :single(700), contributors: ["partner"], unset_by: "regional" }

  cleared = resolve([partner, Terms.of("customer", [:unset(:price)])])
  expect cleared.field(:price) == Field { unset_by: "customer" }
}

test "a fallback looks at the earlier changes of its own layer" {
  set = Terms.of("partner", [:set(:price, 900)])
  expect set.breakdown(:price) == [gave("partner", 900)]
  expect Terms.of("partner", [:set(:price, 900), :fallback(:price, 700)]) == set
  expect Terms.of("partner", [:fallback(:price, 700), :set(:price, 900)]) == set

  twice = Terms.of("partner", [:fallback(:price, 700), :fallback(:price, 600)])
  expect twice.value(:price) == 700 and twice.contributors(:price) == ["partner"]
  expect resolve([Terms.of("standard", [:set(:price, 1)]), twice]).value(:price) == 1
}

test "a fallback is refused wherever a set would be" {
  expect Terms.of("partner", [:fallback(:fees, 50)]) fails :needs_append(:fees)

  (set, offer) = (Change<Term, Int>.set(:discount, 10), Change<Term, Int>.fallback(:discount, 5))
  expect Terms.of("partner", [set, offer]) fails :set_twice(:discount)
  expect Terms.of("partner", [offer, set]) fails :set_twice(:discount)
  expect Terms.of("partner", [offer, offer]) fails :set_twice(:discount)
  expect Terms.of("partner", [set, :unset(:discount), offer]).value(:discount) == 5
}

test "a fallback equals a set only if nothing could stop it" {
  (set, offer) = (Change<Term, Int>.set(:price, 700), Change<Term, Int>.fallback(:price, 700))
  expect Terms.of("partner", [offer]) != Terms.of("partner", [set])
  expect Terms.of("partner", [:unset(:price), offer]) == Terms.of("partner", [:unset(:price), set])
}

// Adding the last two by themselves would overflow.
test "a fallback that's used is combined just as a set would be" {
  terms = merge_all(
    [
      Terms.of("partner", [:fallback(:discount, -5)]),
      Terms.of("regional", [:set(:discount, Int.max_value())]),
      Terms.of("customer", [:set(:discount, 3)]),
    ],
    add,
  )

  expect terms.value(:discount) == Int.max_value() - 2

  based = merge(Terms.of("standard", [:set(:discount, -4)]), terms, add)
  expect based.value(:discount) == Int.max_value() - 1
}
