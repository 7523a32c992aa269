// Keys and values of unusual types.
import layers { FieldKey, Layer, Rule, merge, merge_all }
import ./helpers/pricing { Term, Terms, add, withdrew }

fn keep_later<K, V: Owned + Copy>(_key: K, _earlier: V, later: V) -> V { later }

test "floats match by their own equality" {
  nan = 0.0 / 0.0
  standard = Layer<Term, F64, Text>.of("standard", [:append(:fees, [-0.0, nan, 1.5, 0.0])])
  customer = Layer<Term, F64, Text>.of("customer", [:withdraw(:fees, 0.0), :withdraw(:fees, nan)])
  terms = merge(standard, customer, keep_later)
  expect terms.items(:fees) is some([first, second]) and first.is_nan() and second == 1.5
  expect terms.withdrawals(:fees).map(withdrawal => withdrawal.removed) == [2, 0]

  // A run that's merged ahead of time counts the same items.
  stacked =
    merge(standard, terms, keep_later).withdrawals(:fees).map(withdrawal => withdrawal.removed)
  whole = merge_all([standard, standard, customer], keep_later)
  expect stacked == [4, 0]
    and whole.withdrawals(:fees).map(withdrawal => withdrawal.removed) == [4, 0]
}

// A charge is the same one whatever its amount.
type Charge { code: Text, amount: F64 }

Charge is Equal {
  fn equals(self, other: Charge) -> Bool { @code == other.code }
}

test "so do values whose type says when two are equal" {
  charges = [Charge { code: "post", amount: 2.5 }, Charge { code: "wrap", amount: 2.5 }]
  terms = Layer<Term, Charge, Text>.of("customer", [
    :append(:fees, charges),
    :withdraw(:fees, Charge { code: "post", amount: 0.0 }),
  ])

  expect terms.items(:fees) is some([kept]) and kept.code == "wrap"
}

data Ruled { name: Text, rule: Rule }

Ruled is FieldKey {
  fn merge_rule(self) -> Rule { @rule }
}

test "keys that differ only in their rule are separate fields" {
  (list, other) = (Ruled { name: "fees", rule: :append }, Ruled { name: "fees", rule: :replace })
  standard = Layer<Ruled, Int, Text>.of("standard", [:append(list, [50])])
  reset = Layer<Ruled, Int, Text>.of("reset", [:unset(other)])

  terms = each(merge(standard, reset, keep_later), merge_all([standard, reset], keep_later))
  expect terms.keys() == [list, other]
  expect terms.items(list) == [50] and terms.unset_by(list) is none
  expect terms.unset_by(other) == "reset"
}

test "an optional value that's none is still a value, and stops a fallback" {
  standard = Layer<Term, Int?, Text>.of("standard", [:set(:price, none)])
  partner = Layer<Term, Int?, Text>.of("partner", [:fallback(:price, 700)])

  terms = merge(standard, partner, keep_later)
  expect terms.value(:price) is some(none) and terms.contributors(:price) == ["standard"]
}

// Its one field is a whole layer of terms.
type Contract = Layer<Ruled, Terms, Text>

fn merge_terms(_key: Ruled, earlier: Terms, later: Terms) -> Terms { merge(earlier, later, add) }

test "values can be layers, which `combine` merges" {
  key = Ruled { name: "terms", rule: :combine }
  standard = Contract.of("standard", [
    :set(key, Terms.of("standard", [:set(:price, 900), :append(:fees, [50, 7])])),
  ])

  partner = Contract.of("partner", [
    :set(key, Terms.of("partner", [:fallback(:price, 700), :withdraw(:fees, 50)])),
  ])

  customer = Contract.of("customer", [:set(key, Terms.of("customer", [:append(:fees, [50])]))])

  contract = merge_all([standard, partner, customer], merge_terms)
  expect contract.contributors(key) == ["standard", "partner", "customer"]
  expect merge(standard, merge(partner, customer, merge_terms), merge_terms) == contract

  terms = contract.value(key) else panic("the contract has no terms")
  expect terms.value(:price) == 900 and terms.contributors(:price) == ["standard"]
  expect terms.items(:fees) == [7, 50] and terms.contributors(:fees) == ["standard", "customer"]
  expect terms.withdrawals(:fees) == [withdrew("partner", 50, 1)]
}
