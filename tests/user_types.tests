// Keys and values of unusual types.
import layers { Layer, merge, merge_all }
import ./helpers/pricing { Term }

fn keep_later(_key: Term, _earlier: F64, later: F64) -> F64 { later }

test "floats match by their own equality" {
  nan = 0.0 / 0.0
  standard = Layer<Term, F64, Text>.of("standard", [:append(:fees, [-0.0, nan, 1.5, 0.0])])
  customer = Layer<Term, F64, Text>.of("customer", [:withdraw(:fees, 0.0), :withdraw(:fees, nan)])
  terms = merge(standard, customer, keep_later)
  expect terms.items(:fees) is some([first, second]) and first.is_nan() and second == 1.5
  expect terms.withdrawals(:fees).map(withdrawal => withdrawal.removed) == [2, 0]

  // A run that's merged ahead of time counts the same items.
  stacked =
    merge(standard, terms, keep_later).withdrawals(:fees).map(withdrawal => withdrawal.removed)
  whole = merge_all([standard, standard, customer], keep_later)
  expect stacked == [4, 0]
    and whole.withdrawals(:fees).map(withdrawal => withdrawal.removed) == [4, 0]
}

// A charge is the same one whatever its amount.
type Charge { code: Text, amount: F64 }

Charge is Equal {
  fn equals(self, other: Charge) -> Bool { @code == other.code }
}

test "so do values whose type says when two are equal" {
  charges = [Charge { code: "post", amount: 2.5 }, Charge { code: "wrap", amount: 2.5 }]
  terms = Layer<Term, Charge, Text>.of("customer", [
    :append(:fees, charges),
    :withdraw(:fees, Charge { code: "post", amount: 0.0 }),
  ])

  expect terms.items(:fees) is some([kept]) and kept.code == "wrap"
}
