// Times long stretches of appends, withdrawals and unsets on one list. Each case takes a moment if
// its cost is in proportion to its size, and many seconds if not.
import layers { Change, Field, FieldKey, Layer, Rule, Withdrawal, merge_all }
import ./helpers/timing { expect_within }

const size = 100_000
const limit = 1s

// Only fees is used, but the prover's search runs out on a key with just one case.
table Term | rule: Rule {
  fees     | :append
  price    | :replace
  discount | :combine
}

Term is FieldKey {
  fn merge_rule(self) -> Rule { @rule }
}

type Terms = Layer<Term, Text, Text>
type Changes = List<Change<Term, Text>>

fn keep_later(_key: Term, _earlier: Text, later: Text) -> Text { later }

fn clears_withdrawn_list() {
  fees = List.filled_by(size, number => "fee{number}")
  waivers: Changes = fees.map(fee => :withdraw(:fees, fee))
  standard = Terms.of("standard", [:append(:fees, fees)])
  above = [
    Terms.of("reset", [:unset(:fees)]),
    Terms.of("promo", [:append(:fees, ["fee1", "fee2", "fee1"])]),
    Terms.of("waiver", [:withdraw(:fees, "fee1")]),
  ]

  expect_within(limit, "clearing a withdrawn list in one layer", () => {
    terms = Terms.of("reset", [:append(:fees, fees)] + waivers + [:unset(:fees)])
    terms == above[0]
  })

  for per_layer in [size, 1] {
    beneath = [standard] + waivers.chunks(per_layer).map(changes => Terms.of("customer", changes))
    cleared = beneath + above[..1]
    expect_within(limit, "clearing a withdrawn list", () => {
      terms = merge_all(cleared, keep_later)
      terms.field(:fees) == Field { unset_by: "reset" } and terms.withdrawals(:fees).is_empty()
    })

    for refilled in [beneath + above, beneath + [merge_all(above, keep_later)]] {
      expect_within(limit, "refilling a cleared list", () => {
        terms = merge_all(refilled, keep_later)
        terms.field(:fees)
            == Field { value: :list(["fee2"]), contributors: ["promo"], unset_by: "reset" }
          and terms.withdrawals(:fees) == [Withdrawal { item: "fee1", layer: "waiver", removed: 2 }]
      })
    }
  }
}

fn appends_after_stale_withdrawals() {
  stale: Changes = List.filled_by(size, number => :withdraw(:fees, "fee{number}"))
  empty: Changes = List.filled(size, :append(:fees, []))
  emptied = stale + [:append(:fees, ["50"]), :withdraw(:fees, "50")] + empty

  expect_within(limit, "appending nothing to an emptied list", () => {
    terms = Terms.of("customer", emptied)
    terms.field(:fees) == Field {}
      and terms.withdrawals(:fees).map(made => made.removed) == List.filled(size, 0) + [1]
  })

  expect_within(limit, "refilling an emptied list", () => {
    terms = Terms.of("customer", emptied + [:append(:fees, ["7"])])
    terms.field(:fees) == Field { value: :list(["7"]), contributors: ["customer"] }
  })

  expect_within(limit, "giving only an empty list", () => {
    terms = Terms.of("customer", stale + empty)
    terms.field(:fees) == Field { value: :list([]), contributors: ["customer"] }
  })
}

// A stretch of changes to one list. All but `waive_one` are long.
type Stretch = append_items | append_nothing | withdraw_stale | waive_one | waive_many | unset

fn changes_in(stretch: Stretch) -> Changes {
  List.filled_by(if stretch is :waive_one { 2 } else { size }, at => match stretch {
    :append_items => :append(:fees, ["kept"])
    :append_nothing => :append(:fees, [])
    :withdraw_stale => :withdraw(:fees, "absent")
    :waive_one | :waive_many if at % 2 == 0 => :append(:fees, ["waived"])
    :waive_one | :waive_many => :withdraw(:fees, "waived")
    :unset => :unset(:fees)
  })
}

// The one slow case that README.md allows: many withdrawals from a long list stay on record.
fn may_be_slow(stretches: [Stretch]) -> Bool {
  kept = stretches[(stretches.find_last_where(stretch => stretch is :unset) else 0)..]
  grown_at = kept.find(:append_items) else return false
  kept[grown_at..].any(stretch => stretch is :withdraw_stale | :waive_many)
}

fn builds_any_three_stretches() {
  for first in Stretch.all {
    for second in Stretch.all {
      for third in Stretch.all {
        stretches = [first, second, third]
        if may_be_slow(stretches) { continue }
        expect_within(limit, "building {stretches}", () => {
          Terms.of("customer", stretches.flat_map(changes_in)).keys() == [:fees]
        })
      }
    }
  }
}

fn main() {
  builds_any_three_stretches()
  clears_withdrawn_list()
  appends_after_stale_withdrawals()
}
