// What an unset discards, and how it's remembered.
import layers { Field, merge }
import ./helpers/pricing { Terms, gave_items, resolve, withdrew }
import ./helpers/settings { Setting, Settings, cleared, filled, join }

test "an unset field can be told from one that nobody mentioned" {
  layer = Settings.of("file", [:unset(:color)])
  expect layer.value(:color) is none and layer.contributors(:color).is_empty()
  expect layer.field(:color) == Field { unset_by: "file" }
  expect layer.unset_by(:color) == "file"

  expect layer.value(:prefix) is none and layer.contributors(:prefix).is_empty()
  expect layer.field(:prefix) is none and layer.unset_by(:prefix) is none
}

test "an unset discards everything beneath, and the last one is named" {
  merged = merge(merge(cleared("a"), filled("b"), join), cleared("c"), join)
  expect merged.field(each(Setting.all)) == Field { unset_by: "c" }
}

test "an unset is remembered after its field is refilled" {
  refilled = merge(cleared("b"), filled("c"), join)
  merged = merge(filled("a"), refilled, join)
  expect merged.value(:color) == "c" and merged.items(:paths) == ["c"]
  expect merged.value(:prefix) == "c"

  key = each(Setting.all)
  expect merged.contributors(key) == ["c"] and merged.unset_by(key) == "b"
}

test "an unset discards the withdrawals beneath it, and hides its items from those above" {
  terms = resolve([
    Terms.of("standard", [:append(:fees, [50, 7])]),
    Terms.of("regional", [:withdraw(:fees, 7)]),
    Terms.of("promo", [:unset(:fees), :append(:fees, [50, 20])]),
    Terms.of("customer", [:withdraw(:fees, 50)]),
  ])

  expect terms.items(:fees) == [20] and terms.unset_by(:fees) == "promo"
  expect terms.breakdown(:fees) == [gave_items("promo", [20])]
  expect terms.withdrawals(:fees) == [withdrew("customer", 50, 1)]
}

test "a cleared list keeps its place among the keys, and other lists keep their withdrawals" {
  terms = resolve([
    Terms.of("standard", [:append(:fees, [50]), :set(:price, 900), :append(:taxes, [3, 4])]),
    Terms.of("customer", [:withdraw(:fees, 50), :withdraw(:taxes, 3)]),
    Terms.of("reset", [:unset(:fees)]),
  ])

  expect terms.keys() == [:fees, :price, :taxes] and terms.items(:fees) is none
  expect terms.items(:taxes) == [4] and terms.contributors(:taxes) == ["standard"]
  expect terms.withdrawals(:taxes) == [withdrew("customer", 3, 1)]
}

test "a layer that unsets a list twice keeps only what it did to it afterward" {
  terms = Terms.of("customer", [
    :append(:fees, [50, 7]),
    :append(:taxes, [3, 4]),
    :withdraw(:fees, 50),
    :unset(:fees),
    :append(:fees, [9]),
    :withdraw(:fees, 9),
    :withdraw(:taxes, 3),
    :unset(:fees),
    :append(:fees, [7, 7, 20]),
    :withdraw(:fees, 7),
  ])

  expect terms.items(:fees) == [20] and terms.unset_by(:fees) == "customer"
  expect terms.withdrawals(:fees) == [withdrew("customer", 7, 2)]
  expect terms.items(:taxes) == [4] and terms.unset_by(:taxes) is none
  expect terms.withdrawals(:taxes) == [withdrew("customer", 3, 1)]
}
