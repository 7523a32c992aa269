// How each rule merges one layer over another.
import layers { merge, merge_all }
import ./helpers/pricing { Terms, add, gave, gave_items, resolve, withdrew }
import ./helpers/settings { Setting, Settings, cleared, filled, join }

test "each field follows its own rule" {
  merged = merge(filled("a"), filled("b"), join)
  expect merged.value(:color) == "b" and merged.contributors(:color) == ["b"]
  expect merged.items(:paths) == ["a", "b"] and merged.contributors(:paths) == ["a", "b"]
  expect merged.value(:prefix) == "ab" and merged.contributors(:prefix) == ["a", "b"]
}

test "a layer leaves alone the fields that it doesn't mention" {
  merged = merge(filled("a"), Settings.of("b", [:set(:color, "red")]), join)
  key = each(Setting.paths, Setting.prefix)
  expect merged.field(key) == filled("a").field(key)
}

test "a stack is merged from first to last" {
  merged = merge_all([filled("a"), cleared("b"), filled("c"), filled("d"), filled("e")], join)
  expect merged.value(:color) == "e" and merged.contributors(:color) == ["e"]
  expect merged.items(:paths) == ["c", "d", "e"]
  expect merged.value(:prefix) == "cde" and merged.contributors(:prefix) == ["c", "d", "e"]
}

expect merge_all(List<Settings>(), join) == Settings.empty()

test "layers with the same name both count" {
  merged = merge(filled("a"), filled("a"), join)
  expect merged.value(:prefix) == "aa" and merged.contributors(:prefix) == ["a", "a"]
}

test "a layer that two runs share counts twice, so README.md says to stack it once" {
  standard = Terms.of("standard", [:set(:discount, 5), :append(:fees, [50])])
  regional = Terms.of("regional", [:withdraw(:fees, 50)])
  customer = Terms.of("customer", [:set(:price, 850)])
  base = merge(standard, regional, add)

  twice = resolve([base, merge(standard, customer, add)])
  expect twice.value(:discount) == 10
  expect twice.breakdown(:discount) == [gave("standard", 5), gave("standard", 5)]
  expect twice.items(:fees) == [50] and twice.contributors(:fees) == ["standard"]

  once = resolve([base, customer])
  expect once.value(:discount) == 5 and once.items(:fees) is none
}

test "a layer can be merged with itself" {
  customer =
    Terms.of("customer", [:withdraw(:fees, 50), :append(:fees, [50, 7]), :fallback(:discount, 5)])

  terms = merge(customer, customer, add)
  expect terms == resolve([customer, customer])
  expect terms.items(:fees) == [7, 50, 7]
  expect terms.breakdown(:fees) == [gave_items("customer", [7]), gave_items("customer", [50, 7])]
  expect terms.withdrawals(:fees) == [withdrew("customer", 50, 0), withdrew("customer", 50, 1)]
  expect terms.value(:discount) == 5 and terms.contributors(:discount) == ["customer"]
}

test "one run can be the base of two stacks, and neither changes it" {
  base = resolve([
    Terms.of("standard", [:append(:fees, [50, 7]), :set(:discount, 5)]),
    Terms.of("regional", [:withdraw(:fees, 7)]),
  ])

  first = merge(base, Terms.of("first", [:withdraw(:fees, 50), :set(:discount, 10)]), add)
  second = merge(base, Terms.of("second", [:unset(:discount), :append(:fees, [7])]), add)
  expect first.items(:fees) is none and first.value(:discount) == 15
  expect second.items(:fees) == [50, 7] and second.value(:discount) is none
  expect base.items(:fees) == [50] and base.value(:discount) == 5
  expect base.withdrawals(:fees) == [withdrew("regional", 7, 1)]
}
