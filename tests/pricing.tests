// Worked examples of breakdowns and withdrawals, each tried in every grouping of its layers.
import layers { Contribution, FieldKey, Layer, Rule, merge, merge_all }

table Term | rule: Rule {
  fees     | :append
  price    | :replace
  discount | :combine
}

Term is FieldKey {
  fn merge_rule(self) -> Rule { @rule }
}

type Terms = Layer<Term, Int, Text>

fn add(_key: Term, earlier: Int, later: Int) -> Int { earlier + later }

// Merges a stack, and expects the same layer whichever neighbors are merged first.
fn resolve(stack: [Terms]) -> Terms {
  whole = merge_all(stack, add)
  var rest = copy stack
  while rest.size > 1 {
    at = each(0..rest.size - 1)
    later = rest.remove(at + 1)
    rest[at] = merge(rest[at], later, add)
    expect merge_all(rest, add) == whole
  }

  whole
}

fn gave(layer: Text, value: Int) -> Contribution<Int, Text> {
  Contribution { layer, value: :single(value) }
}

fn gave_items(layer: Text, items: List<Int>) -> Contribution<Int, Text> {
  Contribution { layer, value: :list(items) }
}

test "a replaced field is itemized by its winner, and a combined one by each layer's own value" {
  terms = resolve([
    Terms.of("standard", [:set(:price, 900), :set(:discount, 5)]),
    Terms.of("regional", [:set(:price, 850), :set(:discount, 0)]),
    Terms.of("customer", [:set(:discount, 10)]),
  ])

  expect terms.breakdown(:price) == [gave("regional", 850)]
  expect terms.value(:discount) == 15
  expect terms.breakdown(:discount)
    == [gave("standard", 5), gave("regional", 0), gave("customer", 10)]
  expect terms.breakdown(:fees).is_empty()
}

test "a list has one entry for each layer, even where two share a name" {
  terms = resolve([
    Terms.of("file", [:append(:fees, [1]), :append(:fees, [2])]),
    Terms.of("file", [:append(:fees, [])]),
    Terms.of("file", [:append(:fees, [3])]),
  ])

  expect terms.breakdown(:fees)
    == [gave_items("file", [1, 2]), gave_items("file", []), gave_items("file", [3])]
}

test "layers that differ only in a breakdown aren't equal" {
  one = resolve([Terms.of("a", [:set(:discount, 1)]), Terms.of("b", [:set(:discount, 2)])])
  other = resolve([Terms.of("a", [:set(:discount, 2)]), Terms.of("b", [:set(:discount, 1)])])
  expect one.field(:discount) == other.field(:discount) and one != other
}
