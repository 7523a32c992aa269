// Pricing terms, whose values are numbers, as in README.md.
import layers { Contribution, FieldKey, Layer, Rule, Withdrawal, merge, merge_all }

pub table Term | rule: Rule {
  fees         | :append
  taxes        | :append
  price        | :replace
  discount     | :combine
}

pub Term is FieldKey {
  fn merge_rule(self) -> Rule { @rule }
}

pub type Terms = Layer<Term, Int, Text>

pub fn add(_key: Term, earlier: Int, later: Int) -> Int { earlier + later }

// Merges a stack, and expects the same layer whichever neighbors are merged first.
pub fn resolve(stack: [Terms]) -> Terms {
  whole = merge_all(stack, add)
  var rest = copy stack
  while rest.size > 1 {
    at = each(0..rest.size - 1)
    later = rest.remove(at + 1)
    rest[at] = merge(rest[at], later, add)
    expect merge_all(rest, add) == whole
  }

  whole
}

pub fn gave(layer: Text, value: Int) -> Contribution<Int, Text> {
  Contribution { layer, value: :single(value) }
}

pub fn gave_items(layer: Text, items: List<Int>) -> Contribution<Int, Text> {
  Contribution { layer, value: :list(items) }
}

pub fn withdrew(layer: Text, item: Int, removed: Int) -> Withdrawal<Int, Text> {
  Withdrawal { item, layer, removed }
}
