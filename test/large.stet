// Merges a very deep stack and a very wide one. If a merge copied the lists or the fields beneath
// it, the deep one would take hours.
import layers { Change, FieldKey, Layer, Rule, merge_all }

const size = 1_000_000

data Numbered { number: Int, rule: Rule }

Numbered is FieldKey {
  fn merge_rule(self) -> Rule { @rule }
}

type Numbers = Layer<Numbered, Int, Int>

fn add(_key: Numbered, earlier: Int, later: Int) -> Int { earlier + later }

// Every layer adds to the same list and the same total, and brings a field of its own.
fn merges_deep_stack() -> Bool {
  list = Numbered { number: 0, rule: :append }
  total = Numbered { number: 0, rule: :combine }
  stack = List.filled_by(size, name => Numbers.of(name, [
    :append(list, [name]),
    :set(total, 1),
    :set(Numbered { number: name, rule: :replace }, name),
  ]))

  merged = merge_all(stack, add)
  names = List.filled_by(size, name => name)
  merged.items(list) == names
    and merged.value(total) == size
    and merged.contributors(total) == names
    and merged.keys().size == size + 2
}

fn merges_wide_stack() -> Bool {
  keys = List.filled_by(size, number => Numbered { number, rule: :combine })
  stack = List.filled_by(3, name => Numbers.of(name, keys.map(key => Change.set(key, key.number))))
  merged = merge_all(stack, add)
  keys.all(key => merged.value(key) == 3 * key.number and merged.contributors(key) == [0, 1, 2])
}

fn main() {
  if not merges_deep_stack() { panic("the deep stack was merged wrongly") }
  if not merges_wide_stack() { panic("the wide stack was merged wrongly") }
}
