// Times merges of very deep and very wide stacks. Each case takes a few seconds at most. If a merge
// copied the lists or the fields beneath it, a deep one would take hours.
import layers { Change, FieldKey, Layer, Rule, merge, merge_all }
import ./helpers/timing { expect_within }

const size = 1_000_000
const limit = 30s

data Numbered { number: Int, rule: Rule }

Numbered is FieldKey {
  fn merge_rule(self) -> Rule { @rule }
}

type Numbers = Layer<Numbered, Int, Int>

fn add(_key: Numbered, earlier: Int, later: Int) -> Int { earlier + later }

fn merge_one_at_a_time(stack: [Numbers]) -> Numbers {
  var merged = Numbers.empty()
  for layer in stack { merged = merge(merged, layer, add) }
  merged
}

// Every layer adds to the same list and the same total, and brings a field of its own.
fn merges_deep_stack(merge_stack: fn([Numbers]) -> Numbers) -> Bool {
  list = Numbered { number: 0, rule: :append }
  total = Numbered { number: 0, rule: :combine }
  stack = List.filled_by(size, name => Numbers.of(name, [
    :append(list, [name]),
    :set(total, 1),
    :set(Numbered { number: name, rule: :replace }, name),
  ]))

  merged = merge_stack(stack)
  names = List.filled_by(size, name => name)
  merged.items(list) == names
    and merged.value(total) == size
    and merged.contributors(total) == names
    and merged.breakdown(list).size == size
    and merged.breakdown(total).size == size
    and merged.keys().size == size + 2
}

fn merges_wide_stack() -> Bool {
  keys = List.filled_by(size, number => Numbered { number, rule: :combine })
  stack = List.filled_by(3, name => Numbers.of(name, keys.map(key => Change.set(key, key.number))))
  merged = merge_all(stack, add)
  keys.all(key => merged.value(key) == 3 * key.number and merged.contributors(key) == [0, 1, 2])
}

// Every other layer offers a fallback. The first is used, until the run is stacked over a value.
fn drops_fallback_from_deep_run() -> Bool {
  total = Numbered { number: 0, rule: :combine }
  run = merge_all(
    List.filled_by(size, name => {
      Numbers.of(name, [if name % 2 == 0 { :fallback(total, 5) } else { :set(total, 1) }])
    }),
    add,
  )

  merged = merge(Numbers.of(-1, [:set(total, 3)]), run, add)
  setters = List.filled_by(size / 2, at => 2 * at + 1)
  run.value(total) == 5 + size / 2
    and merged.value(total) == 3 + size / 2
    and merged.contributors(total) == [-1] + setters
}

const item_count = 100_000
const withdrawal_count = 1_000

// Texts are slower to compare and to copy than numbers are.
type Fees = Layer<Numbered, Text, Text>

fn fee(number: Int) -> Text { "the fee whose number is {number}" }
fn keep_later(_key: Numbered, _earlier: Text, later: Text) -> Text { later }

// Each withdrawal removes an item, which is the slow case, and is merged by itself.
fn withdraws_from_long_list(items_per_layer: Int) -> Bool {
  list = Numbered { number: 0, rule: :append }
  fees = List.filled_by(item_count, fee)
  stack = fees.chunks(items_per_layer).map(items => {
    Fees.of("the layer that starts with {items[0]}", [:append(list, items)])
  })

  var merged = merge_all(stack, keep_later)
  for number in 0..withdrawal_count {
    merged = merge(merged, Fees.of("waiver", [:withdraw(list, fee(number))]), keep_later)
  }

  merged.items(list) == fees[withdrawal_count..]
    and merged.breakdown(list).size == stack.size - withdrawal_count / items_per_layer
    and merged.withdrawals(list).count(withdrawal => withdrawal.removed == 1) == withdrawal_count
}

fn main() {
  expect_within(
    limit,
    "merging a deep stack",
    () => merges_deep_stack(stack => merge_all(stack, add)),
  )
  expect_within(limit, "adding layers one at a time", () => merges_deep_stack(merge_one_at_a_time))
  expect_within(limit, "merging a wide stack", merges_wide_stack)
  expect_within(limit, "dropping a fallback", drops_fallback_from_deep_run)
  expect_within(limit, "withdrawing from one layer", () => withdraws_from_long_list(item_count))
  expect_within(limit, "withdrawing from many layers", () => withdraws_from_long_list(1))
}
