// The tests that need the package's private parts. All the others are in tests/.
import sim
import tasks
import ./tests/helpers/settings { Setting, Settings, cleared, filled, join }

// Really removing this many items could take centuries, so the count is written in.
fn waiver_that_removed(count: Int) -> Settings {
  var ledger = Ledger<Text, Text> {}
  ledger.record_withdrawal(Withdrawal { item: "a", layer: "waiver", removed: count })
  Layer { fields: Map.of_pairs([(Setting.paths, ledger)]) }
}

test "a withdrawal's count can grow all the way to the largest Int" {
  count = Int.max_value() >> each(0..63)
  waiver = waiver_that_removed(count - 1)
  merged = merge(filled("a"), waiver, join)
  expect merged.withdrawals(:paths).map(made => made.removed) == [count]
  expect merge_all([filled("a"), waiver], join) == merged
}

test "a count that would pass the largest Int stops the merge, unless it's unset" {
  stack = [filled("a"), waiver_that_removed(Int.max_value())]
  expect merge_all(stack[..] + [cleared("b")], join) == cleared("b")

  sim.allow_panics(1)
  expect tasks.isolated(() => merge_all(stack, join)) fails tasks.StopReport { reason: :panic, .. }
}
