import runtime
import sim
import tasks
import ./tests/helpers/settings { Setting, Settings, cleared, filled, join }

test "a layer gives back what it was told, under its own name" {
  layer = Settings.of("file", [:set(:color, "red"), :append(:paths, ["a", "b"]), :unset(:prefix)])
  expect layer.value(:color) == "red" and layer.contributors(:color) == ["file"]
  expect layer.items(:paths) == ["a", "b"] and layer.contributors(:paths) == ["file"]
  expect layer.keys() == [:color, :paths, :prefix]
}

test "an unset field can be told from one that nobody mentioned" {
  layer = Settings.of("file", [:unset(:color)])
  expect layer.value(:color) is none and layer.contributors(:color).is_empty()
  expect layer.field(:color) == Field { unset_by: "file" }
  expect layer.unset_by(:color) == "file"

  expect layer.value(:prefix) is none and layer.contributors(:prefix).is_empty()
  expect layer.field(:prefix) is none and layer.unset_by(:prefix) is none
}

test "an empty list is a value" {
  layer = Settings.of("file", [:append(:paths, [])])
  expect layer.items(:paths) is some([]) and layer.contributors(:paths) == ["file"]
  expect Settings.empty().items(:paths) is none
}

test "a layer's changes apply in order, and it's named once" {
  layer = Settings.of("flags", [
    :set(:color, "red"),
    :set(:color, "blue"),
    :append(:paths, ["a"]),
    :unset(:paths),
    :append(:paths, ["b"]),
    :append(:paths, ["c"]),
    :set(:prefix, "x"),
    :unset(:prefix),
    :set(:prefix, "y"),
  ])

  expect layer.value(:color) == "blue" and layer.value(:prefix) == "y"
  expect layer.items(:paths) == ["b", "c"] and layer.unset_by(:paths) == "flags"
  expect layer.contributors(each(Setting.all)) == ["flags"]
}

expect Settings.of("file", []) == Settings.empty()

// If these returned none, a caller who used the wrong reader would take the field to be unset.
test "reading a list field as one value panics, whether or not it has a list" {
  layer = each(filled("a"), cleared("a"), Settings.empty())
  sim.allow_panics(1)
  expect tasks.isolated(() => layer.value(:paths) is none) fails tasks.StopReport {
    reason: :panic,
    ..,
  }

  expect runtime.last_stop()?.kind == "Requires"
}

test "reading any other field as a list panics too" {
  layer = each(filled("a"), cleared("a"), Settings.empty())
  key = each(Setting.color, Setting.prefix)
  sim.allow_panics(1)
  expect tasks.isolated(() => layer.items(key) is none) fails tasks.StopReport {
    reason: :panic,
    ..,
  }

  expect runtime.last_stop()?.kind == "Requires"
}

test "each field follows its own rule" {
  merged = merge(filled("a"), filled("b"), join)
  expect merged.value(:color) == "b" and merged.contributors(:color) == ["b"]
  expect merged.items(:paths) == ["a", "b"] and merged.contributors(:paths) == ["a", "b"]
  expect merged.value(:prefix) == "ab" and merged.contributors(:prefix) == ["a", "b"]
}

test "a layer leaves alone the fields that it doesn't mention" {
  merged = merge(filled("a"), Settings.of("b", [:set(:color, "red")]), join)
  key = each(Setting.paths, Setting.prefix)
  expect merged.field(key) == filled("a").field(key)
}

test "an unset discards everything beneath, and the last one is named" {
  merged = merge(merge(cleared("a"), filled("b"), join), cleared("c"), join)
  expect merged.field(each(Setting.all)) == Field { unset_by: "c" }
}

test "an unset is remembered after its field is refilled" {
  refilled = merge(cleared("b"), filled("c"), join)
  merged = merge(filled("a"), refilled, join)
  expect merged.value(:color) == "c" and merged.items(:paths) == ["c"]
  expect merged.value(:prefix) == "c"

  key = each(Setting.all)
  expect merged.contributors(key) == ["c"] and merged.unset_by(key) == "b"
}

test "layers with the same name both count" {
  merged = merge(filled("a"), filled("a"), join)
  expect merged.value(:prefix) == "aa" and merged.contributors(:prefix) == ["a", "a"]
}

test "a stack is merged from first to last" {
  merged = merge_all([filled("a"), cleared("b"), filled("c"), filled("d"), filled("e")], join)
  expect merged.value(:color) == "e" and merged.contributors(:color) == ["e"]
  expect merged.items(:paths) == ["c", "d", "e"]
  expect merged.value(:prefix) == "cde" and merged.contributors(:prefix) == ["c", "d", "e"]
}

expect merge_all(List<Settings>(), join) == Settings.empty()

// Really removing this many items could take centuries, so the count is written in.
fn waiver_that_removed(count: Int) -> Settings {
  var ledger = Ledger<Text, Text> {}
  ledger.record(Withdrawal { item: "a", layer: "waiver", removed: count })
  Layer { fields: Map.of_pairs([(Setting.paths, ledger)]) }
}

test "a withdrawal's count can grow all the way to the largest Int" {
  count = Int.max_value() >> each(0..63)
  waiver = waiver_that_removed(count - 1)
  merged = merge(filled("a"), waiver, join)
  expect merged.withdrawals(:paths).map(made => made.removed) == [count]
  expect merge_all([filled("a"), waiver], join) == merged
}

test "a count that would pass the largest Int stops the merge, unless it's unset" {
  stack = [filled("a"), waiver_that_removed(Int.max_value())]
  expect merge_all(stack[..] + [cleared("b")], join) == cleared("b")

  sim.allow_panics(1)
  expect tasks.isolated(() => merge_all(stack, join)) fails tasks.StopReport { reason: :panic, .. }
}
