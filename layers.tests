import runtime
import sim
import tasks

table Setting | rule: Rule {
  color       | :replace
  paths       | :append
  prefix      | :combine
}

Setting is FieldKey {
  fn merge_rule(self) -> Rule { @rule }
}

type Settings = Layer<Setting, Text, Text>

test "a layer gives back what it was told, under its own name" {
  layer = Settings.of("file", [:set(:color, "red"), :append(:paths, ["a", "b"]), :unset(:prefix)])
  expect layer.value(:color) == "red" and layer.contributors(:color) == ["file"]
  expect layer.items(:paths) == ["a", "b"] and layer.contributors(:paths) == ["file"]
  expect layer.keys() == [:color, :paths, :prefix]
}

test "an unset field can be told from one that nobody mentioned" {
  layer = Settings.of("file", [:unset(:color)])
  expect layer.value(:color) is none and layer.contributors(:color).is_empty()
  expect layer.field(:color) == Field { unset_by: "file" }
  expect layer.unset_by(:color) == "file"

  expect layer.value(:prefix) is none and layer.contributors(:prefix).is_empty()
  expect layer.field(:prefix) is none and layer.unset_by(:prefix) is none
}

test "an empty list is a value" {
  layer = Settings.of("file", [:append(:paths, [])])
  expect layer.items(:paths) is some([]) and layer.contributors(:paths) == ["file"]
  expect Settings.empty().items(:paths) is none
}

test "a layer's changes apply in order, and it's named once" {
  layer = Settings.of("flags", [
    :set(:color, "red"),
    :set(:color, "blue"),
    :append(:paths, ["a"]),
    :unset(:paths),
    :append(:paths, ["b"]),
    :append(:paths, ["c"]),
    :set(:prefix, "x"),
    :unset(:prefix),
    :set(:prefix, "y"),
  ])

  expect layer.value(:color) == "blue" and layer.value(:prefix) == "y"
  expect layer.items(:paths) == ["b", "c"] and layer.unset_by(:paths) == "flags"
  expect layer.contributors(each(Setting.all)) == ["flags"]
}

test "a change that doesn't suit its field's rule is refused" {
  expect Settings.of("file", [:set(:paths, "a")]) fails :needs_append(:paths)
  expect Settings.of("file", [:append(:color, ["red"])]) fails :needs_set(:color)
  expect Settings.of("file", [:append(:prefix, [])]) fails :needs_set(:prefix)
  expect Settings.of("file", [:set(:prefix, "x"), :set(:prefix, "y")]) fails :set_twice(:prefix)
}

expect Settings.of("file", []) == Settings.empty()

test "each mistake names its key, and says what's wrong" {
  expect "{Mistake.needs_set(Setting.color)}"
    == "color isn't a list, so it's set and can't be appended to"
  expect "{Mistake.needs_append(Setting.paths)}"
    == "paths is a list, so it's appended to and can't be set"
  expect "{Mistake.set_twice(Setting.prefix)}"
    == "prefix is combined, so one layer can give it only one value"
  expect "{Mistake.needs_list(Setting.color)}"
    == "color isn't a list, so nothing can be withdrawn from it"
}

// If these returned none, a caller who used the wrong reader would take the field to be unset.
test "reading a list field as one value panics, whether or not it has a list" {
  layer = each(filled("a"), cleared("a"), Settings.empty())
  sim.allow_panics(1)
  expect tasks.isolated(() => layer.value(:paths) is none) fails tasks.StopReport {
    reason: :panic,
    ..,
  }

  expect runtime.last_stop()?.kind == "Requires"
}

test "reading any other field as a list panics too" {
  layer = each(filled("a"), cleared("a"), Settings.empty())
  key = each(Setting.color, Setting.prefix)
  sim.allow_panics(1)
  expect tasks.isolated(() => layer.items(key) is none) fails tasks.StopReport {
    reason: :panic,
    ..,
  }

  expect runtime.last_stop()?.kind == "Requires"
}

// This is associative but not commutative, so values that are combined out of order show.
fn join(_key: Setting, earlier: Text, later: Text) -> Text { earlier + later }

// A layer that gives every field its own name as the value.
fn filled(name: Text) -> Settings {
  Settings.of(name, [:set(:color, name), :append(:paths, [name]), :set(:prefix, name)])
}

fn cleared(name: Text) -> Settings { Settings.of(name, Setting.all.map(key => :unset(key))) }

test "each field follows its own rule" {
  merged = merge(filled("a"), filled("b"), join)
  expect merged.value(:color) == "b" and merged.contributors(:color) == ["b"]
  expect merged.items(:paths) == ["a", "b"] and merged.contributors(:paths) == ["a", "b"]
  expect merged.value(:prefix) == "ab" and merged.contributors(:prefix) == ["a", "b"]
}

test "a layer leaves alone the fields that it doesn't mention" {
  merged = merge(filled("a"), Settings.of("b", [:set(:color, "red")]), join)
  key = each(Setting.paths, Setting.prefix)
  expect merged.field(key) == filled("a").field(key)
}

test "an unset discards everything beneath, and the last one is named" {
  merged = merge(merge(cleared("a"), filled("b"), join), cleared("c"), join)
  expect merged.field(each(Setting.all)) == Field { unset_by: "c" }
}

test "an unset is remembered after its field is refilled" {
  refilled = merge(cleared("b"), filled("c"), join)
  merged = merge(filled("a"), refilled, join)
  expect merged.value(:color) == "c" and merged.items(:paths) == ["c"]
  expect merged.value(:prefix) == "c"

  key = each(Setting.all)
  expect merged.contributors(key) == ["c"] and merged.unset_by(key) == "b"
}

test "layers with the same name both count" {
  merged = merge(filled("a"), filled("a"), join)
  expect merged.value(:prefix) == "aa" and merged.contributors(:prefix) == ["a", "a"]
}

data Conflict { key: Setting }

test "a failure to combine fails the merge, and its layers can still be used" {
  earlier = filled("a")
  later = filled("b")
  expect merge(earlier, later, (key, _, _) => fail Conflict { key }) fails Conflict { key: :prefix }
  expect earlier == filled("a") and later == filled("b")
}

test "a lone value isn't combined with anything" {
  merged = merge(cleared("a"), filled("b"), (key, _, _) => fail Conflict { key })
  expect merged.value(:prefix) == "b"
}

test "a stack is merged from first to last" {
  merged = merge_all([filled("a"), cleared("b"), filled("c"), filled("d"), filled("e")], join)
  expect merged.value(:color) == "e" and merged.contributors(:color) == ["e"]
  expect merged.items(:paths) == ["c", "d", "e"]
  expect merged.value(:prefix) == "cde" and merged.contributors(:prefix) == ["c", "d", "e"]
}

expect merge_all(List<Settings>(), join) == Settings.empty()

data TooLong { text: Text }

// Like a sum that overflows, this agrees with an associative function wherever it succeeds.
fn join_two(_key: Setting, earlier: Text, later: Text) -> Text {
  text = earlier + later
  if text.size > 2 { fail TooLong { text } }
  text
}

test "a stack fails with the first failure to combine" {
  stack = [filled("a"), filled("b"), filled("c"), filled("d")]
  expect merge_all(stack[..2], join_two).value(:prefix) == "ab"
  expect merge_all(stack, join_two) fails TooLong { text: "abc" }
}

test "a run fails by itself, even if the whole stack would discard its values" {
  (a, b, c, d) = (filled("a"), filled("b"), filled("c"), cleared("d"))
  expect merge_all([a, b, c], join_two) fails TooLong { text: "abc" }

  // Here the unset discards the values before they meet.
  merged = merge_all([a, b, c, d], join_two)
  expect merged == merge_all([a, b, merge(c, d, join_two)], join_two)
  expect merged == merge_all([a, b, c, d], join)
  expect merged.field(:prefix) == Field { unset_by: "d" }
}

// This is associative even in when it fails, which is whenever any two values differ.
fn agree(key: Setting, earlier: Text, later: Text) -> Text {
  if earlier != later { fail Conflict { key } }
  later
}

test "an unset settles a conflict beneath it, whether or not it's merged ahead of time" {
  (a, b, c, d) = (filled("a"), filled("b"), cleared("c"), filled("d"))
  expect merge_all([a, merge_all([b, c, d], agree)], agree).value(:prefix) == "d"
  expect merge_all([a, b, c, d], agree).value(:prefix) == "d"
}

test "a sum that's discarded can't overflow" {
  largest = Layer<Setting, Int, Text>.of("a", [:set(:prefix, Int.max_value())])
  refilled = Layer<Setting, Int, Text>.of("b", [:unset(:prefix), :set(:prefix, 1)])
  merged = merge_all([largest, largest, refilled], (_key, earlier, later) => earlier + later)
  expect merged.value(:prefix) == 1
}

data Overflowed {}

fn checked_sum(_key: Setting, earlier: Int, later: Int) -> Int {
  earlier.checked_add(later) else fail Overflowed {}
}

// Here it's the function that isn't associative in when it fails, which no merge can make up for.
test "a sum that's kept can overflow in one grouping and not in another" {
  stack = [Int.max_value(), 1, -1].map(n => Layer<Setting, Int, Int>.of(n, [:set(:prefix, n)]))
  expect merge_all(stack, checked_sum) fails Overflowed {}

  upper = merge_all(stack[1..], checked_sum)
  expect merge(stack[0], upper, checked_sum).value(:prefix) == Int.max_value()
}

test "equal layers may list their keys in different orders" {
  a = Settings.of("file", [:set(:color, "red"), :unset(:paths)])
  b = Settings.of("file", [:unset(:paths), :set(:color, "red")])
  expect a == b and a.keys() == [:color, :paths] and b.keys() == [:paths, :color]
}

fn offering(name: Text) -> Settings {
  Settings.of(name, [:fallback(:color, name), :fallback(:prefix, name)])
}

test "even an empty text stops a fallback, which isn't combined with it" {
  expect merge(filled(""), offering("b"), (key, _, _) => fail Conflict { key }) == filled("")
}

test "a run fails by itself, even if a value beneath would stop its fallback" {
  stack = [filled("a"), offering("b"), filled("a")]
  expect merge_all(stack[1..], agree) fails Conflict { key: :prefix }
  expect merge_all(stack, agree).contributors(:prefix) == ["a", "a"]
}

test "the values above a dropped fallback can still fail to combine" {
  run = merge_all([offering(""), filled("b"), filled("c")], join_two)
  expect merge(filled("a"), run, join_two) fails TooLong { text: "abc" }
  expect merge_all([filled("a"), run, cleared("d")], join_two).value(:prefix) is none
}

// Really removing this many items could take centuries, so the count is written in.
fn waiver_that_removed(count: Int) -> Settings {
  var ledger = Ledger<Text, Text> {}
  ledger.record(Withdrawal { item: "a", layer: "waiver", removed: count })
  Layer { fields: Map.of_pairs([(Setting.paths, ledger)]) }
}

test "a withdrawal's count can grow all the way to the largest Int" {
  count = Int.max_value() >> each(0..63)
  waiver = waiver_that_removed(count - 1)
  merged = merge(filled("a"), waiver, join)
  expect merged.withdrawals(:paths).map(made => made.removed) == [count]
  expect merge_all([filled("a"), waiver], join) == merged
}

test "a count that would pass the largest Int stops the merge, unless it's unset" {
  stack = [filled("a"), waiver_that_removed(Int.max_value())]
  expect merge_all(stack[..] + [cleared("b")], join) == cleared("b")

  sim.allow_panics(1)
  expect tasks.isolated(() => merge_all(stack, join)) fails tasks.StopReport { reason: :panic, .. }
}
