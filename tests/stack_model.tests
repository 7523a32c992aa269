// Compares the package, as a user sees it, with a slow model that's written from the spec. The
// model never merges. It reads one field's history backward, and stops at what hides the rest.
import layers { Change, Contribution, Field, FieldKey, Layer, Mistake, Rule, merge, merge_all }
import ./helpers/grouping { merge_neighbors }

// There are few keys, so that layers often overlap. Two are combined, each in its own way.
table Key  | rule: Rule {
  replaced | :replace
  appended | :append
  joined   | :combine
  dashed   | :combine
}

Key is FieldKey {
  fn merge_rule(self) -> Rule { @rule }
}

fn combine(key: Key, earlier: Text, later: Text) -> Text {
  if key is :dashed { "{earlier}-{later}" } else { earlier + later }
}

// What one layer says about one field. `refill` is an unset and then a value, `offer` is a
// fallback, and `reoffer` is an unset and then a fallback.
type Saying = nothing | give | unset | refill | offer | reoffer

// A layer has a saying for each key, and its name is its position in the stack.
type Plan = [Saying; 4]

// A list can't have a fallback, so it's given its items instead.
fn saying_for(plan: Plan, key: Key) -> Saying {
  match plan[Int(key)] {
    :offer if key is :appended => :give
    :reoffer if key is :appended => :refill
    saying => saying
  }
}

fn value_from(name: Int) -> Text { "<{name}>" }

// Layers add lists of different lengths, including empty ones.
fn items_from(name: Int) -> List<Text> { List.filled_by((name + 1) % 3, at => "{name}.{at}") }

fn build(plans: [Plan]) -> List<Layer<Key, Text, Int>> {
  var stack = List<Layer<Key, Text, Int>>()
  for name, plan in plans {
    var changes = List<Change<Key, Text>>()
    for key in Key.all {
      saying = saying_for(plan, key)
      if saying is :unset | :refill | :reoffer { changes.push(:unset(key)) }
      if saying is :offer | :reoffer { changes.push(:fallback(key, value_from(name))) }
      if saying is :give | :refill {
        changes.push(
          if key is :appended {
            :append(key, items_from(name))
          } else {
            :set(key, value_from(name))
          }
        )
      }
    }

    stack.push(Layer.of(name, changes))
  }

  stack
}

// Restates a field's history with no fallbacks. Each is a set if there's no value beneath it, which
// is when the last thing that was said, if anything was, is an unset.
fn without_fallbacks(history: [Saying]) -> List<Saying> {
  List.filled_by(history.size, name => {
    previous = history[..name].last_where(saying => saying is not :nothing)
    match history[name] {
      :offer => if previous is none | some(:unset) { Saying.give } else { Saying.nothing }
      :reoffer => Saying.refill
      saying => saying
    }
  })
}

fn expected_field(plans: [Plan], key: Key) -> Field<Text, Int>? {
  history = without_fallbacks(plans.map(plan => saying_for(plan, key)))
  if history.all(saying => saying is :nothing) { return none }

  var contributors = List<Int>()
  for name, saying in reverse history {
    if saying is :give | :refill { contributors.insert(0, name) }
    if saying is :unset | :refill or (saying is :give and key is :replaced) { break }
  }

  unset_by = history.find_last_where(saying => saying is :unset | :refill)
  if contributors.is_empty() { return Field { unset_by } }
  Field {
    value: match key {
      :replaced => :single(value_from(contributors[0]))
      :appended => :list(contributors.flat_map(items_from))
      :joined => :single(contributors.map(value_from).join(""))
      :dashed => :single(contributors.map(value_from).join("-"))
    },
    contributors,
    unset_by,
  }
}

fn expected_breakdown(plans: [Plan], key: Key) -> List<Contribution<Text, Int>> {
  kept_layers(plans, key).map(name => Contribution {
    layer: name,
    value: if key is :appended { :list(items_from(name)) } else { :single(value_from(name)) },
  })
}

fn expected_keys(plans: [Plan]) -> List<Key> {
  var keys = List<Key>()
  for plan in plans {
    for key in Key.all {
      if plan[Int(key)] is not :nothing { keys.push_unique(key) }
    }
  }

  keys
}

fn expect_model(merged: Layer<Key, Text, Int>, plans: [Plan]) {
  for key in Key.all {
    expect merged.field(key) == expected_field(plans, key)
    expect merged.breakdown(key) == expected_breakdown(plans, key)
    expect merged.withdrawals(key).is_empty()
  }

  expect merged.keys() == expected_keys(plans)
}

test "a stack agrees with the model" (plans: List<Plan>) {
  expect_model(merge_all(build(plans), combine), plans)
}

test "it does so whichever neighbors are merged first" (plans: List<Plan>, picks: List<u8>) {
  expect_model(merge_all(merge_neighbors(build(plans), picks, combine), combine), plans)
}

test "every history of four layers agrees, with any run merged ahead of time" {
  plans = List.filled_by(4, _ => [each(Saying.all); 4])
  stack = build(plans)
  for start in 0..=4 {
    for end in start..=4 {
      run = merge_all(stack[start..end], combine)
      expect_model(merge_all(stack[..start] + [run] + stack[end..], combine), plans)
    }
  }
}

test "the empty layer changes nothing on either side" (plans: List<Plan>) {
  merged = merge_all(build(plans), combine)
  expect_model(merge(Layer.empty(), merged, combine), plans)
  expect_model(merge(merged, Layer.empty(), combine), plans)
}

fn kept_layers(plans: [Plan], key: Key) -> List<Int> {
  expected_field(plans, key)?.contributors else []
}

// A call that's given a discarded value could panic, which no claim about failures would see.
test "only values that are kept are ever combined" (plans: List<Plan>) {
  merged = merge_all(build(plans), (key, earlier, later) => {
    kept = kept_layers(plans, key)
    if not kept.map(value_from).has(later) { panic("a discarded value was combined") }
    combine(key, earlier, later)
  })

  expect_model(merged, plans)
}

data Refused { key: Key, earlier: Text }

// Combining fails whenever it's given one chosen layer's value.
fn combine_except(name: Int, key: Key, earlier: Text, later: Text) -> Text {
  if later == value_from(name) { fail Refused { key, earlier } }
  combine(key, earlier, later)
}

// That layer's value is combined if it's kept, and there's one beneath it.
fn expected_refusal(plans: [Plan], name: Int) -> Refused? {
  for key in [Key.joined, :dashed] {
    if plans[name][Int(key)] is :give
        and kept_layers(plans, key).has(name)
        and expected_field(plans[..name], key)?.value is some(:single(earlier)) {
      return Refused { key, earlier }
    }
  }

  none
}

test "a stack fails just when combining does, and with its failure" (plans: List<Plan>) {
  stack = build(plans)
  for name in 0..plans.size {
    merged = merge_all(stack, (key, a, b) => combine_except(name, key, a, b)) catch refusal {
      expect refusal == expected_refusal(plans, name)
      continue
    }

    expect expected_refusal(plans, name) is none
    expect_model(merged, plans)
  }
}

// The generated layers all list their keys in one order, so they can't tell whose order counts.
test "of several failures, the first in the later layer is reported" {
  earlier = Layer<Key, Text, Int>.of(0, [:set(:joined, "a"), :set(:dashed, "a")])
  later = Layer<Key, Text, Int>.of(1, [:set(:dashed, value_from(1)), :set(:joined, value_from(1))])
  expect merge(earlier, later, (key, a, b) => combine_except(1, key, a, b)) fails Refused {
    key: :dashed,
    ..,
  }

  expect merge_all([earlier, later], (key, a, b) => combine_except(1, key, a, b)) fails Refused {
    key: :dashed,
    ..,
  }
}

// This fails on any values that include both of two layers', however they're grouped.
fn combine_unless_both(names: (Int, Int), key: Key, earlier: Text, later: Text) -> Text {
  both = combine(key, earlier, later)
  if both.contains(value_from(names.0)) and both.contains(value_from(names.1)) {
    fail Refused { key, earlier }
  }

  both
}

fn outcome(stack: [Layer<Key, Text, Int>], names: (Int, Int)) -> Layer<Key, Text, Int>? {
  some(merge_all(stack, (key, a, b) => combine_unless_both(names, key, a, b))) catch _ { none }
}

test "merging a run ahead of time doesn't change whether a stack fails" {
  stack = build(List.filled_by(4, _ => [each(Saying.all); 4]))
  for names in [(0, 1), (0, 2), (0, 3), (1, 2), (1, 3), (2, 3)] {
    for start in 0..=4 {
      for end in start..=4 {
        run = outcome(stack[start..end], names) else continue
        expect outcome(stack[..start] + [run] + stack[end..], names) == outcome(stack, names)
      }
    }
  }
}

// Whether a field already has a value is decided by the last change to it.
fn expected_mistake(before: [Change<Key, Text>], change: Change<Key, Text>) -> Mistake<Key>? {
  match change {
    :set(:appended, _) | :fallback(:appended, _) => :needs_append(:appended)
    :set(key, _) | :fallback(key, _) if key is :joined | :dashed => {
      previous = before.last_where(other => {
        other is :set(same, _) | :fallback(same, _) | :unset(same) and same == key
      })

      if previous is some(:set(_, _) | :fallback(_, _)) { :set_twice(key) } else { none }
    }
    :append(key, _) if key is not :appended => :needs_set(key)
    :withdraw(key, _) if key is not :appended => :needs_list(key)
    else => none
  }
}

fn refusal_of(changes: List<Change<Key, Text>>) -> Mistake<Key>? {
  _ = Layer.of(7, changes) catch mistake { return mistake }
  none
}

test "a layer acts like a stack with one layer for each change" (offered: List<Change<Key, Text>>) {
  var changes = List<Change<Key, Text>>(), stack = List<Layer<Key, Text, Int>>()
  for change in offered {
    if expected_mistake(changes, change) is some(mistake) {
      expect refusal_of(changes + [change]) == mistake
    } else {
      changes.push(change)
      stack.push(Layer.of(7, [change]))
    }
  }

  layer = Layer.of(7, changes)
  merged = merge_all(stack, combine)
  expect layer.keys() == merged.keys()
  for key in merged.keys() {
    var field = copy (try merged.field(key))

    // In a stack, an empty list is a layer of its own. Here it goes with the items beside it.
    if field.value is some(:list([])) and merged.withdrawals(key).any(made => made.removed > 0) {
      field.value = none
      field.contributors = []
    }

    expect layer.withdrawals(key) == merged.withdrawals(key)
    expect layer.field(key) == Field { ..field, contributors: field.contributors.first_items(1) }
    expect layer.breakdown(key)
      == if field.value is some(value) { [Contribution { layer: 7, value }] } else { [] }
  }
}

test "a layer's own fallbacks act the same way over a value" {
  key = each(Key.replaced, Key.joined)
  changes = List.filled_by(4, at => {
    each<Change<Key, Text>>(:set(key, value_from(at)), :fallback(key, value_from(at)), :unset(key))
  })

  if refusal_of(changes) is not none { return }
  beneath = Layer<Key, Text, Int>.of(0, [:set(key, "beneath")])
  stack = [beneath] + changes.map(change => Layer.of(7, [change]))
  expect merge(beneath, Layer.of(7, changes), combine) == merge_all(stack, combine)
}
