// What a merge does with a `combine` that can fail or overflow.
import layers { Field, Layer, merge, merge_all }
import ./helpers/settings { Conflict, Setting, cleared, filled, join, offering }

test "a failure to combine fails the merge, and its layers can still be used" {
  earlier = filled("a")
  later = filled("b")
  expect merge(earlier, later, (key, _, _) => fail Conflict { key }) fails Conflict { key: :prefix }
  expect earlier == filled("a") and later == filled("b")
}

test "a lone value isn't combined with anything" {
  merged = merge(cleared("a"), filled("b"), (key, _, _) => fail Conflict { key })
  expect merged.value(:prefix) == "b"
}

data TooLong { text: Text }

// Like a sum that overflows, this agrees with an associative function wherever it succeeds.
fn join_two(_key: Setting, earlier: Text, later: Text) -> Text {
  text = earlier + later
  if text.size > 2 { fail TooLong { text } }
  text
}

test "a stack fails with the first failure to combine" {
  stack = [filled("a"), filled("b"), filled("c"), filled("d")]
  expect merge_all(stack[..2], join_two).value(:prefix) == "ab"
  expect merge_all(stack, join_two) fails TooLong { text: "abc" }
}

test "a run fails by itself, even if the whole stack would discard its values" {
  (a, b, c, d) = (filled("a"), filled("b"), filled("c"), cleared("d"))
  expect merge_all([a, b, c], join_two) fails TooLong { text: "abc" }

  // Here the unset discards the values before they meet.
  merged = merge_all([a, b, c, d], join_two)
  expect merged == merge_all([a, b, merge(c, d, join_two)], join_two)
  expect merged == merge_all([a, b, c, d], join)
  expect merged.field(:prefix) == Field { unset_by: "d" }
}

test "the values above a dropped fallback can still fail to combine" {
  run = merge_all([offering(""), filled("b"), filled("c")], join_two)
  expect merge(filled("a"), run, join_two) fails TooLong { text: "abc" }
  expect merge_all([filled("a"), run, cleared("d")], join_two).value(:prefix) is none
}

// This is associative even in when it fails, which is whenever any two values differ.
fn agree(key: Setting, earlier: Text, later: Text) -> Text {
  if earlier != later { fail Conflict { key } }
  later
}

test "an unset settles a conflict beneath it, whether or not it's merged ahead of time" {
  (a, b, c, d) = (filled("a"), filled("b"), cleared("c"), filled("d"))
  expect merge_all([a, merge_all([b, c, d], agree)], agree).value(:prefix) == "d"
  expect merge_all([a, b, c, d], agree).value(:prefix) == "d"
}

test "a run fails by itself, even if a value beneath would stop its fallback" {
  stack = [filled("a"), offering("b"), filled("a")]
  expect merge_all(stack[1..], agree) fails Conflict { key: :prefix }
  expect merge_all(stack, agree).contributors(:prefix) == ["a", "a"]
}

test "a sum that's discarded can't overflow" {
  largest = Layer<Setting, Int, Text>.of("a", [:set(:prefix, Int.max_value())])
  refilled = Layer<Setting, Int, Text>.of("b", [:unset(:prefix), :set(:prefix, 1)])
  merged = merge_all([largest, largest, refilled], (_key, earlier, later) => earlier + later)
  expect merged.value(:prefix) == 1
}

data Overflowed {}

fn checked_sum(_key: Setting, earlier: Int, later: Int) -> Int {
  earlier.checked_add(later) else fail Overflowed {}
}

// Here it's the function that isn't associative in when it fails, which no merge can make up for.
test "a sum that's kept can overflow in one grouping and not in another" {
  stack = [Int.max_value(), 1, -1].map(n => Layer<Setting, Int, Int>.of(n, [:set(:prefix, n)]))
  expect merge_all(stack, checked_sum) fails Overflowed {}

  upper = merge_all(stack[1..], checked_sum)
  expect merge(stack[0], upper, checked_sum).value(:prefix) == Int.max_value()
}
