// Shows that a list isn't searched for a withdrawal that the same call goes on to unset.
import layers { Change, Layer, merge_all }
import ./helpers/lists { Changes, Item, Key, Lists, Step, change_for }

// An item that shows whether a list was searched for it.
type Watched { item: Item, is_cleared: Bool = false }

Watched is Equal {
  fn equals(self, other: Watched) -> Bool {
    if @is_cleared or other.is_cleared { panic("a withdrawal that's unset searched its list") }
    @item == other.item
  }
}

// Marks each withdrawal whose list is unset by a later change.
fn watched(changes: Changes) -> List<Change<Key, Watched>> {
  List.filled_by(changes.size, at => match changes[at] {
    :append(key, items) => Change<Key, Watched>.append(key, items.map(item => Watched { item }))
    :withdraw(key, item) =>
      :withdraw(key, Watched { item, is_cleared: changes[at..].has(:unset(key)) })
    :unset(key) => :unset(key)
    else => panic("a step only appends, withdraws or unsets")
  })
}

test "a merge only searches a list for the withdrawals that stay on record" (steps: List<Step>) {
  changes = steps.map(change_for)
  stack = watched(changes).map(change => Layer.of(0, [change]))
  expect_counts(merge_all(stack, (_key, _earlier, later) => later), changes)
}

test "building a layer only searches for those too" (steps: List<Step>) {
  changes = steps.map(change_for)
  expect_counts(Layer.of(0, watched(changes)), changes)
}

fn expect_counts(layer: Layer<Key, Watched, Int>, changes: Changes) {
  unwatched = Lists.of(0, changes)
  for key in Key.all {
    expect layer.withdrawals(key).map(made => made.removed)
      == unwatched.withdrawals(key).map(made => made.removed)
  }
}
