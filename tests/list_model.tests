// Compares list fields with a slow model that's written from the rules on withdrawing. The model
// never merges or removes anything. It asks of each item which withdrawal is the first to reach it.
import layers { Change, Contribution, Field, Withdrawal, merge_all }
import ./helpers/grouping { merge_neighbors }
import ./helpers/lists { Changes, Item, Key, Lists, Step, change_for }

fn never_combined(_key: Key, _earlier: Item, _later: Item) -> Item { panic("a list was combined") }

// Neighbors share a name, so that nothing can depend on telling names apart.
fn name_at(position: Int) -> Int { position / 2 }

fn build(plans: [Changes]) -> List<Lists> {
  List.filled_by(plans.size, position => Lists.of(name_at(position), plans[position]))
}

// A change, and the position of the layer that made it.
data Event { position: Int, change: Change<Key, Item> }

fn history(plans: [Changes], key: Key) -> List<Event> {
  var events = List<Event>()
  for position, changes in plans {
    for change in changes {
      if change is :append(changed, _) | :withdraw(changed, _) | :unset(changed)
          and changed == key {
        events.push(Event { position, change })
      }
    }
  }

  events
}

// The first event after the one at `appended_at` that withdraws the item.
fn remover(events: [Event], appended_at: Int, item: Item) -> Int? {
  for at in appended_at + 1..events.size {
    if events[at].change is :withdraw(_, withdrawn) and withdrawn == item { return at }
  }

  none
}

// What a layer has left, or none if it isn't a contributor.
fn items_left(events: [Event], position: Int) -> List<Item>? {
  var has_appended = false, given = 0, left = List<Item>()
  for at, event in events {
    if event.position == position and event.change is :append(_, items) {
      has_appended = true
      given += items.size
      left.append(items.filter(item => remover(events, at, item) is none))
    }
  }

  if has_appended and (given == 0 or left.size > 0) { left } else { none }
}

fn expected_withdrawals(events: [Event]) -> List<Withdrawal<Item, Int>> {
  var withdrawals = List<Withdrawal<Item, Int>>()
  for at, event in events {
    :withdraw(_, item) = event.change else continue
    var removed = 0
    for appended_at, other in events {
      :append(_, items) = other.change else continue
      removed += items.count(given => remover(events, appended_at, given) == at)
    }

    withdrawals.push(Withdrawal { item, layer: name_at(event.position), removed })
  }

  withdrawals
}

fn expect_model(merged: Lists, plans: [Changes]) {
  for key in Key.all {
    all_events = history(plans, key)
    unset_at = all_events.find_last_where(event => event.change is :unset(_))
    events = all_events[(unset_at else -1) + 1..]

    var breakdown = List<Contribution<Item, Int>>(), items = List<Item>()
    for position in 0..plans.size {
      left = items_left(events, position) else continue
      breakdown.push(Contribution { layer: name_at(position), value: :list(left) })
      items.append(left)
    }

    field = Field<Item, Int> {
      value: if breakdown.is_empty() { none } else { :list(items) },
      contributors: breakdown.map(entry => entry.layer),
      unset_by: unset_at.map(at => name_at(all_events[at].position)),
    }

    expect merged.field(key) == if all_events.is_empty() { none } else { some(field) }
    expect merged.breakdown(key) == breakdown
    expect merged.withdrawals(key) == expected_withdrawals(events)
  }
}

type Steps = List<Step> where it.size <= 6

test "a stack agrees with the model, whichever neighbors are merged first" (
  layers: List<Steps>,
  picks: List<u8>,
) {
  plans = layers.map(steps => steps.map(change_for))
  stack = build(plans)
  expect_model(merge_all(stack, never_combined), plans)
  expect_model(merge_all(merge_neighbors(stack, picks, never_combined), never_combined), plans)
}

const choices: List<Change<Key, Item>> = [
  :append(:toppings, []),
  :append(:toppings, [:red]),
  :append(:toppings, [:green, :red]),
  :withdraw(:toppings, :red),
  :withdraw(:toppings, :green),
  :unset(:toppings),
]

test "every history of four changes agrees, however it's cut into layers and runs" {
  changes = List.filled_by(4, _ => choices[each(0..choices.size)])
  for cuts in 0..8 {
    var plans: List<Changes> = [[changes[0]]]
    for at in 1..4 {
      if ((cuts >> (at - 1)) & 1) == 1 { plans.push([]) }
      plans[plans.size - 1].push(changes[at])
    }

    stack = build(plans)
    for start in 0..stack.size {
      for end in start + 1..=stack.size {
        run = merge_all(stack[start..end], never_combined)
        expect_model(merge_all(stack[..start] + [run] + stack[end..], never_combined), plans)
      }
    }
  }
}
