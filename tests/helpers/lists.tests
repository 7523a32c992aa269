// Two list fields, and the steps that generated tests take on them.
import layers { Change, FieldKey, Layer, Rule }

pub type Key = toppings | sauces

pub Key is FieldKey {
  fn merge_rule(self) -> Rule { :append }
}

// There are few items, so that withdrawals often find them.
pub type Item = red | green | blue
pub type Changes = List<Change<Key, Item>>
pub type Lists = Layer<Key, Item, Int>

// Generated changes would unset too often to build up a list, and would include mistakes.
pub type Step =
  | add(Key, Item)
  | add_two(Item, Item)
  | add_none
  | withdraw(Key, Item)
  | waive(Item)
  | unset

pub fn change_for(step: Step) -> Change<Key, Item> {
  match step {
    :add(key, item) => :append(key, [item])
    :add_two(first, second) => :append(:toppings, [first, second])
    :add_none => :append(:toppings, [])
    :withdraw(key, item) => :withdraw(key, item)
    :waive(item) => :withdraw(:toppings, item)
    :unset => :unset(:toppings)
  }
}
