// Settings whose values are texts, so that the order of combining shows.
import layers { FieldKey, Layer, Rule }

pub table Setting | rule: Rule {
  color           | :replace
  paths           | :append
  prefix          | :combine
}

pub Setting is FieldKey {
  fn merge_rule(self) -> Rule { @rule }
}

pub type Settings = Layer<Setting, Text, Text>

// This is associative but not commutative, so values that are combined out of order show.
pub fn join(_key: Setting, earlier: Text, later: Text) -> Text { earlier + later }

pub data Conflict { key: Setting }

// A layer that gives every field its own name as the value.
pub fn filled(name: Text) -> Settings {
  Settings.of(name, [:set(:color, name), :append(:paths, [name]), :set(:prefix, name)])
}

pub fn cleared(name: Text) -> Settings { Settings.of(name, Setting.all.map(key => :unset(key))) }

pub fn offering(name: Text) -> Settings {
  Settings.of(name, [:fallback(:color, name), :fallback(:prefix, name)])
}
