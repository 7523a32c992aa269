table Setting | rule: Rule {
  color       | :replace
  paths       | :append
  prefix      | :combine
}

Setting is FieldKey {
  fn merge_rule(self) -> Rule { @rule }
}

type Settings = Layer<Setting, Text, Text>

test "a layer gives back what it was told, under its own name" {
  layer = Settings.of("file", [:set(:color, "red"), :append(:paths, ["a", "b"]), :unset(:prefix)])
  expect layer.value(:color) == "red" and layer.contributors(:color) == ["file"]
  expect layer.items(:paths) == ["a", "b"] and layer.contributors(:paths) == ["file"]
  expect layer.keys() == [:color, :paths, :prefix]
}

test "an unset field can be told from one that nobody mentioned" {
  layer = Settings.of("file", [:unset(:color)])
  expect layer.value(:color) is none and layer.contributors(:color).is_empty()
  expect layer.field(:color) == Field { unset_by: "file" }
  expect layer.unset_by(:color) == "file"

  expect layer.value(:prefix) is none and layer.contributors(:prefix).is_empty()
  expect layer.field(:prefix) is none and layer.unset_by(:prefix) is none
}

test "an empty list is a value" {
  layer = Settings.of("file", [:append(:paths, [])])
  expect layer.items(:paths) is some([]) and layer.contributors(:paths) == ["file"]
  expect Settings.empty().items(:paths) is none
}

test "a layer's changes apply in order, and it's named once" {
  layer = Settings.of("flags", [
    :set(:color, "red"),
    :set(:color, "blue"),
    :append(:paths, ["a"]),
    :unset(:paths),
    :append(:paths, ["b"]),
    :append(:paths, ["c"]),
    :set(:prefix, "x"),
    :unset(:prefix),
    :set(:prefix, "y"),
  ])

  expect layer.value(:color) == "blue" and layer.value(:prefix) == "y"
  expect layer.items(:paths) == ["b", "c"] and layer.unset_by(:paths) == "flags"
  expect layer.contributors(each(Setting.all)) == ["flags"]
}

test "a change that doesn't suit its field's rule is refused" {
  expect Settings.of("file", [:set(:paths, "a")]) fails :needs_append(:paths)
  expect Settings.of("file", [:append(:color, ["red"])]) fails :needs_set(:color)
  expect Settings.of("file", [:append(:prefix, [])]) fails :needs_set(:prefix)
  expect Settings.of("file", [:set(:prefix, "x"), :set(:prefix, "y")]) fails :set_twice(:prefix)
}

expect Settings.of("file", []) == Settings.empty()

expect "{Mistake.needs_set(Setting.color)}"
  == "color isn't a list, so it's set and can't be appended to"
