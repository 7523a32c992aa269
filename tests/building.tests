// Building one layer, and reading it back.
import runtime
import sim
import tasks
import ./helpers/settings { Setting, Settings, cleared, filled }

test "a layer gives back what it was told, under its own name" {
  layer = Settings.of("file", [:set(:color, "red"), :append(:paths, ["a", "b"]), :unset(:prefix)])
  expect layer.value(:color) == "red" and layer.contributors(:color) == ["file"]
  expect layer.items(:paths) == ["a", "b"] and layer.contributors(:paths) == ["file"]
  expect layer.keys() == [:color, :paths, :prefix]
}

test "an empty list is a value" {
  layer = Settings.of("file", [:append(:paths, [])])
  expect layer.items(:paths) is some([]) and layer.contributors(:paths) == ["file"]
  expect Settings.empty().items(:paths) is none
}

test "a layer's changes apply in order, and it's named once" {
  layer = Settings.of("flags", [
    :set(:color, "red"),
    :set(:color, "blue"),
    :append(:paths, ["a"]),
    :unset(:paths),
    :append(:paths, ["b"]),
    :append(:paths, ["c"]),
    :set(:prefix, "x"),
    :unset(:prefix),
    :set(:prefix, "y"),
  ])

  expect layer.value(:color) == "blue" and layer.value(:prefix) == "y"
  expect layer.items(:paths) == ["b", "c"] and layer.unset_by(:paths) == "flags"
  expect layer.contributors(each(Setting.all)) == ["flags"]
}

expect Settings.of("file", []) == Settings.empty()

// If these returned none, a caller who used the wrong reader would take the field to be unset.
test "reading a list field as one value panics, whether or not it has a list" {
  layer = each(filled("a"), cleared("a"), Settings.empty())
  sim.allow_panics(1)
  expect tasks.isolated(() => layer.value(:paths) is none) fails tasks.StopReport {
    reason: :panic,
    ..,
  }

  expect runtime.last_stop()?.kind == "Requires"
}

test "reading any other field as a list panics too" {
  layer = each(filled("a"), cleared("a"), Settings.empty())
  key = each(Setting.color, Setting.prefix)
  sim.allow_panics(1)
  expect tasks.isolated(() => layer.items(key) is none) fails tasks.StopReport {
    reason: :panic,
    ..,
  }

  expect runtime.last_stop()?.kind == "Requires"
}
