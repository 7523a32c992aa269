// A build tool stacks its defaults, a project's file, a plugin's suggestions and its flags, and
// says where each setting came from, what each source gave and what was withdrawn.
import layers { Field, FieldKey, Layer, Rule, Value, merge, merge_all }

table Setting | rule: Rule {
  compiler    | :replace
  cache       | :replace
  log_file    | :replace
  target      | :replace
  include     | :append
  warnings    | :append
  features    | :append
  max_jobs    | :combine
}

Setting is FieldKey {
  fn merge_rule(self) -> Rule { @rule }
}

// All the fields share one type of value, so it has a case for each kind.
type Datum = word(Text) | number(Int)

Datum is Shown {
  fn text(self) -> Text {
    match self {
      :word(word) => word
      :number(number) => "{number}"
    }
  }
}

type Source = defaults | project | plugin | flags
type Settings = Layer<Setting, Datum, Source>
data NotANumber { setting: Setting }

// Any layer may lower a limit, but it has to unset the limit to raise it.
fn lower_limit(setting: Setting, earlier: Datum, later: Datum) -> Datum {
  (:number(first), :number(second)) = (earlier, later) else fail NotANumber { setting }
  :number(min(first, second))
}

fn show(value: Value<Datum>) -> Text {
  match value {
    :single(datum) => "{datum}"
    :list(items) => items.map(item => "{item}").join(" ")
  }
}

fn explain(field: Field<Datum, Source>) -> Text {
  sources = field.contributors.map(source => source.name).join(", ")
  shown = if field.value is some(value) { "{show(value)}, from {sources}" } else { "no value" }
  if field.unset_by is some(source) { "{shown} (unset by {source})" } else { shown }
}

fn main() {
  defaults = Settings.of(:defaults, [
    :set(:compiler, :word("cc")),
    :set(:cache, :word(".cache")),
    :append(:include, [:word("std")]),
    :append(:warnings, [:word("all")]),
    :append(:features, [:word("color"), :word("telemetry")]),
    :set(:max_jobs, :number(8)),
  ])

  project = Settings.of(:project, [
    :set(:compiler, :word("clang")),
    :append(:include, [:word("vendor")]),
    :withdraw(:features, :word("telemetry")),
    :append(:features, [:word("lto")]),
    :set(:max_jobs, :number(4)),
  ])

  // Only the log file is used, since a compiler has already been chosen.
  plugin = Settings.of(:plugin, [
    :fallback(:compiler, :word("gcc")),
    :fallback(:log_file, :word("build.log")),
  ])

  flags = Settings.of(:flags, [
    :unset(:cache),
    :unset(:warnings),
    :append(:warnings, [:word("unused")]),
    :withdraw(:features, :word("telemetry")),
    :set(:max_jobs, :number(16)),
  ])

  // The first three are the same for every run, so they can be merged ahead of time.
  base = merge_all([defaults, project, plugin], lower_limit)
  settings = merge(base, flags, lower_limit)

  for setting in Setting.all {
    Console.print("{setting}: {settings.field(setting).map(explain) else "never mentioned"}")
    for entry in settings.breakdown(setting) {
      Console.print("  {entry.layer} gave {show(entry.value)}")
    }

    for withdrawal in settings.withdrawals(setting) {
      effect = if withdrawal.removed == 0 { "stale" } else { "removed {withdrawal.removed}" }
      Console.print("  {withdrawal.layer} withdrew {withdrawal.item} ({effect})")
    }
  }
}
