// The changes that `Layer.of` refuses, and what it says of them.
import layers { Change, Mistake }
import ./helpers/pricing { Term, Terms }
import ./helpers/settings { Setting, Settings }

test "a change that doesn't suit its field's rule is refused" {
  expect Settings.of("file", [:set(:paths, "a")]) fails :needs_append(:paths)
  expect Settings.of("file", [:append(:color, ["red"])]) fails :needs_set(:color)
  expect Settings.of("file", [:append(:prefix, [])]) fails :needs_set(:prefix)
  expect Settings.of("file", [:set(:prefix, "x"), :set(:prefix, "y")]) fails :set_twice(:prefix)
}

test "only a list can be withdrawn from, and the first mistake is still the one reported" {
  expect Terms.of("customer", [:withdraw(:price, 900)]) fails :needs_list(:price)
  expect Terms.of("customer", [:withdraw(:discount, 5)]) fails :needs_list(:discount)
  expect Terms.of("customer", [:set(:fees, 1), :withdraw(:price, 900)]) fails :needs_append(:fees)
}

test "a fallback is refused wherever a set would be" {
  expect Terms.of("partner", [:fallback(:fees, 50)]) fails :needs_append(:fees)

  (set, offer) = (Change<Term, Int>.set(:discount, 10), Change<Term, Int>.fallback(:discount, 5))
  expect Terms.of("partner", [set, offer]) fails :set_twice(:discount)
  expect Terms.of("partner", [offer, set]) fails :set_twice(:discount)
  expect Terms.of("partner", [offer, offer]) fails :set_twice(:discount)
  expect Terms.of("partner", [set, :unset(:discount), offer]).value(:discount) == 5
}

test "each mistake names its key, and says what's wrong" {
  expect "{Mistake.needs_set(Setting.color)}"
    == "color isn't a list, so it's set and can't be appended to"
  expect "{Mistake.needs_append(Setting.paths)}"
    == "paths is a list, so it's appended to and can't be set"
  expect "{Mistake.set_twice(Setting.prefix)}"
    == "prefix is combined, so one layer can give it only one value"
  expect "{Mistake.needs_list(Setting.color)}"
    == "color isn't a list, so nothing can be withdrawn from it"
}

fn refusal_of(changes: List<Change<Term, Int>>) -> Text? {
  _ = Terms.of("customer", changes) catch mistake { return "{mistake}" }
  none
}

test "an unset doesn't excuse a mistake before it" {
  expect refusal_of([:withdraw(:price, 900), :unset(:price)])
    == "price isn't a list, so nothing can be withdrawn from it"
  expect refusal_of([:withdraw(:fees, 50), :set(:fees, 1), :unset(:fees)])
    == "fees is a list, so it's appended to and can't be set"
  expect refusal_of([
    :withdraw(:fees, 50),
    :set(:discount, 1),
    :set(:discount, 2),
    :unset(:discount),
  ]) == "discount is combined, so one layer can give it only one value"
}
