// Which layers are equal.
import layers { Change }
import ./helpers/pricing { Term, Terms, resolve }
import ./helpers/settings { Settings }

test "equal layers may list their keys in different orders" {
  a = Settings.of("file", [:set(:color, "red"), :unset(:paths)])
  b = Settings.of("file", [:unset(:paths), :set(:color, "red")])
  expect a == b and a.keys() == [:color, :paths] and b.keys() == [:paths, :color]
}

test "layers that differ only in a breakdown aren't equal" {
  one = resolve([Terms.of("a", [:set(:discount, 1)]), Terms.of("b", [:set(:discount, 2)])])
  other = resolve([Terms.of("a", [:set(:discount, 2)]), Terms.of("b", [:set(:discount, 1)])])
  expect one.field(:discount) == other.field(:discount) and one != other
}

test "layers that differ only in a withdrawal aren't equal" {
  waiver = Terms.of("customer", [:withdraw(:fees, 50)])
  expect waiver != Terms.of("customer", [:withdraw(:fees, 7)])
  expect waiver != Terms.of("regional", [:withdraw(:fees, 50)])
  expect waiver != Terms.of("customer", [:append(:fees, [50]), :withdraw(:fees, 50)])
}

test "a fallback equals a set only if nothing could stop it" {
  (set, offer) = (Change<Term, Int>.set(:price, 700), Change<Term, Int>.fallback(:price, 700))
  expect Terms.of("partner", [offer]) != Terms.of("partner", [set])
  expect Terms.of("partner", [:unset(:price), offer]) == Terms.of("partner", [:unset(:price), set])
}
