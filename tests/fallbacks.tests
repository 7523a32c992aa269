// When a fallback is used, and when it's dropped.
import layers { Field, merge, merge_all }
import ./helpers/pricing { Terms, add, gave, resolve }
import ./helpers/settings { Conflict, cleared, filled, offering }

test "a fallback is only used if there's no value beneath it" {
  partner = Terms.of("partner", [:fallback(:price, 700)])
  terms = resolve([Terms.of("standard", [:set(:price, 900)]), partner])
  expect terms.value(:price) == 900 and terms.breakdown(:price) == [gave("standard", 900)]

  alone = resolve([partner])
  expect alone.value(:price) == 700 and alone.breakdown(:price) == [gave("partner", 700)]
}

test "the first fallback wins, until a later layer sets the field" {
  offers = [
    Terms.of("partner", [:fallback(:price, 700)]),
    Terms.of("promo", [:fallback(:price, 600)]),
  ]
  terms = resolve(offers)
  expect terms.value(:price) == 700 and terms.contributors(:price) == ["partner"]

  agreed = resolve(offers + [Terms.of("customer", [:set(:price, 650)])])
  expect agreed.value(:price) == 650 and agreed.contributors(:price) == ["customer"]
}

test "even a 0 stops a fallback" {
  terms = resolve([
    Terms.of("standard", [:set(:discount, 0)]),
    Terms.of("partner", [:fallback(:discount, 5)]),
  ])

  expect terms.value(:discount) == 0 and terms.breakdown(:discount) == [gave("standard", 0)]
}

test "even an empty text stops a fallback, which isn't combined with it" {
  expect merge(filled(""), offering("b"), (key, _, _) => fail Conflict { key }) == filled("")
}

test "later layers combine with a fallback, and their values stay if it's dropped" {
  stack = [
    Terms.of("partner", [:fallback(:discount, 5)]),
    Terms.of("customer", [:set(:discount, 10)]),
  ]

  terms = resolve(stack)
  expect terms.value(:discount) == 15
  expect terms.breakdown(:discount) == [gave("partner", 5), gave("customer", 10)]

  based = resolve([Terms.of("standard", [:set(:discount, 3)])] + stack)
  expect based.value(:discount) == 13
  expect based.breakdown(:discount) == [gave("standard", 3), gave("customer", 10)]
}

test "a fallback above an unset is used, and one beneath it is discarded" {
  partner = Terms.of("partner", [:fallback(:price, 700)])
  terms = resolve([
    Terms.of("standard", [:set(:price, 900)]),
    Terms.of("regional", [:unset(:price)]),
    partner,
  ])

  expect terms.field(:price)
    == Field { value: :single(700), contributors: ["partner"], unset_by: "regional" }

  cleared = resolve([partner, Terms.of("customer", [:unset(:price)])])
  expect cleared.field(:price) == Field { unset_by: "customer" }
}

test "a fallback looks at the earlier changes of its own layer" {
  set = Terms.of("partner", [:set(:price, 900)])
  expect set.breakdown(:price) == [gave("partner", 900)]
  expect Terms.of("partner", [:set(:price, 900), :fallback(:price, 700)]) == set
  expect Terms.of("partner", [:fallback(:price, 700), :set(:price, 900)]) == set

  twice = Terms.of("partner", [:fallback(:price, 700), :fallback(:price, 600)])
  expect twice.value(:price) == 700 and twice.contributors(:price) == ["partner"]
  expect resolve([Terms.of("standard", [:set(:price, 1)]), twice]).value(:price) == 1
}

// Adding the last two by themselves would overflow.
test "a fallback that's used is combined just as a set would be" {
  terms = merge_all(
    [
      Terms.of("partner", [:fallback(:discount, -5)]),
      Terms.of("regional", [:set(:discount, Int.max_value())]),
      Terms.of("customer", [:set(:discount, 3)]),
    ],
    add,
  )

  expect terms.value(:discount) == Int.max_value() - 2

  based = merge(Terms.of("standard", [:set(:discount, -4)]), terms, add)
  expect based.value(:discount) == Int.max_value() - 1
}
