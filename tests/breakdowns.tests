// What each contributor is shown to have given.
import ./helpers/pricing { Term, Terms, gave, gave_items, resolve }

test "a replaced field is itemized by its winner, and a combined one by each layer's own value" {
  terms = resolve([
    Terms.of("standard", [:set(:price, 900), :set(:discount, 5)]),
    Terms.of("regional", [:set(:price, 850), :set(:discount, 0)]),
    Terms.of("customer", [:set(:discount, 10)]),
  ])

  expect terms.breakdown(:price) == [gave("regional", 850)]
  expect terms.value(:discount) == 15
  expect terms.breakdown(:discount)
    == [gave("standard", 5), gave("regional", 0), gave("customer", 10)]
  expect terms.breakdown(:fees).is_empty()
  expect terms.withdrawals(each(Term.all)).is_empty()
}

test "a list has one entry for each layer, even where two share a name" {
  terms = resolve([
    Terms.of("file", [:append(:fees, [1]), :append(:fees, [2])]),
    Terms.of("file", [:append(:fees, [])]),
    Terms.of("file", [:append(:fees, [3])]),
  ])

  expect terms.breakdown(:fees)
    == [gave_items("file", [1, 2]), gave_items("file", []), gave_items("file", [3])]
}
