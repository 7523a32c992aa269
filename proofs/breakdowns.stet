// The lemmas behind laws/breakdowns.stet.
part of proved

proof fn totals_join<K: FieldKey, V: Equal + Owned + Copy>(
  key: K,
  first: [V],
  second: [V],
  total: pure fn(K, V, V) -> V,
) {
  require is_associative(key, total)

  spec lower = total_of(key, first, total)
  spec upper = total_of(key, second, total)
  claim identical(
    total_of(key, first + second, total),
    if lower is some(x) and upper is some(y) { some(total(key, x, y)) } else { upper else lower },
  )

  if second.size > 0 { totals_join(key, first, second[..second.size - 1], total) }
}

proof fn overlay_adds_up<K: FieldKey, V: Equal + Owned + Copy, Name: Owned + Copy>(
  key: K,
  below: Summary<V, Name>,
  above: Summary<V, Name>,
  total: pure fn(K, V, V) -> V,
) {
  require is_associative(key, total), above.withdrawals.size == 0
  require adds_up(key, below, total), adds_up(key, above, total)
  claim adds_up(key, overlaid(key, below, above, total), total)

  no_withdrawals(below)
  totals_join(key, joined(below.breakdown), joined(above.breakdown), total)
  if above.has_fallback and below.value is some(first) {
    rest = joined(after_fallback(above.breakdown))
    totals_join(key, joined(below.breakdown), rest, total)
    fold_is_total(key, first, rest, total)
  }
}

proof fn stack_adds_up<K: FieldKey, V: Equal + Owned + Copy, Name: Owned + Copy>(
  key: K,
  stack: [Layer<K, V, Name>],
  total: pure fn(K, V, V) -> V,
) {
  require key.merge_rule() is not :append, is_associative(key, total)
  require every layer in stack { adds_up(key, summary(layer.ledger(key)), total) }
  claim adds_up(key, stacked(key, stack, total), total)

  if stack.last() is some(last) {
    rest = stack[..stack.size - 1]
    stack_adds_up(key, rest, total)
    overlay_adds_up(key, stacked(key, rest, total), summary(last.ledger(key)), total)
  }
}
