# Notes

## Open questions about the spec
None.

## What must always hold
1. Each field follows its own rule, later over earlier: the last value wins, the lists are joined in order without the items that were withdrawn, or the values are combined in order. A fallback counts as a set if its field has no value beneath it, and otherwise does nothing.
2. Merging some adjacent layers ahead of time never changes what I get, or how it's explained: no value, contributor, unset, breakdown or withdrawal, counts included. This compares merges that succeed.
3. The empty layer changes nothing, on either side.
4. What a layer unset never comes back, even if the field is refilled and those layers are merged ahead of time.
5. A field names exactly the layers that contributed to it, in order, and none that was replaced or cleared, or whose items were all withdrawn.
6. A layer leaves alone the fields that it doesn't mention.
7. A merge fails only when the combining function does on values that would be kept, and a layer is refused only for a change that's a mistake. Neither panics unless the user's own code does, with one exception that the owner accepts: a merge panics if a withdrawal's count would pass the largest Int, and never for a smaller count. Where nothing is withdrawn, there's no exception.
8. A withdrawn item never comes back unless it's appended again, and a withdrawal removes nothing else.
9. A breakdown adds up: it names just the field's contributors, and its entries, joined or combined in order, give the field's value.
10. A fallback never replaces or changes a value beneath it, and one that does nothing is never named as a contributor.
11. A field has a value whenever a fallback was offered since its last unset.

## Other rules that a user would notice
- A layer may mention a field twice. Its changes apply in order, and it's named once. But it can't set a combined field twice with no unset between, even if it unsets the field afterward. A fallback counts as a set for that, used or not, and a fallback for a list is the same mistake as setting one.
- Any value beneath a fallback stops it, even 0 or an empty text, and even another fallback. A fallback above an unset is used, and the unset stays on record.
- A run that's merged ahead of time shows its fallback as used, but drops it if the run is then stacked over a value. The run's other values for a combined field are then combined onto that value one at a time, as if the run had never been merged.
- A run that's merged ahead of time fails on its own conflicts, even if a layer above it would have unset them, or a value beneath it would have stopped its fallback. A checked sum can also overflow in one grouping and not in another.
- A layer contributes whenever it gives a value that's kept, even an empty list, or a value that combining leaves no trace of, such as the smaller number under `max`.
- A layer that gave items and has none left isn't a contributor, even if it also appended an empty list, before or after. Only what it gave since its own last unset counts. A list with no contributor has no value.
- A withdrawal removes every equal item beneath it, from earlier layers and from earlier changes of its own layer. It mentions the field even if it removes nothing, but it isn't an unset and doesn't make its layer a contributor. Withdrawing from a replaced or combined field is a mistake.
- A field lists its withdrawals since its last unset, in the order made, with repeats. An item counts toward the first withdrawal that reaches it, and toward none if it's beneath an unset.
- Items match by their type's `==`. So withdrawing 0.0 removes -0.0 too, and a NaN can't be withdrawn.
- Layer names are only labels. Two layers with the same name are both listed, each with its own entry in a breakdown.
- `==` on layers compares values, contributors, unsets, breakdowns and withdrawals, and ignores the order of the keys. It also tells a set from a fallback that a value beneath could still stop.
- An unset is recorded even if there was nothing beneath it to discard.
