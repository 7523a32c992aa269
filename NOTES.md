# Notes

## Open questions about the spec
None.

## What must always hold
1. Each field follows its own rule, later over earlier: the last value wins, the lists are joined in order, or the values are combined in order.
2. A layer changes only the fields that it mentions, so the empty layer changes nothing on either side.
3. Merging some adjacent layers ahead of time never changes what I get, or how it's explained: no value, contributor, unset, breakdown or withdrawal, counts included. This compares merges that succeed.
4. What a layer unset never comes back, even if the field is refilled and those layers are merged ahead of time.
5. A withdrawn item never comes back unless it's appended again, and a withdrawal removes nothing else.
6. A fallback counts as a set if its field has no value beneath it, and otherwise does nothing. So it never changes a value beneath it, and a field has a value whenever a fallback was offered since its last unset.
7. A field and its breakdown name exactly the layers that contributed to it, in order, and none that was replaced or cleared, whose items were all withdrawn or whose fallback did nothing. The breakdown's entries, joined or combined in order, give the field's value.
8. A merge fails only when the combining function does on values that would be kept, and a layer is refused only for a change that's a mistake. Neither panics unless the user's own code does, with one exception that the owner accepts: a merge panics if a withdrawal's count would pass the largest Int, and never for a smaller count.

## Other rules that a user would notice
- A layer that changes a field several times is named once. Two layers with the same name are both named, each with its own entry in a breakdown.
- A mistake is refused even if the same layer unsets the field afterward.
- An unset is recorded even if there was nothing beneath it to discard.
- A layer contributes even if combining leaves no trace of its value, as with the smaller number under `max`.
- A layer that gave items and has none left isn't a contributor, even if it also appended an empty list, before or after. Only what it gave since its own last unset counts.
- A withdrawal mentions its field even if it removes nothing, and is listed even if it repeats another. It isn't an unset, doesn't make its layer a contributor, and counts no item that's beneath an unset. Withdrawing 0.0 removes -0.0 too.
- A fallback that's used stops a later one. A merged run shows its fallback as used. If the run is then stacked over a value, its other values for a combined field are combined onto that value one at a time, as if the run had never been merged.
- `==` on layers compares values, contributors, unsets, breakdowns and withdrawals, and ignores the order of the keys. It also tells a set from a fallback that a value beneath could still stop.
