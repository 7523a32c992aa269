# Notes

## Open questions about the spec
- **May one layer mention a field twice?** The spec doesn't say. Here its changes apply in order, as repeated flags do, and the layer is named once. Two values in a row for a combined field are refused, since the function that would join them is only passed to the merge.
- **May the combining function fail?** Here it may, as when a sum overflows, and the merge then fails with it. A run that's merged ahead of time fails on its own values, even if a layer above it would have unset them. The alternative is to keep the failure in the field until it's read or unset, which would make every read able to fail. A checked sum can also overflow in one grouping and not in another. Merges that succeed agree, as long as the function matches an associative one wherever it succeeds.

## What must always hold
1. Each field follows its own rule, later over earlier: the last value wins, the lists are joined in order, or the values are combined in order.
2. Merging some adjacent layers ahead of time never changes what I get, or how it's explained.
3. The empty layer changes nothing, on either side.
4. What a layer unset never comes back, even if the field is refilled and those layers are merged ahead of time.
5. A field names exactly the layers that contributed to it, in order, and none that was replaced or cleared.
6. A layer leaves alone the fields that it doesn't mention.
7. A merge fails only when the combining function does on values that would be kept, and a layer is refused only for a change that's a mistake. Neither panics unless the user's own code does.

## Other rules that a user would notice
- A layer contributes whenever it gives a value that's kept, even an empty list, or a value that combining leaves no trace of, such as the smaller number under `max`.
- Layer names are only labels. Two layers with the same name are both listed, and a layer that's merged twice counts twice.
- `==` on layers compares values, contributors and unsets, and ignores the order of the keys.
- An unset is recorded even if there was nothing beneath it to discard.
