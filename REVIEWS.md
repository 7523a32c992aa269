# Reviews

## 2027-01-06, at 6a55764 (after fallbacks)
**No bug found.**

### What I tried
All from fresh projects that added the package.
- **200,000 random stacks** that mix all five kinds of change, with repeated names, equal items, empty lists, empty texts and mistakes. Each was merged whole, and with random runs merged ahead of time, one inside another. Every value, contributor, unset, breakdown, withdrawal, order of keys and mistake matched a model of my own.
- **Odd types:** optional values and names (`none` stops a fallback, and a layer named `none` still unsets), NaN and -0.0 alone and inside records and variants, sets, values with their own `equals`, and layers as values. I also merged a layer with itself. All were right, and that caller releases.
- **Speed,** at 10,000 and 40,000: many appends in one layer, stale withdrawals, many runs that each drop a fallback, adding layers one `merge` at a time, reading and `==`. Each took under 40 ms. 1,000 withdrawals from 100,000 layers' items took 2.4 s.
- **Two slips, put into a scratch copy.** An extra call of `combine` is caught by the proofs. A panic once a withdrawal's count passes 1,000 isn't: all 108 claims are still proved. So README.md said too much in calling it proved that only the largest Int causes that panic. The code itself is right.
- The prover's notes that the failure claims are "empty" are about test/large.stet, whose `combine` can't fail. They aren't a gap.

### Known gaps, for the owner to decide
README.md allows each of these, so I don't count them as bugs.
- **A `combine` that isn't associative gives different answers, with no warning.** Adding the floats 0.1, 0.2 and 0.3 gives 0.6000000000000001, but 0.6 if the last two are merged first. That could hurt someone who keeps prices in floats.
- **Each withdrawal reads the whole list.** Withdrawing every item takes 0.45 s for 10,000 texts, and 6.4 s for 40,000. It takes as long when a later layer in the same `merge_all` unsets the field.
- **`merge` copies the later layer, and the earlier one too if the caller keeps it.** README.md only gives the cost of `merge_all`. Merging 4,000 layers from the top down takes 2 s, where 40,000 from the bottom up take 31 ms. One small layer over a kept base of 40,000 fields takes 8 ms each time.

## 2027-01-06, at 95da798 (a second look)
**No bug found.**

### What I tried
I looked where the review above didn't, from fresh projects that added the package.
- **A `combine` that fails, on three targets.** I ran 100,000 random stacks in nested groupings natively, as JavaScript and as WebAssembly. 6,182 of them fail. Every answer, and the key and values in every failure, matched a model of my own. Twenty rounds natively took about as much memory as one. test/large.stet, at 300,000 layers, passes on both web targets too.
- **What the caller keeps.** `base = merge(base, …)` leaves `base` whole when it fails, in a variable, a record or a list. A `combine` can read the layer that's being merged, 64 tasks can merge over one frozen base, and a merged layer can be a `const`.
- **Nested settings,** whose values hold layers and whose `combine` calls `merge`. Fallbacks and unsets inside them gave the same answer in three groupings.
- **Keys and names.** A name can hold a function. A key with its own `equals`, such as one that ignores case, is refused by the compiler.
- **The README's example** prints what it says. With a wrapping sum, it's proved under `must only panic explicitly`. `stet prove deps` proves all 108 claims in the caller's project, in about five minutes.
- **Speed,** at 50,000 and 200,000: keys that differ only in their high bits, unsetting and refilling, each layer withdrawing the item before it, and one withdrawal that empties every layer. Each took under 150 ms.

### Known gaps, for the owner to decide
README.md or NOTES.md names the first four, so I don't count them as bugs.
- **A layer that two runs share counts twice, with no warning.** Standard gives discount 5 and fee 50, and regional withdraws the fee. Merging (standard, regional) with (standard, customer) gives discount 10, and the fee is back. The only sign is that standard is named twice for the discount.
- **If the rule is in the key, an unset with the wrong rule silently misses.** Appending 50 to `{fees, append}` and then unsetting `{fees, replace}` leaves the fee. That could hurt someone who reads keys from a file, since an unset doesn't show its field's rule.
- **A run can fail on a fallback that the whole stack would never use.** Take a `combine` that refuses unequal values. Standard 10, partner's fallback 5 and customer 10 give 10, but merging the last two ahead of time fails.
- **Calling `value` for each of `keys()` panics at the first list field.** It compiles, and the message doesn't name the key or point to `items` or `field`.
- **A mistake may not name its key.** If the key is a plain `type` record around a Text, an uncaught mistake prints only "error: Mistake". `stet check` warns of that, and a `data` record prints in full. README.md says to wrap a Text in a record, but not which kind.
- **`Layer.of` is quadratic in one odd case.** n withdrawals that remove nothing, one that empties the list, and then n empty appends take 3.2 s for n = 50,000, and 71 s for 200,000. I can't see a real caller building that layer.
- **`base = merge_all([base, layer], …)` in a loop is quadratic.** 20,000 layers take 59 s, where the same loop with `merge` takes 11 ms. That fits the cost that README.md gives, but the two look interchangeable.
