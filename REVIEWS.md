# Reviews

## 2027-01-06, at 6a55764 (after fallbacks)
**No bug found.**

### What I tried
All from fresh projects that added the package.
- **200,000 random stacks** that mix all five kinds of change, with repeated names, equal items, empty lists, empty texts and mistakes. Each was merged whole, and with random runs merged ahead of time, one inside another. Every value, contributor, unset, breakdown, withdrawal, order of keys and mistake matched a model of my own.
- **Odd types:** optional values and names (`none` stops a fallback, and a layer named `none` still unsets), NaN and -0.0 alone and inside records and variants, sets, values with their own `equals`, and layers as values. I also merged a layer with itself. All were right, and that caller releases.
- **Speed,** at 10,000 and 40,000: many appends in one layer, stale withdrawals, many runs that each drop a fallback, adding layers one `merge` at a time, reading and `==`. Each took under 40 ms. 1,000 withdrawals from 100,000 layers' items took 2.4 s.
- **Two slips, put into a scratch copy.** An extra call of `combine` is caught by the proofs. A panic once a withdrawal's count passes 1,000 isn't: all 108 claims are still proved. So README.md said too much in calling it proved that only the largest Int causes that panic. The code itself is right.
- The prover's notes that the failure claims are "empty" are about test/large.stet, whose `combine` can't fail. They aren't a gap.

### Known gaps, for the owner to decide
README.md allows each of these, so I don't count them as bugs.
- **A `combine` that isn't associative gives different answers, with no warning.** Adding the floats 0.1, 0.2 and 0.3 gives 0.6000000000000001, but 0.6 if the last two are merged first. That could hurt someone who keeps prices in floats.
- **Each withdrawal reads the whole list.** Withdrawing every item takes 0.45 s for 10,000 texts, and 6.4 s for 40,000. It takes as long when a later layer in the same `merge_all` unsets the field.
- **`merge` copies the later layer, and the earlier one too if the caller keeps it.** README.md only gives the cost of `merge_all`. Merging 4,000 layers from the top down takes 2 s, where 40,000 from the bottom up take 31 ms. One small layer over a kept base of 40,000 fields takes 8 ms each time.
