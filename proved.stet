// Has the package's claims proved for any keys, values and `combine`, and not just for those that
// some program uses. This module is only here for its proofs, and users can't import it.
//
// Its parts in laws/ add what a claim on a call can't say: how several calls relate, and that each
// finishes without a panic. This file has what they share, and has floats covered too.

// The code that the claims are about.
import ./layers {
  Change, Contribution, FieldKey, Layer, Ledger, Withdrawal, count_overflowed, merge, merge_all,
}

// The definitions that they're written in.
import ./layers {
  Summary, after_fallback, all_keys, first_mentions, folded, holds, is_only_offered, is_well_formed,
  joined, overlaid, recounted, stacked, summary, withdrawn_from, withdrawn_items,
}

// The lemmas that their proofs cite.
import ./layers {
  counts_are_summarized, counts_match_losses, items_left_join, items_left_twice, no_withdrawals,
  nothing_is_counted, offer_is_given, recounted_in_two_goes, recounted_in_two_parts,
  shares_left_join, shares_left_twice, summary_is_well_formed, summary_says_all,
  unwithdrawn_stays_in, withdrawn_stays_out,
}

part laws/grouping, laws/unsets, laws/withdrawals, laws/fallbacks, laws/breakdowns, laws/finishing
part proofs/breakdowns, proofs/fallbacks, proofs/stacks

// The laws compare ledgers, and no reader can tell two identical ones apart.
pub proof fn a_ledger_decides_every_answer<K: FieldKey, V: Equal + Owned + Copy, Name: Owned + Copy>(
  a: Layer<K, V, Name>,
  b: Layer<K, V, Name>,
  key: K,
) {
  require identical(a.ledger(key), b.ledger(key))
  claim identical(a.field(key), b.field(key)), identical(a.withdrawals(key), b.withdrawals(key))
  claim if a.breakdown(key) returns first and b.breakdown(key) returns second {
    identical(first, second)
  }
}

// The prover's stand-in for any type takes equal values to be identical, which floats needn't be.
// These calls have the claims of building, merging and itemizing proved for floats too.
pub fn floats_are_covered<K: FieldKey, E>(
  take changes: List<Change<K, F64>>,
  stack: [Layer<K, F64, Int>],
  key: K,
  combine: pure fn(K, F64, F64) -> F64 fails E,
) -> List<Contribution<F64, Int>> {
  merge(merge_all(stack, combine), Layer.of(0, changes), combine).breakdown(key)
}
