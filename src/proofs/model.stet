// Why the same accounts, in any order, give the fit the same evidence.
part of model

// Those that the model is fitted to.
spec fn summaries(known: [Account], trade_over: Money?) -> [Summary] {
  without_trade(known.map(account => account.summary), trade_over)
}

spec fn without_trade(known: [Summary], trade_over: Money?) -> [Summary] {
  known.filter(summary => not trade.is_over(summary, trade_over))
}

spec fn InFit.remaining(self) -> [Summary] { without_trade(@everyone.remaining(), @trade_over) }

spec fn patterns_of(known: [Summary], cutoff: Int) -> [Pattern] {
  known.map(summary => pattern_of(summary, cutoff))
}

spec fn pattern_of(summary: Summary, cutoff: Int) -> Pattern {
  Pattern {
    repeats: days(summary.purchases - 1),
    span: days(summary.latest - summary.first),
    silence: days(cutoff - summary.latest),
  }
}

// The code stops at a number that's out of range, so it doesn't matter what this gives for one.
spec fn days(count: Int) -> Days {
  if 0 <= count <= max_days { count } else { 0 }
}

spec fn Census.counts(self, known: [Summary]) -> Bool {
  @customers == known.size
    and @sales.purchases == known.sum(summary => summary.purchases)
    and @sales.cents == known.sum(summary => summary.cents)
}

spec fn Evidence.is_from(self, known: [Summary], cutoff: Int) -> Bool {
  @patterns.has_just(patterns_of(known, cutoff)) and @census.counts(known)
}

proof fn same_evidence(
  a: Evidence,
  a_known: [Account],
  b: Evidence,
  b_known: [Account],
  cutoff: Int,
  trade_over: Money?,
) {
  require a.is_from(summaries(a_known, trade_over), cutoff),
    b.is_from(summaries(b_known, trade_over), cutoff)
  require is_permutation(a_known, b_known)
  claim identical(a, b)

  (one, other) = (summaries(a_known, trade_over), summaries(b_known, trade_over))
  patterns.order_is_ignored(
    a.patterns,
    patterns_of(one, cutoff),
    b.patterns,
    patterns_of(other, cutoff),
  )
}

spec fn are_from(patterns: Patterns, census: Census, known: [Summary], cutoff: Int) -> Bool {
  patterns.added == patterns_of(known, cutoff) and census.counts(known)
}

// Those of the first `count` shards.
spec fn first_summaries(ledger: Ledger, count: Int, trade_over: Money?) -> [Summary] {
  opaque

  claim if count <= 0 { result.is_empty() }
  claim if count == ledger.shards.size { result == summaries(ledger.accounts(), trade_over) }

  summaries(
    ledger.shards[..count.clamp(0, ledger.shards.size)].flat_map(shard => shard.accounts()),
    trade_over,
  )
}

proof fn next_summaries(ledger: Ledger, i: Int, trade_over: Money?) {
  require 0 <= i < ledger.shards.size
  claim first_summaries(ledger, i + 1, trade_over)
    == first_summaries(ledger, i, trade_over) + summaries(ledger.shards[i].accounts(), trade_over)

  unfold first_summaries(ledger, i + 1, trade_over)
  unfold first_summaries(ledger, i, trade_over)
}
