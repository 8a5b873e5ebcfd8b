// Gathers the customers' patterns and sorts them, so that not even rounding in the fit depends on
// the order in which they came. That order is their hashes', which a later order can change.
import parallel
import sorted/numbers
import ./rhythm { Pattern }

// Patterns, grouped by their repeats. The rest of each is one number, with the span on top.
pub type Patterns {
  by_repeats: List<List<u64>> = [],
  pub readonly added: ProofOnly<List<Pattern>> = proof_only([]),
}
  claim are_grouped(@by_repeats, @added)

pub const day_bits = 22

inline fn timing(pattern: Pattern) -> u64 { u64((pattern.span << day_bits) | pattern.silence) }

pub fn Patterns.new() -> Patterns {
  claim result.added.is_empty()

  Patterns {}
}

pub inline fn Patterns.add(edit self, pattern: Pattern) {
  claim @added == old @added + [pattern]

  if pattern.repeats >= @by_repeats.size { @by_repeats.grow_to(pattern.repeats + 1, []) }
  @by_repeats[pattern.repeats].push(timing(pattern))
  proof pattern_added(old @by_repeats, @by_repeats, @added, pattern)
  @added = proof_only(@added + [pattern])
}

// The same, with each group in order.
pub type Sorted { by_repeats: List<List<u64>> }

pub fn Sorted.of(take parts: List<Patterns>) -> Sorted {
  claim result.has_just(parts.flat_map(part => part.added))

  size = parts.map(part => part.by_repeats.size).max() else 0
  by_repeats = parallel.filled_by(size, repeats => sorted_group(parts, repeats))
  Sorted { by_repeats }
}

fn sorted_group(parts: [Patterns], repeats: Size) -> List<u64> {
  claim is_permutation(result, timings_with(parts.flat_map(part => part.added), repeats))
  claim is_ascending(result)

  var timings = List<u64>()
  timings.reserve_exact(parts.sum(part => part.by_repeats.get(repeats)?.size else 0))
  for i, part in parts {
    invariant is_permutation(
      timings,
      timings_with(parts[..i].flat_map(done => done.added), repeats),
    )

    spec before = timings
    if part.by_repeats.get(repeats) is some(more) { timings.extend(more) }
    proof part_added(before, timings, parts[..i].flat_map(done => done.added), part, repeats)
  }

  numbers.sort_u64s(edit timings)
  timings
}

pub fn Sorted.into_groups(take self) -> List<List<u64>> { take @by_repeats }

pub spec fn Sorted.has_just(self, patterns: [Pattern]) -> Bool {
  opaque
  are_grouped(@by_repeats, patterns) and every group in @by_repeats { is_ascending(group) }
}

pub proof fn order_is_ignored(a: Sorted, a_patterns: [Pattern], b: Sorted, b_patterns: [Pattern]) {
  require a.has_just(a_patterns), b.has_just(b_patterns), is_permutation(a_patterns, b_patterns)
  claim identical(a, b)

  prove every repeats in 0..a.by_repeats.size {
    a.by_repeats[repeats] == b.by_repeats[repeats]
  } by {
    same_timings(a_patterns, b_patterns, repeats)
    permutation_sorted(a.by_repeats[repeats], b.by_repeats[repeats], (one, other) => one < other)
  }
}

// Each pattern is in its group, and the last group isn't empty.
spec fn are_grouped(by_repeats: [List<u64>], patterns: [Pattern]) -> Bool {
  (every repeats, group in by_repeats { is_permutation(group, timings_with(patterns, repeats)) })
    and (every pattern in patterns { pattern.repeats < by_repeats.size })
    and (by_repeats.is_empty()
      or any pattern in patterns { pattern.repeats == by_repeats.size - 1 })
}

spec fn timings_with(patterns: [Pattern], repeats: Int) -> [u64] {
  patterns.filter(pattern => pattern.repeats == repeats).map(pattern => timing(pattern))
}

spec fn is_ascending(timings: [u64]) -> Bool {
  every i in 1..timings.size { timings[i - 1] <= timings[i] }
}

proof fn same_timings(a: [Pattern], b: [Pattern], repeats: Int) {
  require is_permutation(a, b)
  claim is_permutation(timings_with(a, repeats), timings_with(b, repeats))
}

proof fn timings_joined(a: [Pattern], b: [Pattern], repeats: Int) {
  claim timings_with(a + b, repeats) == timings_with(a, repeats) + timings_with(b, repeats)
}

proof fn pattern_added(
  before: [List<u64>],
  after: [List<u64>],
  added: [Pattern],
  pattern: Pattern,
) {
  require are_grouped(before, added), after.size == max(before.size, pattern.repeats + 1)
  require every repeats, group in after {
    group == (before.get(repeats) else []) + timings_with([pattern], repeats)
  }

  claim are_grouped(after, added + [pattern])

  prove every repeats, group in after {
    is_permutation(group, timings_with(added + [pattern], repeats))
  } by {
    timings_joined(added, [pattern], repeats)
    prove is_permutation(before.get(repeats) else [], timings_with(added, repeats))
  }
}

proof fn part_added(before: [u64], after: [u64], added: [Pattern], part: Patterns, repeats: Size) {
  require is_permutation(before, timings_with(added, repeats))
  require after == before + (part.by_repeats.get(repeats) else [])
  claim is_permutation(after, timings_with(added + part.added, repeats))

  timings_joined(added, part.added, repeats)
  prove is_permutation(part.by_repeats.get(repeats) else [], timings_with(part.added, repeats))
}
