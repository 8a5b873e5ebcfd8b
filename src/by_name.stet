// Puts the customers in order of their names. They're first divided into runs of neighboring names,
// and each run is sorted when it's wanted, by the core that's about to write it.
import parallel
import sorted/numbers
import ./ledger { Customer, Ledger, Shard }
import ./names { Place }

// One shard's customers. Those in run `k` are at `places[starts[k]..starts[k + 1]]`.
data Dealt { places: List<Place>, starts: List<Size> }

pub type Runs { pub readonly count: Size, by_shard: List<Dealt> }

const samples_per_run = 16

// A run has at most `run_size` customers on average.
pub fn Runs.of(ledger: Ledger, run_size: Size) -> Runs {
  require run_size > 0

  var count = 1
  while count * run_size < ledger.customers() { count *= 2 }
  var by_shard = parallel.map(ledger.shards, shard => {
    places = shard.customers()
    Dealt { places, starts: [0, places.size] }
  })

  if count > 1 {
    bounds = Bounds.of(ledger, by_shard, count)
    by_shard.parallel_each((i, edit dealt) => {
      dealt = bounds.deal(ledger.shards[i], dealt.places)
    })
  }

  Runs { count, by_shard }
}

// The last name of each run but the last, and the first 8 bytes of each as a number.
data Bounds { names: List<List<u8>>, keys: List<u64> }

fn Bounds.of(ledger: Ledger, by_shard: [Dealt], count: Size) -> Bounds {
  step = max(ledger.customers() / (count * samples_per_run), 1)
  var sample = List<Customer>()
  for shard, dealt in by_shard {
    for i in 0..dealt.places.size by step {
      sample.push(Customer { shard: u8(shard), place: dealt.places[i] })
    }
  }

  sort(edit sample, ledger)
  chosen = List.filled_by(count - 1, k => sample[(k + 1) * sample.size / count])
  Bounds {
    names: chosen.map(customer => copy ledger.name(customer)),
    keys: chosen.map(customer => key_of(ledger.shards[customer.shard], customer.place, 0)),
  }
}

// The name's 8 bytes from `depth` on, filled out with zeros. Their order is that of the names.
inline fn key_of(shard: Shard, place: Place, depth: Size) -> u64 {
  (start, size) = shard.names.name_span(place)
  kept = (size - depth).clamp(0, 8)
  shard.names.text().load_be64(start + min(depth, size))
    & ~(u64.max_value() >> (4 * kept) >> (4 * kept))
}

simd fn Bounds.deal(self, shard: Shard, places: [Place]) -> Dealt {
  var runs = List<u32>()
  runs.reserve_exact(places.size)
  for group in places.chunks(searches) { runs.extend(@runs_of(shard, group)[..group.size]) }

  var starts = List.filled(@keys.size + 2, Size(0)), dealt = List.filled(places.size, names.nowhere)
  for run in runs { starts[run] += 1 }
  for run in 1..starts.size { starts[run] += starts[run - 1] }
  for i, run in reverse runs {
    starts[run] -= 1
    dealt[starts[run]] = places[i]
  }

  Dealt { places: dealt, starts }
}

// Each step of a binary search waits for the last, so this many are run side by side.
const searches = 64

// There's no branch to guess in a step, since the number of runs is a power of two.
inline fn Bounds.runs_of(self, shard: Shard, places: [Place]) -> [u32; searches] {
  require places.size <= searches

  var keys = [u64(0); searches], runs = [u32(0); searches], step = u32((@keys.size + 1) / 2)
  for k, place in places { keys[k] = key_of(shard, place, 0) }
  while step > 0 {
    for k in 0..places.size {
      runs[k] += step * u32(Int(@keys[runs[k] + step - 1] < keys[k]))
    }

    step /= 2
  }

  for k, place in places {
    if @keys.get(runs[k]) == keys[k] {
      runs[k] = u32(@run_after_tie(runs[k], shard.names.name(place)))
    }
  }

  runs
}

// The name's key is that of the bound of run `first`, and perhaps of later ones.
fn Bounds.run_after_tie(self, first: Size, name: [u8]) -> Size {
  end = if @keys.get(first + 1) == @keys[first] { @keys.size } else { first + 1 }
  first + @names[first..end].partition_point(bound => bound.less(name))
}

// Returns the run's customers, sorted.
pub fn Runs.customers(self, run: Size, ledger: Ledger) -> List<Customer> {
  var found = List<Customer>()
  for shard, dealt in @by_shard {
    for place in dealt.places[dealt.starts[run]..dealt.starts[run + 1]] {
      found.push(Customer { shard: u8(shard), place })
    }
  }

  sort(edit found, ledger)
  found
}

// Customers whose names agree, as far as `depth`, if short ones are filled out with zeros.
data Tie { start: Size, end: Size, depth: Size }

// A tie of no more than this many is settled by comparing whole names.
const few = 6

// Sorts numbers that have the next few bytes of a name above its position, and then does the same
// for each tie that's left.
pub fn sort(edit customers: [Customer], ledger: Ledger) {
  claim is_permutation(customers, old customers)

  var ties: List<Tie> = [Tie { start: 0, end: customers.size, depth: 0 }], keys = List<u64>()
  var unsorted = List<Customer>()
  while ties.pop() is some(tie) {
    invariant is_permutation(customers, old customers)

    edit tied = customers[tie.start..tie.end]
    if tied.size <= few or tied.all(customer => ledger.name(customer).size <= tie.depth) {
      tied.sort_with((one, other) => ledger.name(one).less(ledger.name(other)))
      continue
    }

    position_bytes = u64(tied.size).bit_width().ceil_div(8)
    positions = (u64(1) << (8 * position_bytes)) - 1
    unsorted.clear()
    unsorted.extend(tied)
    make_keys(edit keys, unsorted, tie.depth, positions, ledger)
    sort_by_keys(edit tied, unsorted, edit keys, positions)
    var start = 0
    for i, key in keys {
      if i + 1 < keys.size and key ^ keys[i + 1] <= positions { continue }
      if i > start {
        ties.push(Tie {
          start: tie.start + start,
          end: tie.start + i + 1,
          depth: tie.depth + 8 - position_bytes,
        })
      }

      start = i + 1
    }
  }
}

// Each key has its customer's position in the bits of `positions`.
inline fn make_keys(
  edit keys: List<u64>,
  customers: [Customer],
  depth: Size,
  positions: u64,
  ledger: Ledger,
) {
  require customers.size <= positions, positions & (positions +% 1) == 0
  claim keys.size == customers.size and every i, key in keys { key & positions == i }

  keys.clear()
  for i, customer in customers {
    invariant keys.size == i and every j, key in keys { key & positions == j }

    if depth == 0 { ledger.prefetch(customers, i + 32) }
    keys.push(
      with_position(key_of(ledger.shards[customer.shard], customer.place, depth), u64(i), positions)
    )
  }
}

inline fn with_position(key: u64, position: u64, positions: u64) -> u64 {
  proved require position <= positions and positions & (positions +% 1) == 0
  claim result & positions == position by bits

  (key & ~positions) | position
}

inline fn sort_by_keys(
  edit sorted: [Customer],
  customers: [Customer],
  edit keys: [u64],
  positions: u64,
) {
  proved require keys.size == customers.size and sorted.size == customers.size
  proved require every i, key in keys { key & positions == i }
  claim is_permutation(sorted, customers)

  numbers.sort_u64s(edit keys)
  for i, key in keys { sorted[i] = customers[Int(key & positions)] }
  prove sorted == keys.map(key => customer_at(customers, key & positions))
  prove customers == (old keys).map(key => customer_at(customers, key & positions))
}

spec fn customer_at(customers: [Customer], position: Int) -> Customer {
  customers.get(position) else Customer { shard: 0, place: 0 }
}
