// Each customer's history, which is kept up as their orders come in. The orders aren't stored.
import time { DayNumber }
import ./accounts { Account, Placed, Summary, are_accounts_of, is_last_day, placed_by, through }
import ./input { no_day }
import ./names { Hasher, Place, Places, Row, Table, shard_count }

part proofs/ledger

// A purchase is a day on which the customer ordered, since a split basket says nothing new about
// their rhythm.
pub data History {
  purchases: Size,
  first: DayNumber,
  latest: DayNumber,
  cents: i128,  // All that they've spent.
}

pub spec fn History.summary(self) -> Summary {
  Summary { purchases: @purchases, first: @first, latest: @latest, cents: @cents }
}

pub data Sales { purchases: Int = 0, cents: i128 = 0 }

pub fn Sales.add(edit self, more: Sales) {
  @purchases += more.purchases
  @cents += more.cents
}

// The days after `cutoff`, through `today`, are held back from the fit.
pub data Dates { cutoff: DayNumber, today: DayNumber } where cutoff <= today

pub data Order { day: DayNumber, cents: Int where it >= 0 }

// A history is packed into 14 bytes, as little-endian numbers: 3 for the latest day, 5 for the low
// bits of the cents, 3 for the purchases and 3 for the first day. A day is stored as its distance
// from `no_day`, so all zeros is a customer with no purchase yet.
const history_bytes = 14
const low_24_bits = (1 << 24) - 1
const cents_limit = 1 << 40

// It's read and written in these parts, since a load that spans two stores has to wait for both.
data Packed { latest_and_cents: u64, purchases_and_first: u32, rest_of_first: u16 }

inline fn Packed.read(bytes: [u8]) -> Packed {
  Packed {
    latest_and_cents: bytes.load_le64(0),
    purchases_and_first: bytes.load_le32(8),
    rest_of_first: bytes.load_le16(12),
  }
}

inline fn Packed.write(self, edit bytes: [u8]) {
  claim Packed.read(bytes) == self

  bytes.store_le64(0, @latest_and_cents)
  bytes.store_le32(8, @purchases_and_first)
  bytes.store_le16(12, @rest_of_first)
}

inline fn Packed.latest(self) -> Int { Int(@latest_and_cents & low_24_bits) + no_day }
inline fn Packed.cents(self) -> Int { Int(@latest_and_cents >> 24) }
inline fn Packed.purchases(self) -> Int { Int(@purchases_and_first & low_24_bits) }

inline fn Packed.first(self) -> Int {
  Int(@purchases_and_first >> 24) + (Int(@rest_of_first) << 8) + no_day
}

// Has the first day, and nothing else yet.
inline fn Packed.starting(day: DayNumber) -> Packed {
  claim result.is_blank() and result.first() == day

  Packed {
    latest_and_cents: 0,
    purchases_and_first: u32(day - no_day) <<% 24,
    rest_of_first: u16((day - no_day) >> 8),
  }
}

// Has this latest day, which is one more purchase if it's a new one, and these cents in all.
inline fn Packed.updated(self, day: DayNumber, cents: u64) -> Packed {
  proved require cents < cents_limit and @purchases() < low_24_bits
  claim result.latest() == day and result.cents() == cents and result.first() == @first()
  claim result.purchases() == @purchases() + Int(day != @latest())

  Packed {
    latest_and_cents: (cents << 24) | u64(day - no_day),
    purchases_and_first: @purchases_and_first + u32(Int(day != @latest())),
    rest_of_first: @rest_of_first,
  }
}

// What a customer's history was at the cutoff, if they've bought since.
data Snapshot { place: Place, latest: i32, purchases: u32, cents: i128 }

// An order that's waiting to be sorted.
data Pending { place: Place, day: i32, cents: Int, customer: ProofOnly<List<u8>> }

spec fn Pending.placed(self) -> Placed { Placed { customer: @customer, day: @day, cents: @cents } }

// Purchases can only be counted as they come if each customer's orders are in date order. They
// usually are, so that's tried first. Otherwise the orders are kept, and sorted at the end.
pub type Method = as_they_come | sort_first

pub data OutOfOrder {}

// The customers whose names have one range of hashes.
pub type Shard {
  pub readonly names: Table<history_bytes>,
  pub readonly books: Books,
  method: Method,
  pending: List<Pending> = [],
  entered: ProofOnly<List<Placed>> = proof_only([]),
}
  // Each customer's history is that of their orders through today. If they've bought both by the
  // cutoff and since, they have one snapshot, which is that of their orders through the cutoff.
  claim are_histories_kept(@names, @books, @entered)
  claim @books.are_snapshots_dropped or are_snapshots_kept(@names, @books, @entered)
  claim is_newest(@books.newest, through(@entered, @books.dates.today))
  claim every order in @pending { @names.known.get(order.place) == order.customer }
  claim @method is :sort_first or @pending.is_empty()

// All the orders that the shard has been given.
pub spec fn Shard.orders(self) -> [Placed] { @entered + @pending.map(order => order.placed()) }

// All that isn't in the packed histories.
pub type Books {
  pub readonly dates: Dates,
  pub readonly customers: Size = 0,     // With a purchase by today.
  pub readonly newcomers: Size = 0,     // Those of them with none by the cutoff.
  pub readonly later_orders: Size = 0,  // From after today.
  pub readonly newest: Int = no_day,    // The last and first days with an order, through today.
  pub readonly oldest: Int = Int.max_value(),
  snapshots: List<Snapshot> = [],
  are_snapshots_dropped: Bool = false,
  high_cents: Map<Place, i128> = Map(),

  // What was bought on each held-back day, by those who had bought by the cutoff.
  pub readonly held_back: Map<Int, Sales> = Map(),

  // The day of the last order, and its sales that aren't in `held_back` yet.
  open_day: Int = no_day,
  open_sales: Sales = Sales {},

  // An order on the open day is usual only if the customer's latest is no earlier than this.
  usual_from: Int = no_day,
}
  claim @open_day == no_day or @usual_from == earliest_usual(@open_day, @dates)
  claim @newest >= no_day and (@open_day <= @newest or @open_day > @dates.today)
  claim every _, high in @high_cents { high >= 0 }

pub fn Shard.new(hasher: Hasher, number: Size, dates: Dates, method: Method) -> Shard {
  claim result.orders().is_empty()

  Shard { names: Table.new(hasher, number), books: Books { dates }, method }
}

pub simd fn Shard.add(edit self, text: [u8], rows: [Row<Order>]) {
  // Each row counts once, for the customer that it names.
  claim if succeeds {
    @orders() == (old self).orders() + rows.map(row => placed(row, text))
  }

  var guesses = @names.start_loads(text, rows)
  for i, row in rows {
    invariant @orders() == (old self).orders() + rows[..i].map(done => placed(done, text))

    spec names = @names
    place = @names.place_of(text, rows, i, edit guesses)
    proof name_added(names, @names, @books, @entered, place, row.name_in(text))
    spec orders = @orders()
    match @method {
      :as_they_come => @enter(row.value, place)
      :sort_first => @set_aside(row.value, place)
    }

    prove @orders() == orders + [placed(row, text)]
  }
}

spec fn placed(row: Row<Order>, text: [u8]) -> Placed {
  Placed { customer: row.name_in(text), day: row.value.day, cents: row.value.cents }
}

inline fn Shard.set_aside(edit self, order: Order, place: Place) {
  proved require @names.known.has(place) and @method is :sort_first
  claim identical(@names, old @names)
  claim @orders() == (old self).orders() + [placed_at(@names, place, order)]

  @pending.push(Pending {
    place,
    day: i32(order.day),
    cents: order.cents,
    customer: proof_only(@names.known[place]),
  })
}

fn Shard.close(edit self) {
  claim @names.has_same_names(old @names) and @books.dates == old @books.dates
  claim @pending.is_empty() and is_permutation(@orders(), (old self).orders())

  spec names = @names
  @names.drop_index()
  proof nothing_changed(names, @books, @names, @books, @entered)
  var pending = @pending.take()
  pending.sort_by_int(order => order.day)
  proof permutation_map(pending, old @pending, order => order.placed())
  for i, order in pending {
    invariant @entered == old @entered + pending[..i].map(done => done.placed())

    @enter(Order { day: order.day, cents: order.cents }, order.place) catch _ {
      panic("they're sorted")
    }
  }

  spec books = @books
  @books.close_day()
  proof nothing_changed(@names, books, @names, @books, @entered)
}

inline fn Shard.enter(edit self, order: Order, place: Place) {
  proved require @names.known.has(place)
  claim @names.has_same_names(old @names) and identical(@pending, old @pending)
  claim @books.dates == old @books.dates
  claim if succeeds {
    @entered == old @entered + [placed_at(old @names, place, order)]
  }

  spec (names, books) = (@names, @books)

  // The history has room for another purchase. An order that's refused is older than its latest, so
  // can't have become the newest.
  proof is_in_range(names, books, @entered, place)
  proof is_no_later_than_newest(names, books, @entered, place)
  packed = @books.enter(order, place, @packed(place))

  @names.edit_value(place, (edit bytes) => packed.write(edit bytes))
  prove packed_at(@names, place) == packed
  proof order_entered(names, books, @names, @books, @entered, place, order)
  @entered = proof_only(@entered + [placed_at(names, place, order)])
}

inline fn Shard.packed(self, place: Place) -> Packed {
  claim result == packed_at(@names, place)

  Packed.read(@names.value(place))
}

// Returns the customer's history with the order added.
inline fn Books.enter(edit self, order: Order, place: Place, before: Packed) -> Packed {
  proved require is_possible(@summary(place, before)) and before.latest() <= @newest
  claim @newest == if order.day <= @dates.today { max(old @newest, order.day) } else { old @newest }
  claim if fails { @has_same_histories(old self) and @newest == old @newest }
  claim if succeeds { @is_after(old self, order, place, before, result) }

  if order.day != @open_day { @open(order.day) }
  var packed = before
  if not (@usual_from <= before.latest() <= order.day) {
    if not @prepare(order.day, place, before) { return before }
    if before.purchases() == 0 { packed = Packed.starting(order.day) }
  }

  var cents = u64(packed.cents()) + u64(order.cents)
  if cents >= cents_limit {
    @high_cents.get_or_insert(place, 0) += i128(cents.round_down(cents_limit))
    cents %= cents_limit
  }

  if order.day > @dates.cutoff {
    (is_known, is_purchase) =
      (Int(packed.first() <= @dates.cutoff), Int(order.day != packed.latest()))
    @open_sales.add(Sales { purchases: is_known * is_purchase, cents: is_known * order.cents })
  }

  packed.updated(order.day, cents)
}

fn Books.open(edit self, day: DayNumber) {
  claim @has_same_histories(old self) and @open_day == day
  claim @newest == if day <= @dates.today { max(old @newest, day) } else { old @newest }

  @close_day()
  @open_day = day
  if day <= @dates.today { (@oldest, @newest) = (min(@oldest, day), max(@newest, day)) }
  @usual_from = 1
    + if day > @dates.today { day } else if day > @dates.cutoff { @dates.cutoff } else { no_day }
}

fn Books.close_day(edit self) {
  claim @has_same_histories(old self) and @newest == old @newest

  if @open_sales == Sales {} { return }
  @held_back.get_or_insert(@open_day, Sales {}).add(replace(edit @open_sales, Sales {}))
}

// Handles a customer's first order, and their first after the cutoff. Returns false if the order
// is to be left out.
fn Books.prepare(edit self, day: DayNumber, place: Place, packed: Packed) -> Bool {
  if day > @dates.today {
    @later_orders += 1
    return false
  }

  if day < packed.latest() { fail OutOfOrder {} }
  if packed.purchases() == 0 {
    @customers += 1
    @newcomers += Int(day > @dates.cutoff)
  } else {
    History { purchases, latest, cents, .. } = @unpack(place, packed)
    @snapshots.push(Snapshot { place, latest: i32(latest), purchases: u32(purchases), cents })
  }

  true
}

inline fn Books.unpack(self, place: Place, packed: Packed) -> History {
  claim result.summary() == @summary(place, packed)

  high = if @high_cents.is_empty() { 0 } else { @high_cents.get(place) else 0 }
  History {
    purchases: packed.purchases(),
    first: packed.first(),
    latest: packed.latest(),
    cents: high + packed.cents(),
  }
}

// The history as it stood at the end of today, of a customer who had one.
pub inline fn Shard.history(self, place: Place) -> History {
  claim result.summary() == summary_at(@names, @books, place) and result == @history_at(place)

  @books.unpack(place, @packed(place))
}

pub spec fn Shard.has_history(self, place: Place) -> Bool {
  @names.known.has(place) and summary_at(@names, @books, place).purchases > 0
}

// The code stops at a number that's out of range, so it doesn't matter what this gives for one.
pub spec fn Shard.history_at(self, place: Place) -> History {
  opaque
  Summary { purchases, first, latest, cents } = summary_at(@names, @books, place)
  History {
    purchases: Size.of(purchases) else 0,
    first: DayNumber.of(first) else 0,
    latest: DayNumber.of(latest) else 0,
    cents: i128.of(cents) else 0,
  }
}

// Returns the place of each customer who has a history.
pub fn Shard.customers(self) -> List<Place> {
  claim every place: Place { result.has(place) == @has_history(place) }

  var found = List<Place>()
  found.reserve_exact(@books.customers)
  for place in @names.places() {
    invariant found + _rest.remaining().filter(one => @has_history(one))
      == @names.order.filter(one => @has_history(one))
    invariant every one in _rest.remaining() { @names.known.has(one) }

    proof unfold summary_at(@names, @books, place)
    if @packed(place).purchases() > 0 { found.push(place) }
  }

  found
}

// Goes through the histories as they stood at the cutoff, each with what the customer bought in the
// held-back days, and their place.
pub inline fn Shard.at_cutoff(self) -> AtCutoff {
  require not @books.are_snapshots_dropped
  claim result.remaining() == @accounts().map(account => account.summary)

  AtCutoff { shard: self, places: @names.places(), next_snapshot: 0 }
}

// First come those who haven't bought since the cutoff, and then the snapshots.
pub type AtCutoff { shard: read Shard, places: Places<history_bytes>, next_snapshot: Size }
  claim @next_snapshot <= @shard.books.snapshots.size

pub spec fn AtCutoff.remaining(self) -> [Summary] {
  quiet_summaries(@shard, @places.remaining())
    + snapshot_summaries(@shard, @shard.books.snapshots[@next_snapshot..])
}

pub AtCutoff is Iterator {
  inline fn next(edit self) -> (History, Sales, Place)? {
    claim (old self).remaining()
      == if result is some((history, _, _)) { [history.summary()] + @remaining() } else { [] }
    claim if result is none { @remaining().is_empty() }

    shard = @shard
    loop {
      invariant quiet_summaries(shard, @places.remaining())
        == quiet_summaries(shard, (old @places).remaining())

      spec left = @places.remaining()
      place = @places.next() else break
      proof first_place(shard, left)
      packed = shard.packed(place)
      if packed.purchases() > 0 and packed.latest() <= shard.books.dates.cutoff {
        return (shard.history(place), Sales {}, place)
      }
    }

    then = try shard.books.snapshots.get(@next_snapshot)
    if shard.books.snapshots.get(@next_snapshot + 16) is some(soon) {
      shard.names.prefetch(soon.place)
    }

    @next_snapshot += 1
    now = shard.history(then.place)
    (
      History {
        purchases: then.purchases,
        first: now.first,
        latest: then.latest,
        cents: then.cents,
      },
      Sales { purchases: now.purchases - then.purchases, cents: now.cents - then.cents },
      then.place,
    )
  }
}

pub type Ledger { pub readonly shards: List<Shard>, pub readonly dates: Dates }
  claim @shards.size == shard_count
  claim every i, shard in @shards {
    shard.is_part(i, @shards[0].names.hasher, @dates) and shard.pending.is_empty()
  }

// The shards of one ledger share a hasher, so no customer is in two of them.
fn Shard.is_part(self, number: Int, hasher: Hasher, dates: Dates) -> Bool {
  @names.shard == number and @names.hasher == hasher and @books.dates == dates
}

// Call it after the last `add`.
pub fn Ledger.of(take shards: List<Shard>, dates: Dates) -> Ledger {
  require shards.size == shard_count
  require every i, shard in shards { shard.is_part(i, shards[0].names.hasher, dates) }
  claim result.dates == dates
  claim is_permutation(result.orders(), shards.flat_map(shard => shard.orders()))

  spec open = shards
  shards.parallel_each((_, edit shard) => shard.close())
  proof permutation_flat_map(shards, open, shard => shard.orders())
  Ledger { shards, dates }
}

// All the orders that were read.
pub spec fn Ledger.orders(self) -> [Placed] { @shards.flat_map(shard => shard.orders()) }

pub spec fn Ledger.has_snapshots(self) -> Bool {
  every shard in @shards { shard.has_snapshots() }
}

pub spec fn Shard.has_snapshots(self) -> Bool { not @books.are_snapshots_dropped }

// What `at_cutoff` goes through, with each customer's name.
pub spec fn Shard.accounts(self) -> [Account] {
  opaque
  quiet_accounts(self, @names.order) + snapshot_accounts(self, @books.snapshots)
}

pub spec fn Ledger.accounts(self) -> [Account] { @shards.flat_map(shard => shard.accounts()) }

// There's one for each customer who had ordered by the cutoff, and it has just those orders.
pub proof fn accounts_stop_at_the_cutoff(ledger: Ledger) {
  require ledger.has_snapshots()
  claim are_accounts_of(ledger.accounts(), through(ledger.orders(), ledger.dates.cutoff))

  first_shards_accounts(ledger, shard_count)
}

pub fn Ledger.customers(self) -> Size { @shards.sum(shard => shard.books.customers) }

// Returns the last day with an order, through today.
pub fn Ledger.newest(self) -> DayNumber? {
  spec orders = through(@orders(), @dates.today)
  claim if result is some(day) { is_last_day(day, orders) } else { orders.is_empty() }

  proof newest_of_shards(self)
  @shards.filter_map(shard => DayNumber.of(shard.books.newest)).max()
}

pub data Customer { shard: u8, place: Place }

pub spec fn Ledger.has(self, customer: Customer) -> Bool {
  customer.shard < shard_count and @shards[customer.shard].names.known.has(customer.place)
}

// They've ordered by today.
pub spec fn Ledger.is_customer(self, customer: Customer) -> Bool {
  @has(customer) and @shards[customer.shard].has_history(customer.place)
}

pub spec fn Ledger.name_of(self, customer: Customer) -> [u8] {
  if @has(customer) { @shards[customer.shard].names.known[customer.place] } else { [] }
}

pub spec fn Ledger.history_of(self, customer: Customer) -> History {
  @shards[min(customer.shard, shard_count - 1)].history_at(customer.place)
}

// The customers are just those who had ordered by today, each with the history of all those orders.
pub proof fn histories_have_every_order(ledger: Ledger, customer: Customer) {
  spec orders = through(ledger.orders(), ledger.dates.today)
  claim every order in orders {
    any other: Customer {
      ledger.is_customer(other) and ledger.name_of(other) == order.customer
    }
  } by {
    order_has_customer(ledger, order)
  }

  claim if ledger.is_customer(customer) and ledger.history(customer) returns history {
    history.summary().sums_up(placed_by(orders, ledger.name_of(customer)))
  }

  if ledger.has(customer) {
    own_shard_has_all(ledger, customer, shard_count)
    customer_today(ledger.shards[customer.shard], customer.place)
    prove ledger.shards[..shard_count] == ledger.shards
  }
}

pub proof fn latest_is_the_last_order(ledger: Ledger, customer: Customer) {
  require ledger.is_customer(customer)

  spec own = placed_by(through(ledger.orders(), ledger.dates.today), ledger.name_of(customer))
  claim every order in own { order.day <= ledger.history_of(customer).latest }
  claim any order in own { order.day == ledger.history_of(customer).latest }

  shard = ledger.shards[customer.shard]
  summary = summary_at(shard.names, shard.books, customer.place)
  own_shard_has_all(ledger, customer, shard_count)
  prove summary.sums_up(own)
  is_in_range(shard.names, shard.books, shard.entered, customer.place)
  prove no_day < summary.latest <= ledger.dates.today
  prove ledger.history_of(customer).latest == summary.latest
}

pub inline fn Ledger.name(self, customer: Customer) -> [u8] {
  claim if @has(customer) { result == @name_of(customer) }

  @shards[customer.shard].names.name(customer.place)
}

pub inline fn Ledger.history(self, customer: Customer) -> History {
  claim result == @history_of(customer)

  @shards[customer.shard].history(customer.place)
}

// Starts loading a customer's record, if there's one at `i`.
pub inline fn Ledger.prefetch(self, customers: [Customer], i: Int) {
  if customers.get(i) is some(customer) {
    @shards[customer.shard].names.prefetch_name(customer.place)
  }
}

// Frees what only `at_cutoff` needs, which can't be called after this.
pub fn Ledger.drop_snapshots(edit self) {
  claim @orders() == (old self).orders() and @dates == old @dates

  for edit shard in @shards { shard.drop_snapshots() }
  proof same_orders(@shards, old @shards)
}

fn Shard.drop_snapshots(edit self) {
  claim identical(self, Shard { ..old self, books: @books }) and @books.dates == old @books.dates

  (@books.snapshots, @books.are_snapshots_dropped) = ([], true)
}
