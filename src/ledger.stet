// Each customer's history, which is kept up as their orders come in. The orders aren't stored.
import time { DayNumber }
import ./names { Hasher, Place, Row, Table }

// A purchase is a day on which the customer ordered, since a split basket says nothing new about
// their rhythm.
pub data History {
  purchases: Size,
  first: DayNumber,
  latest: DayNumber,
  cents: i128,  // All that they've spent.
}

pub data Sales { purchases: Int = 0, cents: i128 = 0 }

pub fn Sales.add(edit self, more: Sales) {
  @purchases += more.purchases
  @cents += more.cents
}

// The days after `cutoff`, through `today`, are held back from the fit.
pub data Dates { cutoff: DayNumber, today: DayNumber } where cutoff <= today

pub data Order { day: DayNumber, cents: Int where it >= 0 }

// A history is packed into 14 bytes, as little-endian numbers: 3 for the latest day, 5 for the low
// bits of the cents, 3 for the purchases and 3 for the first day. A day is stored as its distance
// from `no_day`, so all zeros is a customer with no purchase yet. They're written in parts of 8, 4
// and 2 bytes, and no load spans two parts, since it would have to wait for both stores.
const history_bytes = 14
const no_day = -719_529
const low_24_bits = (1 << 24) - 1
const cents_limit = 1 << 40

inline fn latest_in(packed: [u8]) -> Int { Int(packed.load_le32(0) & low_24_bits) + no_day }
inline fn cents_in(packed: [u8]) -> Int { Int(packed.load_le64(0) >> 24) }
inline fn purchases_in(packed: [u8]) -> Int { Int(packed.load_le32(8) & low_24_bits) }

inline fn first_in(packed: [u8]) -> Int {
  Int(packed.load_le32(8) >> 24) + (Int(packed.load_le16(12)) << 8) + no_day
}

// What a customer's history was at the cutoff, if they've bought since.
data Snapshot { place: Place, latest: i32, purchases: u32, cents: i128 }

// An order that's waiting to be sorted.
data Pending { place: Place, day: i32, cents: Int }

// Purchases can only be counted as they come if each customer's orders are in date order. They
// usually are, so that's tried first. Otherwise the orders are kept, and sorted at the end.
pub type Method = as_they_come | sort_first

pub data OutOfOrder {}

// The customers whose names have one range of hashes.
pub type Shard {
  pub readonly names: Table<history_bytes>,
  pub readonly books: Books,
  method: Method,
  pending: List<Pending> = [],
}

// All that isn't in the packed histories.
pub type Books {
  dates: Dates,
  pub readonly customers: Size = 0,     // With a purchase by today.
  pub readonly newcomers: Size = 0,     // Those of them with none by the cutoff.
  pub readonly later_orders: Size = 0,  // From after today.
  pub readonly newest: Int = no_day,    // The last and first days with an order, through today.
  pub readonly oldest: Int = Int.max_value(),
  snapshots: List<Snapshot> = [],
  high_cents: Map<Place, i128> = Map(),

  // What was bought on each held-back day, by those who had bought by the cutoff.
  pub readonly held_back: Map<Int, Sales> = Map(),

  // The day of the last order, and its sales that aren't in `held_back` yet.
  open_day: Int = no_day,
  open_sales: Sales = Sales {},

  // An order on the open day is usual only if the customer's latest is no earlier than this.
  usual_from: Int = no_day,
}

pub fn Shard.new(hasher: Hasher, dates: Dates, method: Method) -> Shard {
  Shard { names: Table.new(hasher), books: Books { dates }, method }
}

pub simd fn Shard.add(edit self, text: [u8], rows: [Row<Order>]) {
  edit books = @books
  edit pending = @pending
  match @method {
    :as_they_come => @names.update_all(text, rows, (order, place, edit packed) => {
      books.enter(order, place, edit packed)
    })
    :sort_first => @names.update_all(text, rows, (order, place, _) => {
      pending.push(Pending { place, day: i32(order.day), cents: order.cents })
    })
  }
}

// Call it after the last `add`.
pub fn Shard.close(edit self) {
  @names.drop_index()
  var pending = @pending.take()
  pending.sort_by_int(order => order.day)
  for order in pending {
    @books.enter(
      Order { day: order.day, cents: order.cents },
      order.place,
      edit @names.value(order.place),
    ) catch _ {
      panic("they're sorted")
    }
  }

  @books.close_day()
}

inline fn Books.enter(edit self, order: Order, place: Place, edit packed: [u8]) {
  require packed.size == history_bytes

  if order.day != @open_day { @open(order.day) }
  latest = latest_in(packed)
  if not (@usual_from <= latest <= order.day) and not @prepare(order.day, place, edit packed) {
    return
  }

  var cents = u64(cents_in(packed)) + u64(order.cents)
  if cents >= cents_limit {
    @high_cents.get_or_insert(place, 0) += i128(cents.round_down(cents_limit))
    cents %= cents_limit
  }

  is_purchase = Int(order.day != latest)
  if order.day > @dates.cutoff {
    is_known = Int(first_in(packed) <= @dates.cutoff)
    @open_sales.add(Sales { purchases: is_known * is_purchase, cents: is_known * order.cents })
  }

  purchases = packed.load_le32(8) + u32(is_purchase)
  packed.store_le64(0, (cents << 24) | u64(order.day - no_day))
  packed.store_le32(8, purchases)
}

fn Books.open(edit self, day: DayNumber) {
  @close_day()
  @open_day = day
  if day <= @dates.today { (@oldest, @newest) = (min(@oldest, day), max(@newest, day)) }
  @usual_from = 1
    + if day > @dates.today { day } else if day > @dates.cutoff { @dates.cutoff } else { no_day }
}

fn Books.close_day(edit self) {
  if @open_sales == Sales {} { return }
  @held_back.get_or_insert(@open_day, Sales {}).add(replace(edit @open_sales, Sales {}))
}

// Handles a customer's first order, and their first after the cutoff. Returns false if the order
// is to be left out.
fn Books.prepare(edit self, day: DayNumber, place: Place, edit packed: [u8]) -> Bool {
  if day > @dates.today {
    @later_orders += 1
    return false
  }

  if day < latest_in(packed) { fail OutOfOrder {} }
  if purchases_in(packed) == 0 {
    packed.store_le32(8, u32(day - no_day) <<% 24)
    packed.store_le16(12, u16((day - no_day) >> 8))
    @customers += 1
    @newcomers += Int(day > @dates.cutoff)
  } else {
    History { purchases, latest, cents, .. } = @unpack(place, packed)
    @snapshots.push(Snapshot { place, latest: i32(latest), purchases: u32(purchases), cents })
  }

  true
}

inline fn Books.unpack(self, place: Place, packed: [u8]) -> History {
  high = if @high_cents.is_empty() { 0 } else { @high_cents.get(place) else 0 }
  History {
    purchases: purchases_in(packed),
    first: first_in(packed),
    latest: latest_in(packed),
    cents: high + cents_in(packed),
  }
}

// The history as it stood at the end of today, of a customer who had one.
pub inline fn Shard.history(self, place: Place) -> History {
  @books.unpack(place, @names.value(place))
}

// Visits each customer who has a history.
pub inline fn Shard.each(self, visit: fn(Place)) {
  @names.each(place => if purchases_in(@names.value(place)) > 0 { visit(place) })
}

// Visits each history as it stood at the cutoff, with what the customer bought in the held-back
// days.
pub inline fn Shard.each_at_cutoff(self, visit: fn(History, Sales)) {
  @each(place => {
    history = @history(place)
    if history.latest <= @books.dates.cutoff { visit(history, Sales {}) }
  })

  for i, then in @books.snapshots {
    if @books.snapshots.get(i + 16) is some(soon) { @names.prefetch(soon.place) }
    now = @history(then.place)
    visit(
      History {
        purchases: then.purchases,
        first: now.first,
        latest: then.latest,
        cents: then.cents,
      },
      Sales { purchases: now.purchases - then.purchases, cents: now.cents - then.cents },
    )
  }
}

pub data Ledger { shards: List<Shard>, dates: Dates }

pub fn Ledger.customers(self) -> Size { @shards.sum(shard => shard.books.customers) }

pub data Customer { shard: u8, place: Place }

pub inline fn Ledger.name(self, customer: Customer) -> [u8] {
  @shards[customer.shard].names.name(customer.place)
}

pub inline fn Ledger.history(self, customer: Customer) -> History {
  @shards[customer.shard].history(customer.place)
}

// Starts loading a customer's record, if there's one at `i`.
pub inline fn Ledger.prefetch(self, customers: [Customer], i: Int) {
  if customers.get(i) is some(customer) {
    @shards[customer.shard].names.prefetch_name(customer.place)
  }
}

// Frees what only `each_at_cutoff` needs, which can't be called after this.
pub fn Ledger.drop_snapshots(edit self) {
  for edit shard in @shards { shard.books.snapshots = [] }
}
