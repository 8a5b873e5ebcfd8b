// The order file: who bought, when, and for how much.
import fnv
import parallel
import time { DayNumber }
import ./input { Money }

// `customer` is a position in the ledger's `names`.
pub data Order { customer: Size, day: DayNumber, amount: Money }

pub data Ledger { names: List<Text>, orders: List<Order> }

// One table of a million names would miss the cache on nearly every row. So the rows are dealt into
// shards by a hash of the name, and each shard numbers its own customers with a small table.
const shard_count = 256

// One piece's rows for one shard. Their names are stored end to end.
data Batch { names: Text = "", rows: List<Row> = [] }
data Row { name_end: Size, day: DayNumber, amount: Money }

// The orders come out sorted, and the customers are numbered in no useful order.
pub fn parse(text: Str, piece_bytes: Size = input.default_piece_bytes) -> Ledger {
  require piece_bytes > 0

  empty = List.filled(shard_count, Batch {})
  pieces = input.fold_pieces(text, ["customer", "date", "amount"], piece_bytes, empty, deal)
  join(parallel.filled_by(shard_count, shard => shard_ledger(pieces, shard)))
}

fn deal(edit batches: List<Batch>, customer: Str, date: Str, amount: Str) {
  edit batch = batches[fnv.hash_32(input.customer(customer)) % shard_count]
  batch.names.add(customer)
  batch.rows.push(Row {
    name_end: batch.names.size,
    day: input.date(date).day_number(),
    amount: input.amount(amount),
  })
}

fn shard_ledger(pieces: [List<Batch>], shard: Size) -> Ledger {
  var names = Map<Text, ()>(), orders = List<Order>()
  orders.reserve(pieces.sum(batches => batches[shard].rows.size))
  for batches in pieces {
    batch = batches[shard]
    var name_start = 0
    for row in batch.rows {
      customer = names.position_or_insert(batch.names[name_start..row.name_end], ())
      orders.push(Order { customer, day: row.day, amount: row.amount })
      name_start = row.name_end
    }
  }

  sort(edit orders)
  Ledger { names: names.keys(), orders }
}

// No customer may be in two of the parts.
fn join(take parts: List<Ledger>) -> Ledger {
  var names = List<Text>(), orders = List<Order>()
  orders.reserve(parts.sum(part => part.orders.size))
  for part in take parts {
    for order in part.orders {
      orders.push(Order { ..order, customer: names.size + order.customer })
    }

    names.append(take part.names)
  }

  Ledger { names, orders }
}

// Sorts by customer, and then by day. It's quick if they're sorted already.
pub fn sort(edit orders: [Order]) {
  if every i in 1..orders.size { sort_key(orders[i - 1]) <= sort_key(orders[i]) } { return }
  orders.sort_by_int(sort_key)
}

// A day number is less than 2^22 away from any other.
fn sort_key(order: Order) -> Int { order.customer * (1 << 22) + order.day }
