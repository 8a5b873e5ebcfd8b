// Finds which of the logged people have ordered by today, to count those who haven't.
import bitset { BitSet }
import parallel
import time { DayNumber }
import ./campaign_log { Log, Row }
import ./ledger { Customer, Ledger }
import ./people { PersonKey }

// The logged people who have ordered, each by the number of their first row.
pub type Buyers { first_rows: BitSet }

pub fn Buyers.new() -> Buyers { Buyers { first_rows: BitSet.new() } }

// Notes that a person has ordered. `own` is what `Log.of` gives for them, which is empty if they
// aren't logged.
pub inline fn Buyers.add(edit self, own: [Row]) {
  if own.first() is some(first) { @first_rows.add(first.number) }
}

pub fn Buyers.joined(parts: [Buyers]) -> Buyers {
  var all = Buyers.new()
  for part in parts { all.first_rows.add_all(part.first_rows) }
  all
}

// Adds each of the ledger's customers, even a trade account.
pub fn Buyers.of(ledger: Ledger, log: Log) -> Buyers {
  if log.rows.is_empty() { return Buyers.new() }  // This saves working out the keys.
  Buyers.joined(parallel.filled_by(ledger.shards.size, shard => in_shard(u8(shard), ledger, log)))
}

simd fn in_shard(shard: u8, ledger: Ledger, log: Log) -> Buyers {
  var buyers = Buyers.new(), key = PersonKey.new()
  for place in ledger.shards[shard].customers() {
    key.set_customer(Customer { shard, place }, ledger)
    buyers.add(log.of(key.bytes()))
  }

  buyers
}

// Counts the people who have a logged row through today, and aren't among these.
pub fn Buyers.strangers(self, log: Log, today: DayNumber) -> Size {
  log.by_person.count((_, own) => {
    own.any(row => row.day <= today) and not @first_rows.has(own[0].number)
  })
}
