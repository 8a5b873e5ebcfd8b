// Looks for one customer who has spent more than everyone else in the fit together.
import parallel
import ./input { Money }
import ./ledger { Customer, Ledger, Shard }
import ./model { InFit }
import ./names { Place, nowhere }

// Among fewer customers than this, it's no surprise if one has most of the spending.
const fewest_to_compare = 20

// Returns the customer who has over half of the spending in the fit, if there's one.
pub fn over_half(ledger: Ledger, trade_over: Money?) -> Customer? {
  parts = parallel.map(ledger.shards, shard => spending_in(shard, trade_over))
  if parts.sum(part => part.customers) < fewest_to_compare { return none }
  top = try parts.find_max_by(part => part.most)
  if 2 * parts[top].most <= parts.sum(part => part.cents) { return none }
  Customer { shard: u8(top), place: parts[top].spender }
}

// What one shard's customers in the fit had spent by the cutoff, and which of them spent the most.
data Spending { customers: Size = 0, cents: i128 = 0, most: i128 = 0, spender: Place = nowhere }

fn spending_in(shard: Shard, trade_over: Money?) -> Spending {
  var found = Spending {}
  for (history, place) in InFit.of(shard, trade_over) {
    found.customers += 1
    found.cents += history.cents
    if history.cents > found.most { (found.most, found.spender) = (history.cents, place) }
  }

  found
}
