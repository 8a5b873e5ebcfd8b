// Trade accounts: the businesses among a shop's customers, which need no reminder.
import parallel
import ./accounts { Summary }
import ./input { Money }
import ./ledger { Customer, History, Ledger }

// The average purchase is more than the limit: by whole cents, or else by a part of one.
pub spec fn is_over(summary: Summary, limit: Money?) -> Bool {
  opaque
  Summary { purchases, cents, .. } = summary
  amount = limit else return false
  if purchases <= 0 { return cents > 0 }  // No customer has such a history.
  cents / purchases > amount.units or (cents / purchases == amount.units and cents % purchases > 0)
}

// With no limit, nobody is one.
pub inline fn is_trade(history: History, limit: Money?) -> Bool {
  claim result == is_over(history.summary(), limit)

  limit is some(amount) and history.cents > i128(amount.units) * history.purchases
}

// It goes by all that this spelling has bought through today.
pub spec fn is_account(customer: Customer, ledger: Ledger, limit: Money?) -> Bool {
  is_over(ledger.history_of(customer).summary(), limit)
}

// Returns all of the shop's trade accounts.
pub fn accounts_in(ledger: Ledger, limit: Money?) -> List<Customer> {
  claim every customer: Customer {
    result.has(customer) == (ledger.is_customer(customer) and is_account(customer, ledger, limit))
  }

  if limit is none { return [] }  // This saves going through the customers.
  found = parallel.filled_by(ledger.shards.size, shard => in_shard(u8(shard), ledger, limit))
  all = found.flat_map(part => part)
  prove every customer: Customer {
    if ledger.is_customer(customer) and is_account(customer, ledger, limit) { all.has(customer) }
  } by {
    if ledger.is_customer(customer) and is_account(customer, ledger, limit) {
      prove found[customer.shard].has(customer)
    }
  }

  all
}

fn in_shard(shard: u8, ledger: Ledger, limit: Money?) -> List<Customer> {
  claim are_accounts_in(result, shard, ledger, limit)

  places = ledger.shards[shard].customers()
  var found = List<Customer>()
  for done, place in places {
    invariant every one in found { ledger.is_customer(one) and is_account(one, ledger, limit) }
    invariant every i in 0..done {
      one = Customer { shard, place: places[i] }
      if is_account(one, ledger, limit) { found.has(one) }
    }

    customer = Customer { shard, place }
    if is_trade(ledger.history(customer), limit) { found.push(customer) }
  }

  found
}

// They're all trade accounts, and none of this shard's is missing.
spec fn are_accounts_in(found: [Customer], shard: Int, ledger: Ledger, limit: Money?) -> Bool {
  (every one in found { ledger.is_customer(one) and is_account(one, ledger, limit) })
    and every one: Customer {
      if one.shard == shard and ledger.is_customer(one) and is_account(one, ledger, limit) {
        found.has(one)
      }
    }
}

// Returns the customers who aren't trade accounts.
pub fn others(take customers: List<Customer>, ledger: Ledger, limit: Money?) -> List<Customer> {
  claim result == (old customers).filter(customer => not is_account(customer, ledger, limit))

  if limit is none { return customers }
  customers.filter(customer => not is_trade(ledger.history(customer), limit))
}
