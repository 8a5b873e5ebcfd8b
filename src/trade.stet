// Trade accounts: the businesses among a shop's customers, which need no reminder.
import ./accounts { Summary }
import ./input { Money }
import ./ledger { History }

// The average purchase is more than the limit: by whole cents, or else by a part of one.
pub spec fn is_over(summary: Summary, limit: Money?) -> Bool {
  opaque
  Summary { purchases, cents, .. } = summary
  amount = limit else return false
  if purchases <= 0 { return cents > 0 }  // No customer has such a history.
  cents / purchases > amount.units or (cents / purchases == amount.units and cents % purchases > 0)
}

// With no limit, nobody is one.
pub inline fn is_trade(history: History, limit: Money?) -> Bool {
  claim result == is_over(history.summary(), limit)

  limit is some(amount) and history.cents > i128(amount.units) * history.purchases
}
