// How the dates of the orders lie around today.
import time { DayNumber }
import ./ledger { Ledger }

pub data Coverage {
  today: DayNumber,
  newest: DayNumber? = none,  // The last day with an order, through today.
  later_orders: Size = 0,
}

pub fn Coverage.of(ledger: Ledger) -> Coverage {
  Coverage {
    today: ledger.dates.today,
    newest: ledger.newest(),
    later_orders: ledger.shards.sum(shard => shard.books.later_orders),
  }
}
