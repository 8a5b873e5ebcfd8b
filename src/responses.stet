// What each logged person spent in the days after each of their campaigns.
import time { DayNumber }
import ./buyers { Buyers }
import ./campaign_log { Log }
import ./coverage { Coverage }
import ./ledger { Order }
import ./names { Row, shard_count }
import ./orders
import ./people { PersonKey }
import ./pieces { Source }

// How long a campaign's orders are counted for.
pub type Window = Int where it >= 1

// A campaign's days start on the one after it, and are cut short by today.
pub fn days_counted(campaign: DayNumber, today: DayNumber, window: Window) -> Int {
  min(window, today - campaign)
}

// `cents` goes by a row's number in the log. It has just those who ordered, if only for 0.00.
pub data Responses {
  cents: Map<Size, i128> = Map(),
  buyers: Buyers,  // Those with any order through today, whether or not it counts for a campaign.
  coverage: Coverage,
}

simd fn Responses.add(edit self, text: [u8], rows: [Row<Order>], log: Log, window: Window) {
  var key = PersonKey.new()
  for row in rows {
    Order { day, cents } = row.value
    if day > @coverage.today {
      @coverage.later_orders += 1
      continue
    }

    @coverage.newest = max(@coverage.newest else day, day)
    key.set(text, row.start, row.size)
    own = log.of(key.bytes())
    @buyers.add(own)
    for logged in own {
      if 0 < day - logged.day <= window { @cents.get_or_insert(logged.number, 0) += cents }
    }
  }
}

port Tallies {
  add(shard: Int, text: [u8], rows: [Row<Order>], log: Log, window: Window)
}

locked type Tally { responses: Responses }

Tally is Tallies {
  fn add(edit self, _shard: Int, text: [u8], rows: [Row<Order>], log: Log, window: Window) {
    @responses.add(text, rows, log, window)
  }
}

pub fn read_responses(
  file: any Source,
  log: Log,
  today: DayNumber,
  window: Window,
  piece_bytes: Size = pieces.default_piece_bytes,
) -> Responses {
  var tallies = List.filled_by(shard_count, _ => Tally {
    responses: Responses { buyers: Buyers.new(), coverage: Coverage { today } },
  })

  with Tallies = edit tallies {
    orders.read_orders(
      file,
      piece_bytes,
      (shard, text, rows) => Tallies.add(shard, text, rows, log, window),
    )
  }

  var parts = List<Responses>()
  for tally in take tallies { parts.push(take tally.responses) }
  joined(parts, today)
}

// One person's spellings may have gone to different shards.
fn joined(parts: [Responses], today: DayNumber) -> Responses {
  var cents = Map<Size, i128>()
  for part in parts {
    for number, spent in part.cents { cents.get_or_insert(number, 0) += spent }
  }

  buyers = Buyers.joined(parts.map(part => part.buyers))
  newest = parts.filter_map(part => part.coverage.newest).max()
  later_orders = parts.sum(part => part.coverage.later_orders)
  Responses { cents, buyers, coverage: Coverage { today, newest, later_orders } }
}
