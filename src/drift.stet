// Decides who has drifted away, and is worth the cost of a reminder.
import parallel
import time { DayNumber }
import sorted/numbers
import ./by_name
import ./contacts { Contacts }
import ./forecast { Forecast }
import ./ledger { Customer, History, Ledger }
import ./model { Model }
import ./reminders { Candidate, Policy }
import ./rhythm { Days }

pub data Campaign { policy: Policy, active_below: F64, horizon: Days }

// A newcomer's chance can be low on the very day that they buy, in a shop where most never come
// back. So they also have to be overdue by their own rhythm.
inline fn qualifies(history: History, forecast: Forecast, campaign: Campaign) -> Bool {
  (forecast.active < campaign.active_below)
    & (F64(campaign.policy.today - history.latest) > forecast.usual_gap)
    & (forecast.at_risk > F64(campaign.policy.cost.units) / 100.0)
}

pub data Outcome { list: List<Customer>, qualified: Size }

// The list is filled from the top of the ranking, so only the top is ranked and looked up. If too
// many of those turn out to be off limits, it starts again with more.
pub fn plan(ledger: Ledger, model: Model, take contacts: Contacts, campaign: Campaign) -> Outcome {
  Policy { budget, cost, .. } = campaign.policy
  affordable = min(budget.units.checked_div(cost.units) else ledger.customers(), ledger.customers())
  var per_shard = (affordable + affordable / 2) / ledger.shards.size + 1
  loop {
    (top, qualified) = top_prospects(ledger, model, campaign, per_shard)
    found = contacts.identify(top.map(prospect => prospect.customer), ledger)
    candidates = List.filled_by(top.size, i => Candidate {
      customer: top[i].customer,
      at_risk: top[i].at_risk,
      person: found[i].0,
      standing: found[i].1,
    })

    list = reminders.choose(candidates, campaign.policy)
    if list.size == affordable or top.size == qualified {
      return Outcome { list: list.map(chosen => chosen.customer), qualified }
    }

    per_shard *= 4
  }
}

// A customer who qualifies.
data Prospect { customer: Customer, at_risk: F64 }

// Returns the start of the ranking, with about `per_shard` from each shard, and its whole length.
fn top_prospects(
  ledger: Ledger,
  model: Model,
  campaign: Campaign,
  per_shard: Size,
) -> (List<Prospect>, Size) {
  parts = parallel.filled_by(ledger.shards.size, shard => {
    all = prospects_in(ledger, u8(shard), model, campaign)
    floor = least_of_top(all, per_shard)
    (all.filter(prospect => prospect.at_risk >= floor), floor, all.size)
  })

  // Below the highest floor, some shard has left people out.
  floor = parts.map(part => part.1).max() else 0.0
  var top = parts.flat_map(part => part.0.filter(prospect => prospect.at_risk >= floor))
  rank(edit top, ledger)
  (top, parts.sum(part => part.2))
}

// Returns the least at risk among the `count` with the most, or 0 if that's all of them.
fn least_of_top(prospects: [Prospect], count: Size) -> F64 {
  if prospects.size <= count { return 0.0 }
  var amounts = prospects.map(prospect => prospect.at_risk)
  numbers.sort_floats(edit amounts)
  amounts[amounts.size - count]
}

// A tie goes by name, so that the order of a file's rows doesn't decide it.
fn rank(edit prospects: [Prospect], ledger: Ledger) {
  // Positive floats are in the order of their bits.
  parallel.sort_by_int(edit prospects, prospect => -Int(prospect.at_risk.bits()))
  var start = 0
  for end in 1..=prospects.size {
    if prospects.get(end)?.at_risk == prospects[start].at_risk { continue }
    if end - start > 1 {
      var tied = prospects[start..end].map(prospect => prospect.customer)
      by_name.sort(edit tied, ledger)
      for i, customer in tied { prospects[start + i].customer = customer }
    }

    start = end
  }
}

fn prospects_in(ledger: Ledger, number: u8, model: Model, campaign: Campaign) -> List<Prospect> {
  shard = ledger.shards[number]
  var found = List<Prospect>()
  found.reserve_exact(shard.books.customers)
  places = shard.customers()
  for batch in places.chunks(forecast.batch_size) {
    histories = batch.map(place => shard.history(place))
    for i, expected in forecast.of_batch(
      model, histories, campaign.policy.today, campaign.horizon,
    ) {
      if qualifies(histories[i], expected, campaign) {
        found.push(Prospect {
          customer: Customer { shard: number, place: batch[i] },
          at_risk: expected.at_risk,
        })
      }
    }
  }

  found
}
