// Decides who has drifted away, and is worth the cost of a reminder.
import parallel
import time { DayNumber }
import sorted/numbers
import ./by_name
import ./campaign_log { Log, Member, rows_about }
import ./contacts { Contact, Contacts }
import ./forecast { Forecast }
import ./ledger { Customer, History, Ledger }
import ./model { Model }
import ./people { PersonKey, person, person_of }
import ./reminders { Candidate, Policy, is_nth, reminded_in }
import ./spellings { are_superseded, has_ordered_since }
import ./trade

part proofs/drift

// A newcomer's chance can be low on the very day that they buy, in a shop where most never come
// back. So they also have to be overdue by their own rhythm.
inline fn qualifies(history: History, forecast: Forecast, policy: Policy) -> Bool {
  (forecast.active < policy.active_below)
    & (F64(policy.today - history.latest) > forecast.usual_gap)
    & (forecast.at_risk > F64(policy.cost.units) / 100.0)
}

// The customer qualifies, by their own history and its forecast, and isn't a trade account.
spec fn is_prospect(customer: Customer, ledger: Ledger, model: Model, policy: Policy) -> Bool {
  opaque

  claim if result { ledger.is_customer(customer) }

  history = ledger.history_of(customer)
  ledger.is_customer(customer)
    and not trade.is_account(customer, ledger, policy.trade_over)
    and qualifies(history, forecast.of_one(model, history, policy.today, policy.horizon), policy)
}

spec fn at_risk(customer: Customer, ledger: Ledger, model: Model, policy: Policy) -> F64 {
  forecast.of_one(model, ledger.history_of(customer), policy.today, policy.horizon).at_risk
}

// `members` are those who are listed or held out. `qualified` counts all who qualify.
pub data Campaign { members: List<Member<Customer>>, qualified: Size }

// Returns those who get a reminder.
pub fn Campaign.list(self) -> List<Customer> {
  claim result == listed_of(@members)

  @members.filter(member => member.group is :reminded).map(member => member.who)
}

pub spec fn listed_of(members: [Member<Customer>]) -> [Customer] {
  members.filter(member => member.group is :reminded).map(member => member.who)
}

// The campaign is filled from the top of the ranking, so only the top is ranked and looked up. If
// too many of those turn out to be off limits, it starts again with more.
pub fn plan(
  ledger: Ledger,
  model: Model,
  take contacts: Contacts,
  policy: Policy,
  superseded: Set<Customer>,
  log: Log,
) -> Campaign {
  spec rows = (old contacts).rows()

  proved require are_superseded(superseded, ledger)

  // The list stays within its budget.
  claim listed_of(result.members).size * policy.cost.units <= policy.budget.units

  // No member has opted out, or was contacted too recently, in any row and under any spelling.
  // - That each row of the file is read is only tested.
  claim every member in result.members {
    every row in rows {
      if person(row.customer) == person_of(member.who, ledger) {
        not row.standing.opted_out
          and if row.standing.last_contacted is some(day) { day + policy.rest_days <= policy.today }
      }
    }
  }

  // No member has ordered since the latest date in their row, under any spelling.
  claim every member in result.members { not has_ordered_since(member.who, ledger) }

  // No member is resting after a logged campaign, or has used up their tries.
  claim every member in result.members {
    not is_resting(member.who, ledger, log, policy)
      and ignored_by(member.who, ledger, log) < policy.tries
  }

  // No member is a trade account.
  claim every member in result.members {
    not trade.is_account(member.who, ledger, policy.trade_over)
  }

  // It has only customers who qualify, and no person twice.
  claim every member in result.members { is_prospect(member.who, ledger, model, policy) }
  claim every i, member in result.members {
    every j in 0..i {
      person_of(result.members[j].who, ledger) != person_of(member.who, ledger)
    }
  }

  // Those with the most at risk come first, and just every Nth is held out.
  claim is_ranked(result.members, ledger, model, policy)
  claim every i, member in result.members { (member.group is :held_out) == is_nth(i, policy) }

  // Anyone else who qualifies is left out only for an opt-out, a recent contact, the tries or a
  // later order of their own, or because the money ran out on people with at least as much at risk.
  claim every customer: Customer {
    if is_prospect(customer, ledger, model, policy) {
      is_member(customer, result.members, ledger)
        or is_barred(person_of(customer, ledger), rows, policy)
        or has_ordered_since(customer, ledger)
        or is_resting(customer, ledger, log, policy)
        or ignored_by(customer, ledger, log) >= policy.tries
        or ((listed_of(result.members).size + 1) * policy.cost.units > policy.budget.units
          and every member in result.members {
            at_risk(member.who, ledger, model, policy) >= at_risk(customer, ledger, model, policy)
          })
    }
  }

  affordable = policy.budget.units.checked_div(policy.cost.units)
  wanted = min(affordable else ledger.customers(), ledger.customers())
  held_out = if policy.hold_out is some(n) { wanted / (n - 1) } else { 0 }

  // The shortlist starts half as long again as the campaign, since some on it will be off limits,
  // and the top of the ranking isn't spread evenly over the shards. Its size only affects speed.
  var per_shard = (wanted + held_out) * 3 / 2 / ledger.shards.size + 1
  loop {
    invariant contacts.rows() == rows and per_shard > 0
    decreases Size.largest() - per_shard

    var (top, qualified) = top_prospects(ledger, model, policy, per_shard)
    has_everyone = top.size == qualified
    top = not_ruled_out(top, superseded, ledger, log, policy)
    list = choose_from(top, edit contacts, ledger, policy)
    if list.count(member => member.group is :reminded) == affordable or has_everyone {
      members = list.map(member => Member { who: member.who.customer, group: member.group })
      proof list_is_right(top, list, rows, ledger, model, policy)
      return Campaign { members, qualified }
    }

    // It's over by the time that one shard could hold all who qualify.
    prove per_shard < qualified

    // Each round forecasts every customer again, so the shortlist grows fast, to need few rounds.
    per_shard *= 4
  }
}

spec fn is_member(customer: Customer, members: [Member<Customer>], ledger: Ledger) -> Bool {
  any member in members { person_of(member.who, ledger) == person_of(customer, ledger) }
}

spec fn is_ranked(
  members: [Member<Customer>],
  ledger: Ledger,
  model: Model,
  policy: Policy,
) -> Bool {
  every i, member in members {
    every j in 0..i {
      at_risk(members[j].who, ledger, model, policy) >= at_risk(member.who, ledger, model, policy)
    }
  }
}

spec fn is_barred(key: [u8], rows: [Contact], policy: Policy) -> Bool {
  any row in rows { person(row.customer) == key and forbids(row, policy) }
}

spec fn forbids(row: Contact, policy: Policy) -> Bool {
  row.standing.opted_out
    or (row.standing.last_contacted is some(day) and day + policy.rest_days > policy.today)
}

spec fn is_resting(customer: Customer, ledger: Ledger, log: Log, policy: Policy) -> Bool {
  opaque
  any row in log.rows {
    person(row.customer) == person_of(customer, ledger)
      and row.day + policy.rest_days > policy.today
  }
}

// Counts the person's reminders from the day of this spelling's latest purchase on.
spec fn ignored_by(customer: Customer, ledger: Ledger, log: Log) -> Int {
  opaque
  rows_about(person_of(customer, ledger), log.rows)
    .count(row => row.group is :reminded and row.day >= ledger.history_of(customer).latest)
}

spec fn is_ruled_out(customer: Customer, ledger: Ledger, log: Log, policy: Policy) -> Bool {
  has_ordered_since(customer, ledger)
    or is_resting(customer, ledger, log, policy)
    or ignored_by(customer, ledger, log) >= policy.tries
}

// Returns those whom neither a later order nor the log keeps out of the campaign.
fn not_ruled_out(
  top: [Prospect],
  superseded: Set<Customer>,
  ledger: Ledger,
  log: Log,
  policy: Policy,
) -> List<Prospect> {
  proved require are_superseded(superseded, ledger)
  proved require every prospect in top { ledger.is_customer(prospect.customer) }
  claim result == top.filter(prospect => not is_ruled_out(prospect.customer, ledger, log, policy))

  var kept = List<Prospect>()
  for done, prospect in top {
    invariant kept == top[..done].filter(one => not is_ruled_out(one.customer, ledger, log, policy))

    customer = prospect.customer
    if superseded.has(customer) or log_forbids(customer, ledger, log, policy) { continue }
    kept.push(prospect)
  }

  kept
}

fn log_forbids(customer: Customer, ledger: Ledger, log: Log, policy: Policy) -> Bool {
  proved require ledger.has(customer)
  claim result
    == (is_resting(customer, ledger, log, policy)
      or ignored_by(customer, ledger, log) >= policy.tries)

  if log.rows.is_empty() { return false }  // This saves working out the key.
  var key = PersonKey.new()
  key.set_customer(customer, ledger)
  reminders.log_forbids(log.of(key.bytes()), ledger.history(customer).latest, policy)
}

// Looks each prospect up, and chooses among them.
fn choose_from(
  top: [Prospect],
  edit contacts: Contacts,
  ledger: Ledger,
  policy: Policy,
) -> List<Member<Candidate>> {
  proved require every prospect in top { ledger.has(prospect.customer) }
  claim contacts.rows() == (old contacts).rows()
  claim is_chosen_from(top, result, contacts.rows(), ledger, policy)

  found = contacts.identify(top.map(prospect => prospect.customer), ledger)
  candidates = List.filled_by(top.size, i => Candidate {
    customer: top[i].customer,
    at_risk: top[i].at_risk,
    person: found[i].0,
    standing: found[i].1,
  })

  spec rows = contacts.rows()
  prove every one in candidates {
    reminders.is_off_limits(one.standing, policy)
      == is_barred(person_of(one.customer, ledger), rows, policy)
  } by {
    unfold one.standing.sums_up(rows, person_of(one.customer, ledger))
  }

  prove every one in candidates {
    every other in candidates {
      (one.person == other.person)
        == (person_of(one.customer, ledger) == person_of(other.customer, ledger))
    }
  }

  list = reminders.choose(candidates, policy)
  prove every i, prospect in top {
    candidates[i].customer == prospect.customer and candidates[i].at_risk == prospect.at_risk
  }

  list
}

// A customer who qualifies.
data Prospect { customer: Customer, at_risk: F64 where it > 0.0 }

// No less than this is at risk with those who are kept.
type Floor = F64 where it >= 0.0

// Returns the start of the ranking, with about `per_shard` from each shard, and its whole length.
fn top_prospects(
  ledger: Ledger,
  model: Model,
  policy: Policy,
  per_shard: Size,
) -> (List<Prospect>, Size) {
  claim if result.1 <= per_shard { result.0.size == result.1 }
  claim every prospect in result.0 { prospect.is_right(ledger, model, policy) }
  claim every customer: Customer {
    if is_prospect(customer, ledger, model, policy) and not is_among(customer, result.0) {
      result.0.size < result.1 and every prospect in result.0 {
        prospect.at_risk >= at_risk(customer, ledger, model, policy)
      }
    }
  }

  parts = parallel.filled_by(
    ledger.shards.size,
    shard => top_of_shard(ledger, u8(shard), model, policy, per_shard),
  )
  prove every shard, part in parts { part.is_top_of(u8(shard), ledger, model, policy) }

  // Below the highest floor, some shard has left people out.
  floor = parts.map(part => part.floor).max() else 0.0
  var top = parts.flat_map(part => above(part.top, floor))
  qualified = parts.sum(part => part.qualified)
  prove every part in parts { part.floor <= floor }
  prove if qualified <= per_shard { top.size == qualified } by {
    prove every part in parts { part.qualified <= per_shard }
    prove every part in parts { part.is_whole() }
    prove floor == 0.0
    none_left_out(parts, floor)
  }

  proof tops_joined(parts, floor, ledger, model, policy)
  spec unranked = top
  rank(edit top, ledger)
  proof permutation_has_same_items(top, unranked)
  (top, qualified)
}

// One shard's prospects from some floor up, and the number that it has in all.
data Part { top: List<Prospect>, floor: Floor, qualified: Size }

fn top_of_shard(ledger: Ledger, shard: u8, model: Model, policy: Policy, count: Size) -> Part {
  claim result.is_top_of(shard, ledger, model, policy)
  claim if result.qualified <= count { result.is_whole() }

  all = prospects_in(ledger, shard, model, policy)
  floor = least_of_top(all, count)
  Part { top: above(all, floor), floor, qualified: all.size }
}

fn above(prospects: [Prospect], floor: F64) -> List<Prospect> {
  claim result == those_above(prospects, floor)

  prospects.filter(prospect => prospect.at_risk >= floor)
}

// Returns the least at risk among the `count` with the most, or 0 if that's all of them.
fn least_of_top(prospects: [Prospect], count: Size) -> Floor {
  if prospects.size <= count { return 0.0 }
  var amounts: List<F64> = prospects.map(prospect => prospect.at_risk)
  numbers.sort_floats(edit amounts)
  amounts[amounts.size - count]
}

// A tie goes by name, so that the order of a file's rows doesn't decide it.
fn rank(edit prospects: [Prospect], ledger: Ledger) {
  claim is_permutation(prospects, old prospects)

  // Positive floats are in the order of their bits.
  parallel.sort_by_int(edit prospects, prospect => -Int(prospect.at_risk.bits()))
  var start = 0
  for end in 1..prospects.size + 1 {
    if prospects.get(end)?.at_risk == prospects[start].at_risk { continue }
    if end - start > 1 { settle_tie(edit prospects[start..end], ledger) }
    start = end
  }
}

fn settle_tie(edit tied: [Prospect], ledger: Ledger) {
  proved require tied.size > 0 and every prospect in tied { prospect.at_risk == tied[0].at_risk }
  claim is_permutation(tied, old tied)

  var customers = tied.map(prospect => prospect.customer)
  spec (unsorted, amount) = (customers, tied[0].at_risk)
  by_name.sort(edit customers, ledger)
  for i, customer in customers { tied[i].customer = customer }
  prove identical(old tied, unsorted.map(customer => Prospect { customer, at_risk: amount }))
  prove identical(tied, customers.map(customer => Prospect { customer, at_risk: amount }))
}

// Returns all of the shard's customers who qualify.
fn prospects_in(ledger: Ledger, number: u8, model: Model, policy: Policy) -> List<Prospect> {
  claim every prospect in result { prospect.is_right(ledger, model, policy) }
  claim every customer: Customer {
    if customer.shard == number and is_prospect(customer, ledger, model, policy) {
      is_among(customer, result)
    }
  }

  shard = ledger.shards[number]
  var found = List<Prospect>()
  found.reserve_exact(shard.books.customers)
  places = shard.customers()
  for start in 0..places.size by forecast.batch_size {
    invariant every j in 0..min(start, places.size) {
      is_covered(Customer { shard: number, place: places[j] }, found, ledger, model, policy)
    }

    batch = places[start..].first_items(forecast.batch_size)
    histories = batch.map(place => shard.history(place))
    for i, expected in forecast.of_batch(model, histories, policy.today, policy.horizon) {
      invariant every prospect in found { prospect.is_right(ledger, model, policy) }
      invariant every j in 0..start + i {
        is_covered(Customer { shard: number, place: places[j] }, found, ledger, model, policy)
      }

      customer = Customer { shard: number, place: batch[i] }
      prove ledger.is_customer(customer) and histories[i] == ledger.history_of(customer)
      if qualifies(histories[i], expected, policy)
          and not trade.is_trade(histories[i], policy.trade_over) {
        found.push(Prospect { customer, at_risk: expected.at_risk })
      }
    }

    prove if start + forecast.batch_size >= places.size {
      every place in places {
        is_covered(Customer { shard: number, place }, found, ledger, model, policy)
      }
    }
  }

  found
}
