import sim
import time { Date }
import ./input { SignedMoney }
import ./plain { Order }
import ./samples { any_spelling, contacts_of, ledger_of, log_of, once_a_day, true_rhythm }
import ./spellings

// The customer usually buys every 20 days, and a reminder costs 2.
fn is_candidate(silence: Int, active: F64, at_risk: F64) -> Bool {
  history = History { purchases: 3, first: -40, latest: 0, cents: 100 }
  forecast = Forecast { usual_gap: 20.0, active, purchases: 0.0, spending: 0.0, at_risk }
  policy = Policy {
    today: silence,
    active_below: 0.5,
    horizon: 180,
    budget: 10,
    cost: 2,
    rest_days: 30,
  }

  qualifies(history, forecast, policy)
}

test is_candidate {
  21, 0.49, 2.01 => true
  20, 0.49, 2.01 => false
  21, 0.5, 2.01  => false
  21, 0.49, 2.0  => false
  0, 0.01, 500.0 => false
}

const fitted = Model { rhythm: true_rhythm, mean_purchase: 30.0, customers: 0, log_likelihood: 0.0 }

// There are many ties, many people have several spellings, and sometimes most are off limits. Some
// have just come back, or only do so tomorrow. Some were reminded on the very day that they bought.
test "the list is the plain one, however far down the ranking it has to go" (rows: u8) {
  orders = List.filled_by(300, _ => Order {
    customer: any_spelling(60),
    day: if Sim.below(10) == 0 { 399 + Sim.below(3) } else { 40 * Sim.below(4) },
    amount: sim.one_of([SignedMoney.units(100), SignedMoney.units(9000)]),
  })

  contacted = List.filled_by(2 * Int(rows), _ => plain.Contact {
    customer: any_spelling(60),
    opted_out: Sim.below(3) == 0,
    day: sim.one_of([0, 370, 371]),
  })

  lines = contacted.map(row => "{row.customer},{row.opted_out},{Date.from_day_number(row.day)}\n")
  logged = once_a_day(List.filled_by(sim.one_of([0, 30, 300]), _ => plain.Logged {
    customer: any_spelling(60),
    day: if Sim.below(10) == 0 {
      sim.one_of([371, 400, 401])
    } else {
      sim.one_of([0, 80, 119, 120, 121, 370])
    },
    is_held_out: Sim.below(4) == 0,
    cost: 1,
  }))

  ledger = ledger_of(orders, 100, 400)
  current = plain.last_spellings(orders, 400)
  for _ in 0..4 {
    budget = SignedMoney.units(Sim.below(sim.one_of([500, 2000, 20_000])))
    policy = Policy {
      today: 400,
      budget,
      cost: sim.one_of([0, 0.85, 0.85]),
      rest_days: 30,
      tries: 1 + Sim.below(3),
      hold_out: if Sim.below(2) == 0 { none } else { 2 + Sim.below(4) },
      trade_over: if Sim.below(2) == 0 { none } else { sim.one_of([1, 45.50, 90]) },
      active_below: sim.one_of([0.1, 0.5]),
      horizon: 180,
    }

    kept = if policy.trade_over is some(limit) {
      plain.without_trade(orders, 400, limit)
    } else {
      orders
    }

    candidates = plain.histories(kept, 400).filter_map((name, history) => {
      expected = plain.forecast(fitted, history, 400, policy.horizon)
      if qualifies(history, expected, policy) { (name, expected.at_risk) } else { none }
    })

    superseded = spellings.superseded(ledger)
    found = plan(ledger, fitted, contacts_of(lines.join("")), policy, superseded, log_of(logged))
    barred = plain.barred_by_log(logged, orders, policy)
    allowed = candidates.filter(one => current.has(one.0) and not barred.has(plain.person(one.0)))
    expect found.qualified == candidates.size
    members = plain.campaign(allowed, contacted, policy)
    expect found.members.map(one => (ledger.name(one.who).utf8_lossy(), one.group is :held_out))
      == members
    expect found.list().map(customer => ledger.name(customer).utf8_lossy())
      == members.filter(one => not one.1).map(one => one.0)
  }
}
