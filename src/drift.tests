// The customer usually buys every 20 days, and a reminder costs 2.
fn is_candidate(silence: Int, active: F64, at_risk: F64) -> Bool {
  history = History { purchases: 3, first: -40, latest: 0, cents: 100 }
  forecast = Forecast { usual_gap: 20.0, active, purchases: 0.0, spending: 0.0, at_risk }
  policy = Policy { today: silence, budget: 10, cost: 2, rest_days: 30 }
  candidates(["ann"], [history], [forecast], 0.5, policy).size == 1
}

test is_candidate {
  21, 0.49, 2.01 => true
  20, 0.49, 2.01 => false
  21, 0.5, 2.01  => false
  21, 0.49, 2.0  => false
  0, 0.01, 500.0 => false
}
