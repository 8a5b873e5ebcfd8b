// Decides who has drifted away, and is worth the cost of a reminder.
import time { DayNumber }
import ./forecast { Forecast }
import ./ledger { History }
import ./reminders { Candidate, Policy }

// A newcomer's chance can be low on the very day that they buy, in a shop where most never come
// back. So they also have to be overdue by their own rhythm.
fn has_drifted(history: History, forecast: Forecast, today: DayNumber, active_below: F64) -> Bool {
  forecast.active < active_below and F64(today - history.latest) > forecast.usual_gap
}

pub fn candidates(
  names: [Text],
  histories: [History],
  forecasts: [Forecast],
  active_below: F64,
  policy: Policy,
) -> List<Candidate> {
  require histories.size == forecasts.size

  cost = F64(policy.cost.units) / 100.0
  var found = List<Candidate>()
  for position, history in histories {
    at_risk = forecasts[position].at_risk
    if has_drifted(history, forecasts[position], policy.today, active_below) and at_risk > cost {
      found.push(Candidate { customer: names[position], at_risk, position })
    }
  }

  found
}
