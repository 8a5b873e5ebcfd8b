// Formats what the commands print.
import csv
import time { Date, DayNumber }
import ./forecast { Forecast }
import ./histories { History }
import ./model { Model }

pub fn fitted(model: Model, cutoff: DayNumber) -> Text {
  rhythm = model.rhythm
  """
    Fitted to {model.customers.with_noun("customer", "customers")}, with orders through {Date.from_day_number(cutoff)}
      buying          r {rhythm.r.to_fixed(4)}, alpha {rhythm.alpha.to_fixed(4)} days
      dropping out    a {rhythm.a.to_fixed(4)}, b {rhythm.b.to_fixed(4)}
      mean purchase   {model.mean_purchase.to_fixed(2)}
      log-likelihood  {model.log_likelihood.to_fixed(2)}

    """
}

pub fn scores(names: [Text], histories: [History], forecasts: [Forecast]) -> Text {
  require histories.size == forecasts.size

  var out = csv.Writer.for_programs(',', line_ending: :lf)
  out.write_row(score_columns)
  for i, history in histories {
    write_score(edit out, names[history.customer], history, forecasts[i])
  }

  out.take_text()
}

const score_columns: List<Text> = [
  "customer", "purchases", "first", "latest", "usual_gap_days", "chance_active",
  "expected_purchases", "expected_spending", "spending_at_risk",
]

fn write_score(edit out: csv.Writer, name: Str, history: History, forecast: Forecast) {
  out.write_cell(name)
  out.write_cell("{history.purchases}")
  out.write_cell("{Date.from_day_number(history.first)}")
  out.write_cell("{Date.from_day_number(history.latest)}")
  out.write_cell(forecast.usual_gap.to_fixed(1))
  out.write_cell(forecast.active.to_fixed(4))
  out.write_cell(forecast.purchases.to_fixed(3))
  out.write_cell(forecast.spending.to_fixed(2))
  out.write_cell(forecast.at_risk.to_fixed(2))
  out.end_row()
}
