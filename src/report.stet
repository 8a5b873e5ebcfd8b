// Formats what the commands print.
import csv
import time { Date, DayNumber }
import ./histories { History }
import ./model { Model }

pub fn fitted(model: Model, cutoff: DayNumber) -> Text {
  rhythm = model.rhythm
  """
    Fitted to {model.customers.with_noun("customer", "customers")}, with orders through {Date.from_day_number(cutoff)}
      buying          r {rhythm.r.to_fixed(4)}, alpha {rhythm.alpha.to_fixed(4)} days
      dropping out    a {rhythm.a.to_fixed(4)}, b {rhythm.b.to_fixed(4)}
      mean purchase   {model.mean_purchase.to_fixed(2)}
      log-likelihood  {model.log_likelihood.to_fixed(2)}

    """
}

pub fn scores(names: [Text], histories: [History]) -> Text {
  var out = csv.Writer.for_programs(',', line_ending: :lf)
  out.write_row(["customer", "purchases", "first", "latest"])
  for history in histories {
    out.write_cell(names[history.customer])
    out.write_cell("{history.purchases}")
    out.write_cell("{Date.from_day_number(history.first)}")
    out.write_cell("{Date.from_day_number(history.latest)}")
    out.end_row()
  }

  out.take_text()
}
