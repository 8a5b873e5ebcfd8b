// Formats what the commands print.
import time { Date, DayNumber }
import unicode
import ./drift { Campaign }
import ./holdout { Check, Totals, band_count }
import ./model { Model }
import ./reminders { Policy }

pub fn fitted(model: Model, cutoff: DayNumber) -> Text {
  rhythm = model.rhythm
  """
    Fitted to {model.customers.with_noun("customer", "customers")}, with orders through {Date.from_day_number(cutoff)}
      buying          r {rhythm.r.to_fixed(4)}, alpha {rhythm.alpha.to_fixed(4)} days
      dropping out    a {rhythm.a.to_fixed(4)}, b {rhythm.b.to_fixed(4)}
      mean purchase   {model.mean_purchase.to_fixed(2)}
      log-likelihood  {model.log_likelihood.to_fixed(2)}

    """
}

pub fn held_back(check: Check) -> Text {
  var months: List<List<Text>> = [["Held back"] + totals_columns]
  for month in check.months {
    months.push(["{month.first} to {month.last}"] + totals_cells(month.totals))
  }

  months.push(["all"] + totals_cells(check.totals))

  var bands: List<List<Text>> = [["Chance active", "customers", "came back"] + totals_columns]
  for i, band in check.bands {
    name = "{100 * i / band_count}% to {100 * (i + 1) / band_count}%"
    bands.push([name, "{band.customers}", "{band.returned}"] + totals_cells(band.totals))
  }

  """
    {aligned(months)}
    {aligned(bands)}
    Error in a customer's purchases (root mean square)
      with this model         {error_cell(check.model_error)}
      if each kept their pace {error_cell(check.same_pace_error)}
    Left out: {check.newcomers.with_noun("customer", "customers")} who first bought after the cutoff

    """
}

// There's nobody to compare if all who had bought by the cutoff are trade accounts by now.
fn error_cell(error: F64) -> Text {
  if error.is_nan() { "n/a" } else { error.to_fixed(3) }
}

const totals_columns: List<Text> = ["purchases", "forecast", "spending", "forecast"]

fn totals_cells(totals: Totals) -> List<Text> {
  [
    "{totals.purchases}",
    totals.forecast_purchases.to_fixed(1),
    money(totals.cents),
    totals.forecast_spending.to_fixed(2),
  ]
}

// Writes cents as an amount such as 12.50. A sum may be too large for a Money.
pub fn money(cents: i128) -> Text {
  "{if cents < 0 { "-" } else { "" }}{cents.abs() / 100}.{Int(cents.abs() % 100).zero_pad(2)}"
}

// Lines up a column of labels, and columns of numbers after it.
fn aligned(rows: [List<Text>]) -> Text {
  unicode.format_table(rows, List.filled_by(rows[0].size, i => if i == 0 {
    unicode.Align.left
  } else {
    :right
  }))
}

pub fn summary(customers: Size, campaign: Campaign, policy: Policy) -> Text {
  listed = campaign.members.count(member => member.group is :reminded)
  "customers: {customers}, drifted and worth a reminder: {campaign.qualified}, listed: {listed}, "
    + "cost: {policy.cost * listed} of {policy.budget}"
    + if policy.hold_out is none { "" } else { ", held out: {campaign.members.size - listed}" }
}
