// Sets those who were reminded beside those who were held out, for each logged campaign.
import big { Integer }
import time { Date, DayNumber }
import ./campaign_log { Log, Row }
import ./report { money }
import ./responses { Responses, Window, days_counted }

const header = "date,days,reminded,came_back,spending,held_out,held_came_back,held_spending,"
  + "cost,extra_spending,margin\n"

// One group of a campaign. `spent` has the cents of each person in it who ordered.
data GroupTotals { people: Size = 0, spent: List<i128> = [] }

data CampaignTotals {
  reminded: GroupTotals = GroupTotals {},
  held_out: GroupTotals = GroupTotals {},
  cost: i128 = 0,
}

fn CampaignTotals.add(edit self, row: Row, spent: i128?) {
  edit group = match row.group {
    :reminded => @reminded
    :held_out => @held_out
  }

  group.people += 1
  if spent is some(cents) { group.spent.push(cents) }
  @cost += row.cost.units
}

// Returns a CSV with a row for each logged date through today, oldest first.
pub fn as_csv(log: Log, responses: Responses, window: Window) -> Text {
  today = responses.coverage.today
  var campaigns = Map<DayNumber, CampaignTotals>(), text = copy header
  for row in log.rows {
    if row.day <= today {
      campaigns.get_or_insert(row.day, CampaignTotals {}).add(row, responses.cents.get(row.number))
    }
  }

  for day in campaigns.keys().sorted() {
    CampaignTotals { reminded, held_out, cost } = campaigns[day]
    text.add("{Date.from_day_number(day)},{days_counted(day, today, window)},")
    text.add("{cells(reminded)},{cells(held_out)},{money(cost)},{comparison(reminded, held_out)}\n")
  }

  text
}

fn cells(group: GroupTotals) -> Text {
  "{group.people},{group.spent.size},{money(group.spent.sum())}"
}

fn comparison(reminded: GroupTotals, held_out: GroupTotals) -> Text {
  if reminded.people == 0 or held_out.people == 0 { return "," }
  extra =
    extra_spending(reminded.spent.sum(), reminded.people, held_out.spent.sum(), held_out.people)
  "{money(extra)},{money(margin(reminded, held_out))}"
}

// It's rounded once, after the subtraction, since a half goes away from zero on either side.
fn extra_spending(spending: i128, reminded: Size, held_spending: i128, held_out: Size) -> i128 {
  require held_out > 0

  // It's within half a cent of spending - held_spending × reminded ÷ held_out.
  claim -held_out <= 2 * ((result - spending) * held_out + held_spending * reminded) <= held_out

  (spending * held_out - held_spending * reminded).div_round(held_out, :half_up) else never
}

// Returns 1.96 × r × s × √(1/r + 1/h) to the nearest cent, for groups of r and h people.
//
// A float could round it the wrong way, so it's worked out in whole numbers. With n = r + h, s² is
// spread ÷ (n × (n - 1)), and so (2 × margin)² is 3.92² × r × spread ÷ (h × (n - 1)).
fn margin(reminded: GroupTotals, held_out: GroupTotals) -> i128 {
  require reminded.people > 0, held_out.people > 0

  everyone = reminded.people + held_out.people
  var total = Integer.from_int(0), squares = Integer.from_int(0)
  for cents in reminded.spent + held_out.spent {
    spent = Integer.from_i128(cents)
    (total, squares) = (total.add(spent), squares.add(spent.pow(2)))
  }

  spread = squares.mul_int(everyone).sub(total.pow(2))
  divisor = Integer.from_int(100 * 100).mul_int(held_out.people).mul_int(everyone - 1)
  square = spread.mul_int(392 * 392).mul_int(reminded.people).div_rounded(divisor, :floor)
    else panic("the divisor isn't 0")
  half_cents =
    square.magnitude.sqrt().to_integer().to_i128() else panic("it's about the size of the spending")
  (half_cents + 1) / 2
}
