// Slow and obvious versions of the program's parts, for the tests to compare the fast ones with.
import csv
import time { Date, DayNumber }
import unicode
import ./forecast { Forecast }
import ./input { InvalidRow, Money }
import ./ledger { History }
import ./model { Model }
import ./reminders { Policy }
import ./rhythm { Rhythm }

pub data Order { customer: Text, day: DayNumber, amount: Money }

pub fn orders_in(text: Str) -> List<Order> {
  layout = input.read_header(text, ["customer", "date", "amount"])
  var reader = csv.reader(text, ','), orders = List<Order>()
  {
    _ = reader.next()
    while reader.next() {
      if reader.row.size != layout.width { fail input.Problem.not_csv(:wrong_cell_count) }
      cells = layout.columns.map(column => unicode.trim(reader.row[column]))
      orders.push(Order {
        customer: input.customer(cells[0]),
        day: input.date(cells[1]).day_number(),
        amount: input.amount(cells[2]),
      })
    }
  } catch e {
    fail match e {
      csv.ParseError(error) => InvalidRow { line: error.line, problem: :not_csv(error.kind) }
      input.Problem(problem) => InvalidRow { line: reader.line, problem }
    }
  }

  orders
}

// Returns each customer's history as it stood at the end of `day`.
pub fn histories(orders: [Order], day: DayNumber) -> Map<Text, History> {
  var found = Map<Text, History>()
  for customer, own in orders.filter(order => order.day <= day).group_by(order => order.customer) {
    days = Set.of(own.map(order => order.day)).keys().sorted()
    cents = own.sum(order => i128(order.amount.units))
    found[customer] = History {
      purchases: days.size,
      first: days[0],
      latest: days[days.size - 1],
      cents,
    }
  }

  found
}

// Returns the orders of all but those whose average purchase, through `day`, is over the limit.
pub fn without_trade(orders: [Order], day: DayNumber, limit: Money) -> List<Order> {
  known = histories(orders, day)
  orders.filter(order => {
    own = known.get(order.customer) else return true
    (own.cents + own.purchases - 1) / own.purchases <= limit.units
  })
}

pub fn forecast(model: Model, history: History, today: DayNumber, days: Int) -> Forecast {
  Rhythm { r, alpha, a, b } = model.rhythm
  x = F64(history.purchases - 1)
  (span, silence) = (F64(history.latest - history.first), F64(today - history.latest))
  surprise = raise(1.0 + silence / (alpha + span), r, history.purchases - 1)
  active = if surprise < 1e29 { 1.0 / (1.0 + a / (b + x) * surprise) } else { 0.0 }

  future_part = F64(days) / (alpha + span + silence + F64(days))
  var visits = 0.0, share = 1.0, staying = 1.0, stayed_for = 0.0, n = 0.0
  loop {
    odds = share * future_part * (r + (x + n))
    share = odds / (odds + n + 1.0)
    if share <= 1e-15 { break }
    stayed_for += staying
    staying *= (b + (x + n) + 1.0) / (a + b + (x + n) + 1.0)
    visits += share * (stayed_for - visits)
    n += 1.0
  }

  if_active = visits * (F64(history.cents) / 100.0 + model.mean_purchase) / (x + 2.0)
  Forecast {
    usual_gap: (alpha + span) / (r + x),
    active,
    purchases: active * visits,
    spending: active * if_active,
    at_risk: (1.0 - active) * if_active,
  }
}

// Returns base ^ (r + repeats), by roots and a series for r's fraction, and then by squaring.
fn raise(base: F64, r: F64, repeats: Int) -> F64 {
  var power = 1.0, root = base, rest = r - r.floor()
  for _ in 0..8 {
    (root, rest) = (root.sqrt(), 2.0 * rest)
    if rest >= 1.0 { (power, rest) = (power * root, rest - 1.0) }
  }

  var terms: List<F64> = [1.0], sum = 0.0
  for n in 0..16 { terms.push(terms[n] * (rest + F64(n)) / F64(n + 1)) }
  for term in reverse terms { sum = sum * (1.0 - 1.0 / root) + term }
  power *= sum

  var square = base, whole = repeats + r.floor().to_int_clamped()
  while whole > 0 {
    if whole % 2 == 1 { power *= square }
    (square, whole) = (square * square, whole / 2)
  }

  power
}

pub fn score_row(name: Str, history: History, forecast: Forecast) -> Text {
  var out = csv.Writer.for_programs(',', line_ending: :lf)
  out.write_cell(name)
  out.write_cell("{history.purchases}")
  out.write_cell("{Date.from_day_number(history.first)}")
  out.write_cell("{Date.from_day_number(history.latest)}")
  out.write_cell(forecast.usual_gap.to_fixed(1))
  out.write_cell(forecast.active.to_fixed(4))
  out.write_cell(forecast.purchases.to_fixed(3))
  out.write_cell(forecast.spending.to_fixed(2))
  out.write_cell(forecast.at_risk.to_fixed(2))
  out.take_text()
}

// The library's key of what can be seen, with one letter for Turkish's two kinds of i.
pub fn person(name: Str) -> Text {
  visible = name.char_list().filter(char => not unicode.is_default_ignorable(char))
  spaced = visible.map(char => if unicode.category(char).label == "Zs" { " " } else { "{char}" })
  var kept = List<Char>()
  for char in unicode.nfd(unicode.name_key(spaced.join("")).replace("ı", "i")).chars {
    if char == '\u{307}' and kept.last_where(other => not is_accent(other)) == 'i' { continue }
    kept.push(char)
  }

  unicode.nfc(kept.map(char => "{char}").join(""))
}

fn is_accent(char: Char) -> Bool { unicode.category(char).label is "Mn" | "Mc" }

// Returns the spellings that each person used on the last day that they ordered, through `day`.
pub fn last_spellings(orders: [Order], day: DayNumber) -> Set<Text> {
  var found = Set<Text>()
  for _, own in orders.filter(order => order.day <= day).group_by(order => person(order.customer)) {
    for order in own {
      if own.all(other => other.day <= order.day) { found.add(order.customer) }
    }
  }

  found
}

pub data Contact { customer: Text, opted_out: Bool, day: DayNumber }

pub data Logged { customer: Text, day: DayNumber, is_held_out: Bool, cost: Money }

// Returns the people who are resting after a campaign, or have used up their tries.
pub fn barred_by_log(log: [Logged], orders: [Order], policy: Policy) -> Set<Text> {
  bought =
    orders.filter(order => order.day <= policy.today).group_by(order => person(order.customer))
  var barred = Set<Text>()
  for key, own in log.group_by(row => person(row.customer)) {
    later = if bought.get(key) is some(placed) {
      own.filter(row => placed.all(order => order.day <= row.day))
    } else {
      own
    }

    if later.count(row => not row.is_held_out) >= policy.tries { barred.add(key) }
    if own.any(row => policy.today - row.day < policy.rest_days) { barred.add(key) }
  }

  barred
}

// Each candidate is a name and an amount at risk. Returns names, each with whether it's held out.
pub fn campaign(
  candidates: [(Text, F64)],
  contacts: [Contact],
  policy: Policy,
) -> List<(Text, Bool)> {
  barring = contacts.filter(row => row.opted_out or policy.today - row.day < policy.rest_days)
  var passed_over = Set.of(barring.map(row => person(row.customer))), members = List<(Text, Bool)>()
  var listed = 0, in_a_row = 0
  for (name, _) in candidates.sorted_by(candidate => (-candidate.1, candidate.0[..])) {
    if (listed + 1) * policy.cost.units > policy.budget.units { break }
    if not passed_over.add(person(name)) { continue }
    is_held_out = policy.hold_out == in_a_row + 1
    members.push((name, is_held_out))
    (listed, in_a_row) = if is_held_out { (listed, 0) } else { (listed + 1, in_a_row + 1) }
  }

  members
}

// Returns the person's orders that count for this row's campaign.
pub fn orders_after(row: Logged, orders: [Order], today: DayNumber, days: Int) -> List<Order> {
  last = row.day + min(days, today - row.day)
  orders.filter(
    order => person(order.customer) == person(row.customer) and row.day < order.day <= last
  )
}

// Counts the people who have a logged row through `today`, and no order by then.
pub fn strangers(log: [Logged], orders: [Order], today: DayNumber) -> Size {
  logged = Set.of(log.filter(row => row.day <= today).map(row => person(row.customer)))
  logged.count(key => not orders.any(order => order.day <= today and person(order.customer) == key))
}

// Returns how many of those who were held out on `day` were reminded within its days, and of how
// many.
pub fn control_group(log: [Logged], day: DayNumber, today: DayNumber, days: Int) -> (Size, Size) {
  last = day + min(days, today - day)
  held_out = log.filter(row => row.day == day and row.is_held_out).map(row => person(row.customer))
  reminded =
    log.filter(row => not row.is_held_out and day < row.day < last).map(row => person(row.customer))
  (held_out.count(key => reminded.has(key)), held_out.size)
}

// Each group has every person's spending.
pub fn margin(reminded: [Int], held_out: [Int]) -> F64 {
  all = (reminded + held_out).map(cents => F64(cents))
  mean = all.sum() / F64(all.size)
  deviation = (all.sum(cents => (cents - mean).powi(2)) / F64(all.size - 1)).sqrt()
  (r, h) = (F64(reminded.size), F64(held_out.size))
  1.96 * r * deviation * (1.0 / r + 1.0 / h).sqrt()
}
