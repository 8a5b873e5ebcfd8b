// Inputs that several modules' tests share.
import random
import sim
import time { Date, DayNumber }
import ./campaign_log { Log }
import ./contacts { Contacts }
import ./input { SignedMoney }
import ./ledger { Dates, History, Ledger }
import ./likelihood { Sample }
import ./patterns { Patterns, Sorted }
import ./orders
import ./pieces { Source }
import ./plain { Logged, Order }
import ./rhythm { Pattern, Rhythm }

pub data TextFile { text: Str }

pub TextFile is Source {
  fn size(self) -> Size { @text.size }
  fn read(self, at: Size, edit into: [u8]) { into.copy_from(@text.bytes[at..at + into.size]) }
}

pub fn read_text(text: Str, dates: Dates, piece_bytes: Size = 1 << 16) -> Ledger {
  orders.read_ledger(TextFile { text }, dates, piece_bytes)
}

pub fn contacts_of(rows: Str) -> Contacts {
  contacts.read_contacts(TextFile { text: "customer,opted_out,last_contacted\n{rows}" })
}

pub fn log_of(rows: [Logged]) -> Log {
  lines = rows.map(row => {
    group = if row.is_held_out { "held_out" } else { "reminded" }
    "{row.customer},{Date.from_day_number(row.day)},{group},{row.cost}\n"
  })

  campaign_log.parse("customer,date,group,cost\n" + lines.join(""))
}

// Leaves out the rows that would log a person twice on one date.
pub fn once_a_day(rows: [Logged]) -> List<Logged> {
  var seen = Set<(Text, DayNumber)>()
  rows.filter(row => seen.add((plain.person(row.customer), row.day)))
}

// Each of the numbers is shared by two people, who have three spellings and two.
pub fn any_spelling(numbers: Size) -> Text {
  "{sim.one_of(["c", "C", "\u{200e}c", "é", "E\u{301}"])}{Sim.below(numbers)}"
}

// A shop in which each of these has bought once.
pub fn shop_of(customers: [Str]) -> Ledger {
  ledger_of(customers.map(customer => Order { customer, day: 0, amount: 1 }), 0, 0)
}

pub fn order_file(rows: [Order]) -> Text {
  lines = rows.map(order => "{order.customer},{Date.from_day_number(order.day)},{order.amount}\n")
  "customer,date,amount\n" + lines.join("")
}

pub fn ledger_of(rows: [Order], cutoff: DayNumber, today: DayNumber) -> Ledger {
  read_text(order_file(rows), Dates { cutoff, today })
}

pub fn histories_in(ledger: Ledger) -> Map<Text, History> {
  var found = Map<Text, History>()
  for shard in ledger.shards {
    for place in shard.customers() {
      name = shard.names.name(place).utf8_lossy()
      expect not found.has(name)
      found[name] = shard.history(place)
    }
  }

  found
}

// Each parameter is a power of 2, from 1/16 to 256.
pub type Exponent = Int where -4 <= it <= 8

pub fn rhythm_of(exponents: [Exponent; 4]) -> Rhythm {
  [r, alpha, a, b] = exponents.map(exponent => F64(2.0).powi(exponent)) else panic("there are 4")
  Rhythm { r, alpha, a, b }
}

pub fn pattern_of(repeats: u8, gap: u8, silence: u8) -> Pattern {
  Pattern { repeats, span: Int(repeats) * (1 + gap / 16), silence }
}

// They're dealt into three parts, as if from three shards.
pub fn sample_of(patterns: [Pattern]) -> Sample {
  var parts = List.filled(3, Patterns.new())
  for i, pattern in patterns { parts[i % 3].add(pattern) }
  Sample.of(Sorted.of(parts))
}

pub fn is_close(found: F64, expected: F64, tolerance: F64) -> Bool {
  (found - expected).abs() <= tolerance * (1.0 + expected.abs())
}

// The shop that `simulated_orders` acts out. Its mean purchase is 30.
pub const true_rhythm = Rhythm { r: 2.0, alpha: 40.0, a: 1.0, b: 6.0 }

// Customers arrive during the first 200 days, and buy until they drop out or `last_day` has passed.
pub fn simulated_orders(seed: Int, customers: Size, last_day: Int) -> List<Order> {
  var rng = random.new(seed), made = List<Order>()
  for customer in 0..customers {
    rate = gamma(edit rng, true_rhythm.r) / true_rhythm.alpha
    (leaves, stays) = (gamma(edit rng, true_rhythm.a), gamma(edit rng, true_rhythm.b))
    usual_cents = 1000 + rng.below(4001)
    var moment = F64(rng.below(200)) + 0.5
    while moment.floor().to_int() is some(day) and day <= last_day {
      amount = SignedMoney.units(usual_cents + rng.between(-500, 500))
      made.push(Order { customer: "{customer}", day, amount })
      if rng.chance(leaves / (leaves + stays)) { break }
      moment += gamma(edit rng, 1.0) / rate
    }
  }

  made
}

// Draws from a gamma distribution whose shape is a whole number.
fn gamma(edit rng: random.Rng, shape: F64) -> F64 {
  var sum = 0.0
  for _ in 0..shape.to_int_clamped() { sum -= (1.0 - rng.float()).ln() }
  sum
}
