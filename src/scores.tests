import sim
import ./plain

const calendar = Calendar.of(-20_000, 100)

fn expect_plain_rows(rows: [(Text, History, Forecast)]) {
  var page = Page {}, expected = ""
  for (name, history, forecast) in rows {
    page.add(
      concat([name, sim.one_of(["x", ","]).repeat(64)]),
      name.size,
      history,
      forecast,
      spell_all([forecast])[0],
      calendar,
    )
    expected.add(plain.score_row(name, history, forecast))
  }

  expect page.into_bytes().utf8() == expected
}

// Most are at or beside a tie, or a number that gains a digit, for some count of places.
fn any_number() -> F64 {
  whole = sim.one_of([0, 9, 99_999, 99_999_999, Sim.below(1000), Sim.below(100_000_000)])
  part = sim.one_of([0.0, 0.3, 0.5, 0.499_999_999, 0.500_002, 0.499_998, 0.9])
  (F64(whole) + part) / sim.one_of([10.0, 100.0, 1000.0, 10_000.0])
}

fn forecast_of(numbers: [F64; 5]) -> Forecast {
  [usual_gap, active, purchases, spending, at_risk] = numbers
  Forecast { usual_gap, active, purchases, spending, at_risk }
}

const some_names: List<Text> = [
  "ann",
  "zoë",
  "Bo, Jr",
  "a\"",
  "a\nb",
  "a\rb",
  "\u{feff}a",
  "=1",
  "a".repeat(64),
  "a".repeat(64) + ",",
]

test "writes what the csv library and to_fixed do" (count: u8) {
  expect_plain_rows(List.filled_by(count, _ => {
    var numbers = [1.0; 5]
    numbers[Sim.below(5)] = any_number()
    history = History {
      purchases: sim.one_of([1, 10, 3_652_425]),
      first: sim.one_of([0, 0, 100 - calendar_days, 99 - calendar_days]),
      latest: Sim.below(101),
      cents: 0,
    }

    (sim.one_of(["ann", sim.one_of(some_names)]), history, forecast_of(numbers))
  }))
}

test "and does so for any number, and for the longest usual row" (number: F64) {
  history = History { purchases: 3_652_425, first: 0, latest: 0, cents: 0 }
  expect_plain_rows([
    ("ann", history, forecast_of([number; 5])),
    ("a".repeat(64), history, forecast_of([9_999_999.0, 9999.0, 99_999.0, 999_999.0, 999_999.0])),
  ])
}

test "each group of four digits is spelled right, in either half" {
  for group in 0..10_000 {
    for low in [0, 9999 - group, 9999] {
      number = group * 10_000 + low
      expect (digits_of(u32(number)) | 0x3030_3030_3030_3030).le_bytes()[..]
        == number.zero_pad(8).bytes
    }
  }
}
