import sim
import ./plain { Order }
import ./samples { ledger_of }

type RunSize = Int where 1 <= it <= 400

// Many share a long start, or differ only in how many zero bytes they end with.
fn any_name() -> Text {
  start = sim.one_of(["a", "a", "customer", "customer-number-", "é"])
  start + List.filled_by(Sim.below(9), _ => sim.one_of(["\u{0}", "\u{0}", "a", "ÿ"])).join("")
}

test "the runs have each customer once, in order of their bytes" (count: u8, run_size: RunSize) {
  orders =
    List.filled_by(2 * Int(count), i => Order { customer: any_name(), day: i % 9, amount: 1 })
  ledger = ledger_of(orders, 0, 7)
  runs = Runs.of(ledger, run_size)
  var found = List<Text>()
  for run in 0..runs.count {
    found.append(runs.customers(run, ledger).map(customer => ledger.name(customer).utf8_lossy()))
  }

  expect found == plain.histories(orders, 7).keys().sorted()
}

test "the runs are of about the same size, even if all the names start alike" {
  orders = List.filled_by(4000, i => Order { customer: "customer-{i}", day: 0, amount: 1 })
  ledger = ledger_of(orders, 0, 0)
  runs = Runs.of(ledger, 500)
  for run in 0..runs.count { expect 200 < runs.customers(run, ledger).size < 1000 }
}
