import sim
import ./input { InvalidRow, SignedMoney }
import ./plain { Logged }
import ./samples { TextFile, any_spelling, ledger_of, log_of, once_a_day, order_file }

// The orders are in no order, and the windows overlap.
test "each row has the orders of its own days, under any spelling, wherever the file is cut" (
  count: u8,
) {
  placed = List.filled_by(count % 64, _ => plain.Order {
    customer: any_spelling(4),
    day: Sim.below(20),
    amount: SignedMoney.units(sim.one_of([0, 1, 250, Int.max_value()])),
  })

  logged = once_a_day(List.filled_by(12, _ => Logged {
    customer: any_spelling(4),
    day: Sim.below(20),
    is_held_out: false,
    cost: 1,
  }))

  (today, window) = (Sim.below(20), sim.one_of([1, 5, Int.max_value()]))
  text = order_file(placed)
  found = read_responses(TextFile { text }, log_of(logged), today, window, 100 + Sim.below(400))
  for number, row in logged {
    own = plain.orders_after(row, placed, today, window)
    expect found.cents.has(number) == (own.size > 0)
    expect (found.cents.get(number) else 0) == own.sum(order => i128(order.amount.units))
  }

  expect found.coverage == Coverage.of(ledger_of(placed, today, today))
}

test "a bad order is refused, even if nobody is logged" {
  expect read_responses(
    TextFile { text: "customer,date,amount\nann,soon,1\n" },
    Log.new(),
    0,
    30,
  ) fails InvalidRow { line: 2, problem: :bad_date }
}
