// The made-up files that the tests in this folder share.
import server/scenarios { write_file }
import ../pieces

pub const few_orders = """
  customer,date,amount
  ann,2026-03-01,10
  "Bo, Jr",2026-02-01,5
  ann,2026-01-01,10
  ann,2026-01-01,2.50
  ann,2026-04-01,10
  """

pub const sample_orders: Str = embed "../../sample/orders.csv"
pub const sample_contacts: Str = embed "../../sample/contacts.csv"

// Returns the sample's orders, with a spare column that makes them too large to be read whole.
pub fn padded_orders() -> Text {
  note = "x".repeat(pieces.default_piece_bytes / 400)
  sample_orders.replace("\n", ",{note}\n")
}

pub const no_contacts = "customer,opted_out,last_contacted\n"
pub const log_header = "customer,date,group,cost\n"

// Writes the order file x, the contact file y and the log log.csv.
pub fn write_shop(order_rows: Str, contact_rows: Str = "", log: Str = "") {
  write_file("x", "customer,date,amount\n{order_rows}")
  write_file("y", no_contacts + contact_rows)
  write_file("log.csv", log)
}

// Returns a row for each of the days.
pub fn orders_of(customer: Str, amount: Int, days: Str) -> Text {
  days.words().map(day => "{customer},{day},{amount}.00\n").join("")
}

pub const january = "2026-01-05 2026-01-12 2026-01-19 2026-01-26"
pub const february = "2026-02-02 2026-02-12 2026-02-22"

// They bought weekly in January and no more. Each spent less than the one before.
pub fn gone_since_january(names: [Str]) -> Text {
  List.filled_by(names.size, i => orders_of(names[i], 90 - 10 * i, january)).join("")
}

// A regular, who buys on the 28th of each month.
pub fn regular_through(last_month: Size, name: Str) -> Text {
  orders_of(name, 15, List.filled_by(last_month, i => "2026-{(i + 1).zero_pad(2)}-28").join(" "))
}

// Each of these shops is named for the month of its newest order, and for how many customers it
// has. One of them is a regular, and the rest have drifted away.
pub const december_shop_of_2 = orders_of("bob", 20, february) + regular_through(12, "cy")

pub const october_shop_of_4 = gone_since_january(["ann", "bob", "cat"]) + regular_through(10, "zoe")

pub const december_shop_of_9 = gone_since_january([
  "ann", "bob", "cat", "dan", "eve", "fay", "gus", "hal",
]) + regular_through(12, "zoe")

// Here dan and eve are tied, gus first buys on the cutoff of 2026-06-15, and new only after it.
pub const august_shop_of_10 = gone_since_january(["ann", "bob", "cat", "eve"])
  + orders_of("dan", 60, january)
  + "fay,2026-02-10,45.50\nfay,2026-03-20,45.50\nfay,2026-05-01,45.50\nfay,2026-07-04,45.50\n"
  + orders_of("gus", 12, "2026-06-15")
  + orders_of("hal", 33, "2026-04-02 2026-04-02 2026-06-16")
  + regular_through(7, "zoe")
  + orders_of("zoe", 15, "2026-08-10")
  + orders_of("new", 20, "2026-07-20 2026-08-01")

// Three people in the shop of 9 come back after October's campaign.
pub const comebacks = """
  ann,2026-11-10,42.00
  ANN,2026-11-30,8.00
  cat,2026-11-20,10.00
  dan,2026-12-01,25.00

  """

// October's campaign in the shop of 9, if bob has opted out.
pub const october_log = """
  customer,date,group,cost
  ann,2026-10-31,reminded,0.85
  cat,2026-10-31,held_out,0.00
  dan,2026-10-31,reminded,0.85
  eve,2026-10-31,held_out,0.00
  fay,2026-10-31,reminded,0.85

  """
