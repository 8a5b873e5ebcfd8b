import sim
import ./plain

fn log_of(rows: Str) -> Log { parse("customer,date,group,cost\n{rows}") }

fn facts(rows: [Row]) -> List<(Int, Int, Group, Int)> {
  rows.map(row => (Int(row.number), Int(row.day), row.group, row.cost.units))
}

test "a person's rows are found together, under any spelling" {
  log = log_of("""
    Ann,1970-01-09,reminded,0.85
    "Bo, Jr",1970-01-09,held_out,0

     ANN\u{200b} , 1970-01-02 , held_out , 0.00
    """)

  expect log.rows.size == 3
  expect facts(log.of("ann")) == [(0, 8, :reminded, 85), (2, 1, :held_out, 0)]
  expect facts(log.of("bo, jr")) == [(1, 8, :held_out, 0)]
  expect log.of("bo").is_empty()
}

test "a name may be long, and a short one after it is still itself" {
  long = "x".repeat(300)
  log = log_of("{long},1970-01-01,reminded,1\nX,1970-01-01,reminded,1\n")
  expect log.of(long).size == 1 and log.of("x").size == 1
}

test "an empty file is a new log, and a spreadsheet may have saved the header" {
  text = each("", "\n", "\u{feff}", header, "\u{feff}{header}\r\n", "\"customer\",date,group,cost")
  expect parse(text).rows.is_empty()
}

test "any other header is refused" {
  text = each(
    "date,customer,group,cost",
    "Customer,date,group,cost",
    "customer, date,group,cost",
    "customer,date,group",
    "customer,date,group,cost,note",
    "\"customer,date\",group,cost",
    "ann,1970-01-01,reminded,1",
    " ",
  )

  expect parse(text) fails InvalidRow { line: 1, problem: :wrong_header(_) }
}

test "a bad row is refused, with its line" {
  (row, expected) = each(
    (" ,1970-01-01,reminded,1", Problem.blank_customer),
    ("bo,1970-02-30,reminded,1", :bad_date),
    ("bo,,reminded,1", :bad_date),
    ("bo,1970-01-01,Reminded,1", :bad_group),
    ("bo,1970-01-01,,1", :bad_group),
    ("bo,1970-01-01,reminded,-1", :bad_amount),
    ("bo,1970-01-01,reminded,0.005", :bad_amount),
    ("bo,1970-01-01,held_out,", :bad_amount),
    ("bo,1970-01-01,reminded", :not_csv(:wrong_cell_count)),
    ("bo,1970-01-01,reminded,1,", :not_csv(:wrong_cell_count)),
    ("\"bo,1970-01-01,reminded,1", :not_csv(:unclosed_quote)),
    ("ann,1970-01-01,reminded,1", :logged_twice),
    ("A\u{ad}NN,1970-01-01,held_out,0", :logged_twice),
  )

  expect log_of("ann,1970-01-01,reminded,1\nann,1970-01-02,reminded,1\n{row}\n") fails InvalidRow {
    line: 4,
    problem: expected,
  }
}

fn with_ann_and_bo(text: Str) -> Text {
  members: [Member<Str>; 2] = [
    Member { who: "Ann", group: :reminded },
    Member { who: "Bo, Jr", group: :held_out },
  ]
  parse(text).with_campaign(1, 2, members).utf8_lossy()
}

test "a campaign goes after all that's there, and starts on a line of its own" {
  rows = "Ann,1970-01-02,reminded,2.00\n\"Bo, Jr\",1970-01-02,held_out,0.00\n"
  for blank in ["", "\u{feff}", "\r\n"] {
    expect with_ann_and_bo(blank) == "{blank}{header}\n{rows}"
  }

  for unended in [header, "{header}\r\n cy ,1970-01-01,reminded,\"1\""] {
    expect with_ann_and_bo(unended) == "{unended}\n{rows}"
    expect with_ann_and_bo("{unended}\r\n") == "{unended}\r\n{rows}"
  }
}

test "a campaign reads back as it was recorded, whatever the names have in them" (
  name: Text,
  cost: Money,
  group: Group,
) {
  odd = sim.one_of(["", "\u{feff}", "\"", ",", "a\r", "a\r\n", "=", "É"])
  customer = "{odd}x{name}x"
  saved = Log.new().with_campaign(-3, cost, [Member { who: customer[..], group }]).utf8_lossy()
  expect csv.rows(saved, ',')[1][0] == customer
  expect facts(parse(saved).of(plain.person(customer)))
    == [(0, -3, group, if group is :reminded { cost.units } else { 0 })]
}
