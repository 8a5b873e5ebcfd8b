// `--trade-over`, in each command that takes it.
import server/scenarios { CommandResult, run_command, write_file }
import ../model
import ./shops {
  august_shop_of_10, january, log_header, no_contacts, orders_of, padded_orders, write_shop,
}
import ./tool {
  dates, mid_august, names_listed, printed_rows, printing, results_header, summer, with_tool,
}

// Over 200.00 are acme, mill and newco, penny by a third of a cent, and split by the day.
fn write_trade_shop(more: Str) {
  rows = [
    orders_of("acme", 900, january),
    orders_of("ann", 90, january),
    orders_of("bob", 80, january),
    orders_of("cat", 70, january),
    "edge,2026-01-05,199.99\nedge,2026-01-12,200.01\nedge,2026-01-19,200.00\n",
    "penny,2026-01-05,200.00\npenny,2026-01-12,200.01\npenny,2026-01-19,200.00\n",
    orders_of("split", 150, "2026-01-05 2026-01-05 2026-01-12 2026-01-12"),
    orders_of("treat", 20, "2026-01-05 2026-01-19 2026-01-26"),
    orders_of("treat", 500, "2026-01-12"),
    orders_of("mill", 750, "2026-03-02 2026-04-20 2026-06-15 2026-07-20 2026-08-31"),
    orders_of("ivy", 25, "2026-02-02 2026-03-09 2026-04-13 2026-05-18 2026-06-22"),
    orders_of("ivy", 25, "2026-07-27 2026-08-28"),
    orders_of("new", 30, "2026-08-10"),
    orders_of("newco", 1200, "2026-08-11"),
  ]

  write_shop(rows.join("") + more)
}

// With a limit of 200.00, ann goes over it after the cutoff, and penny comes back under it.
const crossings = "ann,2026-07-01,5000.00\npenny,2026-07-01,1.00\n"

const summer_campaign = "remind {summer} --contacts y --budget 1.70 --cost 0.85"
const five_left_out = "drift: warning: left out 5 trade accounts"

test "--trade-over has to be an amount, and isn't for results" with scenarios {
  arguments = each(
    "score {summer} --trade-over 200.005",
    "score {summer} --trade-over -1",
    "score {summer} --trade-over lots",
    "{summer_campaign} --trade-over -0.01",
    "check {summer} --trade-over 200.005",
    "results x --log log.csv --as-of 2026-08-31 --trade-over 200.00",
  )
  with_tool(() => {
    write_trade_shop("")
    ran = run_command(arguments)
    expect ran.exit_code == 2 and ran.stdout == "" and ran.stderr.contains("--trade-over")
  })
}

test "score leaves out those whose average purchase is more than --trade-over" with scenarios {
  with_tool(() => {
    write_trade_shop("")
    expect run_command("score {summer} --trade-over 200.00") == printing(
      [
        "ann,4,2026-01-05,2026-01-26,8.1,0.0001,0.000,0.04,264.21",
        "bob,4,2026-01-05,2026-01-26,8.1,0.0001,0.000,0.03,240.91",
        "cat,4,2026-01-05,2026-01-26,8.1,0.0001,0.000,0.03,217.61",
        "edge,3,2026-01-05,2026-01-19,8.3,0.0003,0.001,0.14,435.09",
        "ivy,7,2026-02-02,2026-08-28,25.7,0.8278,3.605,121.00,25.16",
        "new,1,2026-08-10,2026-08-10,9.2,0.3745,1.651,101.98,170.33",
        "treat,4,2026-01-05,2026-01-26,8.1,0.0001,0.000,0.05,380.72",
      ],
      [five_left_out],
    )

    expect run_command("score {summer} --trade-over 900") == printing(
      [
        "acme,4,2026-01-05,2026-01-26,8.4,0.0002,0.001,0.46,2035.45",
        "ann,4,2026-01-05,2026-01-26,8.4,0.0002,0.001,0.07,326.14",
        "bob,4,2026-01-05,2026-01-26,8.4,0.0002,0.001,0.07,305.04",
        "cat,4,2026-01-05,2026-01-26,8.4,0.0002,0.001,0.06,283.93",
        "edge,3,2026-01-05,2026-01-19,8.7,0.0006,0.001,0.27,483.41",
        "ivy,7,2026-02-02,2026-08-28,26.9,0.8039,3.176,171.97,41.96",
        "mill,5,2026-03-02,2026-08-31,31.2,0.8027,2.794,1866.38,458.66",
        "new,1,2026-08-10,2026-08-10,9.9,0.3913,1.496,215.56,335.30",
        "penny,3,2026-01-05,2026-01-19,8.7,0.0006,0.001,0.27,483.42",
        "split,2,2026-01-05,2026-01-12,9.1,0.0017,0.003,0.89,527.60",
        "treat,4,2026-01-05,2026-01-26,8.4,0.0002,0.001,0.10,431.65",
      ],
      ["drift: warning: left out 1 trade account"],
    )

    expect run_command("score {summer} --trade-over 1200") == run_command("score {summer}")
  })
}

test "a row goes by the average through --as-of, but the fit by the one at the cutoff"
    with scenarios {
  with_tool(() => {
    write_trade_shop("")
    before = printed_rows("score {summer} --trade-over 200")
    write_trade_shop("{crossings}bob,2026-09-01,5000.00\n")
    after = printed_rows("score {summer} --trade-over 200")
    expect after.map(row => row[0]).join(" ") == "bob cat edge ivy new penny treat"
    expect after.filter(row => row[0] != "penny") == before.filter(row => row[0] != "ann")
  })
}

test "there's no fit if only trade accounts have come back, and their bad rows still count"
    with scenarios {
  with_tool(() => {
    shop = "customer,date,amount\n"
      + orders_of("acme", 900, "2026-01-05 2026-02-05")
      + "ann,2026-03-01,10.00\nbob,2026-08-30,10.00\n"
    write_file("x", shop)
    for (limit, left_out) in [("100.00", "1 trade account"), ("0", "3 trade accounts")] {
      expect run_command("score {summer} --trade-over {limit}") == CommandResult {
        exit_code: 1,
        stderr: "drift: warning: left out {left_out}\ndrift: {model.Unfit.no_repeats.message}\n",
      }
    }

    write_file("x", "{shop}acme,soon,900.00\n")
    expect run_command("score {summer} --trade-over 100") == CommandResult {
      exit_code: 1,
      stderr: "drift: x: line 6: expected a date such as 2026-03-31\n",
    }
  })
}

test "trade accounts take no place in a campaign, and aren't recorded" with scenarios {
  with_tool(() => {
    write_trade_shop("")
    write_file("y", "{no_contacts}acme,no,\nbob,yes,\n")
    expect run_command("{summer_campaign} --log log.csv --hold-out 2 --record --trade-over 200.00")
      == printing(
        [
          "edge,3,2026-01-05,2026-01-19,8.3,0.0003,0.001,0.14,435.09",
          "ann,4,2026-01-05,2026-01-26,8.1,0.0001,0.000,0.04,264.21",
        ],
        [
          five_left_out,
          "customers: 7, drifted and worth a reminder: 6, listed: 2, cost: 1.70 of 1.70, held out: 1",
        ],
      )

    expect scenarios.read_file("log.csv") == log_header + """
      edge,2026-08-31,reminded,0.85
      treat,2026-08-31,held_out,0.00
      ann,2026-08-31,reminded,0.85

      """
    expect run_command("results x --log log.csv --as-of 2026-08-31")
      == CommandResult { stdout: "{results_header}2026-08-31,0,2,0,0.00,1,0,0.00,1.70,0.00,0.00\n" }
  })
}

test "a later purchase bars the other spellings, even if it's a trade account's" with scenarios {
  with_tool(() => {
    for (day, listed) in [("2026-01-19", "edge treat"), ("2026-01-20", "treat ann")] {
      write_trade_shop("EDGE,{day},900.00\n")
      expect names_listed("{summer_campaign} --trade-over 200") == listed
    }
  })
}

test "the other warnings still go by trade accounts' orders" with scenarios {
  with_tool(() => {
    write_trade_shop("mill,2026-09-10,750.00\nacme,2026-09-11,900.00\n")
    write_file("y", "{no_contacts}acme,yes,\nzed,no,\n")
    ran = run_command("{summer_campaign.replace("08-31", "09-10")} --trade-over 200")
    expect ran.stderr.lines()[..3] == [
      "drift: warning: left out 1 order from after --as-of",
      five_left_out,
      "drift: warning: the contact file has 1 customer with no orders",
    ]
  })
}

const summer_check = """
  Fitted to 6 customers, with orders through 2026-06-30
    buying          r 3.1855, alpha 29.2679 days
    dropping out    a 2.9325, b 9.8339
    mean purchase   93.54
    log-likelihood  -76.13

  Held back                 purchases  forecast  spending  forecast
  2026-07-01 to 2026-07-31          1       0.9     25.00     31.97
  2026-08-01 to 2026-08-31          1       0.7     25.00     25.79
  all                               2       1.6     50.00     57.76

  Chance active  customers  came back  purchases  forecast  spending  forecast
  0% to 20%              5          0          0       0.0      0.00      0.72
  20% to 40%             0          0          0       0.0      0.00      0.00
  40% to 60%             0          0          0       0.0      0.00      0.00
  60% to 80%             1          1          2       1.6     50.00     57.03
  80% to 100%            0          0          0       0.0      0.00      0.00

  Error in a customer's purchases (root mean square)
    with this model         0.177
    if each kept their pace 0.919
  Left out: 1 customer who first bought after the cutoff

  """

test "trade accounts are in none of check's figures" with scenarios {
  with_tool(() => {
    write_trade_shop("")
    expect run_command("check {summer} --trade-over 200.00")
      == CommandResult { stdout: summer_check, stderr: "{five_left_out}\n" }
    expect run_command("check {summer} --trade-over 1200") == run_command("check {summer}")

    write_file("large.csv", padded_orders())
    streamed = run_command("check large.csv {dates} --trade-over 40")
    expect streamed == run_command("check orders.csv {dates} --trade-over 40")
    expect streamed.exit_code == 0 and streamed.stderr.ends_with(" trade accounts\n")
  })
}

test "crossing the limit after the cutoff changes whom check compares, but not its fit"
    with scenarios {
  with_tool(() => {
    write_trade_shop(crossings)
    printed = run_command("check {summer} --trade-over 200").stdout
    expect printed.lines()[..5] == summer_check.lines()[..5]

    // Ivy spent 25.00 in each month, and penny 1.00 in July.
    totals =
      printed.lines()[7..10].map(line => line.words().list().last_items(4).map(word => copy word))
    expect totals.map(cells => "{cells[0]} {cells[2]}") == ["2 26.00", "1 25.00", "3 51.00"]
    expect printed.ends_with("Left out: 1 customer who first bought after the cutoff\n")
  })
}

test "the fit stands even if everyone in it has since become a trade account" with scenarios {
  with_tool(() => {
    shop = "customer,date,amount\n" + orders_of("ann", 90, january)
    write_file("x", shop)
    fit_lines = run_command("check {summer}").stdout.lines()[..5].join("\n")

    write_file("x", "{shop}ann,2026-08-31,5000.00\n")
    ran = run_command("check {summer} --trade-over 200")
    expect ran.exit_code == 0 and ran.stdout.starts_with(fit_lines)
    expect ran.stdout.lines()[9].words().list() == ["all", "0", "0.0", "0.00", "0.00"]
    expect ran.stdout.contains("with this model         n/a\n  if each kept their pace n/a\n")
    expect run_command("score {summer} --trade-over 200")
      == printing([], ["drift: warning: left out 1 trade account"])
  })
}

const crossed_check = """
  Fitted to 9 customers, with orders through 2026-06-15
    buying          r 2.3879, alpha 26.2003 days
    dropping out    a 3.2596, b 9.9624
    mean purchase   57.65
    log-likelihood  -92.66

  Held back                 purchases  forecast  spending  forecast
  2026-06-16 to 2026-06-30          1       1.1     33.00     43.34
  2026-07-01 to 2026-07-31          2       1.5     55.50     61.30
  2026-08-01 to 2026-08-10          0       0.3      0.00     14.97
  all                               3       2.9     88.50    119.62

  Chance active  customers  came back  purchases  forecast  spending  forecast
  0% to 20%              7          2          2       0.2     43.00     17.06
  20% to 40%             0          0          0       0.0      0.00      0.00
  40% to 60%             1          1          1       0.6     45.50     28.74
  60% to 80%             1          0          0       2.1      0.00     73.82
  80% to 100%            0          0          0       0.0      0.00      0.00

  Error in a customer's purchases (root mean square)
    with this model         0.838
    if each kept their pace 0.910
  Left out: 1 customer who first bought after the cutoff

  """

// After the cutoff, zoe goes over the limit, and kit comes back under it.
test "check fits one who has since gone over the limit, and compares one who came back under it"
    with scenarios {
  with_tool(() => {
    more = "zoe,2026-08-03,5000.00\nkit,2026-03-03,250.00\nkit,2026-07-07,10.00\n"
    write_shop(august_shop_of_10 + more)
    expect run_command("check {mid_august} --trade-over 200") == CommandResult {
      stdout: crossed_check,
      stderr: "drift: warning: left out 1 trade account\n",
    }
  })
}
