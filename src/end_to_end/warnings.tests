// Which commands give each warning, and that it changes nothing else.
import time { Date }
import server/scenarios { CommandResult, run_command, write_file }
import ./shops {
  few_orders, gone_since_january, log_header, october_shop_of_4, orders_of, regular_through,
  sample_orders, write_shop,
}
import ./tool {
  small_campaign, summer, dates, printed_rows, printing, remind_sample, remind_with_log,
  results_header, with_tool, year_end_results,
}

test "remind sums up the list, and warns of files that don't match" with scenarios {
  with_tool(() => {
    expect run_command("{remind_sample} --cost 0.85 --budget 10").stderr
      == "customers: 100, drifted and worth a reminder: 49, listed: 11, cost: 9.35 of 10.00\n"
    expect run_command(small_campaign).stderr.lines()[..2] == [
      "drift: warning: the newest order is from 2026-04-01, over a week before --as-of",
      "drift: warning: the contact file has 39 customers with no orders",
    ]
  })
}

test "an order that's dated far ahead doesn't hide an export that's out of date" with scenarios {
  with_tool(() => {
    write_file("x", "{few_orders}\nann,2062-01-01,1\n")
    expect run_command("score x {dates}").stderr.lines() == [
      "drift: warning: left out 1 order from after --as-of",
      "drift: warning: the newest order is from 2026-04-01, over a week before --as-of",
    ]
  })
}

test "each warning is given just when it's true, whichever others are" with scenarios {
  (quiet_days, later_orders, strangers) = (each(7, 8), each(0, 1), each(0, 1))
  with_tool(() => {
    write_file("x", few_orders + "\nann,2026-05-01,1".repeat(later_orders))
    write_file("y", "customer,opted_out,last_contacted" + "\nzed,no,".repeat(strangers))
    days = "--cutoff 2026-03-01 --as-of 2026-04-{(1 + quiet_days).zero_pad(2)}"
    said = run_command("remind x {days} --contacts y --cost 1 --budget 5").stderr
    expect said.contains("over a week before") == (quiet_days > 7)
    expect said.contains("from after --as-of") == (later_orders > 0)
    expect said.contains("with no orders") == (strangers > 0)
  })
}

// The log knows the first two as C0068 and C0035.
const renamed_shop = gone_since_january(["68", "35", "cat"]) + regular_through(10, "zoe")

test "results warns of logged people who have no orders by --as-of" with scenarios {
  with_tool(() => {
    more = "68,2026-10-20,42.00\ncat,2026-10-22,10.00\nlate,2026-11-02,5.00\n"
    write_shop(
      renamed_shop + more,
      log: log_header + """
        C0068,2026-10-15,reminded,0.85
        C0035,2026-10-15,reminded,0.85
        CAT,2026-10-15,held_out,0.00
        c0068,2026-08-01,reminded,0.85
        late,2026-08-01,held_out,0.00
        next,2026-11-30,reminded,0.85
        """,
    )
    expect run_command("results x --log log.csv --as-of 2026-10-31") == CommandResult {
      stdout: results_header + """
        2026-08-01,30,1,0,0.00,1,0,0.00,0.85,0.00,0.00
        2026-10-15,16,2,0,0.00,1,1,10.00,1.70,-20.00,27.72

        """,
      stderr: "drift: warning: left out 1 order from after --as-of\n"
        + "drift: warning: the log has 3 customers with no orders\n",
    }
  })
}

test "remind warns of them too, and a trade account isn't one" with scenarios {
  with_tool(() => {
    logged = "C0035,2026-10-15,reminded,0.85\nCAT,2026-10-15,held_out,0.00\n"
    write_shop(renamed_shop, log: log_header + logged)
    october = remind_with_log("2026-10-31", "--budget 5.00 --cost 0.85")
    one_stranger = "drift: warning: the log has 1 customer with no orders"
    expect run_command(october) == printing(
      [
        "68,4,2026-01-05,2026-01-26,8.5,0.0001,0.000,0.02,215.03",
        "35,4,2026-01-05,2026-01-26,8.5,0.0001,0.000,0.02,194.47",
      ],
      [
        one_stranger,
        "customers: 4, drifted and worth a reminder: 3, listed: 2, cost: 1.70 of 5.00",
      ],
    )

    expect run_command("{october} --trade-over 60").stderr.lines()[..2]
      == [one_stranger, "drift: warning: left out 3 trade accounts"]
  })
}

// Bob counts once, and dan's reminder came on the last counted day.
test "results warns of a control group that was reminded" with scenarios {
  with_tool(() => {
    write_file(
      "x",
      "customer,date,amount\nann,2026-11-10,20.00\nbob,2026-12-05,30.00\ndan,2026-12-31,5.00\n",
    )
    write_file(
      "log.csv",
      log_header + """
        ann,2026-10-31,reminded,0.85
        bob,2026-10-31,held_out,0.00
        cat,2026-10-31,held_out,0.00
        dan,2026-10-31,held_out,0.00
        Bob,2026-11-30,reminded,0.85
        cat,2026-11-30,held_out,0.00
        bob,2026-12-29,reminded,0.85
        dan,2026-12-30,reminded,0.85
        """,
    )
    expect run_command("{year_end_results} --days 60") == CommandResult {
      stdout: results_header + """
        2026-10-31,60,1,1,20.00,3,1,30.00,0.85,10.00,33.95
        2026-11-30,31,1,1,30.00,1,0,0.00,0.85,30.00,58.80
        2026-12-29,2,1,0,0.00,0,0,0.00,0.85,,
        2026-12-30,1,1,1,5.00,0,0,0.00,0.85,,

        """,
      stderr: "drift: warning: the log has 1 customer with no orders\n"
        + "drift: warning: the control group of 2026-10-31 had 1 of its 3 reminded within the days counted\n",
    }
  })
}

test "a --rest of at least --days keeps the sample's control group clean" with scenarios {
  (rest, days, is_clean) = each((30, 30, true), (30, 31, false), (30, 60, false), (60, 60, true))
  with_tool(() => {
    write_file("log.csv", "")
    for day in ["2026-10-31", "2026-11-30"] {
      campaign = "--budget 20.00 --cost 0.85 --log log.csv --hold-out 4 --rest {rest} --record"
      _ = printed_rows(
        "remind orders.csv --cutoff {day} --as-of {day} --contacts contacts.csv {campaign}"
      )
    }

    said = run_command("results orders.csv --log log.csv --as-of 2026-12-31 --days {days}").stderr
    expect said
      == if is_clean {
        ""
      } else {
        "drift: warning: the control group of 2026-10-31 had 2 of its 7 reminded within the days counted\n"
      }
  })
}

// Returns sixteen customers who each bought one to three times, 45 days apart.
fn spring_crowd() -> Text {
  first = Date { year: 2026, month: 3, day: 1 }.day_number()
  List
    .filled_by(16, i => {
      days = List.filled_by(1 + i % 3, n => "{Date.from_day_number(first + i + 45 * n)}")
      orders_of("d{i.zero_pad(2)}", 25, days.join(" "))
    })
    .join("")
}

test "a customer with over half of the spending is named, and the list stands" with scenarios {
  with_tool(() => {
    write_shop(october_shop_of_4 + "{spring_crowd()}d07,2026-02-01,4800.00\n")
    ran = run_command(
      "remind x --cutoff 2026-06-30 --as-of 2026-10-31 --contacts y --budget 1.70 --cost 0.85"
    )
    expect ran.stderr.lines()[0] == "drift: warning: d07 has over half of the spending in the fit"
    expect CommandResult { ..ran, stderr: "" } == printing(
      [
        "d07,3,2026-02-01,2026-04-22,39.1,0.1580,0.255,317.35,1690.68",
        "ann,4,2026-01-05,2026-01-26,18.1,0.0052,0.010,0.96,184.56",
      ],
      [],
    )
  })
}

test "each command warns of a barcode for an amount, just if it's in the fit" with scenarios {
  command = each("check", "score", "remind --contacts contacts.csv --cost 1 --budget 5")
  (day, options, warnings_given) =
    each(("2025-01-09", "", 1), ("2026-07-01", "", 0), ("2025-01-09", "--trade-over 1000", 0))
  with_tool(() => {
    write_file("x", "{sample_orders}C0022,{day},5012345678900\n")
    ran = run_command("{command} x {dates} {options}")
    expect ran.exit_code == 0
    expect ran.stderr.count("drift: warning: C0022 has over half of the spending in the fit\n")
      == warnings_given
  })
}

test "someone who is only a trade account since the cutoff still counts in the fit" with scenarios {
  command = each("check", "score", "remind --contacts y --cost 1 --budget 5")
  with_tool(() => {
    more = "{spring_crowd()}d07,2026-02-01,4800.00\nd07,2026-08-31,9000.00\n"
    write_shop(october_shop_of_4 + more)
    expect run_command("{command} {summer} --trade-over 2000").stderr.lines()[1..3] == [
      "drift: warning: left out 1 trade account",
      "drift: warning: d07 has over half of the spending in the fit",
    ]
  })
}
