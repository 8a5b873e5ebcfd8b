// These tests run the real main on a simulated machine.
import csv
import io
import system
import time { Date }
import server/scenarios { CommandResult, check_all_or_nothing, run_command, write_file }
import ./end_to_end/shops {
  december_shop_of_2, february, few_orders, january, no_contacts, orders_of, padded_orders,
  sample_contacts, sample_orders, write_shop,
}
import ./end_to_end/tool {
  dates, number, printed_rows, printing, remind_sample, small_campaign, with_tool,
}

test "score lists each customer's history, in order of their names" with scenarios {
  with_tool(() => {
    rows = printed_rows("score few.csv --cutoff 2026-03-01 --as-of 2026-03-31")
    expect rows.map(row => row[..4].join("|"))
      == ["Bo, Jr|1|2026-02-01|2026-02-01", "ann|2|2026-01-01|2026-03-01"]
  })
}

test "the chances fall as time passes, and a longer horizon only adds spending" with scenarios {
  with_tool(() => {
    april = printed_rows("score few.csv --cutoff 2026-03-01 --as-of 2026-04-01")
    may = printed_rows("score few.csv --cutoff 2026-03-01 --as-of 2026-05-01")
    year = printed_rows("score few.csv --cutoff 2026-03-01 --as-of 2026-05-01 --horizon 365")
    for i in 0..2 {
      expect number(may[i][5]) < number(april[i][5])
      expect year[i][..6] == may[i][..6]
      expect number(year[i][7]) > number(may[i][7])
    }
  })
}

test "an order file that's missing or damaged stops the run" with scenarios {
  with_tool(() => {
    expect run_command("score x --cutoff 2026-03-01 --as-of 2026-03-31")
      == CommandResult { exit_code: 2, stderr: "drift: \"x\": no such file or folder\n" }

    write_file("x", "{few_orders}\nann,soon,1\n")
    expect run_command("score x --cutoff 2026-03-01 --as-of 2026-03-31") == CommandResult {
      exit_code: 1,
      stderr: "drift: x: line 7: expected a date such as 2026-03-31\n",
    }
  })
}

test "check needs a repeat purchase by the cutoff" with scenarios {
  with_tool(() => {
    expect run_command("check few.csv --cutoff 2026-03-01 --as-of 2026-04-30").stdout
      .starts_with("Fitted to 2 customers, with orders through 2026-03-01\n")
    expect run_command("check few.csv --cutoff 2026-02-28 --as-of 2026-04-01")
      == CommandResult { exit_code: 1, stderr: "drift: {model.Unfit.no_repeats.message}\n" }
  })
}

test "the dates have to be in order, and check needs a day to hold back" with scenarios {
  with_tool(() => {
    expect run_command("score few.csv --cutoff 2026-03-02 --as-of 2026-03-01").exit_code == 2
    expect run_command("check few.csv --cutoff 2026-03-01 --as-of 2026-03-01").exit_code == 2
    expect run_command("score few.csv --cutoff 2026-03-01 --as-of 2026-03-01").exit_code == 0
  })
}

test "orders after the cutoff change the check, but not the fit or the forecast" with scenarios {
  with_tool(() => {
    write_file("more.csv", sample_orders.replace("amount\n", "amount\nC0099,2026-07-01,9000\n"))
    before = run_command("check orders.csv {dates}").stdout.lines().map(line => copy line)
    after = run_command("check more.csv {dates}").stdout.lines().map(line => copy line)
    expect before[0] == "Fitted to 93 customers, with orders through 2026-06-30"
    expect after[..5] == before[..5] and after != before

    at_cutoff = "--cutoff 2026-06-30 --as-of 2026-06-30"
    expect printed_rows("score more.csv {at_cutoff}")
      == printed_rows("score orders.csv {at_cutoff}")
  })
}

// Works the list out from what `score` prints. The last day that's long enough ago is `rested_by`.
fn plain_list(rested_by: Str, active_below: F64, cost: F64) -> List<List<Text>> {
  barred = csv.rows(sample_contacts, ',')
    .filter(row => row[1] == "yes" or row[2] > rested_by)
    .map(row => row[0])
  printed_rows("score orders.csv {dates}")
    .filter(row => {
      latest = Date.parse(row[3]) else panic("it's a date")
      silence = time.days_between(latest, Date { year: 2026, month: 12, day: 31 })
      F64(silence) > number(row[4])
        and number(row[5]) < active_below
        and number(row[8]) > cost
        and not barred.has(row[0])
    })
    .sorted_by(row => -number(row[8]))
}

test "remind lists those with most at risk who may be contacted, as far as the budget goes"
    with scenarios {
  with_tool(() => {
    all = plain_list("2026-12-01", 0.5, 0.85)
    expect printed_rows("{remind_sample} --cost 0.85 --budget 1000") == all
    expect printed_rows("{remind_sample} --cost 0.85 --budget 8.50") == all[..10]
    expect printed_rows("{remind_sample} --cost 0.85 --budget 8.49") == all[..9]
    expect printed_rows("{remind_sample} --cost 0.85 --budget 0").is_empty()
    expect printed_rows("{remind_sample} --cost 40 --budget 9000 --rest 90 --active-below 0.8")
      == plain_list("2026-10-02", 0.8, 40.0)
  })
}

test "no list is written without a sound contact file, budget and cost" with scenarios {
  with_tool(() => {
    expect run_command("remind orders.csv {dates} --cost 1 --budget 5").exit_code == 2
    for money in ["--cost 1 --budget -5", "--cost -1 --budget 5", "--cost 0.005 --budget 5"] {
      expect run_command("{remind_sample} {money}").exit_code == 2
    }

    write_file("contacts.csv", "customer,opted_out,last_contacted\nC0001,maybe,\n")
    expect run_command("{remind_sample} --cost 1 --budget 5")
      == CommandResult { exit_code: 1, stderr: "drift: contacts.csv: line 2: expected yes or no\n" }
  })
}

test "a second contact file never takes the place of the first" with scenarios {
  with_tool(() => {
    write_file("opt-outs.csv", "customer,opted_out,last_contacted\nC0068,yes,\n")
    both = "--contacts opt-outs.csv --contacts contacts.csv"
    expect run_command("remind orders.csv {dates} {both} --cost 1 --budget 1")
      == CommandResult { exit_code: 2, stderr: "drift: --contacts was given twice (see --help)\n" }
  })
}

// Adds these orders to the shop of bob, who has drifted away, and cy, who hasn't. A reminder
// costs 1.
fn remind_of(more: [Text], contact_rows: Str, budget: Int) -> CommandResult {
  write_shop(december_shop_of_2 + more.join(""), contact_rows)
  run_command("remind x {dates} --contacts y --cost 1 --budget {budget}")
}

const bob_beside_ann = "bob,3,2026-02-02,2026-02-22,11.9,0.0009,0.002,0.04,41.83"
const bob_beside_two = "bob,3,2026-02-02,2026-02-22,10.7,0.0004,0.001,0.02,44.79"

test "an opt-out or a recent contact stands, with invisible characters in either file"
    with scenarios {
  with_tool(() => {
    expect remind_of([orders_of("ann@x.example", 50, january)], "ann@x.example\u{200b},yes,\n", 1)
      == printing(
        [bob_beside_ann],
        ["customers: 3, drifted and worth a reminder: 2, listed: 1, cost: 1.00 of 1.00"],
      )

    both = [orders_of("\u{200e}Ann Lee", 50, january), orders_of("Di\u{ad}ane", 40, january)]
    expect remind_of(both, "ann\u{a0}lee \u{2060},no,2026-12-15\n\u{feff}diane,yes,\n", 5)
      == printing(
        [bob_beside_two],
        ["customers: 4, drifted and worth a reminder: 3, listed: 1, cost: 1.00 of 5.00"],
      )
  })
}

test "an invisible character isn't a space" with scenarios {
  with_tool(() => {
    expect remind_of([orders_of("Ann Lee", 50, january)], "AnnLee,yes,\nAnn\u{200b}Lee,yes,\n", 5)
      == printing(
        ["Ann Lee,4,2026-01-05,2026-01-26,9.9,0.0001,0.000,0.01,98.78", bob_beside_ann],
        [
          "drift: warning: the contact file has 1 customer with no orders",
          "customers: 3, drifted and worth a reminder: 2, listed: 2, cost: 2.00 of 5.00",
        ],
      )
  })
}

test "an invisible character gets nobody a second reminder, and is written as it was read"
    with scenarios {
  with_tool(() => {
    both = [
      orders_of("ann@x.example\u{200b}", 50, january),
      orders_of("ann@x.example", 40, january),
    ]
    expect remind_of(both, "", 5) == printing(
      [
        "ann@x.example\u{200b},4,2026-01-05,2026-01-26,9.1,0.0000,0.000,0.00,102.23",
        bob_beside_two,
      ],
      ["customers: 4, drifted and worth a reminder: 3, listed: 2, cost: 2.00 of 5.00"],
    )
  })
}

fn capital_ann() -> Text { orders_of("Ann@x.example", 50, january) }

test "someone who has since bought under another spelling is left off, and the money goes on"
    with scenarios {
  with_tool(() => {
    expect remind_of([capital_ann(), orders_of("ann@x.example", 5, "2026-12-30")], "", 1)
      == printing(
        [bob_beside_ann],
        ["customers: 4, drifted and worth a reminder: 2, listed: 1, cost: 1.00 of 1.00"],
      )
  })
}

test "the spelling that bought last is judged by its own figures" with scenarios {
  with_tool(() => {
    later = orders_of("ann@x.example", 30, "2026-01-13 2026-01-20 2026-01-27")
    expect remind_of([capital_ann(), later], "", 5) == printing(
      [
        "ann@x.example,3,2026-01-13,2026-01-27,9.7,0.0002,0.000,0.01,55.16",
        "bob,3,2026-02-02,2026-02-22,10.9,0.0004,0.001,0.02,42.90",
      ],
      ["customers: 4, drifted and worth a reminder: 3, listed: 2, cost: 2.00 of 5.00"],
    )
  })
}

test "an order after --as-of keeps no other spelling off the list" with scenarios {
  with_tool(() => {
    expect remind_of([capital_ann(), orders_of("ann@x.example", 5, "2027-01-01")], "", 5)
      == printing(
        ["Ann@x.example,4,2026-01-05,2026-01-26,9.9,0.0001,0.000,0.01,98.78", bob_beside_ann],
        [
          "drift: warning: left out 1 order from after --as-of",
          "customers: 3, drifted and worth a reminder: 2, listed: 2, cost: 2.00 of 5.00",
        ],
      )
  })
}

test "score keeps each spelling's history apart" with scenarios {
  with_tool(() => {
    write_shop(
      december_shop_of_2
        + capital_ann()
        + orders_of("ann@x.example", 5, "2026-12-30")
        + orders_of("ann@x.example\u{200b}", 10, february)
    )
    expect run_command("score x {dates}") == printing(
      [
        "Ann@x.example,4,2026-01-05,2026-01-26,9.8,0.0001,0.000,0.01,99.27",
        "ann@x.example,1,2026-12-30,2026-12-30,12.6,0.7679,4.103,58.98,17.83",
        "ann@x.example\u{200b},3,2026-02-02,2026-02-22,11.6,0.0004,0.001,0.01,26.74",
        "bob,3,2026-02-02,2026-02-22,11.6,0.0004,0.001,0.02,41.67",
        "cy,12,2026-01-28,2026-12-28,26.5,0.8954,4.568,71.60,8.36",
      ],
      [],
    )
  })
}

test "--out saves what would be printed, and never over an input" with scenarios {
  with_tool(() => {
    printed = run_command(small_campaign)
    expect run_command("{small_campaign} --out list.csv") == CommandResult { ..printed, stdout: "" }
    expect scenarios.read_file("list.csv") == printed.stdout

    expect run_command("{small_campaign} --out ./few.csv").exit_code == 2
    expect run_command("{small_campaign} --out contacts.csv").exit_code == 2
    expect scenarios.read_file("few.csv") == few_orders
      and scenarios.read_file("contacts.csv") == sample_contacts
    expect run_command("{small_campaign} --out nowhere/list.csv").exit_code == 3
  })
}

test "whatever fails, the saved list is the old one or the new one" with scenarios {
  with_tool(() => {
    write_file("list.csv", "an old list")
    check_all_or_nothing("{small_campaign} --out list.csv")
  })
}

test "a large file gives the same answers, and the same mistakes" with scenarios {
  with_tool(() => {
    write_file("large.csv", padded_orders())
    expect run_command("score large.csv {dates}") == run_command("score orders.csv {dates}")

    write_file("large.csv", "{padded_orders()}ann,soon,1,\n")
    expect run_command("score large.csv {dates}") == CommandResult {
      exit_code: 1,
      stderr: "drift: large.csv: line 830: expected a date such as 2026-03-31\n",
    }

    write_file("large.csv", concat([padded_orders(), [0xff]]))
    streamed = run_command("score large.csv {dates}")
    write_file("large.csv", concat([sample_orders, [0xff]]))
    expect streamed == run_command("score large.csv {dates}") and streamed.exit_code == 2
  })
}

test "streaming gives up on a file that grows or shrinks meanwhile" {
  with Fs, Disk, FileInfo, FileControl = system.FakeDisk.new() {
    for (new_size, expected) in [(none, 2), (3, none), (1, none)] {
      io.save("data", "ab")
      streamed = stream(io.open("data"), opened => {
        if new_size is some(size) { io.open_to_write("data").resize(size) }
        var bytes = List.filled(opened.size(), u8(0))
        opened.read(0, edit bytes)
        bytes.size
      })

      expect streamed == expected
    }
  }
}

test "every other command still needs --cutoff" with scenarios {
  command = each("check", "score", "remind --contacts contacts.csv --cost 1 --budget 5")
  with_tool(() => {
    expect run_command("{command} orders.csv --as-of 2026-12-31")
      == CommandResult { exit_code: 2, stderr: "drift: --cutoff is needed (see --help)\n" }
  })
}

// A made-up shop in which some buy once and leave, and the rest never do.
const regulars: Str = embed "../sample/regulars.csv"

test "those who bought once and left are reminded, though the regulars stay" with scenarios {
  with_tool(() => {
    write_file("x", regulars)
    write_file("y", no_contacts)
    october = "--cutoff 2026-10-02 --as-of 2026-10-02"
    expect run_command("remind x {october} --contacts y --budget 3.40 --cost 0.85") == printing(
      [
        "c43,1,2026-08-14,2026-08-14,31.4,0.4980,0.786,31.43,31.69",
        "c466,1,2026-08-14,2026-08-14,31.4,0.4980,0.786,31.43,31.69",
        "c491,1,2026-08-12,2026-08-12,31.4,0.4936,0.757,30.27,31.05",
        "c731,1,2026-08-12,2026-08-12,31.4,0.4936,0.757,30.27,31.05",
      ],
      ["customers: 783, drifted and worth a reminder: 330, listed: 4, cost: 3.40 of 3.40"],
    )
  })
}
